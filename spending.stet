// The terms for the claims about the allowance. None of this is compiled.
part of closing

internal spec fn Coordinator.close_of(self, participant: Participant) -> CloseId? {
  @roster.get(participant)?.close
}

// The microseconds that a close has been granted.
internal spec fn Coordinator.share(self, close: CloseId) -> Int { @allowance.share(close) }

// The closes that have a share.
internal spec fn Coordinator.charged_closes(self) -> [CloseId] {
  claim every close: CloseId { result.has(close) or @share(close) == 0 }
  claim result.sum(close => @share(close)) <= @limits.allowance.micros()

  @allowance.closes()
}

// Whether each member is still in the same close, and each close has the same share.
spec fn Coordinator.has_same_shares(self, before: Coordinator) -> Bool {
  identical(@allowance, before.allowance) and every each: Participant {
    if before.close_of(each) is some(close) { @close_of(each) == close }
  }
}

// Whether these closes have become one, which has all of their shares, and the rest are as they
// were.
internal spec fn Coordinator.has_merged(
  self,
  before: Coordinator,
  closes: List<CloseId>,
  merged: CloseId,
) -> Bool {
  @allowance.has_merged(before.allowance, closes, merged) and every each: Participant {
    if before.close_of(each) is some(close) {
      close != merged and @close_of(each) == if closes.has(close) { merged } else { close }
    }
  }
}

// Whether a reconsultation's top-up is added to its own close's share, and nothing else is charged.
spec fn Coordinator.charges(self, notice: Notice?, before: Coordinator) -> Bool {
  some(:reconsult(poll)) = notice else return @keeps_open_shares(before)
  (every each: Participant { @close_of(each) == before.close_of(each) }) and every close: CloseId {
    @share(close)
      == before.share(close)
        + if @close_of(poll.participant) == close { before.top_up(notice).micros() } else { 0 }
  }
}

// Whether each member that's left is in the same close, and that close has all of its share.
spec fn Coordinator.keeps_open_shares(self, before: Coordinator) -> Bool {
  (every close: CloseId { @share(close) <= before.share(close) }) and every each: Participant {
    if @close_of(each) is some(close) {
      before.close_of(each) == close and @share(close) == before.share(close)
    }
  }
}

spec fn Coordinator.has_only_open_shares(self) -> Bool {
  every close: CloseId { @share(close) == 0 or @roster.has_close(close) }
}
