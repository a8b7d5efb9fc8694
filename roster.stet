// Everyone who is affected by a close in progress. A close is just the members that share its id.
import ./binding { Binding }
import ./member { CloseId, Member }
import ./tree { Participant }

// The members are kept in the order that they joined.
pub type Roster { members: Map<Participant, Member> = Map() }

pub fn Roster.new() -> Roster { Roster {} }

pub fn Roster.has(self, participant: Participant) -> Bool { @members.has(participant) }

pub fn Roster.get(self, participant: Participant) -> edit Member? { @members.get(participant) }

pub fn Roster.at(self, participant: Participant) -> edit Member {
  @members.get(participant) else panic("only a member is looked up")
}

pub fn Roster.binding(self, participant: Participant) -> Binding? {
  (try @get(participant)).binding
}

pub fn Roster.find(self, matches: fn(Participant, Member) -> Bool) -> Participant? {
  claim if result is some(found) { @get(found) is some(member) and matches(found, member) }
  claim if result is none {
    every participant, member in @members { not matches(participant, member) }
  }

  for participant, member in @members {
    if matches(participant, member) { return participant }
  }

  none
}

// Returns the member with the least rank, of those that have one. A tie goes to the first to join.
pub fn Roster.find_least<Rank: Ordered + Plain>(
  self,
  rank_of: fn(Member) -> Rank?,
) -> Participant? {
  claim if result is some(found) {
    @get(found) is some(member) and rank_of(member) is some(lowest) and every _, other in @members {
      if rank_of(other) is some(rank) { lowest <= rank }
    }
  } else {
    every _, member in @members { rank_of(member) is none }
  }

  var least: (Participant, Rank)? = none
  for participant, member in @members {
    invariant if least is some((found, best)) {
      @get(found) is some(first) and rank_of(first) == best
    }

    invariant every each, earlier in @members {
      if not _rest.has(each) and rank_of(earlier) is some(rank) {
        least is some((_, best)) and best <= rank
      }
    }

    rank = rank_of(member) else continue
    if least is some((_, best)) and best <= rank { continue }
    least = (participant, rank)
  }

  (try least).0
}

pub fn Roster.members_of(self, close: CloseId) -> List<Participant> {
  claim every each: Participant { result.has(each) == (@get(each)?.close == close) }
  claim result.all_distinct(each => each)

  @members.keys().filter(participant => @members[participant].close == close)
}

pub fn Roster.closes(self) -> Set<CloseId> {
  claim every close: CloseId { result.has(close) == @has_close(close) }
  claim every each: Participant {
    if @get(each) is some(member) { result.has(member.close) }
  }

  @closes_where((_, _) => true)
}

pub spec fn Roster.has_close(self, close: CloseId) -> Bool {
  opaque

  any _, member in @members { member.close == close }
}

// Returns the closes that can't be torn down without hearing more from someone.
pub fn Roster.unready_closes(self) -> Set<CloseId> {
  claim every close: CloseId { result.has(close) == @is_unready(close) }

  @closes_where((_, member) => not member.is_ready())
}

pub spec fn Roster.is_unready(self, close: CloseId) -> Bool {
  any _, member in @members { member.close == close and not member.is_ready() }
}

// Returns the closes that have at least one member that passes the test.
pub fn Roster.closes_where(self, matches: fn(Participant, Member) -> Bool) -> Set<CloseId> {
  claim every participant, member in @members {
    if matches(participant, member) { result.has(member.close) }
  }

  claim every close in result {
    any participant, member in @members { member.close == close and matches(participant, member) }
  }

  var closes = Set<CloseId>(), latest: CloseId? = none
  for participant, member in @members {
    invariant if latest is some(close) { closes.has(close) }

    // Neighbors are usually in the same close, which needn't be added again.
    if member.close != latest and matches(participant, member) {
      closes.add(member.close)
      latest = member.close
    }
  }

  closes
}

// Returns the first close that has a bound member, and whose members are all ready.
pub fn Roster.ready_bound_close(self) -> CloseId? {
  claim if result is some(close) {
    not @is_unready(close)
  } else {
    every _, member in @members { not member.is_bound() or @is_unready(member.close) }
  }

  candidates = @closes_where((_, member) => member.is_bound() and member.is_ready())
  if candidates.is_empty() { return none }
  ready = candidates.difference(@unready_closes())
  if ready.is_empty() { return none }
  @members[try @find((_, member) => ready.has(member.close))].close
}

// Returns the closes whose round of polls isn't over.
pub fn Roster.closes_in_round(self) -> Set<CloseId> {
  @closes_where((_, member) => member.holds_up_round())
}

// Returns the first close whose round of polls is over, if there is one.
pub fn Roster.answered_close(self) -> CloseId? {
  claim if result is some(close) {
    every _, member in @members { member.close != close or not member.holds_up_round() }
  }

  claim if result is none { @has_no_answered_close() }

  in_round = @closes_in_round()
  var latest: CloseId? = none
  for _, member in @members {
    invariant if latest is some(close) { in_round.has(close) }

    // As in `closes_where`, a neighbor in the same close needn't be looked up again.
    if member.close != latest and not in_round.has(member.close) { return member.close }
    latest = member.close
  }

  none
}

pub spec fn Roster.has_no_answered_close(self) -> Bool {
  every _, member in @members {
    any _, other in @members { other.close == member.close and other.holds_up_round() }
  }
}

// Returns the target of each binding whose member passes the test.
pub fn Roster.targets_where(self, matches: fn(Member) -> Bool) -> List<Participant> {
  claim every each: Participant {
    if @get(each) is some(member) and member.binding is some(binding) and matches(member) {
      result.has(binding.target)
    }
  }

  claim every target in result {
    any _, member in @members { member.binding?.target == target and matches(member) }
  }

  var targets = List<Participant>()
  for _, member in @members {
    invariant every each, earlier in @members {
      if not _rest.has(each) and earlier.binding is some(binding) and matches(earlier) {
        targets.has(binding.target)
      }
    }

    // Neighbors usually have the same one, so leaving out repeats keeps the list short.
    if member.binding is some(binding) and targets.last() != binding.target and matches(member) {
      targets.push(binding.target)
    }
  }

  targets
}

pub fn Roster.deadline(self) -> MonotonicTime? {
  @members.filter_map((_, member) => member.deadline()).min()
}

// Adds a participant as `newcomer`. If it's already a member, it's only asked for the
// newcomer's kind as well.
pub fn Roster.enlist(edit self, participant: Participant, newcomer: Member) {
  @members.get_or_insert(participant, newcomer).add_kind(newcomer.kind)
}

pub fn Roster.enlist_all(edit self, participants: [Participant], newcomer: Member) {
  claim @has_enlisted(old self, participants, newcomer)

  for participant in participants { @enlist(participant, newcomer) }
}

spec fn Roster.has_enlisted(
  self,
  before: Roster,
  participants: [Participant],
  newcomer: Member,
) -> Bool {
  every each: Participant {
    if participants.has(each) {
      @get(each) == (before.get(each) else newcomer).with_kind(newcomer.kind)
    } else {
      @get(each) == before.get(each)
    }
  }
}

pub fn Roster.merge(edit self, closes: Set<CloseId>, merged: CloseId) {
  claim every each: Participant {
    if (old self).get(each) is some(was) and closes.has(was.close) {
      @get(each) == was.with_close(merged)
    } else {
      @get(each) == (old self).get(each)
    }
  }

  for _, edit member in @members {
    if closes.has(member.close) { member.merge_into(merged) }
  }
}

// Makes each member of a close due for another poll, if its answer is out of date.
pub fn Roster.reopen(edit self, close: CloseId) {
  claim every each: Participant {
    if (old self).get(each) is some(was) and was.close == close {
      @get(each) == was.reopened()
    } else {
      @get(each) == (old self).get(each)
    }
  }

  for _, edit member in @members {
    if member.close == close { member.reopen() }
  }
}

// Records that these members have been forced to suspend.
pub fn Roster.force_suspend(edit self, participants: Set<Participant>, reply_time: Duration) {
  proved require reply_time > 0s

  claim every each: Participant {
    if (old self).get(each) is some(was) and participants.has(each) {
      @get(each) == was.after_forced_suspend(reply_time)
    } else {
      @get(each) == (old self).get(each)
    }
  }

  for participant, edit member in @members {
    if participants.has(participant) { member = member.after_forced_suspend(reply_time) }
  }
}

// Drops the members of a close that only its ordinary requests affect.
pub fn Roster.cancel(edit self, close: CloseId, reply_time: Duration) {
  proved require reply_time > 0s

  claim every each: Participant {
    if (old self).get(each) is some(was) and was.close == close {
      @get(each) == if was.is_bound() { was.after_cancellation(reply_time) } else { none }
    } else {
      @get(each) == (old self).get(each)
    }
  }

  @members.retain((_, member) => member.close != close or member.is_bound())
  for _, edit member in @members {
    if member.close == close { member = member.after_cancellation(reply_time) }
  }
}

pub fn Roster.retain(edit self, keep: fn(Participant, Member) -> Bool) { @members.retain(keep) }
