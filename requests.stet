// The terms for the claims about how requests begin and end. None of this is compiled.
part of closing

// Whether a new request is pending, and the closes that it merges have kept their shares. It may
// put an answer out of date, but gives nobody's consent. Those that it affects aren't done any
// more, and the rest are if they were.
spec fn Coordinator.has_added(self, request: Request, before: Coordinator) -> Bool {
  before.next_number < request.number
    and @requests == before.requests + [request]
    and (every each: Participant {
      @consent(each) == before.consent(each)
        or @consent(each) == before.consent(each).after_change()
    })
    and (every each: Participant {
      @is_done(each) == (before.is_done(each) and not @tree.is_within(each, [request.target]))
    })
    and any closes: List<CloseId> { @has_merged(before, closes, CloseId(request.number)) }
}

// Whether a request has been made, and hasn't ended.
spec fn Coordinator.is_pending(self, request: Request) -> Bool {
  @requests.has(request) or @forced.has(request)
}

// Whether the requests that a notice lists are just the ones that have stopped being pending.
spec fn Coordinator.settles(self, notice: Notice?, before: Coordinator) -> Bool {
  match notice {
    some(:close(teardown)) => @has_ended(teardown.requests, before)
    some(:cancel(cancellation)) => @has_ended(cancellation.requests, before)
    else => @requests == before.requests and @forced == before.forced
  }
}

spec fn Coordinator.has_ended(self, ended: [Request], before: Coordinator) -> Bool {
  ended.all_distinct(request => request.number)
    and (every request in ended { before.is_pending(request) })
    and every request: Request {
      @is_pending(request) == (before.is_pending(request) and not ended.has(request))
    }
}

// Whether a teardown does what each of its requests asked. A cancellation may only end the ordinary
// requests of the objector's own close.
spec fn Coordinator.may_settle(self, notice: Notice?) -> Bool {
  match notice {
    some(:close(teardown)) => every request in teardown.requests {
      (request.kind == :suspend and @skips(teardown, request.target))
        or any step in teardown.steps {
          step.participant == request.target and (step.kind == request.kind or step.kind == :quit)
        }
    }
    some(:cancel(cancellation)) => every request in cancellation.requests {
      @requests.has(request)
        and not request.is_insisted()
        and @close_of(request.target) == @close_of(cancellation.objector)
    }
    else => true
  }
}
