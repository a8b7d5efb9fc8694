// The terms for the claims that each request ends once. None of this is compiled.
part of closing

// Whether a request has been made, and hasn't ended.
spec fn Coordinator.is_pending(self, request: Request) -> Bool {
  @requests.has(request) or @forced.has(request)
}

// Whether the requests that a notice lists are just the ones that have stopped being pending.
spec fn Coordinator.settles(self, notice: Notice?, before: Coordinator) -> Bool {
  match notice {
    some(:close(teardown)) => @has_ended(teardown.requests, before)
    some(:cancel(cancellation)) => @has_ended(cancellation.requests, before)
    else => @requests == before.requests and @forced == before.forced
  }
}

spec fn Coordinator.has_ended(self, ended: [Request], before: Coordinator) -> Bool {
  ended.all_distinct(request => request.number)
    and (every request in ended { before.is_pending(request) })
    and every request: Request {
      @is_pending(request) == (before.is_pending(request) and not ended.has(request))
    }
}

// Whether a teardown does what each of its requests asked. A cancellation may only end the ordinary
// requests of the objector's own close.
spec fn Coordinator.may_settle(self, notice: Notice?) -> Bool {
  match notice {
    some(:close(teardown)) => every request in teardown.requests {
      (request.kind == :suspend and @skips(teardown, request.target))
        or any step in teardown.steps {
          step.participant == request.target and (step.kind == request.kind or step.kind == :quit)
        }
    }
    some(:cancel(cancellation)) => every request in cancellation.requests {
      @requests.has(request)
        and not request.is_insisted()
        and @close_of(request.target) == @close_of(cancellation.objector)
    }
    else => true
  }
}
