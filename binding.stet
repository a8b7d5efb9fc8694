// What the caller has insisted on, for one participant.
import ./messages { Kind, Request }
import ./tree { Participant }

// Sums up the insisted requests that affect a participant.
pub data Binding {
  cutoff: MonotonicTime,  // The earliest of theirs.
  kind: Kind,             // It's `:quit` if any of them is.
  target: Participant,    // The innermost of theirs.
}

// Returns how a request binds its target, or none if it wasn't insisted on.
pub fn Binding.of(request: Request) -> Binding? {
  Binding { cutoff: try request.cutoff, kind: request.kind, target: request.target }
}

// Returns what two bindings of the same participant come to.
pub fn combined(inner: Binding?, outer: Binding?) -> Binding? {
  first = inner else return outer
  second = outer else return inner
  Binding {
    cutoff: min(first.cutoff, second.cutoff),
    kind: if first.kind.covers(second.kind) { first.kind } else { second.kind },
    target: first.target,
  }
}
