// Closes far more participants than an editor has, in three shapes and by force, and prints how
// long each took.
import closing { Coordinator, Participant, Question }

const count = 5000

// Has each participant ask a question and then agree, and returns how many were closed.
fn close_all(edit coordinator: Coordinator, now: MonotonicTime) -> Int {
  var closed = 0
  while coordinator.next(now) is some(notice) {
    match notice {
      :prepare(poll) => coordinator.answer(poll, :ask(Question { text: "Close?" }), now)
      :show(poll, _) => if coordinator.note_choice(poll, now) {
        coordinator.answer(poll, :agree, now)
      }
      :dismiss(_) => {}
      :close(teardown) => closed += teardown.steps.size
      :reconsult(_) | :cancel(_) => panic("nobody changed or objected")
    }
  }

  closed
}

type Shape = wide | deep | separate

fn requested(shape: Shape) -> Coordinator {
  var coordinator = Coordinator.new()
  root = coordinator.register("root")
  var latest = root
  for _ in 1..count {
    latest = match shape {
      :wide => coordinator.register("child", root)
      :deep => coordinator.register("descendant", latest)
      :separate => coordinator.register("another root")
    }

    if shape == :separate { coordinator.request(latest, :quit) }
  }

  coordinator.request(root, :quit)
  coordinator
}

// Suspends a root whose children all miss their deadlines, and are each forced to suspend. Returns
// how many were closed.
fn force_hung_children() -> Int {
  var coordinator = Coordinator.new(), children = List<Participant>()
  root = coordinator.register("root")
  for _ in 1..count { children.push(coordinator.register("child", root)) }
  coordinator.request(root, :suspend)
  while coordinator.next(Clock.monotonic()) is some(:prepare(poll)) {
    if poll.participant == root { coordinator.answer(poll, :agree, Clock.monotonic()) }
  }

  for child in children { coordinator.force(child, :suspend) }
  close_all(edit coordinator, Clock.monotonic() + 1h)
}

fn main() {
  for shape in Shape.all {
    start = Clock.monotonic()
    var coordinator = requested(shape)
    if close_all(edit coordinator, start) != count { panic("someone wasn't closed") }
    Console.print("{shape.name}: {Clock.monotonic() - start}")
  }

  start = Clock.monotonic()
  if force_hung_children() != count { panic("someone wasn't closed just once") }
  Console.print("forced: {Clock.monotonic() - start}")
}
