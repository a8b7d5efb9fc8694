// Closes far more participants than an editor has, in three shapes, and prints how long each took.
import closing { Coordinator, Question }

const count = 5000

// Has each participant ask a question and then agree, and returns how many were closed.
fn close_all(edit coordinator: Coordinator) -> Int {
  now = Clock.monotonic()
  var closed = 0
  while coordinator.next(now) is some(notice) {
    match notice {
      :prepare(poll) => coordinator.answer(poll, :ask(Question { text: "Close?" }), now)
      :show(poll, _) => coordinator.answer(poll, :agree, now)
      :dismiss(_) => {}
      :close(teardown) => closed += teardown.steps.size
      :reconsult(_) | :cancel(_) => panic("nobody changed or objected")
    }
  }

  closed
}

type Shape = wide | deep | separate

fn requested(shape: Shape) -> Coordinator {
  var coordinator = Coordinator.new()
  root = coordinator.register("root")
  var latest = root
  for _ in 1..count {
    latest = match shape {
      :wide => coordinator.register("child", root)
      :deep => coordinator.register("descendant", latest)
      :separate => coordinator.register("another root")
    }

    if shape == :separate { coordinator.request(latest, :quit) }
  }

  coordinator.request(root, :quit)
  coordinator
}

fn main() {
  for shape in Shape.all {
    start = Clock.monotonic()
    var coordinator = requested(shape)
    if close_all(edit coordinator) != count { panic("someone wasn't closed") }
    Console.print("{shape.name}: {Clock.monotonic() - start}")
  }
}
