// Closes far more participants than an editor has, in three shapes, by insisting, by force,
// after top-ups and after last reconsultations, and prints how long each took.
import closing { Coordinator, Limits, Participant, Poll, Question }

const count = 5000

// Has each participant ask a question and then agree, and returns how many were closed.
fn close_all(edit coordinator: Coordinator, now: MonotonicTime) -> Int {
  var closed = 0
  while coordinator.next(now) is some(notice) {
    match notice {
      :prepare(poll) => coordinator.answer(poll, :ask(Question { text: "Close?" }), now)
      :show(poll, _) => if coordinator.note_choice(poll, now) {
        coordinator.answer(poll, :agree, now)
      }
      :dismiss(_) => {}
      :close(teardown) => closed += teardown.steps.size
      :reconsult(_) | :cancel(_) => panic("nobody changed or objected")
    }
  }

  closed
}

type Shape = wide | deep | separate

// Asks a target to quit, and insists on it if there's a cutoff.
fn ask_to_quit(edit coordinator: Coordinator, target: Participant, cutoff: MonotonicTime?) {
  if cutoff is some(time) {
    coordinator.insist(target, :quit, time)
  } else {
    coordinator.request(target, :quit)
  }
}

fn requested(shape: Shape, cutoff: MonotonicTime?, limits: Limits = Limits {}) -> Coordinator {
  var coordinator = Coordinator.new(limits)
  root = coordinator.register("root")
  var latest = root
  for _ in 1..count {
    latest = match shape {
      :wide => coordinator.register("child", root)
      :deep => coordinator.register("descendant", latest)
      :separate => coordinator.register("another root")
    }

    if shape == :separate { ask_to_quit(edit coordinator, latest, cutoff) }
  }

  ask_to_quit(edit coordinator, root, cutoff)
  coordinator
}

// Asks them all to quit, each with a question, and returns how many were closed.
fn ask_all(shape: Shape, insists: Bool) -> Int {
  now = Clock.monotonic()
  var coordinator = requested(shape, if insists { now + 20s } else { none })
  close_all(edit coordinator, now)
}

// Suspends a root whose children all miss their deadlines, and are each forced to suspend. Returns
// how many were closed.
fn force_hung_children() -> Int {
  var coordinator = Coordinator.new(), children = List<Participant>()
  root = coordinator.register("root")
  for _ in 1..count { children.push(coordinator.register("child", root)) }
  coordinator.request(root, :suspend)
  while coordinator.next(Clock.monotonic()) is some(:prepare(poll)) {
    if poll.participant == root { coordinator.answer(poll, :agree, Clock.monotonic()) }
  }

  for child in children { coordinator.force(child, :suspend) }
  close_all(edit coordinator, Clock.monotonic() + 1h)
}

// Insists on a deep tree whose saves outlast the cutoff, and returns how many holdouts there were.
fn cut_off_saves() -> Int {
  now = Clock.monotonic()
  var coordinator = requested(:deep, now + 20s)
  while coordinator.next(now) is some(:prepare(poll)) { coordinator.answer(poll, :saving, now) }
  some(:close(teardown)) = coordinator.next(now + 20s) else panic("the cutoff was missed")
  teardown.holdouts.size
}

// Has everyone finish a save with 0.1 s left, and need a top-up to answer again. The allowance just
// covers that. Returns how many were closed.
fn top_up_saves(shape: Shape) -> Int {
  start = Clock.monotonic()
  var coordinator = requested(shape, none, Limits { allowance: count * 0.9s })
  for poll in take_polls(edit coordinator, start) {
    coordinator.note_change(poll.participant)
    coordinator.answer(poll, :agree, start + 4.9s)
  }

  for poll in take_polls(edit coordinator, start + 4.9s) {
    if not coordinator.answer(poll, :agree, start + 5.8s) { panic("someone wasn't topped up") }
  }

  close_all(edit coordinator, start + 5.8s)
}

// Insists on them all, and has each change once, which takes its last reconsultation. Returns how
// many were closed.
fn reconsult_last(shape: Shape) -> Int {
  now = Clock.monotonic()
  var coordinator = requested(shape, now + 20s, Limits { reconsults: 1 }), closed = 0
  while coordinator.next(now) is some(notice) {
    match notice {
      :prepare(poll) => {
        coordinator.note_change(poll.participant)
        coordinator.answer(poll, :agree, now)
      }
      :reconsult(poll) => coordinator.answer(poll, :agree, now)
      :close(teardown) => closed += teardown.steps.size - teardown.holdouts.size
      :show(_, _) | :dismiss(_) | :cancel(_) => panic("nobody asked or objected")
    }
  }

  closed
}

fn take_polls(edit coordinator: Coordinator, now: MonotonicTime) -> List<Poll> {
  var polls = List<Poll>()
  while coordinator.next(now) is some(:prepare(poll) | :reconsult(poll)) { polls.push(poll) }
  polls
}

// Prints how long a run took. It has to account for every participant, just once.
fn measure<E>(title: Str, run: fn() -> Int fails E) {
  start = Clock.monotonic()
  counted = run()
  if counted != count { panic("{title}: counted {counted} of {count} participants") }
  Console.print("{title}: {Clock.monotonic() - start}")
}

fn main() {
  for shape in Shape.all {
    measure(shape.name, () => ask_all(shape, insists: false))
    measure("{shape.name}, insisted", () => ask_all(shape, insists: true))
  }

  for shape in Shape.all {
    measure("{shape.name}, topped up", () => top_up_saves(shape))
  }

  for shape in Shape.all {
    measure("{shape.name}, last reconsultations", () => reconsult_last(shape))
  }

  measure("forced", () => force_hung_children())
  measure("cut off", () => cut_off_saves())
}
