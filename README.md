# closing
A Stet package that coordinates quitting or suspending across nested participants, such as an
editor's windows and documents. Each may object, ask the user, take more time or save its work
before anything is torn down.

It does no input or output, and never reads the clock. You tell a `Coordinator` what has happened,
and then call `next` and act on each notice until there are none.

Add it with `stet add DIR local/closing`, where DIR is this folder.

```stet
import local/closing { Coordinator, Question }

fn main() {
  var coordinator = Coordinator.new()
  window = coordinator.register("window")
  notes = coordinator.register("notes.txt", window)
  names = Map.of_pairs([(window, "window"), (notes, "notes.txt")])

  coordinator.request(window, :quit)
  while coordinator.next(Clock.monotonic()) is some(notice) {
    match notice {
      :prepare(poll) | :reconsult(poll) => if poll.participant == notes {
        coordinator.answer(poll, :ask(Question { text: "Discard your edits?" }), Clock.monotonic())
      } else {
        coordinator.answer(poll, :agree, Clock.monotonic())
      }
      :show(poll, question) => {
        Console.print("{question.text} (yes)")  // A real program opens a dialog, and answers later.
        coordinator.answer(poll, :agree, Clock.monotonic())
      }
      :dismiss(_) => {}
      :close(teardown) => for step in teardown.steps {
        Console.print("{step.kind.name} {names[step.participant]}")
      }
      :cancel(cancellation) => {
        Console.print("{cancellation}")
        for participant in cancellation.carry_on { Console.print("{names[participant]} carries on") }
      }
    }
  }
}
```

This prints the question, `quit notes.txt` and `quit window`. [demo/main.stet](demo/main.stet) adds
a background save, a change and a cancellation. Build it with `stet build demo/main.stet -o tmp/demo`.

## Calls
| Call | What it does |
|-|-|
| `Coordinator.new(limits)` | The `Limits` are optional: `reply_time` is 5s, and `allowance` is 30s. |
| `register(name, parent)` | Adds a participant, at the top if there's no parent. |
| `request(target, kind)` | Asks to `:quit` or `:suspend` the target and everything inside it. Requests that overlap are merged, and share one outcome. |
| `force(target, kind)` | Closes them without asking. Use it to remove a participant that has crashed, too. |
| `answer(poll, answer, now)` | Gives `:agree`, `:object(reason)`, `:ask(question)` or `:saving`. The last two need another answer later. It returns false if it's too late. |
| `extend(poll, wanted, now)` | Asks for more time, and returns how much was granted. |
| `note_change(participant)` | Says that it has something new to lose, so its agreement no longer counts. |
| `next(now)` | Returns the next notice, if there is one. |
| `deadline()` | Says when to call `next` again, if nothing happens before then. |
| `name(participant)`, `allowance_left()` | Return what they say. |

A call that names a participant that has quit fails with `Gone`, apart from `name`, which returns none.

## Notices
| Notice | What to do |
|-|-|
| `:prepare(poll)` | Tell the participant to prepare for `poll.kind`, and bring back its answer. |
| `:reconsult(poll)` | Ask it again. It has changed, or a suspend has become a quit. |
| `:show(poll, question)` | Ask the user, and pass their choice to the participant, which then answers the poll. |
| `:dismiss(poll)` | Take the question down, if it's still up. |
| `:close(teardown)` | Close each of its `steps` in order: children first, and otherwise newest first. |
| `:cancel(cancellation)` | Tell each of `carry_on` to carry on. It has the `objector` and the `cause`. |

Carry out a teardown before you let anything change again, since it can't be called off. Don't block
on a dialog while other answers may be arriving: only the participants that are waiting for the user
have their time stopped.

Most calls take time in proportion to the number of participants. Closing 5,000 at once, each with a
question, takes about 0.2 s in all, or 1.5 s as 5,000 separate requests.

## What's proved
For any series of calls ([proved.stet](proved.stet), and the claims in [closing.stet](closing.stet)):
- Unless a teardown is forced, everyone in it has agreed to that kind of close, in answer to a poll
  that was sent after its last reported change.
- A teardown has its requests' targets and everything inside them, once each, with children before
  their parents. A forced one is exactly the subtree that was passed to `force`.
- A participant that's told to prepare stays prepared until a notice tells it to close or carry on.
  It isn't told to prepare again before that, or to carry on when it isn't prepared.
- It isn't forgotten: when `next` returns none, each close is waiting for a deadline that's still to
  come, or for the user while a question is on the screen. A user who never answers can hold a close
  up forever.
- Each extension is deducted from the allowance, which never goes below zero. Nothing is given back
  except by a teardown or a cancellation.
- A question is only shown after the last one has been dismissed.
- No index or sum can fail, short of a 64-bit counter running out. Five `panic` calls check at run
  time for states that only a bug could reach.

## What's only tested
These are checked by examples, and in random sessions against a referee that keeps its own books:
- A close gives back just its own share of the allowance, and only when all of it has ended.
- Deadlines fall where they should, and an extension moves one by the amount that was granted.
- Answers that are in time count, and a close that everyone agrees to goes ahead.
- Each request ends exactly once, and an unforced one closes nothing beyond what was asked.
- A cancellation names a real objector, with the right cause.
