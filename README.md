# closing
This Stet package helps a program to quit or suspend its parts without losing anyone's work. In an
editor, for example, a window holds documents, and any of them may have unsaved changes. The package
asks each part before anything is closed. A part may agree, object, put a question to the user, or
take more time to save. The result is either a list of what to close, in order, or a cancellation
that names the part that stopped it.

You tell a `Coordinator` what has happened, and it tells you what to do next. It draws a random
identity when it's made. It does no other input or output, and never reads the clock.

To use it, run `stet add DIR local/closing`, where DIR is this folder. Then put an indented
`may use Random` below its entry in your package.stet, so that it can draw that identity.

## Running a close
1. Register each part, inside its parent if it has one. A registered part is a *participant*.
2. Request that one of them quit or suspend. That starts a *close*, which affects it and everything
   inside it.
3. Call `next` until it returns none, and act on each *notice* that it returns. The first notices
   are *polls*, each of which tells one participant to prepare. Bring back their answers.
4. Call `next` again whenever you've reported something, and at the time that `deadline()` gives.

The close ends in a *teardown*, which lists what to close, or in a *cancellation*.

```stet
import local/closing { Coordinator, Question }

fn main() {
  var coordinator = Coordinator.new()
  window = coordinator.register("window")
  notes = coordinator.register("notes.txt", window)
  names = Map.of_pairs([(window, "window"), (notes, "notes.txt")])

  coordinator.request(window, :quit)
  while coordinator.next(Clock.monotonic()) is some(notice) {
    match notice {
      :prepare(poll) | :reconsult(poll) => if poll.participant == notes {
        coordinator.answer(poll, :ask(Question { text: "Discard your edits?" }), Clock.monotonic())
      } else {
        coordinator.answer(poll, :agree, Clock.monotonic())
      }
      :show(poll, question) => {
        Console.print("{question.text} (yes)")  // A real program opens a dialog, and goes on later.
        if coordinator.note_choice(poll, Clock.monotonic()) {
          coordinator.answer(poll, :agree, Clock.monotonic())
        }
      }
      :dismiss(_) => {}
      :close(teardown) => for step in teardown.steps {
        Console.print("{step.kind.name} {names[step.participant]}")
      }
      :cancel(cancellation) => {
        Console.print("{cancellation}")
        for participant in cancellation.carry_on { Console.print("{names[participant]} carries on") }
      }
    }
  }
}
```

This prints:

```text
Discard your edits? (yes)
quit notes.txt
quit window
```

[demo/main.stet](demo/main.stet) adds a background save, a change and a cancellation. You can run it
with `stet run demo/main.stet`.

| Notice | What to do |
|-|-|
| `:prepare(poll)` | Tell the participant to prepare for `poll.kind`, and bring back its answer. |
| `:reconsult(poll)` | Ask it again. It has changed, or a suspend has become a quit. |
| `:show(poll, question)` | Ask the user. When they choose, call `note_choice`, and then pass the choice to the participant, which answers the poll. |
| `:dismiss(poll)` | Take the question down, if it's still up. |
| `:close(teardown)` | Close each of its `steps` in order. Children come first, and otherwise the newest does. |
| `:cancel(cancellation)` | Tell each of `carry_on` to carry on. The cancellation has the `objector` and the `cause`. |

Carry out a teardown before you let anything change again, since it can't be called off. Don't block
on a dialog while other answers may be arriving, because only the participants that are waiting for
the user have their time stopped. A suspended participant stays registered, and a later request
polls it like any other. Waking it up is your job.

## How a close goes
**Answers.** A participant has *agreed* if its last answer to its latest poll is agreement, and it
hasn't changed since that poll. Agreeing to quit covers suspending, but not the reverse. An
objection cancels the close, and is final for its poll. Any other answer can be replaced by a later
one.

**Changes.** Call `note_change` when a participant has something new to lose. If it has been polled,
it's *reconsulted*, even if the change was its own save. Those who changed are reconsulted together,
in a *round*, once everyone in their close has answered. If one changes again after all its
`reconsults`, it cancels the close when the round is over, however little time has passed.

**Time.** A participant gets one `reply_time` when it's told to prepare, and being reconsulted
doesn't renew it. That time runs from each poll until it agrees or asks the user, and again while
it's saving or after the user's choice. If it runs out, the participant cancels the close. An answer
that comes at the deadline is too late, even if you haven't called `next` yet.

**Extra time.** A participant can ask for an *extension* with `extend`. One that's reconsulted with
less than `min_reconsult_time` left is *topped up* to that, counted from the notice, and doesn't
have to ask. Nothing else tops anyone up. Extensions and top-ups come out of one `allowance`, which
all the closes in progress share, and each is cut down to what's left of it. They're added up even
if they run side by side, and unused time only comes back when its close ends. So if many
participants may be slow at once, raise the allowance to cover them.

**Overlapping requests.** Requests that overlap are merged into one close, and share its outcome. If
closing a tab is merged with quitting, and another tab objects, then both are canceled. Where a quit
and a suspend are merged, only those that a request asked to quit do so.

## Forcing a close
`force` closes a participant and everything inside it without asking, and gives nobody time to save.
Use it to remove a participant that has crashed, too. A forced request is never merged or canceled.
Until it's carried out, nobody that it affects cancels a close by running out of time.

The teardown lists its *holdouts*, who are those that hadn't agreed, in the order of its steps. Each
has its `participant`, its `name` and a `reason`:

| Reason | What it means |
|-|-|
| `:objected(words)` | Its last answer was an objection. |
| `:saving` | Its last answer was that it was saving. |
| `:asking` | Its last answer was a question, whether or not that was shown. |
| `:outdated` | It agreed, but has changed since, or only agreed to suspend. |
| `:silent` | It wasn't polled, or hasn't answered since its poll or the user's choice. |

If you force a participant to suspend during a close that only asks it to suspend, it's *done* with
that close. It isn't polled, waited for or told to carry on, and only `force` tears it down again.
It's told to prepare again if, after the forced teardown, it reports a change or a new request
affects it. If the close asks it to quit, it prepares again at once.

## Shutting down
When there's only so much time, `insist` on the close and give a *cutoff*. Everyone gets until then
to save, nobody can cancel it, and the teardown lists the holdouts.

```stet
import clock { Timer }
import local/closing { Answer, Coordinator }

fn main() {
  var coordinator = Coordinator.new()
  window = coordinator.register("window")
  notes = coordinator.register("notes.txt", window)
  names = Map.of_pairs([(window, "window"), (notes, "notes.txt")])

  coordinator.insist(window, :quit, Clock.monotonic() + 20s)
  loop {
    while coordinator.next(Clock.monotonic()) is some(notice) {
      match notice {
        :prepare(poll) | :reconsult(poll) => {
          answer: Answer = if poll.participant == notes { :saving } else { :object("busy") }
          coordinator.answer(poll, answer, Clock.monotonic())
        }
        :close(teardown) => {
          for step in teardown.steps { Console.print("{step.kind.name} {names[step.participant]}") }
          for holdout in teardown.holdouts {
            match holdout.reason {
              :objected(words) => Console.print("{holdout.name} objected: {words}")
              :saving => Console.print("{holdout.name} was still saving")
              :asking | :outdated | :silent => Console.print("{holdout.name} hadn't agreed")
            }
          }
        }
        :show(_, _) | :dismiss(_) | :cancel(_) => {}  // A real program handles these as above.
      }
    }

    // A real program also wakes when a save ends, and then answers `:agree`.
    deadline = coordinator.deadline() else return
    _ = Timer.sleep(deadline - Clock.monotonic())
  }
}
```

This save never ends, so after 20 seconds the program prints:

```text
quit notes.txt
quit window
notes.txt was still saving
window objected: busy
```

Until an insisted request ends, everyone it affects is *bound*, newcomers too.
- A bound participant's earliest cutoff is its only deadline, even if its own had passed or it's
  waiting for the user. An answer or a choice at the cutoff is too late. An extension grants it
  nothing, and it isn't topped up.
- Once it has answered, it's reconsulted without waiting for a round. But if it has changed and has
  just one reconsultation left, that one waits until the rest of its close has answered or objected.
  If it changes after that, it isn't polled again.
- It cancels nothing by objecting or by changing. The exception is an objection from one that's
  asked to quit, when you've only insisted that it suspend.
- Once you've insisted that it quit, its objection to a poll to suspend doesn't answer for that.
  It's reconsulted, to quit.
- A cancellation ends only the close's ordinary requests. A bound participant keeps its answer and
  its question, and isn't told to carry on. But one that was asked to quit, and now only has to
  suspend, carries on if it was prepared, and starts over.

If everyone in its close has agreed or is done, an insisted request ends unforced, even after its
cutoff. Otherwise it's carried out like a forced one, but without those who are done. That happens
at its cutoff, or sooner if it has nobody left to wait for. It waits for each participant that it
affects until that one has agreed or objected to it, is done, or has answered and changed with no
reconsultation left.

## The order of notices
`next` does the first of these that applies:
1. It dismisses a question that has had its answer or its choice.
2. It cancels a close over an objection or a timeout.
3. It carries out the oldest request that's forced, or that's insisted on and can't wait. If that's
   an insisted one, then any cancellation by one that kept changing goes first.
4. It tears down a close that has an insisted request, if everyone in it has agreed or is done.
5. It shows a bound participant's question, if none is on the screen.
6. It tells a bound participant to prepare, earliest cutoff first.
7. It reconsults a bound participant, first the one whose latest poll is oldest.
8. It tells anyone else to prepare, or goes on with a round of reconsultations.
9. Once everyone in a close has answered, it tears the close down, cancels it because someone kept
   changing, or begins another round.
10. It shows anyone else's question, if none is on the screen.

A question is always dismissed before its participant is told to close or carry on.
[NOTES.md](NOTES.md) says how ties go, and has the other fine points.

## Calls
| Call | What it does |
|-|-|
| `Coordinator.new(limits)` | Makes a coordinator. By default `reply_time` is 5s, `allowance` is 30s, `reconsults` is 100, and `min_reconsult_time` is 1s. Setting the last to 0s turns top-ups off. |
| `register(name, parent)` | Adds a participant, at the top if there's no parent. If the parent is being closed, it joins that close. |
| `request(target, kind)` | Asks to `:quit` or `:suspend` the target and everything inside it. |
| `insist(target, kind, cutoff)` | Makes a request that can't be canceled, and that ends in a teardown by the cutoff. It's merged like any other. |
| `force(target, kind)` | Closes the target and everything inside it without asking. |
| `answer(poll, answer, now)` | Gives `:agree`, `:object(reason)`, `:ask(question)` or `:saving`. The last two need another answer later. It returns false if it's too late. |
| `note_choice(poll, now)` | Says that the user has chosen. The question is dismissed, and the participant's time runs again, with what it had left. It still has to answer, and may ask again. It returns false, and only gives the time, unless the question was shown and hasn't since been dismissed, answered or chosen. It does the same once the participant's cutoff has come. |
| `extend(poll, wanted, now)` | Asks for more time, and returns how much was granted. |
| `note_change(participant)` | Says that it has something new to lose, so its agreement no longer counts. |
| `next(now)` | Returns the next notice, if there is one. |
| `deadline()` | Says when to call `next` again, if nothing happens before then. It includes every pending cutoff. |
| `cutoff(participant)` | Returns its earliest cutoff, or none if it isn't bound. |
| `name(participant)` | Returns the name that it registered with. |
| `allowance_left()` | Returns how much extra time can still be granted. |

A call that names a participant that has quit, or is another coordinator's, fails with `Gone`, apart
from `name` and `cutoff`, which return none. Another coordinator's poll is treated as one that's too
late. Two coordinators' participants, polls and requests never compare equal.

`Coordinator.new` uses the `Random` port, so it can't be a field's default. Call it for each
coordinator that you need. A copy has the same identity as its original, so each accepts the other's
polls.

## Limits
Work can still be lost in a shutdown, in these ways:
- A save that's made while you handle a poll spends everyone's time. If it runs past a cutoff, the
  teardown is late, and others may be closed unasked. So answer `:saving` to a long one, and make it
  in the background.
- Someone who never answers keeps a last reconsultation in its close from being sent.
- Last reconsultations in one close go one at a time, each once the one before has been answered, so
  their saves can't overlap. With `reconsults` at 1, ten saves of 3 s don't fit in 20 s.
- A question that's on the screen stays up, even if it's from another close, and a bound
  participant's waits behind it.
- A participant whose question about suspending is on the screen isn't polled to quit until that's
  been answered. If the user is away, it's quit at the cutoff without having been told to prepare
  for that.
- An insisted suspend's cutoff also shuts out answers about an ordinary quit. If a participant has
  agreed to quit and then objects at that cutoff, the objection doesn't count. It may then be quit
  unforced, and isn't named as a holdout.

These can cancel or hold up a close, or misreport it:
- Extensions can leave nothing for a top-up. A participant that saves until just before its deadline
  is then reconsulted with almost no time, and may be blamed for running out.
- Top-ups that nobody uses can leave nothing for an extension, so that a slow save cancels the
  close.
- A question that's never answered keeps all others from being shown, and its close keeps its share
  of the allowance. Unless you insist, there's no deadline for it. The same goes for a participant
  that hangs on the user's choice, if you don't call `note_choice`, which is optional.
- A choice doesn't say which question it's for. If a participant asks twice on one poll, a late
  `note_choice` for the first question dismisses the second.
- An answer doesn't outlive being told to close or carry on. So if you insist on a suspend and then
  a quit, with one cutoff, the second teardown can name those who had agreed to quit as `:silent`.
- An objection to an insisted suspend that's still pending cancels a later request to quit, at once,
  though nobody was asked about that. Others may be told to carry on in the middle of a save.
- Those who are made to suspend during a quit are told to prepare again at once. Unless you wake
  them, they run out of time and cancel the quit.

Most calls take time in proportion to the number of participants. Closing 5,000 at once, each with a
question, takes about 0.2 s in all, or 1.5 s as 5,000 separate requests. Insisting on them at once
takes about 0.3 s, and on each separately about 3 s. Those are a native build's times. Twice as many
take about four times as long, and that counts against `reply_time`: just polling 50,000 uses up the
default, unless each answer is given before the next poll is taken.

## What's proved
Stet's prover checks that the rules below hold for any limits and any series of calls, apart from
the gaps under [Where the proofs stop](#where-the-proofs-stop). The claims are in
[closing.stet](closing.stet). [proved.stet](proved.stet) and [ledger.stet](ledger.stet) prove the
main rules about agreement and time again, from a caller's own record of its calls.

The rules use three more words:
- A teardown is *forced* if `is_forced` is set. It comes from `force` or from `insist`.
- A bound participant is *fully bound*, unless it's asked to quit and you've only insisted that it
  suspend.
- A participant *blocks* its close by objecting, unless it's fully bound. It also blocks it by
  running out of time, unless it's bound or a `force` is about to close it.

**Agreement**
- Unless a teardown is forced, everyone in it has agreed to that kind of close, in answer to a poll
  that was sent after its last reported change, and hasn't taken that back.
- An answer counts just when it's to the participant's latest poll, in a close that's still going,
  before its deadline, and not after its own objection to that poll.
- Another coordinator's participant is never registered here. Its poll gets no time, and an answer
  or a choice for that poll never counts.
- A participant is only reconsulted because it has changed, at most `reconsults` times after it's
  told to prepare, or once more because a suspend has become a quit.
- While anyone blocks a close, `next` only dismisses questions and cancels.
- A cancellation names a participant that blocks the close, and its cause. Or else it names one that
  isn't bound, and has changed after using up its `reconsults`.
- A participant that's told to prepare stays prepared until a notice tells it to close or carry on.
  It isn't told to prepare again before that, or to carry on when it isn't prepared.
- When `next` returns none, every `force` has been carried out. Each close is then waiting for a
  deadline that's still to come, or for the user while a question is on the screen.

**Requests and teardowns**
- A teardown has its requests' targets and everything inside them, once each, with children before
  their parents. It quits a target that was asked to quit. Unless it comes from `force`, it leaves
  out those who are done.
- An unforced teardown has nobody else, and only quits those that one of its requests asked to quit.
- A forced teardown has nobody outside the subtree that you passed to `force` or `insist`, and only
  closes in the way that you asked.
- A participant becomes done just when a forced teardown suspends it, and a close that goes on only
  asks it to suspend. It's then not polled or told to carry on. It stays done with that close until
  it changes or a new request affects it.
- Those that a teardown quits are unregistered, and nobody else ever is.
- A request is pending until a teardown or a cancellation lists it, and is never listed again. A
  cancellation only ends requests of the objector's own close, and never a forced or insisted one.
- `register`, `request`, `insist`, `force` and `note_change` only fail for a participant that isn't
  registered.

**Insisting and holdouts**
- `cutoff` returns the earliest cutoff of the pending insisted requests that affect a participant,
  or none if there are none.
- When `next` returns none, each insisted request whose cutoff has come has ended in a teardown.
- An insisted request is only forced if someone in its close has neither agreed nor is done. It's
  then forced at its cutoff, or sooner if it has nobody left to wait for. That comes before any more
  polls or questions.
- While a participant's last answer is `:saving`, insisting doesn't close it before its earliest
  cutoff.
- Before a participant's earliest cutoff, insisting never quits it unless it has answered a poll to
  quit.
- While everyone in a close that you insisted on has agreed or is done, nobody is polled, no
  question is shown, and `next` doesn't return none.
- While a bound participant has a question that's up to date, and the screen is free, nobody is
  polled, only a bound participant's question is shown, and `next` doesn't return none.
- While a bound participant that isn't done has yet to be told to prepare, nobody is reconsulted,
  nobody who isn't bound is polled, and `next` doesn't return none. They're told earliest cutoff
  first.
- A bound participant's last reconsultation over a change is only sent once everyone in its close
  has answered or objected, or is done.
- A cancellation doesn't tell a fully bound participant to carry on. It keeps its poll, its answer
  and its cutoff.
- Whoever is torn down has either agreed or is a holdout, never both, and its reason is the one for
  its last answer. Nobody else is a holdout.

**Time**
- A bound participant's deadline is its earliest cutoff. Anyone else's is the time when the
  participant was told to prepare, plus the caller's `reply_time`, its own extensions and top-ups,
  and the time that it has spent waiting for others or the user. `deadline()` returns the soonest of
  the cutoffs and of the deadlines that are running.
- Time never runs backwards, whichever call gives it.
- If an answer would count and the participant isn't bound, `extend` grants what's wanted or what's
  left, whichever is less. Otherwise it grants nothing. Just that much is added to the deadline and
  taken from the allowance.
- A reconsulted participant that isn't bound is topped up by what it lacks of `min_reconsult_time`
  or what's left of the allowance, whichever is less. Just that much is taken from the allowance.
- A top-up never shortens a participant's time, and never leaves it with more than that minimum.
  Nobody is topped up except when it's reconsulted, and never while it's bound.
- The extensions and top-ups of all who haven't yet been told to close or carry on never add up to
  more than the allowance. A close keeps its share, through any merges, until all of it has ended.
  Then it gives the whole share back.

**Questions**
- A question is only shown after the last one has been dismissed.
- It stays up until you report the user's choice, its participant answers again, or its participant
  is about to be forced. It may also come down when someone blocks its close, unless its participant
  is fully bound.
- A choice counts just when its question is on the screen, with no answer or choice since it was
  shown, and before any cutoff of its participant's. The participant then has a deadline again,
  which is that cutoff or else the time that it had left. It hasn't agreed.
- A question is dismissed before its participant is told to close or carry on.

## Where the proofs stop
- They're about what a coordinator is told and what it returns. You have to report each change, act
  on each notice, and call `next` again by `deadline()`.
- They don't say that there's time for everyone to save. At its cutoff, a bound participant may be
  closed without having been polled, or without its question having been shown. It's then a holdout.
- For an insisted request, they take the code's word for three things, which are only tested: who is
  fully bound, whether a close that's forced had all agreed, and whom it still has to wait for. Only
  waiting for one that has answered `:saving`, or has yet to answer a poll to quit, is proved.
- They don't say that a close ends unless you insist on it. A user who never answers can hold one up
  forever, and so can a participant that goes silent after asking, if you don't report the choice.
  Even if you insist, they don't say how many notices come before the teardown.
- They don't say that two coordinators have different identities. Those are random, and the chance
  that two are the same is about 1 in 2^63. A copy always has its original's.
- They're about calls that return. No index or sum can fail, short of a 64-bit counter running out,
  but five `panic` calls check at run time for states that only a bug could reach.

## What's only tested
These are checked by examples, and most of them in random sessions too, against a referee that keeps
its own books:
- `next` runs out of notices, even if each poll causes a change and the clock stands still. A close
  that everyone agrees to goes ahead.
- Bound participants are reconsulted in turn, oldest poll first, and a last reconsultation is sent
  once the rest have answered. An insisted request waits for it.
- Closes with an insisted request are torn down before other unforced ones, and ties among bound
  participants go to the one that joined its close first.
- Once you've insisted that it quit, one that objected to suspending is reconsulted.
- Requests are merged just when they overlap. A cancellation ends all of its close's ordinary
  requests, and no other.
- A round only begins once everyone in its close has answered, and nobody is blamed for changing
  until it's over. One that's bound doesn't wait for a round.
- Forced and insisted requests go oldest first, and an insisted one goes after a cancellation by one
  that kept changing.
- After a cancellation, a bound participant that now only has to suspend carries on and starts over.
- Holdouts come in the order of their steps. Questions, a notice's requests and the choice among
  several objectors follow the order that [NOTES.md](NOTES.md) gives.
- Two coordinators that are made and used alike refuse each other's polls and participants.
- The defaults in `Limits` are the ones given above.
- Names, and the contents of a question, are passed on as they were given.

[test/large.stet](test/large.stet) runs the closes of 5,000 participants that are timed above,
tops up 5,000, sends 5,000 last reconsultations, forces 5,000 that have hung, and cuts off 5,000
saves.

## Finding your way in the code
Start with [closing.stet](closing.stet), which has the calls and their claims, and then read
[order.stet](order.stet), which decides on each notice.

| Files | What they hold |
|-|-|
| polling, questions, teardown, forcing, canceling | These make the notices. |
| insisting, binding | These work out who is bound, and when an insisted request can't wait. |
| messages, tree, member, roster, allowance | These have the types that a coordinator is made of. |
| rules, requests, scope, timing, spending, cutoffs, chances | These define the terms that the claims use, and aren't compiled. |
| proved, ledger | These prove the main rules again, from a caller's side. |
| tests/ | The examples use editor.tests, and the random sessions are checked by referee.tests. |

To check a change, run `stet prove` and `stet test --scripts`.
