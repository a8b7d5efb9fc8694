# Reviews

## 2027-01-07, of 7dcd1b7
I found two bugs, and one fault in the tests. Unless a case says otherwise, the limits are the
defaults, times are from 0 s, and "window" is registered first, with its documents inside it.

### What I tried
- README.md's two examples from a fresh project, the demo and test/large.stet. All do as it says.
- Forcing, insisting, objecting, changing and top-ups against each other, ties between cutoffs, the
  same request twice, a copied coordinator, the smallest and largest limits, the distant past and
  future, and names that are empty or have a line break. Nothing panicked.
- 5,000 participants, wide, deep and separate, each changing once, and wide and separate ones
  changing on every poll. All took under 10 s but one shape that I don't count as real: a chain
  5,000 deep that's asked to quit, with an insisted suspend on every level, which I stopped at 40 s.
- About a million runs of the random tests in tests/sessions.tests, with the fault below worked
  around. They found nothing else.

### Bug 1: one participant that keeps saving uses up a shutdown, and the rest are quit unasked
**Input.** Register "notes" and then "log" inside window, and insist that window quit by 20 s. Take
the notices in a loop and answer each poll as it comes, as README.md's "Shutting down" does. On each
of its polls, log spends 0.25 s saving, reports that change and agrees. Notes and window agree at
once if they're polled.

**Right answer.** Notes and window are told to prepare long before the cutoff, and only log is a
holdout. README.md says that "everyone gets until the cutoff to save", and that an insisted request
is "polled and merged like any other". With `request` in place of `insist`, notes is polled at
0.25 s.

**What it did.** `next` returned 80 polls in a row, all for log. Notes and window were never polled.
At 20 s a forced teardown quit all three and named notes and window as `:silent`, so notes's unsaved
work was lost. I saw this in a built program, on the real clock.

- Ten such logs whose saves take 20 ms each do the same: 995 polls, and none for notes or window.
- It holds up other closes too. First insist that a separate "terminal" quit by 5 s, and have it
  agree at 0 s. Its teardown came at 20 s, though `next` was called every 0.25 s. README.md says
  that an insisted request "ends in a teardown by the cutoff".

### Bug 2: a participant that's been forced out still cancels a close, if another is insisted on
**Input.** Register "notes" and "draft" inside window, and "terminal" outside it. Request that window
quit, and insist that terminal quit by 20 s. Window and draft agree. Notes reports a change and
agrees on each of its 101 polls. Before the next call of `next`, force notes to quit, and have
terminal object.

**Right answer.** Forced teardowns quit terminal and notes, and an unforced one quits draft and
window. Nothing is canceled. NOTES.md and the ticket both say that a plainly forced request goes
before a cancellation by one that kept changing, and terminal has no part in window's close. Without
the request for terminal, window does quit.

**What it did.** It canceled window's quit with "notes kept changing", and told window, notes and
draft to carry on. Then it forced terminal and notes. No work is lost.

NOTES.md also puts the older insisted request before the forced one, and the cancellation before the
insisted one. No order meets all three rules here, so one of them needs rewording.

### A fault in the tests
With the seed 3225809764 and `insists: true`, the random session in tests/sessions.tests fails at
tests/referee.tests:195. The coordinator is right: `Referee.finish` allows four rounds of agreement,
and this session ends properly in the fifth. A run of `stet test --for 60s` found it, and any run
that draws such a seed will fail.

### For the owner to decide
Each of these follows README.md or NOTES.md, but could hurt a user. I saw each one.

These can lose work:
1. **A bound participant's reconsultations can run out long before its cutoff.** Insist on window by
   20 s, while draft saves until 6 s. Notes changes every 50 ms until 5.05 s, as if someone were
   typing, and agrees to each poll. It isn't asked about its last change, and is quit as `:outdated`
   at 6 s, with 14 s to spare.
2. **An objection to suspending forfeits the chance to save before quitting.** Insist that window
   suspend, and have notes object. Then insist that notes quit by 60 s. It's quit at once, and is
   never told to prepare to quit.
3. **An unrelated question hides a shutdown's.** Terminal's question, from an ordinary close, is on
   the screen when window is insisted on. Notes asks where to save. That's never shown, and notes is
   quit as `:asking` at the cutoff.
4. **A copy of a coordinator accepts the original's polls.** Copy one, and ask each to quit notes.
   An agreement to the original's poll quits the copy's notes.

These cancel or hold up a close, or misreport it:

5. **An extension can leave nothing for a top-up** (NOTES.md's open question). Notes is granted 30 s,
   and finishes saving at 34.9 s. It's reconsulted with 0.1 s left, and is blamed at 35 s. That's the
   harm that the ticket set out to stop.
6. **Top-ups that nobody uses can leave nothing for a save.** With a minimum of 8 s, ten documents
   that are reconsulted and agree at once use the whole allowance. Notes then asks for 10 s, gets
   0 s, and its 7 s save cancels the close. With a minimum of 0 s, the close goes ahead.
7. **One unanswered question blocks other closes for ever.** Notes is granted 30 s and asks. In a
   separate close, terminal is then granted nothing, its question isn't shown, and there's no
   deadline.
8. **A choice doesn't say which question it's for.** Notes asks "Save?" and then "Overwrite?" on one
   poll. A late `note_choice` for the first counts, and dismisses the second.
9. **Holdouts can name those who agreed.** Insist that window suspend, and that it quit, both by
   20 s. Window and draft agree to quit, and notes is saving. At 20 s all three are suspended, and
   then quit with all three named as `:silent`.

### What's called proved
I made each of these slips in a scratch copy, and `stet prove` still proved every claim. The tests
catch the first four, and README.md already named the fifth. It now names them all as only tested.
- Bound participants are never polled.
- A bound participant's objection causes a cancellation.
- A cancellation tells a bound participant that's saving to carry on.
- An insisted request is forced though everyone has agreed.
- An insisted request doesn't wait for one that has yet to answer.

## 2027-01-07, of 5321944
A second look at the same code, so all that's above still stands, and the numbers go on from there.
I found two more bugs. They're akin to bug 1, but the slow participants here aren't bound, so try
these inputs again once that's fixed. The setup is as above.

### What I tried
- A caller that saves inside its loop of notices, on the real clock, with two closes at once. That
  found both bugs.
- 600,000 random sessions, each run with and without closes in an unrelated tree, which asked no
  questions and left enough allowance. The 184 that differed did so at a "kept changing"
  cancellation, as in bug 2. None of 300,000 differed when the other tree had no insisted requests.
- 200,000 random sessions with a minimum of 0 s, against 349024b, from before top-ups. The notices
  and results were the same, as the ticket asks. Nor does it matter where the clock starts.
- JavaScript and Wasm builds, which gave the same answers as a native one in 3,000 sessions.
  `stet release` passes, and so does `stet prove deps` in a project that adds the package.
- About 5,000 participants in 70 windows or in pairs: separate cancellations, timeouts and cutoffs,
  merging them all, a request that's repeated 2,000 times, and insisted suspends during a quit. Then
  a million tabs, opened and closed one by one. None took more than about 3 s.

### Bug 3: an ordinary close that keeps saving hides a shutdown's question, and its work is lost
**Input.** Register "notes" inside window, and "log" outside it. Request that log quit, and insist
that window quit by 20 s, in either order. Answer each poll as it comes, as README.md's examples do.
On each of its polls, log spends 0.25 s saving, reports that change and agrees. Window agrees. Notes
asks "Save where?", and agrees as soon as that's shown and the user has chosen.

**Right answer.** The question is shown long before the cutoff, and window quits unforced. No other
question is ever on the screen, log has no part in window's close, and README.md says that "everyone
gets until the cutoff to save". Without the request for log, the question is shown at once.

**What it did.** Notes had asked by 0.25 s, but every notice from then until 20 s was a
reconsultation of log. The question was never shown. A forced teardown quit notes and window, and
named notes as `:asking`. Log's close was canceled at 25 s.

With a minimum of 0 s, log times out at 5 s, the question is shown, and nothing is lost. So top-ups
have made this worse.

### Bug 4: an insisted request that everyone has agreed to misses its cutoff, behind ordinary saves
**Input.** Register "notes" inside window, and 100 documents inside a separate "project". Insist that
window quit by 5 s, and then request that project quit. Answer each poll as it comes. Notes and
window agree at once. Each document spends 0.1 s saving, and then agrees. Nobody reports a change.

**Right answer.** Window's teardown comes by 5 s. README.md says that an insisted request "ends in a
teardown by the cutoff", and `next` was called every 0.1 s. If notes objects instead, the teardown
comes at once, so agreeing is what makes it late.

**What it did.** The teardown came at 10 s, after all of project's polls. With bug 3's log in place
of project, requested first, it came at 25 s. NOTES.md's rule 10 isn't broken, since the notices
hadn't run out, but a program that's stopped at the cutoff never gets to close notes.

### For the owner to decide
Each of these follows README.md or NOTES.md, but could hurt a user. I saw each one.

These can lose work:

10. **More than 100 documents can use up their window's reconsultations in a shutdown.** Insist on
    window by 20 s. It agrees, and each document's save then changes it, as in the demo. With 101
    saves, 10 ms apart, it's quit as `:outdated` at 1.01 s. With 100, or with `request`, it quits
    unforced. This is item 1, but nobody has to be typing.
11. **A bound participant can use up its reconsultations while its question waits its turn.** Insist
    on window by 20 s. Notes's question is up until 6 s. Log asks on each poll, and changes every
    50 ms until 5.05 s. It's quit as `:asking` at 6 s, with its question never shown and 14 s to
    spare. With `request`, it's shown.
12. **A question about suspending keeps its participant from hearing of a shutdown.** Request that
    window suspend, and leave notes's question on the screen. Then insist that window quit by 20 s.
    Notes is never polled to quit, so it can't save by itself, and is quit as `:asking`.
13. **A cutoff for suspending can shut out an objection to quitting.** Request that window quit, and
    have notes agree. Insist that notes suspend by 1 s. At 1 s, before `next`, notes objects and
    window agrees. The objection is refused, and both quit unforced, with no holdouts.

These cancel a close:

14. **An old objection to suspending cancels a quit that nobody was asked about.** Insist that window
    suspend by 20 s. Notes objects, and draft is saving. A request to quit window is then canceled at
    once, and draft is told to carry on in the middle of its save.
15. **Sleeping during a quit can get a participant blamed.** Request that window quit, and leave
    notes's question up. Insist that window suspend by 2 s. Both are suspended and at once told to
    prepare to quit. Unless the caller wakes them, notes "didn't answer in time" at 7 s.
