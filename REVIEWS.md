# Reviews

## 2027-01-07, of 7dcd1b7
I found two bugs, and one fault in the tests. Unless a case says otherwise, the limits are the
defaults, times are from 0 s, and "window" is registered first, with its documents inside it.

### What I tried
- README.md's two examples from a fresh project, the demo and test/large.stet. All do as it says.
- Forcing, insisting, objecting, changing and top-ups against each other, ties between cutoffs, the
  same request twice, a copied coordinator, the smallest and largest limits, the distant past and
  future, and names that are empty or have a line break. Nothing panicked.
- 5,000 participants, wide, deep and separate, each changing once, and wide and separate ones
  changing on every poll. All took under 10 s but one shape that I don't count as real: a chain
  5,000 deep that's asked to quit, with an insisted suspend on every level, which I stopped at 40 s.
- About a million runs of the random tests in tests/sessions.tests, with the fault below worked
  around. They found nothing else.

### Bug 1: one participant that keeps saving uses up a shutdown, and the rest are quit unasked
**Input.** Register "notes" and then "log" inside window, and insist that window quit by 20 s. Take
the notices in a loop and answer each poll as it comes, as README.md's "Shutting down" does. On each
of its polls, log spends 0.25 s saving, reports that change and agrees. Notes and window agree at
once if they're polled.

**Right answer.** Notes and window are told to prepare long before the cutoff, and only log is a
holdout. README.md says that "everyone gets until the cutoff to save", and that an insisted request
is "polled and merged like any other". With `request` in place of `insist`, notes is polled at
0.25 s.

**What it did.** `next` returned 80 polls in a row, all for log. Notes and window were never polled.
At 20 s a forced teardown quit all three and named notes and window as `:silent`, so notes's unsaved
work was lost. I saw this in a built program, on the real clock.

- Ten such logs whose saves take 20 ms each do the same: 995 polls, and none for notes or window.
- It holds up other closes too. First insist that a separate "terminal" quit by 5 s, and have it
  agree at 0 s. Its teardown came at 20 s, though `next` was called every 0.25 s. README.md says
  that an insisted request "ends in a teardown by the cutoff".

### Bug 2: a participant that's been forced out still cancels a close, if another is insisted on
**Input.** Register "notes" and "draft" inside window, and "terminal" outside it. Request that window
quit, and insist that terminal quit by 20 s. Window and draft agree. Notes reports a change and
agrees on each of its 101 polls. Before the next call of `next`, force notes to quit, and have
terminal object.

**Right answer.** Forced teardowns quit terminal and notes, and an unforced one quits draft and
window. Nothing is canceled. NOTES.md and the ticket both say that a plainly forced request goes
before a cancellation by one that kept changing, and terminal has no part in window's close. Without
the request for terminal, window does quit.

**What it did.** It canceled window's quit with "notes kept changing", and told window, notes and
draft to carry on. Then it forced terminal and notes. No work is lost.

NOTES.md also puts the older insisted request before the forced one, and the cancellation before the
insisted one. No order meets all three rules here, so one of them needs rewording.

### A fault in the tests
With the seed 3225809764 and `insists: true`, the random session in tests/sessions.tests fails at
tests/referee.tests:195. The coordinator is right: `Referee.finish` allows four rounds of agreement,
and this session ends properly in the fifth. A run of `stet test --for 60s` found it, and any run
that draws such a seed will fail.

### For the owner to decide
Each of these follows README.md or NOTES.md, but could hurt a user. I saw each one.

These can lose work:
1. **A bound participant's reconsultations can run out long before its cutoff.** Insist on window by
   20 s, while draft saves until 6 s. Notes changes every 50 ms until 5.05 s, as if someone were
   typing, and agrees to each poll. It isn't asked about its last change, and is quit as `:outdated`
   at 6 s, with 14 s to spare.
2. **An objection to suspending forfeits the chance to save before quitting.** Insist that window
   suspend, and have notes object. Then insist that notes quit by 60 s. It's quit at once, and is
   never told to prepare to quit.
3. **An unrelated question hides a shutdown's.** Terminal's question, from an ordinary close, is on
   the screen when window is insisted on. Notes asks where to save. That's never shown, and notes is
   quit as `:asking` at the cutoff.
4. **A copy of a coordinator accepts the original's polls.** Copy one, and ask each to quit notes.
   An agreement to the original's poll quits the copy's notes.

These cancel or hold up a close, or misreport it:

5. **An extension can leave nothing for a top-up** (NOTES.md's open question). Notes is granted 30 s,
   and finishes saving at 34.9 s. It's reconsulted with 0.1 s left, and is blamed at 35 s. That's the
   harm that the ticket set out to stop.
6. **Top-ups that nobody uses can leave nothing for a save.** With a minimum of 8 s, ten documents
   that are reconsulted and agree at once use the whole allowance. Notes then asks for 10 s, gets
   0 s, and its 7 s save cancels the close. With a minimum of 0 s, the close goes ahead.
7. **One unanswered question blocks other closes for ever.** Notes is granted 30 s and asks. In a
   separate close, terminal is then granted nothing, its question isn't shown, and there's no
   deadline.
8. **A choice doesn't say which question it's for.** Notes asks "Save?" and then "Overwrite?" on one
   poll. A late `note_choice` for the first counts, and dismisses the second.
9. **Holdouts can name those who agreed.** Insist that window suspend, and that it quit, both by
   20 s. Window and draft agree to quit, and notes is saving. At 20 s all three are suspended, and
   then quit with all three named as `:silent`.

### What's called proved
I made each of these slips in a scratch copy, and `stet prove` still proved every claim. The tests
catch the first four, and README.md already named the fifth. It now names them all as only tested.
- Bound participants are never polled.
- A bound participant's objection causes a cancellation.
- A cancellation tells a bound participant that's saving to carry on.
- An insisted request is forced though everyone has agreed.
- An insisted request doesn't wait for one that has yet to answer.
