# Notes
[README.md](README.md) explains the words that are used here, and gives the everyday rules. "I" is
the caller.

## Rules that must always hold
1. Unless I force it or insist on it, nothing is torn down until everything affected has agreed, or
   been forced to suspend, since it last changed. Agreeing to suspend isn't agreeing to quit.
2. A participant that's told to prepare is later told exactly once to close or to carry on. A
   teardown only leaves it out if it has already been forced to close.
3. The extra time that's handed out never adds up to more than the allowance.
4. The user never sees two questions at once.
5. Nothing is torn down before the things inside it, and nothing that I didn't ask to close is.
   Insisting never closes anything outside its subtree without agreement.
6. Each of my requests ends exactly once. One that I insisted on has ended in a teardown once I've
   taken all the notices at or after its cutoff.
7. A cancellation names someone who really objected, ran out of time or kept changing.
8. Participants that keep changing can't hang my program.
9. Nothing that came from another coordinator counts as agreement, gets time or closes anything in
   this one.
10. Once I've reported the user's choice, that participant has a deadline again. Neither a choice
    nor silence is ever agreement.
11. Whoever is torn down has either agreed or is named as a holdout, never both.
12. Before a participant's earliest cutoff, insisting never cuts off its save, and never quits it
    unless it has answered a poll to quit.
13. Nobody is topped up except when it's reconsulted, and never while it's bound. A top-up never
    shortens a participant's time, and never leaves it with more than the minimum.
14. While a bound participant that isn't done has yet to be told to prepare, nobody is reconsulted,
    and nobody who isn't bound is polled.
15. Once everyone in a close that I insisted on has agreed or is done, it's torn down before anyone
    else is polled.

## Other rules that a user would notice
**Order**
- Ties go in the order that participants joined a close, which is newest first for one request. That
  covers polls, questions, and who is named if several have objected, run out of time or kept
  changing. A close has the place of the first to join it, bound or not.
- A teardown or a cancellation lists its requests oldest first.

**Time**
- A time that's earlier than one given before is taken to be that later time. So after
  `distant_future()`, every poll runs out of time at once.
- A participant that stays silent after the user's choice is named with the cause `:timed_out`.

**Answers**
- A question is dropped if its poll goes out of date before it's shown, and its participant then
  counts as having answered. One that's saving, or whose question is on the screen, hasn't answered.
- A round or a last reconsultation stops waiting for a participant once it has answered, even if its
  poll is out of date.
- Being asked to quit, after a poll to suspend, uses up no reconsultation. So it never waits as a
  last reconsultation does.
- An objection to quitting answers for suspending too. An objection to suspending still answers for
  an insisted suspend, and holds up nobody's last reconsultation, until its participant is
  reconsulted to quit.

**Merging**
- Merged requests stay merged, even if the one that joined them is fulfilled by force or canceled.
- A close lasts until `next` reports its end. So an ordinary request that's merged into one that's
  about to be canceled is canceled with it.

**Forcing**
- A forced teardown fulfills the requests that are inside it, even insisted ones, but a suspend only
  fulfills requests to suspend. Any other request that affects those participants goes on.
- Those that are then told to prepare again start over, with a whole `reply_time` and all their
  `reconsults`, and keep their place in the order of joining. They lose their extensions and
  top-ups, which stay charged to the close until it ends.
- One that's waiting to be forced is excused a missed deadline, whenever that passed, but its late
  answer is still refused. Its objection still cancels its close first, as does the timeout of
  anyone who isn't being forced.
- One that's done stays done if a newcomer registers inside it. If I force it again, it's listed as
  a silent holdout.
