# Notes

## Rules that must always hold
1. Unless I force it or insist on it, nothing is torn down until everything affected has agreed, or
   been forced to suspend, since it last changed. Agreeing to suspend isn't agreeing to quit.
2. If I'm told to prepare, I'm later told exactly once to close or to carry on. A teardown only
   leaves me out if I've already been forced to close.
3. The extra time that's handed out never adds up to more than the allowance.
4. I never see two questions at once.
5. Nothing is torn down before the things inside it, and nothing that I didn't ask to close is.
6. Each of my requests ends exactly once, and a cancellation names someone who really objected, ran
   out of time or kept changing.
7. Participants that keep changing can't hang my program.
8. Nothing that came from another coordinator counts as agreement, gets time or closes anything in
   this one.
9. Once I've reported the user's choice, that participant has a deadline again. A choice is never
   agreement.
10. Once I've taken all the notices at or after its cutoff, a request that I insisted on has ended
    in a teardown.
11. Whoever is torn down has either agreed or is named as a holdout, never both.
12. Insisting never cuts off a save before that participant's earliest cutoff, and never closes
    anything outside its subtree without agreement.
13. A top-up never shortens a participant's time, and never leaves it with more than the minimum.
14. Nobody is topped up except when it's reconsulted, and never while it's bound.
15. While a bound participant that isn't done has yet to be told to prepare, nobody is reconsulted,
    and nobody who isn't bound is polled.
16. Once everyone in a close that I insisted on has agreed or is done, it's torn down before anyone
    else is polled.
17. Before a participant's earliest cutoff, insisting never quits it unless it has answered a poll
    to quit.

## Other rules that a user would notice
A participant is *bound* while a request that I insisted on affects it.

- A copy of a coordinator, as in `var b = a`, shares its identity, so each accepts the other's
  polls.
- A participant gets one `reply_time` when it's told to prepare, and being reconsulted doesn't renew
  it. The time runs from its poll until it agrees or asks the user, and again while it's saving or
  after the user's choice is reported. If it stays silent after a choice, the cause is `:timed_out`.
- Whenever it's reconsulted with less than the minimum left, it's *topped up* to that, without
  asking. The minimum is `min_reconsult_time`, which is 1 s unless the caller sets it to 0 s or
  more. A top-up is then like the rest of its time. Being told to prepare tops nobody up, even if
  the minimum is longer than `reply_time`, and nor does the user's choice.
- A bound participant's only deadline is its earliest cutoff, even if its own had passed or it's
  waiting for the user. An extension grants it nothing and costs nothing.
- Silence is never agreement. A participant that runs out of time cancels its close, and is named as
  the objector, unless it's bound or being forced.
- An answer that comes at the deadline is too late, even if `next` hasn't been called yet. So is a
  choice that comes at the cutoff.
- A time that's earlier than one given before is taken to be that later time. So after
  `distant_future()`, every poll runs out of time at once.
- All the closes in progress share one allowance, which covers the sum of their extensions and
  top-ups, even those that run side by side. A close that has used it all leaves none for another
  until it ends.
- An extension or a top-up is cut down to what's left of the allowance, so those who ask or are
  reconsulted first get it first. Unused time isn't refunded.
- An objection is final for its poll. Any other answer can be replaced by a later one.
- Once I've insisted that a participant quit, its objection to a poll to suspend doesn't answer for
  that. It's reconsulted, to quit, which uses up none of its reconsultations. Until then, the
  objection still answers for an insisted suspend, and holds up nobody's last reconsultation.
- A bound participant's objection cancels nothing, unless it's asked to quit and I've only insisted
  that it suspend. Then it cancels, even if what it objected to was an earlier poll to suspend.
- A change that's reported while a poll is under way causes a reconsultation, even if the change is
  the participant's own save.
- Those who changed are reconsulted together, once everyone else in their close has answered. One
  that's bound is reconsulted as soon as it has answered itself, unless it has changed and has just
  one reconsultation left. That one waits until the rest of its close has answered or objected, even
  to polls that are out of date, and an insisted request waits for it. Being asked to quit, after a
  poll to suspend, uses none up and so never waits.
- A participant that changes again after 100 reconsultations, which the caller can set, cancels its
  close and is named, however little time has passed. One that's bound just isn't polled again.
- Questions are shown in the order that participants joined a close, which is newest first for one
  request, but a bound participant's goes before any other. One that's on the screen stays up. A
  question is dropped if its participant changes before it's shown.
- A question is dismissed before its participant is told to close or carry on.
- A participant that registers inside one that's being closed joins that close. If its parent is
  done with the close, the parent stays done.
- Merged requests share one outcome. If closing a tab is merged with quitting, and another tab
  objects, both are canceled. But a request that I insisted on is never canceled.
- A cancellation leaves bound participants their answers and questions, and they don't carry on. But
  one that was asked to quit, and now only has to suspend, carries on if it was prepared, and starts
  over. The close keeps its share of the allowance until its last request ends.
- Merged requests stay merged, even if the one that joined them is fulfilled by force or canceled.
- Where a quit and a suspend are merged, only those that a request asked to quit do so.
- After a suspend, the participants stay registered, and a later request polls them like any others.
  Waking them up is the caller's job.
- A forced close gives nobody time to save. A caller that wants to offer a chance insists instead.
- A request that I insisted on ends unforced if everyone in its close has agreed or is done, even
  after its cutoff. Otherwise it's carried out like a forced one, but leaves out those who are done.
  That's at its cutoff, or sooner once everyone it affects has agreed or objected to its kind, is
  done, or has answered and changed with no reconsultation left. An answer about quitting covers
  suspending. One that's saving, or whose question is on the screen, hasn't answered yet.
- Forced requests, and insisted ones that are ready to be carried out, go oldest first, after any
  cancellation and before any poll. But a plainly forced one goes before a cancellation by one that
  kept changing, unless it's behind an older insisted one that's ready. Then that cancellation goes
  before both. Forcing fulfills an insisted request as it would an ordinary one.
- After those, and before any other notice, comes the unforced teardown of a close that has an
  insisted request, and then a bound participant's question, if none is on the screen. Then bound
  participants are told to prepare, earliest cutoff first. Then they're reconsulted, first the one
  whose latest poll is oldest. Ties go in the order of joining, and a close has the place of the
  first to join it, bound or not.
- Every teardown lists those in it who hadn't agreed, in the order of its steps. To have agreed, a
  participant's last answer to its latest poll is agreement, with no change since that poll.
  Agreeing to quit covers suspending. One that's done, and is plainly forced again, is listed as
  silent.
- An answer doesn't outlive being told to close or carry on. One that agreed to quit, was forced to
  suspend, and is made to quit before it's polled again is a holdout, as silent.
- A forced request is never merged, so it can't be canceled and doesn't force anything outside its
  own subtree.
- A forced suspend fulfills the requests to suspend that are inside it. Any other request that
  affects those participants goes on. Those that are then told to prepare again start over, with a
  whole `reply_time` and all their `reconsults`, and keep their place in the order of joining. They
  lose their extensions and top-ups, which stay charged to the close until it ends.
- While a forced request of either kind is waiting to be carried out, nobody that it affects cancels
  a close by running out of time, whenever the deadline passed. Its late answer is still refused.
  Its objection still cancels first, as does the timeout of anyone who isn't being forced.
- A close lasts until `next` reports its end. So an ordinary request that's merged into one that's
  about to be canceled is canceled with it.
- If several participants have objected or run out of time, the one that joined first is named.
  The same goes for those that kept changing, who are only named once the rest have answered.
- A teardown or a cancellation lists its requests oldest first.
