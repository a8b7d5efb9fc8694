# Notes

## Open questions
SPEC.md leaves these open. Each says what was decided.

- **Does a forced close give anyone time to save?** No. It tears down at once, and asks nobody. A
  caller that wants to offer a chance makes an ordinary request first, and forces it later.
- **Do merged requests share one outcome?** Yes. If closing a tab is merged with quitting, and
  another tab objects, both are canceled. A forced request is never merged, so it can't be canceled
  and doesn't force anything outside its own subtree.
- **What does the "overall allowance" cover?** The sum of all extensions granted in all the closes
  that are in progress, even those that run side by side, since a later request may merge them.
- **What does silence mean?** It's never agreement. A participant that runs out of time cancels the
  close, and is named as the objector.
- **What's left after a suspend?** The participants stay registered, and a later request polls them
  like any others. Waking them up is the caller's job.

## Rules that must always hold
1. Unless I force it, nothing is torn down until everything affected has agreed since it last
   changed. Agreeing to suspend isn't agreeing to quit.
2. If I'm told to prepare, I'm later told exactly once to close or to carry on.
3. The extra time that's handed out never adds up to more than the allowance.
4. I never see two questions at once.
5. Nothing is torn down before the things inside it, and nothing that I didn't ask to close is.
6. Each of my requests ends exactly once, and a cancellation names someone who really objected or
   ran out of time.
