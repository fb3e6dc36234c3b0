# Notes

## Open questions about the spec
- **Does a feature need what must come first?** Taken as yes: a task stays while any task that stays comes after it. The other reading, that it only orders the tasks that are left, could drop work that something rests on. The cost is that a "final report" which comes after every task holds them all in the plan.
- **What about a task that no feature lists?** If no other task comes after it either, it's taken as work for the whole project, such as a report, and no cut drops it.
- **Which days count?** Monday to Friday, with no holidays. Lengths and savings are in those working days, so a finish that moves from Monday to the Friday before saves one day.

## What must always hold
1. A task is dropped only when no remaining feature needs it.
2. The saving that I'm shown is the change in the finish date that I get, even when that's zero.
3. Nobody is scheduled for two tasks at once.
4. No task starts before the tasks that must come first are done.
5. The feature that I'm offered is the one whose removal saves the most time for its value.
6. A plan is saved only when it fits, and it lists every cut.
7. What I've typed and decided is never lost without my being told.

## Other rules
- Tasks take whole days, have one person each, and are never split or interrupted. Values are whole numbers from 1.
- Work begins on the start date, which doesn't move by itself as days pass. Work on the day of the deadline is in time.
- People whose names differ only in case or surrounding spaces are one person. Two tasks, or two features, can't have such names.
- The queue ranks by what dropping a feature saves, and not by its simpler version. A tie goes to the feature that removes more days of work for its value, and then to the one listed first.
- A cut that saves nothing is still offered, since two such cuts together may save time. One that would make the plan longer says how many days it adds.
- A kept or simplified feature isn't offered again until the queue is empty and the user reconsiders. A simplified one can then be dropped, and is ranked by its simpler version's value.
- Editing the listing keeps the decisions, and works out again what each saved. Removing a feature, or its simpler version, removes the decisions that needed it, and leaves its tasks listed.
- A task can't be removed while a feature or a task refers to it. Undo takes back decisions, and not edits.
- If something else changes the project's file during a run, it's left alone. The screen says "Not saved", and the project is printed on exit, as after any save that keeps failing.
- The plan's file is replaced only if it's empty or holds an earlier plan. It changes only when `w` is pressed.
