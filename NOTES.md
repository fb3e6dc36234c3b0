# Notes

## Open questions about the spec
- **Does a feature need what must come first?** Taken as yes: a task stays while any task that stays comes after it. The other reading, that it only orders the tasks that are left, could drop work that something rests on. The cost is that a "final report" which comes after every task holds them all in the plan.
- **What about a task that no feature lists?** If no other task comes after it either, it's taken as work for the whole project, such as a report, and no cut drops it.
- **Which days count?** Monday to Friday, with no holidays. Lengths and savings are in those working days, so a finish that moves from Monday to the Friday before saves one day.

## What must always hold
1. A task is dropped only when no remaining feature needs it.
2. The saving that I'm shown is the change in the finish date that I get, even when that's zero.
3. Nobody is scheduled for two tasks at once.
4. No task starts before the tasks that must come first are done.
5. The feature that I'm offered is the one whose removal saves the most time for its value.
6. A plan is saved only when it fits, and it lists every cut.
7. What I've typed and decided is never lost without my being told.
