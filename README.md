# Cut It to Fit

Your project is late. This terminal program offers its features one at a time, best cut first, and shows the days that each cut would really save. Keep the feature, drop it or take its simpler version until the plan fits, and then write the plan out with its list of cuts.

```
  1 Cut   2 Schedule   3 Tasks   4 Features            Deadline Fri 19 Feb 2027
 Finishes Fri 19 Mar 2027, 20 working days late           Start Mon 11 Jan 2027
 ██████████████████████████████████████████████│██████████████████████████████
 ╭ Cut Live chat? Its value is 4 ─────────────────────────────────────────────╮
 │  d  Drop it                                          saves 12 working days │
 │     Finishes Wed 3 Mar 2027, 8 working days late                           │
 │     Drops Chat server, Chat window                                         │
 │     Leaves Accounts (for Listings)                                         │
 │  s  Take Email the seller, value 3                   saves 11 working days │
 │     Finishes Thu 4 Mar 2027, 9 working days late                           │
 │     Drops Chat server, Chat window                                         │
 │     Adds Email button                                                      │
 │     Leaves Accounts (for Listings)                                         │
 │  k  Keep it                                                                │
 ╰────────────────────────────────────────────────────────────────────────────╯
```

## Running it

    stet build
    cp examples/campus-market.json tmp/project.json
    tmp/main tmp/project.json tmp/plan.txt

The example has ten weeks of work and six weeks to do it in. Press `s`, `d`, `d`, `s` and then `w`, and read tmp/plan.txt.

The first file holds the project and your decisions, and is saved at every change. Name one that doesn't exist to start your own: set the dates, add the tasks, and then add the features. It's JSON, so you can also write it by hand, like the example.

A task that no feature lists, and that no feature's tasks come after, is work for the whole project, such as testing or a demo. It's never cut. It waits for the tasks before it that are still in the plan, and keeps none of a feature's work there.

| Where | Keys |
|-|-|
| Any page | `1` to `4` change the page, `t` sets the dates, `q` quits |
| Cut | `d` drops, `s` takes the simpler version, `k` keeps, `u` undoes, `r` reconsiders when the queue runs out, `w` writes the plan once it fits |
| Tasks and Features | Up and Down select, `a` adds, Enter edits, `x` removes |
| A dialog | Tab goes to the next field, Space ticks a task, Enter accepts, Esc cancels |

The scheduler searches for the earliest finish, which for a few dozen tasks it nearly always can confirm. Otherwise it uses the best schedule that it finds in a fixed number of steps. A key takes about 0.1 s with 200 tasks and 50 features, and 4 s with 1,000 tasks and 200 features.

## What's proved
These are about a project whose names have been matched to its tasks and people, and they count in working days.

- The tasks that count as needed are just those that a remaining feature lists, whatever must come before those, and work for the whole project. With every feature dropped, no task that a feature lists is needed.
- Nobody is scheduled for two tasks at once. Each scheduled task gets its full days, and the finish is the end of the last one.
- The saving in an offer equals the change in the recomputed finish when you take it, and the savings of the cuts add up to all the time that was saved.
- While the plan is late, the queue has every feature that's undecided, and none saves more time for its value than the one on offer.
- A plan that needs more working days than it has isn't written.

## What's checked at run time
Every schedule is checked to have each needed task once and no other, in an order that puts no task ahead of one that must come first. Given that order, it's proved that a task starts only when the scheduled tasks that come before it are done, even if those between them were cut.

## What's only tested
- That the schedule is the shortest, which is compared with trying every order on small projects, with and without cuts.
- Matching names to tasks and people, and turning dates into working days and back.
- The screens, including what they name as needing a task, the keys, editing, undo, and the text of the plan with its list of cuts.
- Saving and loading, including on a failing disk and with two runs at once.
