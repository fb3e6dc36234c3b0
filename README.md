# Cut It to Fit

This terminal program is for a team whose project has more work than time. You list the features, the tasks that they need and who does each task. The program schedules the work, and offers you one feature at a time, with the days that cutting it would really save. You keep it, drop it or take its simpler version, until the plan fits.

## Cutting a project to fit

The example has ten weeks of work, and six weeks to do it in. Run these commands from the top of this repository:

    stet build
    cp examples/campus-market.json tmp/project.json
    tmp/main tmp/project.json tmp/plan.txt

The Cut page opens with the feature whose removal saves the most time for its value.

```
  1 Cut   2 Schedule   3 Tasks   4 Features   5 Away   Deadline Fri 19 Feb 2027
 Finishes Fri 19 Mar 2027, 20 working days late           Start Mon 11 Jan 2027
 ██████████████████████████████████████████████│██████████████████████████████
 ╭ Cut Live chat? Its value is 4 ─────────────────────────────────────────────╮
 │  d  Drop it                                          saves 12 working days │
 │     Finishes Wed 3 Mar 2027, 8 working days late                           │
 │     Drops Chat server, Chat window                                         │
 │     Leaves Accounts (for Listings)                                         │
 │  s  Take Email the seller, value 3                   saves 11 working days │
 │     Finishes Thu 4 Mar 2027, 9 working days late                           │
 │     Drops Chat server, Chat window                                         │
 │     Adds Email button                                                      │
 │     Leaves Accounts (for Listings)                                         │
 │  k  Keep it                                                                │
 ╰────────────────────────────────────────────────────────────────────────────╯
```

1. Press `s` to take the simpler version of Live chat.
2. Press `d` twice, to drop Seller ratings and Recommendations.
3. Press `s` to take the simpler version of Card payments. The plan now fits, with 3 working days to spare.
4. Press `w` to write the plan, and `q` to quit.

The file tmp/plan.txt now has the schedule, the tasks that were left out, and these cuts:

    Simplified  Live chat        saves 11 working days
    Dropped     Seller ratings   saves 1 working day
    Dropped     Recommendations  saves 5 working days
    Simplified  Card payments    saves 6 working days

To start your own project, name a first file that doesn't exist yet. Set the dates, add the tasks, and then add the features. That file holds your project and your decisions, and is saved at every change. It's JSON, so you can also write it by hand, like the example.

### Keys

| Where | Keys |
|-|-|
| Any page | `1` to `5` change the page, `t` sets the dates, and `q` quits. |
| Cut | `d` drops, `s` takes the simpler version, `k` keeps, and `u` undoes a decision. `r` reconsiders when the offers run out, and `w` writes the plan. |
| Tasks, Features and Away | Up and Down select, `a` adds, Enter edits, and `x` removes. |
| Features | `b` puts the selected feature back in full. |
| A dialog | Tab goes to the next field, Space ticks, Enter accepts, and Esc cancels. |

## The rules

### Working days
Working days are Monday to Friday, except those when "Everyone" is away. Tasks, savings, days late and days to spare are all counted in them. Work on the day of the deadline is in time.

### Which tasks a cut removes
A task is a feature's work if a feature lists it, in either version, or if such a task comes after it, however far back. It stays in the plan while any remaining feature needs it.

Every other task, such as testing or a demo, is work for the whole project, and is never cut. It waits for the tasks before it that are still in the plan, but it doesn't keep them there. If you take a simpler version that replaces one of them, it waits for that version too.

An edit can change which kind of work a task is. So a task's or a feature's dialog asks first if it would take work for the whole project out of the plan, or turn a feature's work into work for the whole project. It doesn't ask about a task that leaves because you ticked it in that feature's dialog.

### Putting a feature back
The last cut often saves more than you needed. So while the plan fits, the Cut page names each cut feature that would still fit on its own, which in the example is Seller ratings. To put it back in full, press `4`, select it and press `b`.

You can put back any cut feature, even if that makes the plan late. It then counts as kept, and the other savings are worked out as if it had never been cut. `u` on the Cut page undoes that.

### People
Several people can share a task, which takes them all for all its days. Separate their names with a comma, `&`, `/`, `+`, `;` or the word `and`. No other task shares a day with one for `Everyone`, which you can also write as `All` or `Everybody`. Even so, a kickoff is sure to come first only if the other tasks are listed as coming after it.

Two names are one person if they differ only in case, in the spaces around them, in how many spaces are between their words, or in İ, I, ı and i. Other accents count, so `Éva` isn't `Eva`. Any other text is one more person, even `Everyone but Ben`. To help you spot a stray name, the Tasks page has a line such as "Team of 3: Ana, Anna, Ben".

### Absences
To list an absence, press `5` and then `a`. Type who is away, as you would for a task, and the first and last dates, or leave the last blank for one day. Untick any weekdays that it doesn't cover. In the file it goes beside the tasks, and you may leave out `"to"` and `"on"`:

    "away": [{"person": "Ben", "from": "2027-01-11", "to": "2027-01-31", "on": ["Mon", "Fri"]}]

A task pauses while any of its people is away, and they do nothing else until it's done. A task for `Everyone` pauses while anybody is away. A name that no task has is marked "has no task", in case it's a typo.

### The written plan
`w` writes the plan only once it fits. It asks first if you've changed the plan's file, or if that holds another plan. Each task is in the plan once: in the schedule, under "Tasks dropped", or under "Only for simpler versions".

## Limits

### A shorter schedule may exist
The program searches for the earliest finish. It nearly always finds that for up to about 30 tasks, or about 20 if many are shared. Absences make it harder. With a dozen of them, about one random project of 21 tasks in eight isn't settled, mostly among those with shared tasks.

When the search can't settle a project, it takes the best order that it finds in a fixed number of steps, or after a cut the order that it already had, if that's shorter. Every page and the written plan then say "A shorter schedule may exist". On such a project:

- The finish may be later than it has to be. On random projects of 50 to 200 tasks, a much longer search won up to one time in ten, by at most three days. With ten features that each pass through ten people, it won more often than not, by up to seven.
- A saving is still the change in the finish that you'll get. But the best possible schedules may differ by more or by less, so you may not need every cut. The warning is about the current finish alone, so an offer can be uncertain before it appears.
- The same cuts, made in another order, may give another finish.
- With more than ten cuts, the Cut page may not know whether a feature would fit. It then says "Others may fit too", and you can find out by putting one back and undoing that.

### Large projects are slow
This is about how long a key takes:

| Project | If the search settles quickly | If it can't settle |
|-|-|-|
| 50 to 80 tasks | | 1 s |
| 200 tasks | 0.1 s, with 50 features | 2 to 10 s |
| 1,000 tasks | 4 s, with 200 features | 15 s or more |

With a dozen absences, a key takes half a second or less on a project the size of the example. With a hundred, it takes about 10 s on 1,000 tasks.

Opening a plan that fits, or putting a feature back, usually takes about as long as a key does. Where the search can't settle, finding what to put back among up to ten cuts can add a few seconds. A hard project of 1,000 tasks, with 190 drops and a demo after every feature, takes about 45 s to open.

Nothing shows that a slow cut is under way, so a second `d` drops the next feature unseen. `u` takes that back.

## What's proved
The proofs begin once your project has been read, and end before the answers are put into words. They don't show that the schedule is the shortest, rule out a crash, or say how long a key takes. Within those limits, these rules are proved:

- The schedule has just the tasks that the remaining features list, whatever must come before those, and work for the whole project.
- Nobody is scheduled for two tasks at once. Each task gets its full days, and pauses just for the absences that affect it.
- A task starts only when the scheduled tasks before it are done, even if those between them were cut, and any simpler version that it has to wait for.
- While the plan is late, the queue has every undecided feature, and the first saves the most time for its value.
- A choice gives the saving and the finish date that were offered. A drop never adds days, and the cuts' savings add up to all the time that was saved.
- A plan with work in it fits just when it finishes by the deadline, and one that doesn't fit isn't written.
- The same project and decisions always give the same plan, so undo gives back the plan as it was.
- Putting a feature back leaves every other one full, simpler or dropped, as it was. The plan still fits with any one feature that's named to put back. Any other that would fit sets off "Others may fit too", unless the search has wrongly ruled it out.
- A task's or a feature's dialog moves no work in the ways described above until you agree.
- The written plan is made from just the cuts that haven't been put back, and from lists that have each task once.
- Every change is followed by an attempt to save it, and a problem is noted just when that fails. No file is written except by saving the project or the plan.

A few more rules are checked as the program runs, and no test has made one fail. Each scheduled day has a date before the year 10000, the decisions can still be made after an edit or a put-back, arithmetic doesn't overflow, and positions are in range.

## What's only tested
- The search's schedules, and the finishes that it rules out, are compared with trying every order on small projects. Larger projects are compared with plans made by hand.
- After a put-back, the schedule and the savings are compared with making just the other cuts.
- Where one name ends, and which spellings count as one person or as "Everyone", are only tested. Every proof about people relies on them.
- Tests cover which projects are refused, the weekdays' names, what an edit does to the project, and which decisions stay when a feature is edited or removed.
- The screens, the keys and the questions that you're asked are only tested. So are the plan's text, and which of its two lists an unscheduled task is in.
- Tests check that a save puts the right text in its file, and that the project reads back. They also cover a failing disk, two runs at once, quitting, and a file that something else has changed.
