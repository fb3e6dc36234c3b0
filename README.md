# Cut It to Fit

Your project is late. This terminal program offers its features one at a time, best cut first, and shows the days that each cut would really save. Keep the feature, drop it or take its simpler version until the plan fits, and then write the plan out with its list of cuts.

```
  1 Cut   2 Schedule   3 Tasks   4 Features   5 Away   Deadline Fri 19 Feb 2027
 Finishes Fri 19 Mar 2027, 20 working days late           Start Mon 11 Jan 2027
 ██████████████████████████████████████████████│██████████████████████████████
 ╭ Cut Live chat? Its value is 4 ─────────────────────────────────────────────╮
 │  d  Drop it                                          saves 12 working days │
 │     Finishes Wed 3 Mar 2027, 8 working days late                           │
 │     Drops Chat server, Chat window                                         │
 │     Leaves Accounts (for Listings)                                         │
 │  s  Take Email the seller, value 3                   saves 11 working days │
 │     Finishes Thu 4 Mar 2027, 9 working days late                           │
 │     Drops Chat server, Chat window                                         │
 │     Adds Email button                                                      │
 │     Leaves Accounts (for Listings)                                         │
 │  k  Keep it                                                                │
 ╰────────────────────────────────────────────────────────────────────────────╯
```

## Running it

    stet build
    cp examples/campus-market.json tmp/project.json
    tmp/main tmp/project.json tmp/plan.txt

The example has ten weeks of work and six weeks to do it in. Press `s`, `d`, `d`, `s` and then `w`, and read tmp/plan.txt. Each task is there once: in the schedule, under "Tasks dropped", or under "Only for simpler versions".

The last cut often saves more than you needed. So while the plan fits, the Cut page names each dropped or simpler feature that would still fit on its own, which here is Seller ratings. Press `4`, select it and press `b` to put it back in full. You can do that to any cut feature, even if it makes the plan late. It then counts as kept, and `u` on the Cut page undoes it. What the other cuts save is worked out again, as if that feature had never been cut.

The first file holds the project and your decisions, and is saved at every change. Name one that doesn't exist to start your own: set the dates, add the tasks, and then add the features. It's JSON, so you can also write it by hand, like the example.

A task that no feature lists, and that no feature's tasks come after, is work for the whole project, such as testing or a demo. It's never cut. It waits for the tasks before it that are still in the plan, and keeps none of a feature's work there. If you take a simpler version that replaces one of the tasks before it, it waits for that version too.

So an edit can change which kind of work a task is. A task's or a feature's dialog asks first, and names the tasks, if it would take work for the whole project out of the plan, or turn a feature's work into work for the whole project. It doesn't ask about a task that leaves because you ticked it in that feature's dialog. Enter goes ahead, and Esc returns to your typing.

Several people can share a task, as in `Ana, Ben`, `Ana & Ben`, `Ana/Ben`, `Ana + Ben`, `Ana; Ben` or `Ana and Ben`, and it takes them all for all its days. No other task shares a day with one for `Everyone`, which you can also write as `All` or `Everybody`. Like any task, a kickoff is sure to come first only if the others are listed as coming after it.

Names are one person if they differ only in case, in the spaces around them, in how many spaces are between their words, or in İ, I, ı and i. Other accents count, so `Éva` isn't `Eva`. Any other text is one person's name, even `Everyone but Ben`, so to leave Ben out, name the others. To help you spot a stray name, the Tasks page has a line such as "Team of 3: Ana, Anna, Ben".

To list an absence, press `5` and then `a`. Type who is away, as you would for a task, and the first and last dates, or leave the last one blank for one day. Untick any weekdays that it doesn't cover. In the file it goes beside the tasks, and you may leave out `"to"` and `"on"`:

    "away": [{"person": "Ben", "from": "2027-01-11", "to": "2027-01-31", "on": ["Mon", "Fri"]}]

A task pauses while any of its people is away, and they do nothing else until it's done. One for `Everyone` pauses while anybody is away. A day when `Everyone` is away isn't a working day, so like a weekend it isn't counted in savings, days late or days to spare. A name that no task has is marked "has no task", in case it's a typo.

| Where | Keys |
|-|-|
| Any page | `1` to `5` change the page, `t` sets the dates, `q` quits |
| Cut | `d` drops, `s` takes the simpler version, `k` keeps, `u` undoes, `r` reconsiders when the queue runs out, `w` writes the plan once it fits, and asks first if you've changed the file or it holds another plan |
| Tasks, Features and Away | Up and Down select, `a` adds, Enter edits, `x` removes |
| Features | `b` puts the selected feature back in full |
| A dialog | Tab goes to the next field, Space ticks a task or a weekday, Enter accepts, Esc cancels |

The scheduler searches for the earliest finish, which up to about 30 tasks it nearly always finds, or about 20 if many are shared. Absences make that harder: with a dozen of them, about one drawn project of 21 tasks in eight isn't settled, mostly among those with shared tasks. Beyond that it may have to settle for the best that it finds in a fixed number of steps, or after a cut for the order that it already had, if that's shorter. Unless it has established that the current finish is the earliest, every page and the written plan say "A shorter schedule may exist". On drawn projects of 50 to 200 tasks, a much longer search won up to one time in ten, by at most three days. With ten features that each pass through ten people it won more often than not, by up to seven.

A saving is always the change in the finish that you'll get. But it's the difference of two such finishes, so if the line is there before the cut or after it, the best possible schedules may differ by more or by less, and you may not need every cut. The line is about the current finish alone, so an offer can be uncertain while there's no line yet. On such a project with more than ten cuts, the Cut page may not know whether a feature would fit if you put it back. It then says "Others may fit too", and you can find out by putting one back, and undoing that.

A key takes 0.1 s with 200 tasks and 50 features, and 4 s with 1,000 tasks and 200 features, if the search settles quickly. If it can't, a key takes about 1 s with 50 to 80 tasks, 2 to 10 s with 200, and 15 s or more with 1,000. With a dozen absences, a key takes half a second or less on a project the size of the example. With a hundred, it takes about 10 s on 1,000 tasks. Opening a plan that fits, or putting a feature back, takes about as long as a key does. Where the search can't settle, finding what to put back among up to ten cuts can add a few seconds.

## What's proved
The proofs cover the working out of offers, cuts and each task's days. They have three limits:

- They begin once your project has been read from the file or a dialog, with each list of people split into names. They end before the answers are put into words for the screen or the plan's file.
- They show that the schedule is workable, and not that it's the shortest.
- They don't rule out a panic, or say how long a key takes.

Within those limits:

- **Names.** A project that's accepted has each task and feature once, just as you listed it. A task takes just the people that you named for it, and "Everyone" takes the whole team. Which spellings count as one person, or as "Everyone", is only tested, here and in the rules below.
- **Tasks.** The schedule has the tasks that the remaining features list, whatever must come before those, and work for the whole project. It has no others. With every feature dropped, no task that a feature lists is scheduled.
- **The schedule.** Nobody is scheduled for two tasks at once, alone or with others, pauses included. The finish is the end of the last task. The list that the Schedule page and the plan are made from has just the scheduled tasks, with their days.
- **Waits.** A task starts only when the scheduled tasks that come before it are done, even if those between them were cut. If work for the whole project comes after a task that a simpler version in the plan replaced, it waits for that version too. No other wait is added.
- **Absences.** A task gets its full days. It pauses just when one of its people is away, or anybody at all if it's for "Everyone". Its first and last days are days of work.
- **Savings.** The saving in an offer equals the change in the finish when you take it. A drop never adds days, and keeping a feature doesn't change the finish. The cuts' savings add up to all the time that was saved, also after a feature is put back.
- **Dates.** Working days are the Mondays to Fridays from the start, except those when "Everyone" is away. A choice gives the finish date that was offered, and its saving is the number of working days between the old date and the new. A plan with work in it fits just when it finishes by the deadline.
- **The queue.** While the plan is late, it has every undecided feature once. They're in order of the time that a drop saves for their value, then of the work that it removes for their value, and then as they're listed.
- **Decisions.** A saved list of decisions is refused just when one of them is impossible. The same project and decisions always give the same plan, so undo gives back the plan as it was without the last decision. Editing a task, the absences or the dates, or adding a feature, keeps every decision.
- **Edits.** Until you go ahead with a question, accepting a task's or a feature's dialog turns no feature's work into work for the whole project, and takes no work for the whole project out of the plan unless it's ticked in that feature's dialog. That the question is then shown, names the right tasks and isn't asked needlessly is only tested.
- **Putting back.** The feature is then in full and out of the queue, and every other feature stays full, simpler or dropped. It's one decision to undo. On a feature that's already in full, nothing is changed or saved.
- **The features named to put back.** The plan still fits with any one of them. They're in order of full value and then as they're listed, and there are none while the plan is late. Any other feature that would fit sets off "Others may fit too", unless the search has wrongly said that no schedule with it is short enough. That the search is right about that, and that the page then shows the line, are only tested.
- **The cuts.** A feature is dropped or simpler just when a decision cut it and no later one put it back. The plan's table of cuts is made from just those cuts, in order, each with its feature and its saving. That the table then shows them all is only tested. A plan that doesn't fit isn't written.
- **The tasks that are left out.** Each task that isn't scheduled is in just one of the two lists that "Tasks dropped" and "Only for simpler versions" are made from, once. Which of the two it's in, and that the plan's text then shows it, are only tested.
- **Saving.** Every change is followed by an attempt to save it, and a problem is noted just when that fails. That a save really puts your project in its file is only tested. No file is written except by saving the project or the plan.

## What's checked at run time
Each of these stops with a panic if it's false, and no test has made one fail.

- Each scheduled day has a date before the year 10000. A listing whose tasks would run past that, end to end and pausing for all of their people's absences, is refused.
- The decisions that are carried over an edit can still be made.
- The other decisions can still be made without the cuts of a feature that was put back.
- Arithmetic doesn't overflow, and positions are in range.

## What's only tested
- That the schedule is the shortest, which is compared with trying every order on small projects, with and without cuts and absences. On a project that the search can't settle, it may not be, so those are compared with plans made by hand.
- That a finish shown without "A shorter schedule may exist" is the earliest. The search is stopped at many points on small projects, and what it says no order can beat is compared with trying every order.
- That every feature that would fit is named to put back, which is compared with putting each one back on small projects. On projects that the search can't settle, with ten cuts and with eleven, it's named or the page says "Others may fit too".
- That after a put-back the schedule and the savings are those of making just the other cuts, and that the other features stay in or out of the queue.
- Where one person's name ends and the next begins, and which spellings are one person. That's tried on drawn names, and on the upper and lower case of every alphabet.
- Which listings are refused and why, including the message for a misspelled key, and that the others are accepted.
- That "Mon" to "Fri", in the file and the dialog, stand for the right weekdays.
- The wording of dates, savings and people's names, and the layout of the plan's text. Its lists of cuts and of tasks are read back on drawn projects. Its other sections have examples.
- The screens, including which tasks they say a cut drops, what they name as needing a task and the "Not saved" line, the pauses in a bar, the "has no task" mark, the "Team of" line, the list of features to put back and its count of the rest, the keys and the dialogs.
- That you're asked before `w` replaces another plan, or a blanked name removes a simpler version. What an edit's question says is compared with the listing before and after it, on drawn projects.
- What an edit does to the listing, and which decisions stay when a feature is edited or removed.
- That a save puts the right text in its file, and that the project's reads back as it was written.
- Saving on a failing disk or with two runs at once, saving once more when you quit, and printing a project whose file something else has changed.
