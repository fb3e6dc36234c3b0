# Notes

## What must always hold
1. A task is dropped only when no remaining feature needs it, and a feature's work that no remaining feature needs is never scheduled.
2. The saving that I'm shown is the change in the finish date that I get, even when that's zero. A drop never adds days.
3. Nobody is scheduled for two tasks at once, whether alone or with others, and pauses included, under any of the spellings that count as one person.
4. No task starts before the remaining tasks that come before it are done, even when those between them were cut.
5. The feature that I'm offered is the one whose removal saves the most time for its value.
6. A plan is saved only when it fits, and it lists every cut that hasn't been put back.
7. What I've typed and decided is never lost without my being told.
8. Work for the whole project never starts before a remaining simpler version is done, if it comes after a task which that version replaced.
9. Nobody is scheduled to work on a day when they're away, under any of those spellings, and every task still gets its full days.
10. Putting a feature back leaves every other feature as it was: full, simpler or dropped.
11. When I put back a feature that the Cut page names, the plan still fits.
12. Every task that I've listed is in the written plan just once: scheduled, dropped or only for simpler versions.
13. While the plan fits, the Cut page names or counts each feature that would fit, or says that others may.

## Other rules
- A task is a feature's work if any feature lists it, in either version, or if such a task comes after it, however far back. It stays just while a remaining version lists it, or a feature's work that stays comes after it.
- Every other task is work for the whole project. It's never cut, and the Tasks page marks it so. It keeps no feature's work in the plan, brings in none from a simpler version that hasn't been taken, and is never named as what needs a task.
- A simpler version replaces each task that the full version lists, unless the simpler one lists it too, or lists a task that comes after it, however far back. That's so even if another feature keeps the task in the plan.
- Just while a simpler version is in the plan, work for the whole project that's listed as coming after a replaced task, however far back, also waits for all that version's tasks. The offer's saving allows for that. The listing isn't rewritten, and features' own work gets no such wait.
- Working days are Monday to Friday, except those when "Everyone" is away. The start or the deadline may fall on any day. A day when named people are away is a working day, even if they're the whole team. Lengths, savings, days late and days to spare are in working days, so a finish that moves from Monday to the Friday before saves one day.
- Tasks take whole days. Values are whole numbers from 1.
- A task is worked only on days when all its people are there, and one for "Everyone" only when nobody is away, even someone who has no task. It pauses over the other days, and for nothing else. Its From and To are the first and last days worked. Between those its people do no other task, and whatever waits for it waits for the last.
- An absence has who, typed and matched as for a task, a first and a last date, both included, and the weekdays that it covers. Without a last date it's one day. Absences may overlap, fall on weekends or lie outside the project.
- An absence is refused, in a file too, for a blank who, a bad date, a last date before the first, more than 366 dates, no weekday, or a weekday other than "Mon" to "Fri". A weekday that's repeated counts once.
- The Away page marks each name that no listed task has, whether or not that task was cut. A task for "Everyone" doesn't count as having a name, and "Everyone" is never marked.
- A task's bar shows its pauses. A day when "Everyone" is away isn't drawn at all, like a weekend. Where one cell of a bar stands for both work and a pause, it has a mark of its own.
- The written plan's "Tasks dropped" has the tasks that would be scheduled with no cuts, and aren't, each after those that it comes after. It's followed by "Only for simpler versions", with every other task that isn't scheduled, in the same form and as they're listed. With none, there's no such section.
- The written plan ends with the absences, as they're listed, each with its weekdays unless it has all five. With no absences there's no such section.
- Who does a task may be several names, separated by commas, "&", "/", "+", ";" or the word "and" in any case. "All" and "Everybody", in any case, mean "Everyone". Any other text is one person's name. Empty names are ignored, and a repeated one counts once. No name at all is refused as blank, in a file too.
- A task takes all its people for all its days, which count once in the queue's tie rule, without its pauses. "Everyone", in any case and beside any other names, means that no other task shares a day with it.
- The Tasks page's "Team of" line has each person of any listed task once, cut or not, as first spelled and in the order first named in the listing, without "Everyone". Its count includes the names that don't fit. With nobody named, there's no line.
- The schedule lists each task once, with its people. Those that take several people come after the rest.
- Work begins on the start date, which doesn't move by itself as days pass. Work on the day of the deadline is in time.
- Two tasks, or two features, can't have names that differ only in case, surrounding spaces or how an accent was typed.
- People with such names are one person, for absences too. In people's names alone, İ, I, ı and i are also one letter, and a run of spaces of any kind is one space. Other accents tell people apart.
- The queue ranks by what dropping a feature saves, and not by its simpler version. A tie goes to the feature that removes more days of work for its value, and then to the one listed first.
- A cut that saves nothing is still offered, since two such cuts together may save time. A simpler version that would make the plan longer says how many days it adds.
- After a cut that brings in no new task, the remaining tasks stay in the order that they had if that's shorter than what a fresh search finds. If that order breaks a wait for a simpler version, the work for the whole project is first moved to its end. So on a project that's too hard for the search to settle, the same cuts made in another order may give another finish. The same decisions in the same order always give the same one.
- Every page and the written plan say "A shorter schedule may exist" unless the current finish is known to be the earliest, because the search left nothing out or the finish meets a bound that no schedule can beat. The line is about that finish alone, and not those in the offers or before the cuts.
- A kept or simplified feature isn't offered again until the queue is empty and the user reconsiders. A simplified one can then be dropped, and is ranked by its simpler version's value.
- A dropped or simpler feature can be put back in full at any time, even if that makes the plan late. That's one decision, however often the feature was cut, and it then counts as kept. On a feature that's already in full it's no decision, and nothing is saved.
- The schedule is then the one that the other cuts give, in the order that they were made, and their savings are worked out as if that feature had never been cut. The Cut page's list of decisions still has the feature's cuts, marked "put back" and with no saving.
- While the plan fits, the Cut page names each dropped or simpler feature that could be put back on its own with the plan still fitting, by its full version's name. The highest full value comes first, and then the one listed first. Those that there's no room for are counted.
- With more than ten cuts, a feature that a single search can neither fit nor rule out isn't tried further, for speed. Just while the plan fits and there's such a feature, the Cut page says "Others may fit too", even if it names none.
- Opening a project or editing its listing, absences included, keeps the decisions, and works out again what each saved. Removing a feature, or its simpler version, removes the decisions that needed it, and leaves its tasks listed. A feature that was put back from a simpler version that's then removed still counts as kept.
- Accepting a task's or a feature's dialog asks first if that would take work for the whole project out of the plan, unless those tasks are ticked in that feature's own dialog. It asks too if it would turn a feature's work into work for the whole project, whether or not that work was cut, or if a listed simpler version has had its name blanked.
- An edit gets one question at most, which says all that applies, and none if it's refused. It names the tasks as they're listed, and counts those that there's no room to name. Enter goes ahead, and Esc returns to the dialog, with what I'd typed and nothing changed.
- A task can't be removed while a feature or a task refers to it. Undo takes back decisions, and not edits.
- If something else changes the project's file during a run, it's left alone. The screen says "Not saved" from my next change on. If I've changed anything in the run, before or after, the project is printed on exit, as after any save that keeps failing, or saved again if the file was removed.
- The plan's file changes only when `w` is pressed, and is refused unless it's empty or begins like a plan. If it holds a plan that's neither what this run last wrote there nor what it would write now, I'm asked first. Enter replaces it, and Esc leaves it untouched. If it changes again while I'm being asked, I'm asked again.
- A project's file with an unknown key is refused and left alone. The message gives the key's place, the name of its task or feature or who is away, and says that it may be misspelled.
