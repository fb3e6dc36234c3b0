# Notes

## What must always hold
1. A task is dropped only when no remaining feature needs it, and a feature's work that no remaining feature needs is never scheduled.
2. The saving that I'm shown is the change in the finish date that I get, even when that's zero. A drop never adds days.
3. Under any of the spellings that count as one person, nobody is scheduled for two tasks at once, pauses included, or to work on a day when they're away. Every task still gets its full days.
4. No task starts before the remaining tasks that come before it are done, even when those between them were cut. Work for the whole project also waits for a remaining simpler version that replaced a task before it.
5. The feature that I'm offered is the one whose removal saves the most time for its value.
6. A plan is written only when it fits. It lists every cut that hasn't been put back, and has each of my tasks just once: scheduled, dropped or only for simpler versions.
7. What I've typed and decided is never lost without my being told.
8. Putting a feature back leaves every other feature full, simpler or dropped, as it was.
9. While the plan fits, the Cut page names or counts each feature that would fit, or says that others may. When I put back one that it names, the plan still fits.

## Other rules

### The listing
- Tasks take whole days, and values are whole numbers from 1. Work begins on the start date, whatever today's is. The start or the deadline may fall on any day.
- Two tasks, or two features, can't have names that differ only in case, surrounding spaces or how an accent was typed. How an accent was typed doesn't tell people apart either, and nor does the kind of space.
- Among a task's or an absence's people, an empty name is ignored, and a repeated one counts once. No name at all is refused as blank. "And" and the words for "Everyone" may be in any case, and "Everyone" takes the whole team even beside other names.
- An absence includes its first and last dates. Absences may overlap, fall on weekends or lie outside the project. A day when named people are away is a working day, even if they're the whole team.
- An absence is refused for a bad date, a last date before the first, more than 366 dates, no weekday, or a weekday other than "Mon" to "Fri". A repeated weekday counts once.
- A listing is refused if its tasks would run past the year 9999, end to end and pausing for all of their people's absences.
- A task can't be removed while a feature or a task refers to it.

### Simpler versions
- A simpler version replaces each task that the full version lists, unless it lists that task too, or one that comes after it, however far back. That's so even if another feature keeps the task in the plan.
- Just while that version is in the plan, work for the whole project that comes after a replaced task, however far back, waits for all of the version's tasks. The offer's saving allows for that. Features' own work gets no such wait.
- Work for the whole project brings in no task of a simpler version that hasn't been taken.

### Offers and decisions
- The queue ranks by what dropping a feature saves, and not by its simpler version. A tie goes to the feature that removes more days of work for its value, and then to the one listed first. There a task's days count once, however many people it takes, and its pauses don't count.
- A cut that saves nothing is still offered, since two such cuts together may save time. A simpler version that would make the plan longer says how many days it adds.
- A kept or simplified feature isn't offered again until the queue is empty and I reconsider. A simplified one can then be dropped, and is ranked by its simpler version's value.
- The order that the tasks already had is tried only after a cut that brings in no new task. If it breaks a wait for a simpler version, the work for the whole project is first moved to its end.
- A put-back is one decision, however often the feature was cut. On a feature that's already in full it's no decision, and nothing is saved. The Cut page's list of decisions still has the feature's cuts, marked "put back" and with no saving.
- The features that could be put back go by their full versions' names, with the highest full value first, and then as they're listed. With more than ten cuts, one that a single search can neither fit nor rule out isn't tried further, for speed. "Others may fit too" is shown just while the plan fits and there's such a feature, even if none is named.

### Edits
- Opening or editing a project keeps the decisions, and works out again what each saved. A saved decision that can't be made is refused. Undo takes back decisions, and not edits.
- Removing a feature, or its simpler version, removes the decisions that needed it, and leaves its tasks listed. A feature that was put back from a simpler version that's then removed still counts as kept.
- A dialog asks about a feature's work that would become work for the whole project even if that work was cut. It also asks if a listed simpler version has had its name blanked.
- An edit gets one question at most, which says all that applies, and none if it's refused. It names the tasks as they're listed, and counts those that there's no room to name. Enter goes ahead, and Esc returns to what I'd typed, with nothing changed.

### The pages
- The schedule lists each task once, with its people, and those that take several come after the rest. From and To are the first and last days worked.
- A task's bar shows its pauses, and a cell that stands for both work and a pause has a mark of its own. A day when "Everyone" is away isn't drawn, like a weekend.
- The Tasks page marks work for the whole project, which is never named as what needs a task.
- The "Team of" line has each person of any listed task once, cut or not, as first spelled and in the order first named, without "Everyone". Its count includes the names that don't fit. With nobody named, there's no line.
- For the "has no task" mark, a task that was cut counts, and one for "Everyone" doesn't. "Everyone" is never marked.

### The files
- The written plan's "Tasks dropped" has the tasks that would be scheduled with no cuts, and aren't, each after those that it comes after. "Only for simpler versions" follows it, with every other unscheduled task, in the same form and as they're listed. The plan ends with the absences, as they're listed, each with its weekdays unless it has all five. Either of those last two sections is left out if it's empty.
- The plan's file changes only when I press `w`, and is refused unless it's empty or begins like a plan. I'm asked first just if it holds a plan that's neither what this run last wrote there nor what it would write now. Enter replaces it, and Esc leaves it. If it changes while I'm being asked, I'm asked again.
- If something else changes the project's file during a run, it's left alone, and the screen says "Not saved" from my next change on. If I've changed anything in the run, before or after, the project is printed on exit, as after any save that keeps failing, or saved again if the file was removed.
- A project's file is refused for whatever a dialog would refuse, or for an unknown key, and is left alone. The message gives that key's place and the name of its task, its feature or who is away, and says that it may be misspelled.
