# Reviews

## 2027-01-07, after "Put one cut back"
**No bug found.** All of this was tried on the built program, through a terminal.

- 1,200 drawn projects of up to 8 tasks, with shared tasks, simpler versions and absences. Each had 16 steps of cutting, keeping, putting back, undoing, reconsidering and reopening. The finishes, the offers, their savings, the features named to put back and the written plans all matched a separate model that tries every order.
- 96 runs of 250 random keys, with dialogs and resizing down to one cell. None panicked, and each saved project reopened with the same finish.
- Files that are empty, cut short, doubled, reached through a link or have a key twice. Two runs on one file, a missing folder, a hang-up, and a folder, a device or the project itself as the plan's file.
- The largest values and dates, a task of two million days, long and non-Latin names, 30 features to put back on a short screen, and editing a feature after a put-back.
- Projects of 60 to 1,000 tasks, some with thousands of waits. The slowest took 7 s to open and 6 s for a cut.

### For the owner to decide
These follow README.md and NOTES.md, but could hurt a user.

1. **With more than ten cuts, the Cut page can leave out a feature that fits.** The ticket asks for each one. Open the project that the script below prints. Nine features are named, and F9 isn't, nor is there an "and 1 more". Put F9 back, and the plan finishes on Mon 10 May, just in time. The screen says "A shorter schedule may exist", but not that the list may be short. This happened in 5 of 240 tries, on hard projects whose deadline was the very day that the put-back gives. Should the page say when it's unsure of a feature?
2. **"Ana/Ben" is a third person, so Ana can be booked twice with no warning.** In the ticket's project D, give Theme to `Ana/Ben`. It's scheduled on 11 Jan, while Ana does Login, and the finish is a day too early. `Ana + Ben` and `Ana; Ben` do the same, and `Mary Jane` with two spaces isn't `Mary Jane` with one. The dialog names the right separators, but a file written by hand gets no hint. Should these be split, or marked?
3. **On a hard project, the order of the same cuts can decide whether the plan fits.** In the script's project, drop F0 to F8 and then F10, and it finishes just in time. List those ten drops in reverse, and it's 3 working days late, so she'd cut a feature that she needn't. Both show "A shorter schedule may exist".
4. **An offer's saving can be uncertain with nothing on the screen to say so.** In 6 of 40 projects drawn like the script's, with 14 features and 7 people, that line appeared only once the first offer was dropped. Should the offer carry it too?

```python
import json, random
r, tasks, features = random.Random(6), [], []
for i in range(20):
    after = []
    for j, p in enumerate(r.sample(range(10), 10)):
        tasks.append(dict(name=f"F{i}.{j}", person=f"P{p}", days=r.randint(1, 9), after=after))
        after = [f"F{i}.{j}"]
    features.append(dict(name=f"F{i}", value=r.randint(1, 9), tasks=after))
project = dict(start="2027-01-11", deadline="2027-05-10", tasks=tasks, features=features)
print(json.dumps(dict(project=project, decisions=[{"choose": [f"F{i}", "drop"]} for i in range(11)])))
```

## 2027-01-07, a second look
**One bug found.** This looked where the review above didn't, on the built program, through a terminal.

- 2,000 drawn projects of 10 to 70 tasks, with shared tasks, a drop and up to 14 absences, some across a new year or a leap day. Each written plan had the right tasks, days and waits, and booked nobody twice. Of the 1,500 with up to 14 tasks, 1,499 matched a separate exact search, which gave up on the other.
- Names in other alphabets and cases, with look-alike or invisible characters, and other words for "Everyone".
- Starting a project in the dialogs, typing ahead, pasting, renaming and then undoing, and unticking a cut feature's task. Offers with long lists of tasks, and a small screen.
- Files written by hand, with a byte-order mark, fractions, wrong types, bad dates, escape codes or one project inside another. A project replaced during a run, a plan with Windows line ends, and SIGTERM during a slow cut.
- Times for projects of 200 to 1,000 tasks that have phases, many simpler versions, or a demo after many dropped features.

### Bug
1. **A Turkish name typed in two cases is two people, so she's booked twice and a late plan "fits".**
   - Input: start a new project from 2027-01-11 to 2027-01-15. Add Login (`İpek`, 5 days) and Chat (`ipek`, 5 days), and press `1` and `w`.
   - Right answer: it finishes Fri 22 Jan, 5 working days late, and no plan is written. `ipek` is `İpek` in lower case. NOTES.md says that names which differ only in case are one person, README.md calls that proved, and SPEC.md says that nobody is scheduled for two tasks at once.
   - What it did: it said "Finishes Fri 15 Jan 2027, just in time", and wrote a plan with both tasks on 11 to 15 Jan, with no warning. `Işık` beside `ışık` or `IŞIK` does the same. `Éva` and `éva`, `Νίκος` and `ΝΊΚΟΣ`, and `Weiß` and `WEISS` are rightly one person.

### For the owner to decide
These break no rule in README.md or NOTES.md, but could hurt a user. Project D is the one in the ticket "Put one cut back".

1. **A simpler version that she hasn't taken can remove work for the whole project.** Give project D the deadline 2027-02-26, and add Security review (Ana, 10 days), which no feature lists. It finishes Fri 12 Feb. Now list Email as coming after Security review too. With nothing cut, it finishes Fri 29 Jan, and the written plan has the review neither in its schedule nor under "Tasks dropped". Should she be told, or be able to mark a task as never cut?
2. **"All" is one more person, so the team works through its own meeting.** In the bug's project, give Login to `Ana` and Chat to `All`. They share their days, and the plan is written. So it is with `Everybody`, `Everyone but Ben`, `Ben (and Ana)`, `Ana` followed by a zero-width space, and `O'Neil` beside `O’Neil`. This widens the second point of the review above. Should a name that's new to the project be pointed out?
3. **Unticking a dropped feature's task brings it back as work for the whole project.** In project D, press `d` three times, edit Messaging and untick Chat. The plan goes from 6 working days to spare to 3 late, and she's offered Accounts to cut. Removing a feature warns of this, but unticking doesn't. Should it?
4. **A second `d` during a slow cut drops a feature that she hasn't seen.** On a hard project of 200 tasks, the old offer stays on the screen while the cut is worked out, with no sign that the key was taken. Pressing `d` again drops the next feature too. It's listed under "Decided", and can be undone. Should the screen say that it's busy?
5. **One demo makes a large, heavily cut project eight times slower to open.** In the script above, use seed 1, 200 features, `r.sample(range(5), 5)`, 190 drops and the deadline 2027-04-19. It opens in 5 s. Add Demo (P0, 1 day) after every feature's last task, and it takes 40 s, with only 51 tasks left to schedule. README.md allows "15 s or more" at this size. With 200 tasks it took under 2 s.
