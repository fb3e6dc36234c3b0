# Reviews

## 2027-01-07, after "Put one cut back"
**No bug found.** All of this was tried on the built program, through a terminal.

- 1,200 drawn projects of up to 8 tasks, with shared tasks, simpler versions and absences. Each had 16 steps of cutting, keeping, putting back, undoing, reconsidering and reopening. The finishes, the offers, their savings, the features named to put back and the written plans all matched a separate model that tries every order.
- 96 runs of 250 random keys, with dialogs and resizing down to one cell. None panicked, and each saved project reopened with the same finish.
- Files that are empty, cut short, doubled, reached through a link or have a key twice. Two runs on one file, a missing folder, a hang-up, and a folder, a device or the project itself as the plan's file.
- The largest values and dates, a task of two million days, long and non-Latin names, 30 features to put back on a short screen, and editing a feature after a put-back.
- Projects of 60 to 1,000 tasks, some with thousands of waits. The slowest took 7 s to open and 6 s for a cut.

### For the owner to decide
These follow README.md and NOTES.md, but could hurt a user.

1. **With more than ten cuts, the Cut page can leave out a feature that fits.** The ticket asks for each one. Open the project that the script below prints. Nine features are named, and F9 isn't, nor is there an "and 1 more". Put F9 back, and the plan finishes on Mon 10 May, just in time. The screen says "A shorter schedule may exist", but not that the list may be short. This happened in 5 of 240 tries, on hard projects whose deadline was the very day that the put-back gives. Should the page say when it's unsure of a feature?
2. **"Ana/Ben" is a third person, so Ana can be booked twice with no warning.** In the ticket's project D, give Theme to `Ana/Ben`. It's scheduled on 11 Jan, while Ana does Login, and the finish is a day too early. `Ana + Ben` and `Ana; Ben` do the same, and `Mary Jane` with two spaces isn't `Mary Jane` with one. The dialog names the right separators, but a file written by hand gets no hint. Should these be split, or marked?
3. **On a hard project, the order of the same cuts can decide whether the plan fits.** In the script's project, drop F0 to F8 and then F10, and it finishes just in time. List those ten drops in reverse, and it's 3 working days late, so she'd cut a feature that she needn't. Both show "A shorter schedule may exist".
4. **An offer's saving can be uncertain with nothing on the screen to say so.** In 6 of 40 projects drawn like the script's, with 14 features and 7 people, that line appeared only once the first offer was dropped. Should the offer carry it too?

```python
import json, random
r, tasks, features = random.Random(6), [], []
for i in range(20):
    after = []
    for j, p in enumerate(r.sample(range(10), 10)):
        tasks.append(dict(name=f"F{i}.{j}", person=f"P{p}", days=r.randint(1, 9), after=after))
        after = [f"F{i}.{j}"]
    features.append(dict(name=f"F{i}", value=r.randint(1, 9), tasks=after))
project = dict(start="2027-01-11", deadline="2027-05-10", tasks=tasks, features=features)
print(json.dumps(dict(project=project, decisions=[{"choose": [f"F{i}", "drop"]} for i in range(11)])))
```
