# Reviews

## 2027-01-07, at b92d401

Two small bugs, both after a list is edited. I found no panic, no lost minutes in ordinary use, and no fault in `+`.

I typed into the built program on a pseudo-terminal, and tried:
- `+` before a check-in, after `e`, among the instructors, held down, under the question about quitting, over a limit and past midnight. Also after a kill, with gaps on each side of a minute and of the turn's end, and after a 63-second freeze.
- Restarts with edited lists and options, SIGHUP, SIGTERM, a closed terminal, Ctrl-C, Ctrl-Z, a failing save, a second copy, links, a replaced folder, and piping the program into itself.
- minutes.csv cut at every byte, doubled and in other encodings, a logbook cut short, odd lists, and thousands of names made of quotes, formula signs and invisible characters.
- 28,800 random keys with clicks, resizes and restarts, lone groups of 17 to 20, and 10,000 children in 100 groups, where a key took 0.06 s.

The cases below use the sample class with `--places 4 --groups 2`, unless they say otherwise.

### Bugs

**1. Editing the class list in mid-turn renumbers the children in the water.**
- Input: count 10, press Space, and check in 1 Ada, 2 Ben, 3 Elif and 4 Chidi. Quit with `q` `y`. Take Ada off children.csv, or correct her name to Adah. Start again, and press `1` `o`.
- Right answer: Ada is out. NOTES.md says "A child keeps their number for as long as the turn is listed", and the helper presses numbers while watching the water.
- What it did: it listed 1 Ben, 2 Elif and 3 Ada, with no notice of the change, and checked out Ben, who was still in the water.
- Sorting the list from Z to A makes Elif number 1 in the same way. There, NOTES.md's "in the class list's order" conflicts with keeping the numbers. A test in src/logbook.tests expects the new order, so the owner may prefer to change the rule.

**2. Adding or removing an instructor makes the rota repeat or skip someone.**
- Input: list Maria, Tom and Uma, and run with `--places 4` alone. Count 10, call Maria's turn, check everyone in and out, count 10 and quit. Add Anna at the top of instructors.csv. Start again, count 10 and press Space.
- Right answer: Tom has the group. NOTES.md says "the next turn goes on from the one after the last who was given a group".
- What it did: Maria had a second turn running. With Maria taken off the list instead, Uma had the group, and Tom was skipped. The limits still held.

### For the owner to decide

I saw each of these. They look deliberate or aren't ruled out, but could hurt.
- **`+` has no limit.** Ninety presses, as from a held key, put the bell off until 95:00. A restart four hours later credited each child with all 95 minutes. Only `e` takes them back, and it ends the turn. Should there be a most?
- **Correcting a name in mid-turn raises a false alarm.** After Ada becomes Adah, a true count of 10 gives "11 should be here. CHECK THE WATER NOW.", and nothing on the screen says to mark the old name away.
- **In a turn of twelve, a `1` waits with no time limit.** `1`, a pause, and then `2` `o` checks out number 12, and not 2.
- **Capitals are ignored without a word.** With Caps Lock on, `1` `O` leaves Ada in the water.
- **A turn that's over a limit still takes check-ins.** Call four, restart with `--places 3`, and all four can be checked in, under the bell and the warning.
- **While saves fail, a new date's turns go under the old date.** A restart then expires a turn that was called that same day, so its children earn no more, and `+` says that the date changed.
- **The lock doesn't cover a folder that's replaced while it's open.** Move the folder and put a copy in its place, and a second program starts. Each overwrites the other's check-outs and minutes, with no warning.
- **`e` and then `+`, before any check-in,** counts down from 1:00 with nobody in the water. That's the open question in NOTES.md.

### What's called proved

In a scratch copy I made these six slips together, and `stet prove` still passed. None is in the program, and README.md now calls each of these jobs only tested.
- A new class starts with its heads already counted.
- A head count outlasts the computer's sleep, because the interface doesn't tell the lesson of the gap.
- Enter gives the expected count, whatever was typed.
- The area's size is taken from the wrong option.
- The folder's lock is let go as soon as it's taken.
- A logbook that can't be read is taken for a missing one.
