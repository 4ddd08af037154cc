# Reviews

## 2027-01-07, at b92d401

Two small bugs, both after a list is edited. I found no panic, no lost minutes in ordinary use, and no fault in `+`.

I typed into the built program on a pseudo-terminal, and tried:
- `+` before a check-in, after `e`, among the instructors, held down, under the question about quitting, over a limit and past midnight. Also after a kill, with gaps on each side of a minute and of the turn's end, and after a 63-second freeze.
- Restarts with edited lists and options, SIGHUP, SIGTERM, a closed terminal, Ctrl-C, Ctrl-Z, a failing save, a second copy, links, a replaced folder, and piping the program into itself.
- minutes.csv cut at every byte, doubled and in other encodings, a logbook cut short, odd lists, and thousands of names made of quotes, formula signs and invisible characters.
- 28,800 random keys with clicks, resizes and restarts, lone groups of 17 to 20, and 10,000 children in 100 groups, where a key took 0.06 s.

The cases below use the sample class with `--places 4 --groups 2`, unless they say otherwise.

### Bugs

**1. Editing the class list in mid-turn renumbers the children in the water.**
- Input: count 10, press Space, and check in 1 Ada, 2 Ben, 3 Elif and 4 Chidi. Quit with `q` `y`. Take Ada off children.csv, or correct her name to Adah. Start again, and press `1` `o`.
- Right answer: Ada is out. NOTES.md says "A child keeps their number for as long as the turn is listed", and the helper presses numbers while watching the water.
- What it did: it listed 1 Ben, 2 Elif and 3 Ada, with no notice of the change, and checked out Ben, who was still in the water.
- Sorting the list from Z to A makes Elif number 1 in the same way. There, NOTES.md's "in the class list's order" conflicts with keeping the numbers. A test in src/logbook.tests expects the new order, so the owner may prefer to change the rule.

**2. Adding or removing an instructor makes the rota repeat or skip someone.**
- Input: list Maria, Tom and Uma, and run with `--places 4` alone. Count 10, call Maria's turn, check everyone in and out, count 10 and quit. Add Anna at the top of instructors.csv. Start again, count 10 and press Space.
- Right answer: Tom has the group. NOTES.md says "the next turn goes on from the one after the last who was given a group".
- What it did: Maria had a second turn running. With Maria taken off the list instead, Uma had the group, and Tom was skipped. The limits still held.

### For the owner to decide

I saw each of these. They look deliberate or aren't ruled out, but could hurt.
- **`+` has no limit.** Ninety presses, as from a held key, put the bell off until 95:00. A restart four hours later credited each child with all 95 minutes. Only `e` takes them back, and it ends the turn. Should there be a most?
- **Correcting a name in mid-turn raises a false alarm.** After Ada becomes Adah, a true count of 10 gives "11 should be here. CHECK THE WATER NOW.", and nothing on the screen says to mark the old name away.
- **In a turn of twelve, a `1` waits with no time limit.** `1`, a pause, and then `2` `o` checks out number 12, and not 2.
- **Capitals are ignored without a word.** With Caps Lock on, `1` `O` leaves Ada in the water.
- **A turn that's over a limit still takes check-ins.** Call four, restart with `--places 3`, and all four can be checked in, under the bell and the warning.
- **While saves fail, a new date's turns go under the old date.** A restart then expires a turn that was called that same day, so its children earn no more, and `+` says that the date changed.
- **The lock doesn't cover a folder that's replaced while it's open.** Move the folder and put a copy in its place, and a second program starts. Each overwrites the other's check-outs and minutes, with no warning.
- **`e` and then `+`, before any check-in,** counts down from 1:00 with nobody in the water. That's the open question in NOTES.md.

### What's called proved

In a scratch copy I made these six slips together, and `stet prove` still passed. None is in the program, and README.md now calls each of these jobs only tested.
- A new class starts with its heads already counted.
- A head count outlasts the computer's sleep, because the interface doesn't tell the lesson of the gap.
- Enter gives the expected count, whatever was typed.
- The area's size is taken from the wrong option.
- The folder's lock is let go as soon as it's taken.
- A logbook that can't be read is taken for a missing one.

## 2027-01-07, a second review, at 79d7cd2

Three more bugs. The first can call a tired child to an instructor who's away. I found no panic and no lost minutes. The code hasn't changed since the review above, so its bugs are still open.

I typed into the built program at 80 by 24, where that review hadn't looked:
- A new date while the program runs, after a 70-second freeze and after a restart, with marks made before the old turn's head count. To bring midnight near, I set TZ to a rule such as `AAA-7:12:30`.
- Marks made twice, long skills, and turns of 17 to 40 with a failing save and a notice on the screen together.
- Ctrl-C, Ctrl-Z and the bell under the question about quitting, pasted keys, clicks in the turn's panel, and 16 stray control keys and escape sequences.
- 30 class lists with other separators, encodings, stray quotes and repeated headings, 12 ways to write a limit, huge and repeated options, and four time zones.
- A child who never goes in, and a whole turn with 30,000 rows of history, whose keys and saves took 0.2 s in all.

The cases below use the sample class with `--places 4`, unless they say otherwise.

### Bugs

**1. Marks made on a new date are dropped at the head count, if the program was left running.**
- Input: count 10, press Space, and check Ada, Ben and Elif in and out. Skip the last head count, and leave the program running or asleep until another date, as when the laptop is shut until next week. On the new date, mark Chidi tired and Tom away. Count 10, count 10 again when it asks, and press Space.
- Right answer: Maria has the group, and Chidi isn't in it. Rule 5 of NOTES.md says that a tired child or an instructor who's away is never called. "On a new date everyone is here and rested" doesn't cover marks that were made on that date. If the program is restarted on the new date, the same keys call Dara and Greta with Maria.
- What it did: it showed and saved both marks, and cleared them at the first count, with no notice. Space called "Kicking, with Tom", with Chidi as number 1.
- A child's absence is dropped too. Mark Jun away on the new date, and count 9. That's accepted, but it asks again, and a second 9 gives "You counted 9, but 10 should be here. CHECK THE WATER NOW."

**2. Marking a tired child away and then here makes them ready.**
- Input: with Ada chosen, press `t`, and then `a` twice, as when she leaves for a moment or a slip is taken back. Count 10 and press Space.
- Right answer: Ada is resting, and isn't called. NOTES.md says "A tired child rests until they're marked rested", and nobody marked her so.
- What it did: she was ready, and was called as number 1.
- A claim in src/app.stet and a model in src/view.tests both expect "here" to mean ready, so the owner may prefer to change the rule.

**3. With a long skill, the screen doesn't say which instructor has a lone group.**
- Input: list Ada, Ben, Cy and Di, each with the skill `Push and glide on the front with arms extended and log roll onto the back`. Count 4 and press Space.
- Right answer: the screen says that these three are Maria's. The helper has to know, since Tom may take only two. README.md's limits say that a long skill and an instructor's name may need a second row, and with two groups the heading does wrap.
- What it did: the heading ended `onto the back, …`, and nothing else on the screen said whose group it was. Tom's turn had the same heading. The later turns left out the instructor too.

### For the owner to decide

I saw each of these. They look deliberate or aren't ruled out, but could hurt.
- **A child who won't go in takes every turn.** Dara was called and checked out without going in, so she stayed at 0:00. She and Greta then had five turns running, while Hugo, Ines and Jun had none. Nothing on the screen suggests marking her tired.
- **A click on a name in the turn's panel chooses nobody, without a word.** With `--groups 2`, check all four in, click `2 Ben` there, and press `o`. That checks out Chidi, who was chosen last. Only a click in the class list chooses.
- **Ditto marks in children.csv can drop a child.** With a `notes` column, the rows `Ben,Float,"` and `Cy,Float,"` are read as one, as CSV has it. Cy isn't in the class, and a head count without him matches. Ditto marks in the skill column drop him too, and give Ben the skill `Cy,`.
- **A second row of headings becomes a child.** Join two class lists, and a child called `name` is added, with the skill `skill`.
- **A count that's typed before a sleep can be entered after it.** Type `10`, freeze the program for 70 seconds, and press Enter, as one might to wake a laptop. It says "All 10 are counted".
- **Correcting a name clears its mark.** Mark Ada tired and Tom away, quit, and correct them to Adah and Thom. With `--groups 2`, the next turn calls both. NOTES.md says only that a renamed child "starts from zero".
