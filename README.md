# Pond Lesson Turn Clock

This is a full-screen terminal timer for a swimming lesson in which only a few children can be in the water at once. A helper on the bank runs it with single keys. It forms small groups of children who need the same skill, keeps each group within its instructor's limit, and calls those with the least water time first. It times each turn, stops for a head count at every change, and saves each child's practice minutes.

The program knows only what it's told. It doesn't replace someone watching the water.

## Running a lesson

The folder sample/ has a class of ten children and two instructors. Build the program and start it from the top of this project:

    stet build
    tmp/main sample --places 4 --minutes 5 --groups 2

1. Count the children on the bank. Type `10` and press Enter.
2. Press Space to call the first turn. The top of the screen then shows this:

       ╭ 2 groups ────────────────────────────────────────────────────────────────────╮
       │ ┏━╸ ╻ ┏━┓ ┏━┓                                                                │
       │ ┗━┓   ┃ ┃ ┃ ┃                                                                │
       │ ╺━┛ ╹ ┗━┛ ┗━┛                                                                │
       │ Back float, with Maria                 Kicking, with Tom                     │
       │  1 Ada  called                          4 Chidi  called                      │
       │  2 Ben  called                                                               │
       │  3 Elif  called                                                              │
       │ Call these names. As each goes in, press their number and then i.            │
       ╰──────────────────────────────────────────────────────────────────────────────╯

3. As each child goes in, press their number and then `i`. Here that's `1i2i3i4i`. The first check-in starts the clock, which the groups share.
4. Wait for the bell, or press `e` to end the turn early. As you see each child out, press their number and then `o`. Here that's `1o2o3o4o`.
5. Count the children again, and enter `10`. Press Space for the next turn, or `q` to quit.

The minutes are now in sample/minutes.csv. To run the example afresh, delete that file and sample/logbook.json.

| Key | What it does |
|-|-|
| ↑ ↓, a number or a click | Chooses a child. A number is for a child in the turn, and works even during its head count. |
| `i`, `o` | Checks the chosen child in, or out. |
| `t` | Marks the chosen child tired, or rested. Later turns are reshuffled. |
| `a` | Marks the chosen child away, or here. After Tab, it does that for an instructor. |
| `e` | Ends the turn early. |
| `+` | Gives this turn one more minute, or says why it can't. With no time left, the bell stops and the clock goes to 1:00. |
| `q` | Quits. In the middle of a turn, it asks first. |

## Your own class

You have to give `--places`, which is how many children the fenced area holds. `--minutes` is the length of a turn, and is 5 if you leave it out. `--groups` is the most groups that may share the area in one turn, and is 1 if you leave it out.

A class is a folder like sample/. You write its two lists, and the program saves the other two files.

| File | What it has |
|-|-|
| children.csv | It has the columns `name` and `skill`, which is the child's next one. |
| instructors.csv | It has the columns `name` and `limit`, for the instructors who are present. |
| minutes.csv | It has each child's practice minutes on each date. It's rewritten at each save, so edit only a copy. |
| logbook.json | It has the same minutes, and the lesson as it stands. |

To add a child, or to change a skill or a limit, quit, edit the list and start again.

The program won't start if that would remove a row of minutes.csv or lower its minutes, as it would after an older logbook is put back, or if a row can't be read. It changes neither file, prints the first such row, and exits with status 1. Put back a newer logbook, or move minutes.csv away, which is also how to correct a logbook downward. A minutes.csv that's missing, empty or behind the logbook is written again.

## If the lesson is interrupted

If the program stops, start it again and the turn carries on. Each child stays in their group and keeps their number, even if you've edited the lists. If an edit leaves a group or the area over its limit, or a group without its instructor, the whole turn ends and the screen says why. A different `--groups` applies from the next call.

If the computer sleeps for over a minute, you have to take the head count again, even if it was only half typed.

If the date changes before a turn's head count, the turn expires. Its children earn no more time, but they still have to be checked out and counted. Everyone is here and rested as soon as the date changes.

## Limits

In a lesson:

- A child who won't go in stays at 0:00, and keeps being called until you mark them tired.
- Letters do nothing while Caps Lock is on.
- In a turn of ten or more, `1` waits for a second digit with no time limit. So `1`, a long pause and `2` is still 12.
- After a restart the first child is chosen, so give a number before a letter.

In the class's folder:

- When a name is corrected, a mark stays with the old name, because the program can't tell a correction from a new child or instructor. The minutes stay with the old name too.
- If a child in the turn is renamed or taken off the list, the old name keeps its number and has to be checked out. The head count goes on expecting that name until you mark it away.
- Two ditto marks (`"`) in children.csv join two rows and drop a child. A second row of headings becomes a child.
- A second copy of the program can't open the same folder, but a folder that's replaced while it's open isn't locked.
- A logbook from an earlier version still opens, and its turn carries on. Once this version has saved it, an earlier one may not be able to open it.

On the screen:

- The screen is made for at least 80 columns by 24 rows. At that size it shows a lone group of up to 17 children, or any four groups with twelve children in all, with the prompt and a wrong count's warning.
- Several groups are shown in two columns of 14 rows, with the first half on the left. A group takes a row for its heading and one for each child, and each warning takes a row away. A name of over 17 characters, or a skill and an instructor's name of over 30 together, may need a second row.
- A column that's cut short ends in `…`. Its children can still be chosen by number, and still have to be checked out. A smaller terminal cuts the warnings short too.
- The class, the instructors and the later turns get the rows that are left, so a large turn needs a taller window to show them. If the next turn doesn't fit, its last row says how many groups are left out.
- A very long skill hides the instructor's name, in a lone group's heading and in later turns.

## What's proved, and what's only tested

`stet prove` proves these rules for every class, though it doesn't rule out a crash:

- After a turn, no group is called until all its children have been checked out and a head count has matched. A count lapses after a restart, a change of date or a sleep of over a minute, and when a child arrives or leaves.
- No group is called that's over its instructor's limit, and no turn that's too large for the area. A turn ends if a restart finds it over a limit.
- Nobody who's tired or away is called. Nor is any child while another who's ready for the same skill, and has had less water time, stays on the bank.
- Each child keeps their group and their number until the head count, even through a restart.
- A child earns the time from their check-in to their check-out, apart from overtime during a long stop or sleep, and any time after their turn has expired.
- A restart loses none of the time in the logbook, and counts none of it twice. The program doesn't start if it would lower the minutes that it read from minutes.csv.
- Checking in or out, or marking tired or away, changes no child but the chosen one. Only Enter gives a head count, only Space calls a turn, only `o` checks a child out, and only `+` gives a turn more time.

What feeds those rules, and what's done with their answers, is only tested. That includes reading the keys, the mouse, the clock, the options, the lists and older logbooks, and deciding which spellings are the same name. It also includes all that the screen shows, the bell, a new class's first head count, beginning a new date's lesson, the rows of minutes.csv, and saving in time through crashes, power cuts and a full disk. To run the tests, use `stet test --scripts`.
