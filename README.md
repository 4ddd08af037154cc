# Pond Lesson Turn Clock

A full-screen terminal timer for a swimming lesson. It forms small groups of children who need the same skill, times their turns, stops for a head count at every change, and saves each child's practice minutes.

    ╭ Back float, with Maria ──────────────────────────────────────────────────────╮
    │ ╻ ╻ ╻ ┏━╸ ┏━┓    1 Ada  in the water                                         │
    │ ┗━┫   ┗━┓ ┗━┫    2 Ben  in the water                                         │
    │   ╹ ╹ ╺━┛ ╺━┛    3 Elif  called                                              │
    │ Call these names. As each goes in, press their number and then i.            │
    ╰──────────────────────────────────────────────────────────────────────────────╯

With `--groups`, several instructors teach at once:

    ╭ 2 groups ────────────────────────────────────────────────────────────────────╮
    │ ┏━╸ ╻ ┏━┓ ┏━┓                                                                │
    │ ┗━┓   ┃ ┃ ┃ ┃                                                                │
    │ ╺━┛ ╹ ┗━┛ ┗━┛                                                                │
    │ Back float, with Maria                 Kicking, with Tom                     │
    │  1 Ada  called                          4 Chidi  called                      │
    │  2 Ben  called                                                               │
    │  3 Elif  called                                                              │
    │ Call these names. As each goes in, press their number and then i.            │
    ╰──────────────────────────────────────────────────────────────────────────────╯

## Running it

    stet build
    tmp/main sample --places 4 --minutes 5 --groups 2

`--places` is how many children the fenced area holds, `--minutes` is the length of a turn (5 if you leave it out), and `--groups` is the most groups that may share the area in one turn (1 if you leave it out). A class is a folder like sample/, with two lists that you write and two files that the program saves:

| File | What it has |
|-|-|
| children.csv | The columns `name` and `skill`, which is the child's next one |
| instructors.csv | The columns `name` and `limit`, for the instructors present |
| minutes.csv | Each child's practice minutes on each date. It's rewritten at each save, so edit only a copy |
| logbook.json | The same, with the lesson as it stands. If the program stops, start it again and the turn carries on |

The program won't start if that would remove a row of minutes.csv or lower its minutes, as after an older logbook is put back, or if a row can't be read. It changes neither file, gives the first such row, and exits with status 1. Put back a newer logbook, or move minutes.csv away, which is also how to correct a logbook downward. A minutes.csv that's missing, empty or behind the logbook is written again.

## A turn

1. Count the children on the bank. Type the number (10 for the sample) and Enter.
2. Press Space to call the turn's groups. The numbers run on from one group to the next.
3. As each child goes in, press their number and then `i`. The first starts the clock, which the groups share.
4. At the bell, press each child's number and then `o` as you see them out. Once every group is out, count again.

A turn expires if the date changes before its head count. Its children earn no more time, but still have to be checked out and counted.

| Key | What it does |
|-|-|
| ↑ ↓, or a number | Chooses a child in the class, or in the turn that's listed, even during its head count. After a number that nobody has, the letters change no child until you choose again |
| `i`, `o` | Checks that child in, or out |
| `t` | Marks them tired, or rested. Later turns are reshuffled |
| `a` | Marks them away, or here. After Tab, it does that for an instructor |
| `e` | Ends the turn early |
| `+` | Gives this turn one more minute, for all its groups. With no time left, the bell stops and the clock goes to 1:00 |
| `q` | Quits. In the middle of a turn, it asks first |

`+` says why if it can't give a minute: no group is called, everyone is checked out, the turn has expired, or a restart has left it over a limit or without an instructor.

To add a child or change a skill or a limit, quit, edit the list and start again. Each child stays in their group. If that leaves a group over its limit or without its instructor, or the area over its limit, the whole turn ends, and the screen says why. A different `--groups` applies from the next call.

## Limits

- The screen is made for at least 80 columns by 24 rows. At that size it shows a lone group of up to 17.
- Several groups are shown in two columns of 14 rows, with the first half on the left. A group takes a row for its heading and one for each child, and each warning takes a row away. So any four groups with twelve children in all show whole, with the prompt and a wrong count's warning. A name of over 17 characters, or a skill and an instructor's name of over 30 together, may need a second row. A column that's cut short ends in `…`, and its children can still be chosen by number.
- The class, the instructors and the later turns get the rows that are left. A later turn takes two rows for each group, and with `--groups` above 1 there's a line between turns. If the next turn doesn't fit, its last row says how many groups are left out. At 24 rows, a turn of four groups and twelve children leaves later turns a row at most, so make the window taller to see them before the head count.
- A logbook from before `--groups` still opens. One that's now saved in mid-turn can't be opened by that older program.
- A child in a group who is renamed or taken off the list is still expected in the head count until they're marked away.

## What's proved

Each proof is about the calls that return. None rules out a panic. Which spellings count as the same name or skill is only tested.

These hold for the lesson's rules, in src/lesson.stet and src/groups.stet:

- No group is called until each child of every group of the last turn has been checked out, and then a head count has matched the children who are here. A count lapses when a child arrives or leaves, or after a gap of over a minute, as when the computer sleeps. After a matching count, a turn can always be called if a child and an instructor are ready.
- A wrong head count is recorded, and only a right one clears it. That the screen shows it is only tested.
- No group is larger than its instructor's limit. A call makes no more groups than `--groups`, none is empty, and together they fit the area. No child is in two groups, and nor is an instructor, given that the list has nobody twice, which is proved of reading it. A turn keeps the instructors, limits and skills that it was called with until its head count, and nobody joins, leaves or changes a group.
- Everyone who's called is ready for their group's skill, and has had no more water time today than anyone who's ready for it and left on the bank. A ready child is left only if the area is full, or if no more groups can be started and those for their skill are full.
- Each group has a child who comes before everyone in a later group, and everyone who's ready and left on the bank, with ties broken as NOTES.md says. So the first has a child with the least time of all who are ready. The rest of the rule for forming a turn, such as filling one group before starting another for its skill, is only tested, against a slow model.
- The groups go to the next instructors in the rota who are here, and a call moves the rota on to the one after the last. An instructor can be marked away just if they have no group. That a restart keeps the rota is only tested.
- A child stays tired or away, and an instructor away, until they're marked otherwise.
- A child's water time grows only from their check-in to their check-out, and by exactly the time that passes, unless the turn has expired. A gap of over a minute counts up to the end of the turn. A check-in starts the turn's clock, and nothing stops it.
- Only an extra minute winds a turn's clock back. It adds a minute to the time left, or leaves just one if there was none, and neither starts the clock nor changes any child. It's given just if someone in the turn isn't checked out, and the turn hasn't expired and is within the limits as they're now listed. Each call begins with the usual length.
- Once a turn has expired, nobody earns any time until the head count after it.

These hold for a restart, whatever the date and however the lists were edited, in src/logbook.stet:

- The logbook's text reads back as just what was saved, and no child is in the class twice.
- For each name and date, no time is lost or counted twice. Each child's water time is all that was saved under their name for today, with the gap's share if they were in the water and the turn hadn't expired, and their other dates make up their earlier practice. The logbook keeps the time of those who aren't in the class.
- A turn keeps its groups' instructors, limits and skills, with each child in their own group and where they were. A new head count is needed, a wrong one's warning stays, and later turns use the limits and skills that are now listed.
- The turn has no time left on a new date, or if any group is over its instructor's limit as it's now listed, or if any of its instructors isn't listed, or if the groups together are over the area's. Otherwise its clock carries on. It has expired just if the date has changed, or it had before. The warning that says why it ended, and reading a turn from before `--groups`, are only tested.
- On the same date, whoever was tired or away still is. On a new one, every child is here and rested, and the instructors are as listed.

These hold for the helper's actions, in src/app.stet, src/view.stet and src/main.stet:

- Checking in or out, or marking a child tired or away, does that to the child who was chosen before the key, unless a rule forbids it. It changes no other child, and nobody after a number that nobody has. No action moves the choice, and nor does time passing.
- A number chooses the child at that position in the turn, counting group by group and in the class list's order within each. Where one number ends and the next begins, the arrows and the mouse, and the numbers that the screen shows are only tested.
- While a turn has no time left and a child isn't checked out, the helper's next step is a check-out. The prompt and the bell that follow from that are only tested.
- One action gives a turn more time, and it leaves at most one more minute to run. It checks nobody in or out. It gives the minute whenever the rules allow and asks for a save, and otherwise leaves the lesson as it was, with a notice. That each press of `+` asks for it just once, and what the notice says, are only tested.
- When a running program compares the dates and finds a change, the turn expires, and its children keep what they had earned by then. No key asks for that or undoes it. That the dates are compared whenever time passes is only tested.
- No action but a head count leaves heads counted if they weren't already. The screen asks for a count only on Enter, for a call only on Space, for a check-out only on `o`, and for an extra minute only on `+`. Nothing else in the program asks for those.

These hold for the files, in src/main.stet, src/folder.stet and src/minutes.stet:

- Nothing is saved until the folder has been locked and loaded. A logbook or a minutes.csv that can't be read isn't taken for a missing one, and a save that reports no failure has written the lesson that it was given.
- A save doesn't touch minutes.csv until it has written that lesson's logbook to the disk.
- A folder is loaded only if every row found in minutes.csv can be read, and the loaded lesson has a row for that child and date with no fewer minutes. The check picks out the first row that fails, and no row if none does. Working out the lesson's rows, reading and writing their text, the message, and that the program's own files always pass are only tested.

A logbook is checked at run time, whenever it's read: each child off the bank is in one of the turn's groups, each group is within its limit, nobody who may be in the water is away, no time is negative, and no two children share a name.

The rest is only tested: the screen and its other keys, reading the clock, the date and the lists' cells, beginning a new date's lesson while the program runs, the bell, the forecast of later turns, the rows of minutes.csv, and that the program saves the current lesson when it should and loads it again, including through crashes, power cuts and a full disk.

The program knows only what it's told. It doesn't replace someone watching the water.
