# Pond Lesson Turn Clock

A full-screen terminal timer for a swimming lesson. It forms small groups of children who need the same skill, times their turns, stops for a head count at every change, and saves each child's practice minutes.

    ╭ Back float, with Maria ──────────────────────────────────────────────────────╮
    │ ╻ ╻ ╻ ┏━╸ ┏━┓    1 Ada  in the water                                         │
    │ ┗━┫   ┗━┓ ┗━┫    2 Ben  in the water                                         │
    │   ╹ ╹ ╺━┛ ╺━┛    3 Elif  called                                              │
    │ Call these names. As each goes in, press their number and then i.            │
    ╰──────────────────────────────────────────────────────────────────────────────╯

With `--groups`, several instructors teach at once:

    ╭ 2 groups ────────────────────────────────────────────────────────────────────╮
    │ ┏━╸ ╻ ┏━┓ ┏━┓                                                                │
    │ ┗━┓   ┃ ┃ ┃ ┃                                                                │
    │ ╺━┛ ╹ ┗━┛ ┗━┛                                                                │
    │ Back float, with Maria                 Kicking, with Tom                     │
    │  1 Ada  called                          4 Chidi  called                      │
    │  2 Ben  called                                                               │
    │  3 Elif  called                                                              │
    │ Call these names. As each goes in, press their number and then i.            │
    ╰──────────────────────────────────────────────────────────────────────────────╯

## Running it

    stet build
    tmp/main sample --places 4 --minutes 5 --groups 2

`--places` is how many children the fenced area holds, `--minutes` is the length of a turn (5 if you leave it out), and `--groups` is the most groups that may share the area in one turn (1 if you leave it out). A class is a folder like sample/, with two lists that you write and two files that the program saves:

| File | What it has |
|-|-|
| children.csv | The columns `name` and `skill`, which is the child's next one |
| instructors.csv | The columns `name` and `limit`, for the instructors present |
| minutes.csv | Each child's practice minutes on each date. It's rewritten at each save, so edit only a copy |
| logbook.json | The same, with the lesson as it stands. If the program stops, start it again and the turn carries on |

The program won't start if that would remove a row of minutes.csv or lower its minutes, as after an older logbook is put back, or if a row can't be read. It changes neither file, gives the first such row, and exits with status 1. Put back a newer logbook, or move minutes.csv away, which is also how to correct a logbook downward. A minutes.csv that's missing, empty or behind the logbook is written again.

## A turn

1. Count the children on the bank. Type the number (10 for the sample) and Enter.
2. Press Space to call the turn's groups. The numbers run on from one group to the next.
3. As each child goes in, press their number and then `i`. The first starts the clock, which the groups share.
4. At the bell, press each child's number and then `o` as you see them out. Once every group is out, count again.

A turn expires if the date changes before its head count. Its children earn no more time, but still have to be checked out and counted. Everyone is here and rested as soon as the date changes, and marks made from then on last for that date.

If the computer sleeps for over a minute, a head count has to be taken again, even one that was half typed.

| Key | What it does |
|-|-|
| ↑ ↓, a number or a click | Chooses a child in the class, or in the turn that's listed, even during its head count. After a number that nobody has, the letters change no child until you choose again |
| `i`, `o` | Checks that child in, or out |
| `t` | Marks them tired, or rested. Later turns are reshuffled |
| `a` | Marks them away, or here. A tired child comes back tired. After Tab, it does that for an instructor |
| `e` | Ends the turn early |
| `+` | Gives this turn one more minute, for all its groups. With no time left, the bell stops and the clock goes to 1:00 |
| `q` | Quits. In the middle of a turn, it asks first |

`+` says why if it can't give a minute: no group is called, everyone is checked out, the turn has expired, or a restart has left it over a limit or without an instructor.

To add a child or change a skill or a limit, quit, edit the list and start again. Each child stays in their group, and keeps their number. If that leaves a group over its limit or without its instructor, or the area over its limit, the whole turn ends, and the screen says why. A different `--groups` applies from the next call.

## Limits

- The screen is made for at least 80 columns by 24 rows. At that size it shows a lone group of up to 17.
- Several groups are shown in two columns of 14 rows, with the first half on the left. A group takes a row for its heading and one for each child, and each warning takes a row away. So any four groups with twelve children in all show whole, with the prompt and a wrong count's warning. A name of over 17 characters, or a skill and an instructor's name of over 30 together, may need a second row. A column that's cut short ends in `…`, and its children can still be chosen by number.
- The class, the instructors and the later turns get the rows that are left. A later turn takes two rows for each group, and with `--groups` above 1 there's a line between turns. If the next turn doesn't fit, its last row says how many groups are left out. At 24 rows, a turn of four groups and twelve children leaves later turns a row at most, so make the window taller to see them before the head count.
- A logbook from an earlier version still opens, and its turn carries on. Once this version has saved it, an earlier one can't open it.
- A child in a group who is renamed or taken off the list is still expected in the head count until they're marked away.
- When a name is corrected, a mark stays with the old name, because the program can't tell a correction from a new child or instructor.

## What's proved

The proofs cover the rules below, but don't rule out a crash. Passing the keys, the time, the options and the files to those rules is mostly only tested, as the last list says.

Head counts and calls, in src/lesson.stet and src/groups.stet:

- After a turn, no group is called until all its children have been checked out, and then a head count has matched the children who are here. That a new class also begins with a head count is only tested.
- A count lapses when a child arrives or leaves, when the date changes, or after a gap of over a minute, as when the computer sleeps.
- A wrong count is recorded, and only a right one clears it.
- After a matching count, a turn can always be called if a child and an instructor are ready.
- No group is called that's empty or over its instructor's limit. A turn has no more groups than `--groups`, and together they fit the area. No child or instructor is in two groups.
- Until its head count, a turn keeps the instructors, limits and skills that it was called with, and nobody joins, leaves or changes a group.
- A call numbers its children from 1, group by group, and in the class list's order within each. Nobody's number changes until the head count.
- Everyone who's called is ready for their group's skill. Nobody who's ready for that skill and has had less water time today is left on the bank.
- A ready child is left on the bank only if the area is full, or if no more groups can be started and those for their skill are full.
- No skill is passed over. Each group has a child with no more water time today than anyone in a later group, or anyone who's ready and left on the bank. Ties go by earlier practice, and then by the class list's order. That one group is filled before another is started for its skill is only tested.
- The groups go to the next instructors in the rota who are here, and the next call goes on from there. An instructor can be marked away whenever they have no group, and at no other time.
- During a lesson, a child stays tired or away, and an instructor away, until they're marked otherwise or the date changes. Going away and coming back doesn't rest a tired child.

The clock and water time, in src/lesson.stet:

- Each turn is called with the usual length. A check-in starts its clock, and nothing stops it.
- A child earns exactly the time from their check-in to their check-out, with two exceptions. A gap of over a minute counts only up to the end of the turn, and nobody earns any time in a turn that has expired.
- Only an extra minute gives a turn more time. It adds a minute to the time left, or leaves one minute if there was none. It doesn't start the clock or change any child.
- An extra minute is refused if no turn is called, everyone is checked out, the turn has expired, or it's over a limit or without an instructor. Otherwise it's always given.

A restart, whatever the date and however the lists were edited, in src/logbook.stet:

- The logbook reads back exactly as it was saved, and no child is in the class twice.
- No child's time on any date is lost or counted twice, even if they're off the list. A child who was in the water earns the time since the last save, by the rule above.
- A turn keeps its instructors, limits and skills. Each child stays in their group, keeps their number, and is still called, in the water or out.
- A new head count is needed, and a wrong one's warning stays. Later turns use the limits and skills that are now listed.
- The turn ends if one of its instructors is no longer listed, or if a group or the area is now over its limit. On a new date it ends and expires, and no later restart undoes that. Otherwise its clock carries on.
- On the date of the saved marks, whoever was in the saved lesson and is still listed has the same marks. On any other, everyone is here and rested.

The helper's actions, in src/app.stet, src/view.stet and src/main.stet:

- Checking in or out, or marking tired or away, is done to the chosen child unless a rule forbids it, and to nobody else. After a number that nobody has, it's done to nobody. Neither an action nor time passing moves the choice.
- A number chooses the turn's child who has that number.
- After a gap of over a minute, no head count stands and none is left half typed. The screen allows for the gap before it acts on Enter or Space.
- Only Enter gives a head count, only Space calls a turn, only `o` checks a child out, and only `+` gives an extra minute.
- An extra minute that's given asks for a save. One that's refused leaves the lesson as it was, with a notice.
- While a turn has no time left and a child isn't checked out, the helper's next step is a check-out.
- When the running program finds that the date has changed, the turn expires, and its children keep what they had earned. No key causes that or undoes it. Everyone is then here and rested, no head count stands, and the marks are recorded as the new date's.

The files, in src/main.stet, src/folder.stet and src/minutes.stet:

- Nothing is saved until the folder has been loaded.
- A save writes the logbook to the disk before it touches minutes.csv. If it reports no failure, the logbook has the lesson that it was given.
- The program starts only if every row that it finds in minutes.csv can be read, and the lesson has a row for that child and date with no fewer minutes. The check picks out the first row that fails, and no row if none does.

Whenever a logbook is read, it's checked that each child off the bank is in one of the turn's groups, each group is within its limit, nobody who may be in the water is away, no water time is negative, and no two children share a name.

The rest is only tested:

- **Keys:** that each press does its job, and just once; that Enter counts the number that was typed; where one child's number ends and the next begins; and the arrows and the mouse.
- **The screen:** all that it shows, including the numbers, the prompts, the warnings and the later turns, and the bell.
- **Time:** reading the clock and the date, running the turn's clock from them, noticing a sleep or a new date, and beginning that date's lesson.
- **Starting:** reading the options, the lists and an earlier version's logbook; the rota's place in an edited list; the marks of someone who was off a list and is put back; which spellings count as the same name or skill; keeping a second copy out of the folder; and stopping at a logbook that's damaged or can't be read.
- **Saving:** working out, writing and reading the rows of minutes.csv; that the program's own files always start; and that the current lesson is saved when it should be and loaded again, even through crashes, power cuts and a full disk.

The program knows only what it's told. It doesn't replace someone watching the water.
