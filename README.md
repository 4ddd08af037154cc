# Pond Lesson Turn Clock

A full-screen terminal timer for a swimming lesson. It forms small groups of children who need the same skill, times their turns, stops for a head count at every change, and saves each child's practice minutes.

    ╭ Back float, with Maria ──────────────────────────────────────────────────────╮
    │ ╻ ╻ ╻ ┏━╸ ┏━┓    1 Ada  in the water                                         │
    │ ┗━┫   ┗━┓ ┗━┫    2 Ben  in the water                                         │
    │   ╹ ╹ ╺━┛ ╺━┛    3 Elif  called                                              │
    │ Call these names. As each goes in, press their number and then i.            │
    ╰──────────────────────────────────────────────────────────────────────────────╯

## Running it

    stet build
    tmp/main sample --places 4 --minutes 5

`--places` is how many children the fenced area holds, and `--minutes` is the length of a turn (5 if you leave it out). A class is a folder like sample/, with two lists that you write and two files that the program saves:

| File | What it has |
|-|-|
| children.csv | The columns `name` and `skill`, which is the child's next one |
| instructors.csv | The columns `name` and `limit`, for the instructors present |
| minutes.csv | Each child's practice minutes on each date. It's rewritten at each save, so edit only a copy |
| logbook.json | The same, with the lesson as it stands. If the program stops, start it again and the turn carries on |

The program won't start if that would remove a row of minutes.csv or lower its minutes, as after an older logbook is put back, or if a row can't be read. It changes neither file, gives the first such row, and exits with status 1. Put back a newer logbook, or move minutes.csv away, which is also how to correct a logbook downward. A minutes.csv that's missing, empty or behind the logbook is written again.

## A turn

1. Count the children on the bank. Type the number (10 for the sample) and Enter.
2. Press Space to call a group.
3. As each child goes in, press their number and then `i`. The first starts the clock.
4. At the bell, press each child's number and then `o` as you see them out. Then count again.

A turn expires if the date changes before its head count. Its group earns no more time, but still has to be checked out and counted.

| Key | What it does |
|-|-|
| ↑ ↓, or a number | Chooses a child in the class, or in the group that's listed, even during its head count. After a number that nobody has, the letters change no child until you choose again |
| `i`, `o` | Checks that child in, or out |
| `t` | Marks them tired, or rested. Later turns are reshuffled |
| `a` | Marks them away, or here. After Tab, it does that for an instructor |
| `e` | Ends the turn early |
| `q` | Quits. In the middle of a turn, it asks first |

To add a child or change a skill or a limit, quit, edit the list and start again. If that leaves a group over a limit or without its instructor, its turn ends.

## Limits

- The screen is made for at least 80 columns by 24 rows, and groups of up to 17.
- A child in the group who is renamed or taken off the list is still expected in the head count until they're marked away.

## What's proved

Each proof is about the calls that return. None rules out a panic. Which spellings count as the same name or skill is only tested.

These hold for the lesson's rules, in src/lesson.stet and src/groups.stet:

- No group is called until each child of the last has been checked out, and then a head count has matched the children who are here. A count lapses when a child arrives or leaves, or after a gap of over a minute, as when the computer sleeps. After a matching count, a group can always be called if a child and an instructor are ready.
- A wrong head count is recorded, and only a right one clears it. That the screen shows it is only tested.
- No group is larger than its instructor's limit, or than the area held when it was called. A turn keeps the instructor and the limit that it was called with until its head count, and nobody joins its group.
- Everyone who's called is ready for the group's skill, and has had no more water time today than anyone who's ready for it and left on the bank. Someone is left only if the group is full. The group has a child with the least time of all who are ready, and its instructor is here.
- Ties are broken as NOTES.md says. The instructor is the next in the rota who is here, and a call moves the rota on to the one after them. That a restart keeps the rota is only tested.
- A child stays tired or away, and an instructor away, until they're marked otherwise.
- A child's water time grows only from their check-in to their check-out, and by exactly the time that passes, unless the turn has expired. A gap of over a minute counts up to the end of the turn. A check-in starts the turn's clock, and nothing stops it or winds it back.
- Once a turn has expired, nobody earns any time until the head count after it.

These hold for a restart, whatever the date and however the lists were edited, in src/logbook.stet:

- The logbook's text reads back as just what was saved, and no child is in the class twice.
- For each name and date, no time is lost or counted twice. Each child's water time is all that was saved under their name for today, with the gap's share if they were in the water and the turn hadn't expired, and their other dates make up their earlier practice. The logbook keeps the time of those who aren't in the class.
- A turn keeps its instructor, its limit and its group, with each child where they were. A new head count is needed, a wrong one's warning stays, and later turns use the limits and skills that are now listed.
- The turn has no time left on a new date, or if its group is over a limit as it's now listed, or if its instructor isn't listed. Otherwise its clock carries on. It has expired just if the date has changed, or it had before.
- On the same date, whoever was tired or away still is. On a new one, every child is here and rested, and the instructors are as listed.

These hold for the helper's actions, in src/app.stet, src/view.stet and src/main.stet:

- Checking in or out, or marking a child tired or away, does that to the child who was chosen before the key, unless a rule forbids it. It changes no other child, and nobody after a number that nobody has. No action moves the choice, and nor does time passing.
- A number chooses the child at that position in the group. Where one number ends and the next begins, the arrows and the mouse, and the numbers that the screen shows are only tested.
- While a turn has no time left and a child isn't checked out, the helper's next step is a check-out. The prompt and the bell that follow from that are only tested.
- When a running program compares the dates and finds a change, the turn expires, and its group keeps what it had earned by then. No key asks for that or undoes it. That the dates are compared whenever time passes is only tested.
- No action but a head count leaves heads counted if they weren't already. The screen asks for a count only on Enter, for a call only on Space, and for a check-out only on `o`. Nothing else in the program asks for those.

These hold for the files, in src/main.stet, src/folder.stet and src/minutes.stet:

- Nothing is saved until the folder has been locked and loaded. A logbook or a minutes.csv that can't be read isn't taken for a missing one, and a save that reports no failure has written the lesson that it was given.
- A save doesn't touch minutes.csv until it has written that lesson's logbook to the disk.
- A folder is loaded only if every row found in minutes.csv can be read, and the loaded lesson has a row for that child and date with no fewer minutes. The check picks out the first row that fails, and no row if none does. Working out the lesson's rows, reading and writing their text, the message, and that the program's own files always pass are only tested.

A logbook is checked at run time, whenever it's read: its group is within the limit, nobody who may be in the water is away, no time is negative, and no two children share a name.

The rest is only tested: the screen and its other keys, reading the clock, the date and the lists' cells, beginning a new date's lesson while the program runs, the bell, the forecast of later turns, the rows of minutes.csv, and that the program saves the current lesson when it should and loads it again, including through crashes, power cuts and a full disk.

The program knows only what it's told. It doesn't replace someone watching the water.
