# Pond Lesson Turn Clock

A full-screen terminal timer for a swimming lesson. It forms small groups of children who need the same skill, times their turns, stops for a head count at every change, and saves each child's practice minutes.

    ╭ Back float, with Maria ──────────────────────────────────────────────────────╮
    │ ╻ ╻ ╻ ┏━╸ ┏━┓    1 Ada  in the water                                         │
    │ ┗━┫   ┗━┓ ┗━┫    2 Ben  in the water                                         │
    │   ╹ ╹ ╺━┛ ╺━┛    3 Elif  called                                              │
    │ Call these names. As each goes in, press their number and then i.            │
    ╰──────────────────────────────────────────────────────────────────────────────╯

## Running it

    stet build
    tmp/main sample --places 4 --minutes 5

`--places` is how many children the fenced area holds, and `--minutes` is the length of a turn (5 if you leave it out). A class is a folder like sample/, with two lists that you write and two files that the program saves:

| File | What it has |
|-|-|
| children.csv | The columns `name` and `skill`, which is the child's next one |
| instructors.csv | The columns `name` and `limit`, for the instructors present |
| minutes.csv | Each child's practice minutes on each date. It's rewritten at each save, so edit only a copy |
| logbook.json | The same, with the lesson as it stands. If the program stops, start it again and the turn carries on |

## A turn

1. Count the children on the bank. Type the number (10 for the sample) and Enter.
2. Press Space to call a group.
3. As each child goes in, press their number and then `i`. The first starts the clock.
4. At the bell, press each child's number and then `o` as you see them out. Then count again.

| Key | What it does |
|-|-|
| ↑ ↓, or a number | Chooses a child in the class, or in the group that's listed, even during its head count. After a number that nobody has, the letters change no child until you choose again |
| `i`, `o` | Checks that child in, or out |
| `t` | Marks them tired, or rested. Later turns are reshuffled |
| `a` | Marks them away, or here. After Tab, it does that for an instructor |
| `e` | Ends the turn early |
| `q` | Quits. In the middle of a turn, it asks first |

To add a child or change a skill or a limit, quit, edit the list and start again.

## What's proved

These hold for the lesson's rules, in src/lesson.stet and src/groups.stet:

- No group is called until each child of the last has been checked out, and then a head count has matched the children who are here. A count lapses when a child arrives or leaves. After a matching count, a group can always be called if a child and an instructor are ready.
- No group is larger than its instructor's limit, or than the area held when it was called.
- Everyone who's called is ready for the group's skill, and has had no more water time today than anyone who's ready for it and left on the bank. Their instructor is here.
- A child's water time grows only while they're checked in, and by exactly the time that passes. A gap of over a minute, as when the computer sleeps, may count for less. That it counts up to the end of the turn is only tested.
- A lesson that's resumed keeps its group's children where they were, and needs a new head count.

These hold for the helper's actions, in src/app.stet:

- Checking in or out, or marking a child tired or away, changes no child but the chosen one, and nobody while the choice is a number that nobody has. That the keys choose the right child is only tested.
- No action but a head count leaves heads counted if they weren't already. That Enter is its only key is only tested.

The rest is only tested: the keys and the screen, reading the clock and the lists, the bell, breaking ties, the instructors' rota, the forecast of later turns, and saving and restoring minutes, including through crashes, power cuts and a full disk. A logbook is checked against the group's limit whenever it's read.

The program knows only what it's told. It doesn't replace someone watching the water.
