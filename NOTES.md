# Notes

## Rules that must always hold
1. No group is called until everyone from every group of the last turn is confirmed out, by name. Neither the clock nor a restart checks anyone out.
2. No group is called without a new head count, on that date, that matches the children who are here.
3. No group is larger than its instructor's limit, and a turn's groups together are no larger than the fenced area holds. If a restart lowers a limit below that, or takes one of the turn's instructors off the list, the whole turn ends at once, and `+` gives it no more time while that's so. Correcting an instructor's name in mid-turn counts as taking them off.
4. No child is called while a ready child with the same skill and less water time stays on the bank.
5. A child who is tired or away is never called, and nor is an instructor who is away.
6. Each child is credited with the time from their check-in to their check-out, apart from overtime while the program was stopped and the time in rule 11, and saved minutes are never lost.
7. A letter changes only the child whom the helper last chose, and nobody if they last gave a number that nobody has.
8. Only Enter gives a head count.
9. Starting the program never removes or lowers minutes that minutes.csv shows.
10. Files that only the program has written always start, whatever the names, and wherever a crash or a failed save stopped it.
11. A group earns no time once its turn's date is found to be over, and `+` gives that turn no more time.
12. No child or instructor is in two groups, and nobody joins or changes a group after the call, even through a restart.
13. Only `+` gives a turn more time, and each press leaves at most one more minute to run.
14. `+` checks nobody in or out.
15. A mark, of tired or away, lasts until the helper takes it back, or until the date on which it was made is over.
16. While a turn is listed, each number means the same child, through any restarts and edits.
17. No head count, finished or half typed, outlasts a sleep of over a minute.

## Other rules
- A turn has up to `--groups` groups, or one if that isn't given. They're called together, and share one clock, one bell and one head count. A group that comes out early isn't replaced.
- A call goes through the ready children by least water time, then least practice in earlier lessons, and then the class list's order, until the area is full. Each joins the group for their skill if it's below its instructor's limit. Otherwise they start a new group, if the turn may have another and an instructor who's here has none. Otherwise they wait. So two groups may have the same skill.
- The fenced area's size is a safety limit, so it has no default, and the helper has to give it.
- A group's children all have the same next skill, even if that leaves places empty.
- "Least water time" is today's, so that a newcomer doesn't take every turn. Earlier lessons only break ties.
- At the call, numbers run on from 1 across the turn, group by group in the order that they were started, and in the class list's order within each. A child keeps their number until the turn's head count matches, even once everyone is out. With no group listed, nobody has a number.
- Until everyone is out, a digit starts a new number, unless the digits before it begin a longer number in the turn. So in a turn of twelve, `1` `2` is 12, `1` `3` is nobody, and `2` `3` is 3.
- During a head count, the digits typed so far are one number. Enter takes it as the count. `i`, `o`, `t` or `a` takes it as a child's number, and empties the count. If Space, an instructor's `a`, a sleep or a new date empties the count first, the number still stands as a child's.
- A click anywhere along a child's row chooses them, in the class list or in their group's. A click elsewhere in the turn's panel changes nothing.
- An arrow after a head count's digits chooses a child in their place, and leaves them in the count for Enter.
- After a number that nobody has, each of `i`, `o`, `t` and `a` says so, until a child is chosen by number, arrow or mouse. The wheel chooses only if it moves the selection. The arrows go on from the last child chosen. Each start and each new date's lesson begins with the first child chosen.
- A group is as large as its limits allow, so a child may swim twice running to fill one.
- Each new group goes to the next instructor in the list who's here, and the next turn goes on from the one after the last who was given a group, wherever an edit has put them. If they've been taken off the list, it goes on from the first still listed who came after them, or else from the top. One who has a group can't be marked away until the turn's head count matches.
- After a restart, each child is in their own group, with the instructor and the skill that it was called with. A different `--groups` applies from the next call.
- A restart compares the limits with all who were called, even those who are out, since they can be checked in again. If that ends the turn, the screen names each instructor concerned, and says if the area is over its limit, until everyone is out.
- A child who was called has to be checked out even if they never went in, and can't be marked away until then. Nobody is called in their place.
- A check-out can be taken back with `i` until the head count. `i` works even after a turn has ended, so that a child who is in the water can always be recorded. A tired child rests until they're marked rested, even if they go away and come back. `t` is refused for a child who's away.
- The head count includes tired children. Its prompt doesn't show the expected number, and a wrong count's warning stays until a right one, even through a restart or a new date.
- `+` adds a minute to the time left, or sets the clock to 1:00 if there's none. It doesn't start the clock, has no limit, and is for that turn alone. `e` does start the clock, so after an `e` that came before any check-in, `+` counts down from 1:00. It's refused, with the reason, if no turn is called, if everyone is checked out, or under rules 3 and 11. If another restart puts the limits right, the turn is still ended, but `+` works again.
- Like `e`, `+` ends a child's number, so `1` `+` `2` is 2, and leaves a head count's digits as they are.
- The bell rings every 3 seconds from the end of a turn until the last check-out, or until `+` gives a minute. While anyone is unaccounted for, Ctrl-C asks first and Ctrl-Z does nothing.
- If the program is stopped or the computer sleeps for over a minute, that time counts only up to the end of the turn, with any extra minutes. Setting the clock back doesn't lengthen a turn.
- A lesson is one local date. As soon as the date changes, everyone is here and rested, and a head count lapses, even a half-typed one. A turn ends with its date, and its groups still have to be checked out and counted. The new date's lesson then begins, with the marks made since the change, and asks for its own head count. Its water time starts from zero.
- Once the program finds that the date has changed, at a start or while it runs, that turn's groups earn no more time on any date, even after `i`, another restart, or the clock going back to its date. What they earned up to then, with the gap's share, stays under the turn's date.
- Names and skills are matched without regard to capitals, to the kind or number of spaces between words, or to invisible characters. Two children, or two instructors, can't share a name. A child who's renamed starts from zero.
- Anyone who's taken off a list and put back on the same date still has their marks.
- A child who's taken off the list keeps their saved minutes. If they're in a group, they stay in the class for that run.
- If a child in a group is renamed, the old name keeps the number and has to be checked out, and both names are in the class for that run. So the head count expects one too many until the old name is marked away.
- At 80 columns by 24 rows, a turn of four groups and twelve children shows whole, with the prompt and a wrong count's warning. Children who don't fit on the screen can still be chosen by number, and hold up the next turn. A small terminal cuts the warnings short too.
- If a save fails, the lesson goes on under a warning, and the save is retried every 10 seconds. Minutes that still can't be saved are printed at the end. A new date's lesson doesn't begin until a save has worked, so turns until then go under the old date.
- A damaged list or logbook stops the program from starting, and so does another copy that has the same folder open.
- It also won't start if minutes.csv is there without logbook.json, even an empty one. To start afresh, move both away.
- A row of minutes.csv can be read if it has just a date such as 2027-01-07, a name, and minutes in whole tenths that aren't negative, with commas between them. So `5` and `5.00` can be, and `5.04` can't. The headings and blank rows are skipped. A row of 0.0 counts as a row, and two rows for one child and date are added up.
