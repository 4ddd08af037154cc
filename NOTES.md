# Notes

## Rules that must always hold
1. No group is called until everyone from every group of the last turn is confirmed out, by name. The clock, a restart and `+` check nobody in or out.
2. No group is called without a new head count that matches the children who are here, and only Enter gives one. It lapses when a child arrives or leaves. None, finished or half typed, outlasts its date, a restart or a sleep of over a minute.
3. No group is larger than its instructor's limit, and a turn's groups together are no larger than the fenced area holds. If a restart lowers a limit below that, or takes one of the turn's instructors off the list, the whole turn ends at once.
4. No child is called while a ready child with the same skill and less water time stays on the bank.
5. A child who is tired or away is never called, and nor is an instructor who is away. Each mark lasts until the helper takes it back or its date is over, even if its owner is taken off a list and put back.
6. No child or instructor is in two groups. From the call until the head count, nobody joins or changes a group, and each number means the same child, through any restarts and edits.
7. A letter changes only the child whom the helper last chose, and nobody if they last gave a number that nobody has.
8. Each child is credited with the time from their check-in to their check-out, apart from overtime during a stop or a sleep of over a minute, and any time after their turn has expired.
9. A turn expires once its date is found to be over, at a start or while the program runs. Neither `i`, a restart nor the clock going back undoes that.
10. Only `+` gives a turn more time, and each press leaves at most one more minute to run. It gives none to a turn that has expired, or while the turn is over a limit or without an instructor.
11. Saved minutes are never lost, and starting the program never removes or lowers what minutes.csv shows.
12. Files that only the program has written always start, whatever the names, and wherever a crash or a failed save stopped it.

## Other rules

### The call
- A call goes through the ready children by least water time in this lesson, then least practice in earlier lessons, and then the class list's order, until the area is full. Each joins the group for their skill if it's below its instructor's limit. Otherwise they start a new group, if the turn may have another and an instructor who's here has none. Otherwise they wait. So two groups may have one skill, places may stay empty, and a child may swim twice running.
- Each new group goes to the next instructor in the list who's here. The next turn goes on from the one after the last who was given a group, wherever an edit has put them. If they've been taken off the list, it goes on from the first still listed who came after them, or else from the top.
- Numbers run on from 1 across the turn, group by group in the order that they were started, and in the class list's order within each. Between turns, nobody has a number.

### The turn
- A turn's groups share one clock, one bell and one head count. Nobody is called in place of a child who doesn't go in, or of a group that comes out early.
- A child who was called has to be checked out even if they never went in, and can't be marked away until then. An instructor who has a group can't be marked away until the head count matches.
- Until the head count, `i` can take back a check-out. It works even after a turn has ended, so that a child who is in the water can always be recorded.
- A tired child who goes away comes back tired. `t` and `i` are refused for a child who's away.
- The bell rings every 3 seconds while a turn has no time left and someone isn't checked out.
- `+` can be pressed any number of times, and is refused if no turn is called or everyone is checked out. It doesn't start the clock, but `e` does, so `e` and then `+` counts down even before a check-in. If another restart puts a turn's limits right, the turn is still ended, but `+` works again.
- The head count includes tired children, and its prompt doesn't show the expected number. A wrong count's warning stays until a right one, even through a restart or a new date.
- While anyone is unaccounted for, `q` and Ctrl-C ask first, and Ctrl-Z does nothing.

### Choosing a child
- Until everyone is out, a digit starts a new number, unless the digits just before it begin a longer number in the turn. So in a turn of twelve, `1` `2` is 12, `1` `3` is nobody, and both `2` `3` and `1` `+` `3` are 3.
- During a head count, the digits typed so far are one number, which Enter takes as the count. `i`, `o`, `t`, `a`, Space, a sleep or a new date empties the count, and takes it as a child's number. `+` leaves it as it is. So does an arrow or a click, whose child is then chosen in its place.
- A click anywhere along a child's row chooses them, in the class list or in their group's. A click elsewhere chooses nobody, and the wheel chooses only if it moves the selection.
- After a number that nobody has, each of `i`, `o`, `t` and `a` says so until a child is chosen. The arrows go on from the last child chosen.

### Time and dates
- Setting the clock back doesn't lengthen a turn.
- A lesson is for one local date, and what a turn earned before it expired stays under that date. If the program is running when the date changes, the new date's lesson begins once the old turn has been counted and a save has worked. Until then, any more turns go under the old date. It begins with no water time, the marks made since the change and the first child chosen, and asks for its own head count.

### The lists and the files
- Names and skills are matched without regard to capitals, to the kind or number of spaces between words, or to invisible characters. Two children, or two instructors, can't share a name.
- Correcting a name counts as taking the old one off the list and adding a new one. A child who's off the list keeps their saved minutes, and stays in the class for that run if they're in the turn.
- After a restart, each group keeps the instructor and the skill that it was called with. The limits are compared with all who were called, even those who are out, since they can be checked in again. If that ends the turn, the screen names each instructor concerned, and says if the area is over its limit, until everyone is out.
- If a save fails, the lesson goes on under a warning, and the save is retried every 10 seconds. Minutes that still can't be saved are printed at the end.
- A damaged list or logbook stops the program from starting. So does a minutes.csv, even an empty one, that's there without logbook.json.
- A row of minutes.csv can be read if it has just a date such as 2027-01-07, a name, and minutes in whole tenths that aren't negative, with commas between them. So `5` and `5.00` can be, and `5.04` can't. The headings and blank rows are skipped. A row of 0.0 counts as a row, and two rows for one child and date are added up.
