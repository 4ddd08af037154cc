# Notes

## Open questions about the spec
- **Can several instructors teach at once?** The spec speaks of "the next group" and "the last", so one group is in the water at a time, and the instructors take turns.
- **How many children fit in the fenced area?** The spec says "a few". That's a safety limit, so there's no default, and the helper has to give it.
- **What are "similar needs"?** The spec gives no order of skills, so a group's children all have the same next skill, even if that leaves places empty.
- **Is "least water time" for today or for all lessons?** It's for today, so that a newcomer doesn't take every turn. Earlier lessons only break ties.

## Rules that must always hold
1. The next group is never called until everyone from the last is confirmed out, by name. Neither the clock nor a restart checks anyone out.
2. No group is called without a new head count that matches the children who are here.
3. No group is larger than its instructor's limit, or than the fenced area holds.
4. Among children ready for the same skill, those with the least water time go first.
5. A child who is tired or away is never called, and nor is an instructor who is away.
6. Each child is credited with the time from their check-in to their check-out, and saved minutes are never lost.
