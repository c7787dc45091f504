# Notes

## Open questions about the spec
- **May one course fill two places?** Here it may be on several elective lists, but a student counts it toward only one, and a required course never counts as an elective. A department that lets a course count twice has routes that this service doesn't check.
- **Is one member's approval the committee's?** Here it is, even if that member leads a course. There is no vote.
- **Do claims survive the rewording of an outcome?** Here they follow its code, so an outcome with a new meaning needs a new code.

## Rules that must always hold
1. A year is never approved while some route to graduation misses an outcome.
2. A claim with no assessment counts for nothing.
3. When we're told that a map falls short, we're shown a route that a student could really take, and exactly what it misses.
4. An approved map never changes, whatever is done to the next year's.
5. The map that gets approved is the one that I reviewed.
6. Only the administrator sets up a year, only a course's lead speaks for it, and only the committee approves.
7. What I was told is saved is still there after a crash.
