# Notes

## Open questions about the spec
- **May one course fill two places?** Here it may be on several elective lists, but a student counts it toward only one, and a required course never counts as an elective. A department that lets a course count twice has routes that this service doesn't check. With "one of A and X" and "one of B and X", a map is approved if only A and B teach an outcome, though a student there could take just X.
- **Is one member's approval the committee's?** Here it is, even if that member leads a course. There is no vote.
- **Do claims survive the rewording of an outcome?** Here they follow its code, so an outcome with a new meaning needs a new code. The administrator can reword one and hand its courses to new leads, and the year can still be approved on the old claims. The alternative is that leads confirm them, as they might in a copied year too.
- **Should a curriculum that deletes evidence need confirming?** Here it doesn't, so a mistyped code deletes the claims for that course or outcome, and the reply is a plain 200. The alternative is to refuse unless the request lists what it drops.
- **Should one person's requests be limited?** Here they aren't. A lead who keeps saving can keep the committee from approving, and on the hardest map at the limits, 60 reports at once make some of them fail. The administrator can revoke that person's token.

## Rules that must always hold
1. A year is never approved while some route to graduation misses an outcome.
2. A claim with no assessment counts for nothing.
3. When we're told that a map falls short, we're shown a route that a student could really take, and exactly what it misses.
4. An approved map never changes, whatever is done to the next year's.
5. The map that gets approved is the one that I reviewed.
6. Only the administrator sets up a year, only a course's lead speaks for it, and only the committee approves.
7. What I was told is saved is still there after a crash.

## Other rules that a user would notice
- There is one administrator, named `admin`, who can't claim or approve, but can issue anyone's token.
- A person is never removed, and a name is never reused. Revoking their token ends their access.
- Every save gives a draft a new revision, even one that changes nothing.
- A year is never deleted, and an approval is never withdrawn.
- Years, names and codes are 1 to 32 ASCII letters, digits, `-`, `_` or `.`, don't begin with `.`, and are case-sensitive. A title has 1 to 500 bytes.
- A curriculum needs at least one outcome, and each course has one lead, who has to have been added first.
- A course that's neither required nor on a list may be set up, but is on no route.
- Levels don't add up: any number of `practiced` courses don't make `mastered`.
- A claim with no assessments is saved, so that a lead can finish it later. It can cite only its own course's assessments of the same year.
- An assessment can't be removed while a claim cites it.
- Leaving a course or an outcome out of a draft's new curriculum deletes its evidence for good. A course that gets a new lead keeps its evidence.
- Evidence that's copied into a new year counts there without its lead confirming it.
- The gaps are enough routes to show every uncovered outcome, and not every route that falls short.
