# Notes

## Rules that must always hold
1. A year is never approved while some route to graduation misses an outcome.
2. A claim counts only if it cites an assessment, isn't challenged, and was saved or confirmed by its course's lead in that year, since the outcome was last reworded and the lead last changed. Claims from before there were confirmations start out confirmed.
3. When we're told that a map falls short, we're shown a route that a student could really take, and exactly what it misses.
4. An approved map never changes, whatever is done to the next year's.
5. The map that gets approved is the one that I reviewed. A draft's revision rises when its map changes, and only then.
6. Only the administrator sets up a year, only a course's lead speaks for it, and only the committee approves.
7. What I was told is saved is still there after a crash, and a handover is saved whole or not at all.
8. A new curriculum deletes evidence only for the courses and outcomes that I named in `drop`. If it names a revision, it never undoes a change that was made to the curriculum after that.
9. A challenge ends only when a member who doesn't lead that course lifts it, or I drop its course or outcome.
10. The to-do list has exactly the claims that count for nothing at the revision that it names.
11. A handover changes no course that someone else leads. Its reply lists exactly the courses that it moved, and the approved years in which the person leads a course.
12. A copy names exactly its leads who have no token.

## Other rules that a user would notice

### People
- There is one administrator, named `admin`, who can't claim, confirm, challenge or approve. `admin` isn't a known person, so can't lead a course, be part of a handover, or have a token replaced or revoked.
- A person is never removed, and a name is never reused. Revoking their token ends their access, but they're still known, so they may lead a course or be part of a handover.
- There is no limit on one person's requests.

### Years and revisions
- Years, names and codes are 1 to 32 ASCII letters, digits, `-`, `_` or `.`, don't begin with `.`, and are case-sensitive. A title has 1 to 500 bytes.
- A year is never deleted, and an approval is never withdrawn. One member's approval is the committee's, even if that member leads a course.
- Confirmations and challenges are part of the map. A list in another order is a change, and changing something back is a second change, which makes no old revision current and confirms no claim.
- A save or a confirmation that leaves the map exactly as it stands gets 200, unless the year is approved.
- In a curriculum or a confirmation, a `revision` that's null gets 400, and one below 1 is older than any curriculum.

### Curricula
- A curriculum needs at least one outcome, and each course has one lead, who has to have been added first.
- A required course never counts as an elective. A course that's neither required nor on a list is on no route, but the to-do list and a handover still include it.
- Evidence follows the codes of its course and its outcome, so it's kept through a new lead or a rewording.
- A course that's left out is at stake if it has an assessment, a claim or a challenge in that year. An outcome that's left out is at stake if any of the year's courses has a claim or a challenge on it, even a claim that counts for nothing, and even if that course is left out too. A refusal lists them in the order of the saved curriculum.
- Other codes in `drop`, and repeats, are ignored. A `drop` that's null, lacks a list or holds something that isn't a code gets 400. What it deletes is gone for good.

### Claims and challenges
- A claim with no assessments is saved, so that a lead can finish it later. It can cite only its own course's assessments of the same year, and an assessment can't be removed while a claim cites it.
- Saving a claim confirms it, even if it's saved as it stands. A claim that's unconfirmed or challenged stays on the map, and doesn't itself block approval.
- A claim has one challenge at most. Any member who doesn't lead the course may replace or lift anyone's, and the same reason from another member is a change.
- A challenge is of a course and an outcome, so it applies to that course's later claims on that outcome. While the claim is withdrawn, the challenge can be lifted but not replaced.
- An approved year has a to-do list too. Any `lead` that leads no course gives an empty list, even one that's empty or couldn't be a name.

### Handovers
- A handover is one change to the curriculum of each draft in which the person leads a course, even a course that has no evidence. If there's no such draft, it gets 200 with no `years`.
- A member may be handed a course that they've challenged, and then can't lift the challenge while they lead it.

### Which refusal comes first
- For a curriculum: every other refusal, then `map_changed`, then `would_drop_evidence`.
- For a confirmation: 400, 404, `not_lead`, `year_approved`, `map_changed`.
- For a challenge: 400, `not_on_committee`, 404 for the year or the course, `own_course`, `year_approved`, 404 for the claim or the challenge.
- For a handover: `forbidden`, 404 for the name whatever the body holds, 400, and then that it's too much to save at once.
