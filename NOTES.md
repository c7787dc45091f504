# Notes

## Open questions about the spec
- Should a curriculum be refused if it names a revision from before there were confirmations? Data from then doesn't say when its curriculum last changed, so rule 15 can't be checked against changes that were made back then. A fetched curriculum never names such a revision, and only one that's typed in could. It's accepted, since that data can't be told from a year whose curriculum has never changed, where other changes mustn't matter.

## Rules that must always hold
1. A year is never approved while some route to graduation misses an outcome.
2. A claim with no assessment counts for nothing.
3. When we're told that a map falls short, we're shown a route that a student could really take, and exactly what it misses.
4. An approved map never changes, whatever is done to the next year's.
5. The map that gets approved is the one that I reviewed.
6. Only the administrator sets up a year, only a course's lead speaks for it, and only the committee approves.
7. What I was told is saved is still there after a crash.
8. A new curriculum deletes evidence only for the courses and outcomes that I named in `drop`.
9. A draft's revision rises when its map changes, and only then.
10. A claim counts only if its course's lead has saved or confirmed it in that year, since the outcome was last reworded and the lead last changed. Claims from before there were confirmations start out confirmed.
11. A challenged claim counts for nothing. A challenge ends only when a member who doesn't lead that course lifts it, or I drop its course or outcome.
12. The to-do list has exactly the claims that count for nothing at the revision that it names.
13. A handover is saved whole or not at all, even if there's a crash.
14. A handover changes no course that someone else leads, and its reply lists exactly the courses that it moved.
15. A curriculum that names a revision never undoes a change that was made to the curriculum after it.
16. A handover names exactly the approved years in which the person leads a course, and a copy names exactly its leads who have no token.

## Other rules that a user would notice
- There is one administrator, named `admin`, who can't claim, confirm, challenge or approve, but can issue anyone's token.
- A person is never removed, and a name is never reused. Revoking their token ends their access.
- One member's approval is the committee's, even if that member leads a course.
- There is no limit on one person's requests. The limits that README.md gives for backups and for `ADMIN_TOKEN` stand too.
- Confirmations and challenges are part of the map. A save or a confirmation that leaves the map exactly as it stands gets 200 with the current revision, unless the year is approved. A list in another order is a change, and changing something back is a second change.
- A year is never deleted, and an approval is never withdrawn.
- Years, names and codes are 1 to 32 ASCII letters, digits, `-`, `_` or `.`, don't begin with `.`, and are case-sensitive. A title has 1 to 500 bytes.
- A curriculum needs at least one outcome, and each course has one lead, who has to have been added first.
- A course fills one place on a route, however many lists it's on. So a required course never counts as an elective.
- A course that's neither required nor on a list may be set up, but is on no route.
- Levels don't add up: any number of `practiced` courses don't make `mastered`.
- A claim with no assessments is saved, so that a lead can finish it later. It can cite only its own course's assessments of the same year.
- An assessment can't be removed while a claim cites it.
- A course that a new curriculum leaves out is at stake if it has an assessment, a claim or a challenge in that year. An outcome that's left out is at stake if any of the year's courses has a claim or a challenge on it, even a claim that counts for nothing, and even if that course is left out too. This goes by the evidence at the moment of saving.
- A curriculum is saved only if `drop` names everything at stake, and that evidence is then deleted for good. Otherwise it gets 409 `would_drop_evidence`, with everything at stake in the order of the saved curriculum. Any other refusal comes first.
- Other codes in `drop`, and repeats, are ignored. A `drop` that's null, lacks a list or holds something that isn't a code gets 400.
- A curriculum's `map_changed` comes after every refusal but `would_drop_evidence`. A curriculum that was changed and changed back has changed. A `revision` that's null gets 400, and one below 1 is older than any curriculum, as in a confirmation.
- A course that gets a new lead keeps its evidence, and claims follow an outcome's code, even if it's reworded.
- A claim becomes unconfirmed when it's copied into a new year, when its outcome's title changes, or when its course gets another lead. Changing those back doesn't confirm it, and nothing else unconfirms it.
- A claim that's unconfirmed or challenged stays on the map, and doesn't itself block approval.
- Only the course's lead confirms: one claim by saving it, even as it stands, or all of the course's by naming the revision that they read. That gets 409 `map_changed` if the curriculum has changed since, or if the revision is above the current one. Other changes don't matter.
- Data from before there were confirmations doesn't say when a curriculum last changed. Until it next does, a confirmation or a curriculum there may name any revision from 1 to the current one. The confirmation has nothing to confirm.
- A confirmation's refusals come in this order: 400, 404, `not_lead`, `year_approved`, `map_changed`.
- Any member may challenge a claim or lift anyone's challenge, except on a course that they lead. A claim has one challenge at most, and a later one replaces it. The same reason from another member is a change.
- A challenge stays when the lead changes, confirms or withdraws the claim, and applies to that course's later claims on that outcome. It outlasts a new lead, a rewording and its member's leaving the committee, and is copied with its year. While the claim is withdrawn, the challenge can be lifted but not replaced.
- A challenge's refusals come in this order: 400, `not_on_committee`, 404 for the year or the course, `own_course`, `year_approved`, 404 for the claim or the challenge.
- The to-do list includes courses that are on no route, and an approved year has one too. Any `lead` that leads no course gives an empty list, even one that's empty or couldn't be a name.
- A handover is one change to the curriculum of each draft in which the person leads a course, even a course that has no evidence or is on no route. If they lead courses only in approved years, it gets 200 with no `years`. It passes over approved years, and a copy names the same leads as its source, even those who have left.
- A handover's refusals come in this order: `forbidden`, 404 for the name whatever the body holds, 400, and then that it's too much to save at once. `admin` isn't a known person in either place, and someone whose token is revoked is.
- A handover can't be undone by sending it the other way, since that moves the new lead's own courses too.
- A handover changes nobody's token or place on the committee. A member may be handed a course that they've challenged. The challenge stays, and they can't lift it while they lead the course.
- The gaps are enough routes to show every uncovered outcome, and not every route that falls short.
