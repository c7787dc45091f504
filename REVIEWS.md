# Reviews

The owner has decided questions 1 to 7 below. 3, 4 and 6 stand as they are, and for 5 the program
stands and README.md was corrected. README.md has the answers to 1, 2 and 7.

## 2027-01-07, after the handover (3db8a30)
**No bug found.** All of this was tried on the built server:
- The ticket's cases, strangers and wrong roles, odd names, titles, bodies and revisions, and
  repeats with and without an idempotency key.
- 16,000 random requests, 929 of them handovers, against a new model that tries every route. The
  maps, gaps and to-do lists agreed after each one, and after `kill -9`.
- A year at every limit, with random titles and codes. Its handover took 0.6 s. Killed at eight
  moments, a handover of it and a second year was saved in both or in neither. Six rival handovers
  among 24 large reads moved the courses once.
- Three and four such years got 413 and changed nothing. One course in each of 25 such years took
  1.4 s, and 2,000 small drafts took 1.2 s.
- Data that's cut short, or in use by another server, is refused at the start. A linked folder works.

### For the owner to decide
None of these breaks a rule, but each could hurt someone.
1. **A handover passes over approved years without saying so** (the open question in NOTES.md).
   Approve 2027 with Bob as lead, revoke his token, hand his courses to Di, and copy 2027 to 2029.
   The copy gets a plain 201, and all of its claims wait for Bob, who can't sign in. That's the
   ticket's "nobody is left to confirm", and it comes up whenever the latest year is approved. A
   second handover mends it. Should the reply name the years that it passed over, or a copy warn
   of a lead who has no token?
2. **A curriculum that was fetched before a handover undoes it.** Fetch 2029's curriculum, hand Di's
   courses to Cy, change a course's title in what you fetched, and send it back. That gets 200, and
   Di leads them again. Should a curriculum name the revision that it was based on?
3. **A handover to the wrong person can't be sent back.** Cy leads `lab` and Di leads `x`. Hand Cy's
   to Di and then Di's to Cy, and Cy leads both. Only the first reply says which courses to put
   back by hand. Is that acceptable?
4. **The only member can be handed a course that they've challenged.** They then get 403
   `own_course`, so the claim counts for nothing until there's another member or another lead.
   Should the handover warn of that?

## 2027-01-07, a second look (6582a1e)
**No bug found.** This went where the review above didn't, again on the built server:
- **Upgrading.** Data from the build before confirmations (9b0c831) was approved, handed over and
  confirmed. That build then refused it and left it whole. It does still open data in which only an
  assessment was added, though README.md says that it refuses any changed map. Nothing is lost.
- **Storage.** About 340 flipped bits, and each file removed or emptied: the server either refused
  to start or had all of the data. With a file that can't grow, a handover got 507, and an approval
  and a revocation were still saved. Short of memory, large requests failed, and a restart had the
  same years and revisions.
- **Stopping while busy.** 131,000 saves by 12 callers at once, through 24 kills and stops. None
  that was acknowledged was lost, and a copy of the folder taken during each run opened whole.
- **The limits.** The fullest year, with the longest names, levels and kinds and 450 required
  courses, was copied and handed over in 0.8 s each. So were 50 such curricula with no evidence, in
  one handover of 2.3 s. Dropping outcomes that nobody claims took 0.1 s. Copying the fullest year
  after 20 others that differ from it in one claim took 1.8 s.
- **Requests.** Idempotency keys on tokens, across a crash, after a refusal and from another caller.
  Odd `lead` queries, paths and methods, years whose names begin alike, and a new `ADMIN_TOKEN`.

### For the owner to decide
These go on from the four above, which are still open.

5. **A `drop` that's sent back also deletes what was added since the refusal.** Leave out `field`,
   and get 409 with it in `drop`. Ann then adds an assessment to `field`. Sending that `drop` gets
   200, and her new assessment is gone too. That follows NOTES.md, where whole courses are at stake.
   But README.md says "If a lead has put more at stake in the meantime, you're refused again", which
   holds only for another course or outcome. Should new evidence in a named course be refused too?
6. **`/healthz` says `ok` when nothing can be saved.** Remove or replace the data folder while the
   server runs. Writes then get 503, but reads and `/healthz` get 200, so a monitor sees nothing
   wrong. If the folder was removed, the next start is an empty store. Should the check fail then?
7. **README.md says to take a backup, but not how.** The server's log points to
   `stet deploy backup`, which this review didn't try. Putting back a copy of the folder worked, and
   a token that had been revoked since worked again, as README.md warns. Should it give the steps?
