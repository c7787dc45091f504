# Reviews

## 2027-01-07, after the handover (3db8a30)
**No bug found.** All of this was tried on the built server:
- The ticket's cases, strangers and wrong roles, odd names, titles, bodies and revisions, and
  repeats with and without an idempotency key.
- 16,000 random requests, 929 of them handovers, against a new model that tries every route. The
  maps, gaps and to-do lists agreed after each one, and after `kill -9`.
- A year at every limit, with random titles and codes. Its handover took 0.6 s. Killed at eight
  moments, a handover of it and a second year was saved in both or in neither. Six rival handovers
  among 24 large reads moved the courses once.
- Three and four such years got 413 and changed nothing. One course in each of 25 such years took
  1.4 s, and 2,000 small drafts took 1.2 s.
- Data that's cut short, or in use by another server, is refused at the start. A linked folder works.

### For the owner to decide
None of these breaks a rule, but each could hurt someone.
1. **A handover passes over approved years without saying so** (the open question in NOTES.md).
   Approve 2027 with Bob as lead, revoke his token, hand his courses to Di, and copy 2027 to 2029.
   The copy gets a plain 201, and all of its claims wait for Bob, who can't sign in. That's the
   ticket's "nobody is left to confirm", and it comes up whenever the latest year is approved. A
   second handover mends it. Should the reply name the years that it passed over, or a copy warn
   of a lead who has no token?
2. **A curriculum that was fetched before a handover undoes it.** Fetch 2029's curriculum, hand Di's
   courses to Cy, change a course's title in what you fetched, and send it back. That gets 200, and
   Di leads them again. Should a curriculum name the revision that it was based on?
3. **A handover to the wrong person can't be sent back.** Cy leads `lab` and Di leads `x`. Hand Cy's
   to Di and then Di's to Cy, and Cy leads both. Only the first reply says which courses to put
   back by hand. Is that acceptable?
4. **The only member can be handed a course that they've challenged.** They then get 403
   `own_course`, so the claim counts for nothing until there's another member or another lead.
   Should the handover warn of that?
