# Course outcome coverage map

An HTTP service where course leads map assessments to a degree's learning outcomes, and a committee
can lock the year's map only when every route to graduation covers them.

A **route** is all the required courses, plus the set number from each elective group. A course
fills one place on a route, however many lists it's on, so a student can't count it twice. The
levels are `introduced`, `practiced` and `mastered`. A route reaches an outcome if one of its
courses claims it at the required level or above, and cites an assessment. Routes are checked by
bipartite matching, so the answer is exact however many there are, even if the groups' lists
overlap.

## Running it

    stet build
    export ADMIN_TOKEN=$(head -c 24 /dev/urandom | base64)
    tmp/main &

`ADMIN_TOKEN` is the administrator's token, of at least 16 bytes. One that ends in a space or a
newline can't be used to sign in. The server listens on `HOST` and `PORT` (127.0.0.1:8080), and
keeps its data in the folder `DATA` (data/). In the same shell:

    call() { curl -s -H "Authorization: Bearer $1" -X "$2" "127.0.0.1:8080$3" ${4:+--json} ${4:+"$4"}; echo; }
    token() { sed 's/.*"token":"\([^"]*\)".*/\1/'; }
    ANN=$(call $ADMIN_TOKEN POST /people '{"name": "ann", "is_on_committee": false}' | token)
    CY=$(call $ADMIN_TOKEN POST /people '{"name": "cy", "is_on_committee": true}' | token)

    call $ADMIN_TOKEN PUT /years/2027/curriculum '{
      "outcomes": [{"code": "design", "title": "Design an experiment", "required_level": "mastered"}],
      "courses": [{"code": "intro", "title": "Introduction", "lead": "ann"},
                  {"code": "lab", "title": "Laboratory", "lead": "ann"},
                  {"code": "field", "title": "Fieldwork", "lead": "ann"}],
      "required": ["intro"],
      "electives": [{"code": "practical", "pick": 1, "courses": ["lab", "field"]}]}'
    call $ANN PUT /years/2027/courses/lab/assessments/final '{"title": "Final exam", "kind": "exam"}'
    call $ANN PUT /years/2027/courses/lab/claims/design '{"level": "mastered", "assessments": ["final"]}'
    call $CY POST /years/2027/approval '{"revision": 3}'

That's refused with 409, because a student may pick fieldwork:

    {"error": "not_covered", "message": "some routes to graduation miss an outcome", "gaps": [{
      "route": {"required": ["intro"], "electives": [{"group": "practical", "courses": ["field"]}]},
      "misses": [{"outcome": {"code": "design", "title": "Design an experiment", "required_level": "mastered"},
                  "reached_level": null}]}]}

Close the gap, approve the map, and start the next year from it:

    call $ANN PUT /years/2027/courses/field/assessments/survey '{"title": "A survey", "kind": "project"}'
    call $ANN PUT /years/2027/courses/field/claims/design '{"level": "mastered", "assessments": ["survey"]}'
    call $CY POST /years/2027/approval '{"revision": 5}'
    call $ADMIN_TOKEN POST /years '{"year": "2028", "copy_of": "2027"}'

## The API

Each save to a year replies with its `year`, `revision` and `approval`. One that changes nothing
keeps the revision. An error has an `error` code and a `message`, and names the `field` if one is at
fault. Only `/healthz` needs no token.

| Who | Request | What it does |
|-|-|-|
| Administrator | `GET`, `POST /people` | Lists people, or adds one and shows their token once |
| | `PUT /people/:name` | Sets `is_on_committee` |
| | `POST`, `DELETE /people/:name/token` | Replaces or revokes a token |
| | `PUT /years/:year/curriculum` | Sets up a year, or replaces a draft's curriculum |
| | `POST /years` | Starts a draft with a copy of another year's curriculum and evidence |
| The course's lead | `PUT`, `DELETE /years/:year/courses/:course/assessments/:code` | Sets or removes an `exam`, `coursework`, `practical`, `project`, `presentation` or `other` |
| | `PUT`, `DELETE /years/:year/courses/:course/claims/:outcome` | Makes or withdraws a claim |
| Committee | `POST /years/:year/approval` | Locks the `revision` that was reviewed, or gets 409 `not_covered`, `map_changed` or `year_approved` |
| Anyone signed in | `GET /years` | Lists the years |
| | `GET /years/:year/curriculum` | Shows what was set up |
| | `GET /years/:year/courses/:course` | Shows one course's assessments and claims |
| | `GET /years/:year/map` | Shows the `status`, the curriculum and all of the evidence |
| | `GET /years/:year/coverage` | Shows the `status`, whether each outcome is covered, and the gaps |

A curriculum that leaves out a course or an outcome deletes its evidence, but only if you say so.
Otherwise nothing changes, and the 409 lists everything at stake:

    {"error": "would_drop_evidence", "message": "this would delete evidence that `drop` doesn't name",
     "drop": {"courses": ["field"], "outcomes": ["design"]}}

To go ahead, send the curriculum again with that `drop` as one more field. It isn't saved as part of
the curriculum. If a lead has put more at stake in the meantime, you're refused again.

A year may have 100 outcomes, 500 courses and 50 elective groups. A course may have 50 assessments,
and a claim may cite 10. With all of those at their limits, a coverage report or an approval takes
about 0.2 seconds, or over a second for the hardest elective lists that we could make. Other writes
wait for an approval.

## What's proved, and what isn't

The numbers are those of the rules in NOTES.md. The proofs trust the library that stores the rows.

**Proved of every change that any request can make:**
- (1, 2) A year is approved only if every route reaches every outcome, going by that year's stored
  evidence. A claim that cites none of its course's assessments counts for nothing. No curriculum is
  saved that has no route at all.
- (4) An approved year's curriculum, evidence and approval never change.
- (5, 9) A year's revision never names two different maps. It rises with each change to the map and
  only then, and is never lowered or removed. An approval changes neither the map nor its revision.
- (6) Only the administrator manages people and sets up years. No person is removed, or added under
  the administrator's name. An approval is in the name of the caller, who is on the committee.
- (6) Only a course's lead adds to its evidence, with one exception: the administrator may start a
  new year with what the same courses have in one other year. Only the lead and the administrator
  can remove any.
- Each year has both a status and a curriculum, and has evidence only for its own courses and
  outcomes. That's true of a new store, and each change keeps it true, but nothing checks the rows
  that are there.

**Proved of the function that does each job:**
- (1, 5) A member who names the current revision of a draft gets it approved if it's covered, and
  otherwise gets the gaps in that year's map. Any other request for approval fails. A refusal
  changes nothing.
- (3) There are no gaps exactly when the map is covered. Each gap is a permitted route, with just
  the outcomes that it misses and the highest level that it reaches in each. Every uncovered outcome
  is in some gap.
- (3, 5) The map and the coverage report are those of the revision that they name. The report lists
  each outcome, and calls it covered exactly when every route reaches it.
- A new curriculum keeps all the evidence for the courses and outcomes that it lists, and drops the
  rest. It's refused if the year is approved or nobody could graduate. Otherwise it's saved exactly
  when `drop` names everything at stake, and the refusal lists just that, in the saved order. A
  refusal changes nothing, and nor does the curriculum that's already there.
- (8) A new curriculum deletes evidence only for the courses and outcomes in `drop`, provided that
  none was stored outside a year's own courses and outcomes. It leaves other years' evidence alone.
- Any year that has a route can be copied to a new one. The copy has just the curriculum and the
  evidence of its source, provided that no evidence was stored outside a year's own courses.
- Setting or removing an assessment or a claim changes that one, and nothing else in the course's
  evidence.
- The check at the start of a change refuses a person's token exactly when it's no longer theirs.

**Where the proofs stop:**
- They take the caller from sign-in. The administrator issues every token, and so could act as
  anyone.
- They end at the value that a function returns. Reading a request, passing it to that function,
  loading and saving the evidence that a lead edits, and writing the status and the JSON are only
  tested, except that an approval is proved to be decided for the year and the revision that were
  sent, and a curriculum for the year and the `drop`.
- They know an outcome or a course by its code. The administrator can change a draft's titles, and
  its leads' claims then count for the new wording.
- They don't cover restoring a backup. That undoes later approvals and revocations, and uses
  revisions again, so members have to review afresh.
- They say nothing of a request that panics, or that runs out of time or memory.

**Checked as it runs:** the matching itself isn't proved. All that's said above about routes rests
on a proved check of each of its answers, which is made on every call. A wrong answer would fail the
request, even for a covered map, and approve nothing.

**Only tested:**
- That the matching's answers pass their check, against a model that tries every route.
- That requests save what was sent, and get the right status, against a plain model of the server.
  That includes the 200 for a lead's save that changes nothing. That a curriculum with a repeated or
  unknown code is refused, and which refusal comes first, by examples.
- Signing in, and that a request saves nothing if its token is revoked while it waits to write.
- That no token is saved or logged, and that what a member is sent doesn't depend on someone else's.
- That edits, approvals, a new curriculum and a revocation are right when they race.
- (7) That what was acknowledged survives crashes, power losses and disk faults, and that a change
  is saved whole or not at all. That's tried on an approval, a copy, a claim that's sent once or
  twice, a curriculum that drops evidence, and a revoked or replaced token.
- The limits. test/largest.py runs the largest curriculum through the built server, and
  slow/fullest.sh does that with the most evidence too, and with 60 reports or approvals at once.
