# Course outcome coverage map

An HTTP service where course leads map assessments to a degree's learning outcomes, and a committee
can lock the year's map only when every route to graduation covers them.

A **route** is all the required courses, plus the set number from each elective group. The levels
are `introduced`, `practiced` and `mastered`. A route reaches an outcome if one of its courses
claims it at the required level or above, and cites an assessment. Routes are checked by bipartite
matching, so the answer is exact however many there are, even if the groups' lists overlap.

## Running it

    stet build
    export ADMIN_TOKEN=$(head -c 24 /dev/urandom | base64)
    tmp/main &

`ADMIN_TOKEN` is the administrator's token, of at least 16 bytes. The server listens on `HOST` and
`PORT` (127.0.0.1:8080), and keeps its data in the folder `DATA` (data/). In the same shell:

    call() { curl -s -H "Authorization: Bearer $1" -X "$2" "127.0.0.1:8080$3" ${4:+--json} ${4:+"$4"}; echo; }
    token() { sed 's/.*"token":"\([^"]*\)".*/\1/'; }
    ANN=$(call $ADMIN_TOKEN POST /people '{"name": "ann", "is_on_committee": false}' | token)
    CY=$(call $ADMIN_TOKEN POST /people '{"name": "cy", "is_on_committee": true}' | token)

    call $ADMIN_TOKEN PUT /years/2027/curriculum '{
      "outcomes": [{"code": "design", "title": "Design an experiment", "required_level": "mastered"}],
      "courses": [{"code": "intro", "title": "Introduction", "lead": "ann"},
                  {"code": "lab", "title": "Laboratory", "lead": "ann"},
                  {"code": "field", "title": "Fieldwork", "lead": "ann"}],
      "required": ["intro"],
      "electives": [{"code": "practical", "pick": 1, "courses": ["lab", "field"]}]}'
    call $ANN PUT /years/2027/courses/lab/assessments/final '{"title": "Final exam", "kind": "exam"}'
    call $ANN PUT /years/2027/courses/lab/claims/design '{"level": "mastered", "assessments": ["final"]}'
    call $CY POST /years/2027/approval '{"revision": 3}'

That's refused with 409, because a student may pick fieldwork:

    {"error": "not_covered", "message": "some routes to graduation miss an outcome", "gaps": [{
      "route": {"required": ["intro"], "electives": [{"group": "practical", "courses": ["field"]}]},
      "misses": [{"outcome": {"code": "design", "title": "Design an experiment", "required_level": "mastered"},
                  "reached_level": null}]}]}

Close the gap, approve the map, and start the next year from it:

    call $ANN PUT /years/2027/courses/field/assessments/survey '{"title": "A survey", "kind": "project"}'
    call $ANN PUT /years/2027/courses/field/claims/design '{"level": "mastered", "assessments": ["survey"]}'
    call $CY POST /years/2027/approval '{"revision": 5}'
    call $ADMIN_TOKEN POST /years '{"year": "2028", "copy_of": "2027"}'

## The API

Each change to a year replies with its `year`, `revision` and `approval`. An error has an `error`
code and a `message`, and names the `field` if one is at fault. Only `/healthz` needs no token.

| Who | Request | What it does |
|-|-|-|
| Administrator | `GET`, `POST /people` | Lists people, or adds one and shows their token once |
| | `PUT /people/:name` | Sets `is_on_committee` |
| | `POST`, `DELETE /people/:name/token` | Replaces or revokes a token |
| | `PUT /years/:year/curriculum` | Sets up a year, or replaces a draft's curriculum |
| | `POST /years` | Starts a draft with a copy of another year's curriculum and evidence |
| The course's lead | `PUT`, `DELETE /years/:year/courses/:course/assessments/:code` | Sets or removes an `exam`, `coursework`, `practical`, `project`, `presentation` or `other` |
| | `PUT`, `DELETE /years/:year/courses/:course/claims/:outcome` | Makes or withdraws a claim |
| Committee | `POST /years/:year/approval` | Locks the `revision` that was reviewed, or gets 409 `not_covered`, `map_changed` or `year_approved` |
| Anyone signed in | `GET /years` | Lists the years |
| | `GET /years/:year/curriculum` | Shows what was set up |
| | `GET /years/:year/courses/:course` | Shows one course's assessments and claims |
| | `GET /years/:year/map` | Shows the `status`, the curriculum and all of the evidence |
| | `GET /years/:year/coverage` | Shows the `status`, whether each outcome is covered, and the gaps |

A year may have 100 outcomes, 500 courses and 50 elective groups. A course may have 50 assessments,
and a claim may cite 10. With all of those at their limits, an approval takes about a second.

## What's proved, and what isn't

**Proved,** trusting the library that stores the rows:
- No request can approve a year unless every route reaches every outcome, going by that year's
  stored evidence. A claim that cites none of its course's assessments counts for nothing. No
  curriculum is saved that has no route at all.
- The search for gaps finds none exactly when the map is covered. Each gap is a permitted route with
  just the outcomes that it misses, and every uncovered outcome is in some gap.
- No request can change an approved year's curriculum, evidence or approval.
- An approval is made by a member of the committee, for the revision that's current, and every
  change to a map gives it a higher revision.

**Checked as it runs:**
- The matching itself isn't proved. The first two proofs rest on a proved check of each of its
  answers, which is made on every call. A wrong answer would fail the request, and approve nothing.
- Before any change is saved, rules check that only the administrator manages people and sets up
  years, and that only a course's lead gives it evidence. The administrator may only copy evidence
  into a new year, or drop some.

**Only tested:** that the matching's answers pass their check, and that a gap's `reached_level` is
right (both against a model that tries every route); signing in; that requests save what was sent,
and replies show what was found; that a copy is faithful; and that what was acknowledged survives
crashes and disk faults. test/largest.py runs the largest curriculum through the built server, and
slow/fullest.sh does that with the most evidence too.
