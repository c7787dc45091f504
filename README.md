# Course outcome coverage map

An HTTP service where course leads map assessments to a degree's learning outcomes, and a committee
can lock the year's map only when every route to graduation covers them.

A **route** is all the required courses, plus the set number from each elective group. A course
fills one place on a route, however many lists it's on, so a student can't count it twice. The
levels are `introduced`, `practiced` and `mastered`. A route reaches an outcome if one of its
courses claims it at the required level or above, and that claim **counts**: it cites an assessment,
its lead has confirmed it, and it isn't challenged. Routes are checked by bipartite matching, so the
answer is exact however many there are, even if the groups' lists overlap.

## Running it

    stet build
    export ADMIN_TOKEN=$(head -c 24 /dev/urandom | base64)
    tmp/main & SERVER=$!
    curl -s --retry 30 --retry-delay 1 --retry-connrefused 127.0.0.1:8080/healthz

The last line waits until the server answers. `ADMIN_TOKEN` is the administrator's token, of at
least 16 bytes. One that ends in a space or a newline can't be used to sign in. The server listens
on `HOST` and `PORT` (127.0.0.1:8080), and keeps its data in the folder `DATA` (data/). In the same
shell:

    call() { curl -s -H "Authorization: Bearer $1" -X "$2" "127.0.0.1:8080$3" ${4:+--json} ${4:+"$4"}; echo; }
    token() { sed 's/.*"token":"\([^"]*\)".*/\1/'; }
    ANN=$(call $ADMIN_TOKEN POST /people '{"name": "ann", "is_on_committee": false}' | token)
    CY=$(call $ADMIN_TOKEN POST /people '{"name": "cy", "is_on_committee": true}' | token)

    call $ADMIN_TOKEN PUT /years/2027/curriculum '{
      "outcomes": [{"code": "design", "title": "Design an experiment", "required_level": "mastered"}],
      "courses": [{"code": "intro", "title": "Introduction", "lead": "ann"},
                  {"code": "lab", "title": "Laboratory", "lead": "ann"},
                  {"code": "field", "title": "Fieldwork", "lead": "ann"}],
      "required": ["intro"],
      "electives": [{"code": "practical", "pick": 1, "courses": ["lab", "field"]}]}'
    call $ANN PUT /years/2027/courses/lab/assessments/final '{"title": "Final exam", "kind": "exam"}'
    call $ANN PUT /years/2027/courses/lab/claims/design '{"level": "mastered", "assessments": ["final"]}'
    call $CY POST /years/2027/approval '{"revision": 3}'

That's refused with 409, because a student may pick fieldwork:

    {"error": "not_covered", "message": "some routes to graduation miss an outcome", "gaps": [{
      "route": {"required": ["intro"], "electives": [{"group": "practical", "courses": ["field"]}]},
      "misses": [{"outcome": {"code": "design", "title": "Design an experiment", "required_level": "mastered"},
                  "reached_level": null}]}]}

Close the gap, approve the map, and start the next year from it:

    call $ANN PUT /years/2027/courses/field/assessments/survey '{"title": "A survey", "kind": "project"}'
    call $ANN PUT /years/2027/courses/field/claims/design '{"level": "mastered", "assessments": ["survey"]}'
    call $CY POST /years/2027/approval '{"revision": 5}'
    call $ADMIN_TOKEN POST /years '{"year": "2028", "copy_of": "2027"}'

## The yearly review

A claim is unconfirmed once it's copied into a new year, its outcome is reworded or its course gets
another lead. So 2028 isn't covered yet, and its to-do list says why:

    call $ANN GET '/years/2028/todo?lead=ann'

    {"status": {"year": "2028", "revision": 1, "approval": null}, "claims": [
      {"course": "lab", "lead": "ann", "reasons": ["unconfirmed"],
       "outcome": {"code": "design", "title": "Design an experiment", "required_level": "mastered"}}, …]}

The `reasons` are any of `no_assessment`, `unconfirmed` and `challenged`. A lead confirms one claim
by saving it, or all of a course's by naming the revision that they read. A member who doubts a
claim challenges it, and it then counts for nothing until a member lifts the challenge:

    call $ANN POST /years/2028/courses/lab/confirmation '{"revision": 1}'
    call $CY PUT /years/2028/courses/field/claims/design/challenge '{"reason": "Not an experiment"}'

Data from before there were confirmations opens with every claim confirmed. Take a
[backup](#backups) first, since the older build may refuse the data once this one has changed a map.

## When a lead leaves

One request gives all of a person's courses to someone else, in every draft:

    call $ADMIN_TOKEN POST /people '{"name": "di", "is_on_committee": false}'
    call $ADMIN_TOKEN POST /people/ann/handover '{"to": "di"}'

    {"years": [{"year": "2028", "revision": 4, "courses": ["intro", "lab", "field"]}],
     "approved_years": ["2027"]}

`years` has each year that changed, in the order of `GET /years`, with its new revision and the
courses that moved. They keep their evidence and challenges, and their claims wait for Di to confirm
them. **An approved year never changes,** so 2027 still names Ann. `approved_years` has each such
year, in the same order, whoever `to` is. If you copy one of those, send the handover again too.

A copy names the same leads as its source. Its reply's `leads_without_token` has each of them whose
token is revoked, once, in the order of their first course. The copy is made all the same:

    call $ADMIN_TOKEN DELETE /people/ann/token
    call $ADMIN_TOKEN POST /years '{"year": "2029", "copy_of": "2027"}'

    {"year": "2029", "revision": 1, "approval": null, "leads_without_token": ["ann"]}

A handover is saved whole or not at all, and **may rewrite 64 MiB.** That counts the curriculum of
each year that changes, and the evidence of each moved course that has a confirmed claim. One year
that's at every limit fits, at about 62 MiB, but two don't. With no evidence, 50 of the largest
curricula fit, and 60 don't. A handover that's too large gets 413 `too_large`, or 413 `over_memory`
if it first uses up a request's 256 MiB, and one that computes for 10 seconds gets 422. Nothing has
changed then, so change the lead in some years' curricula yourself, and send it again for the rest.

## Backups

A backup is a copy of the data folder, made while the server is stopped. These steps are for Linux.
Run them in the shell that started the server, with `DATA`, `HOST` and `PORT` exported if you use
them, and your own address in the last line. If you started it some other way, stop it and wait for
it to exit in place of the first line, and start it your way in place of the last two.

To take one:

    kill $SERVER; wait $SERVER
    BACKUP=backups/$(date +%Y%m%d-%H%M%S)
    mkdir -p backups && cp -a "${DATA:-data}/." "$BACKUP.part" && sync &&
      mv -T "$BACKUP.part" "$BACKUP" && echo "Saved $BACKUP"
    DATA_THERE=1 tmp/main & SERVER=$!
    curl -s --retry 30 --retry-delay 1 --retry-connrefused 127.0.0.1:8080/healthz

It's complete only if that says `Saved`. Copy the folder to another machine too, and keep it
private. It has every year and every person, but not `ADMIN_TOKEN`.

To put one back, set `BACKUP` to its folder, if it isn't the one that you've just taken:

    kill $SERVER; wait $SERVER
    FOLDER=$(realpath -m "${DATA:-data}") NOW=$(date +%Y%m%d-%H%M%S-%N)
    cp -a "${BACKUP:?}/." "$FOLDER.new-$NOW" && sync && mkdir -p "$FOLDER" &&
      mv "$FOLDER" "$FOLDER.old-$NOW" && mv "$FOLDER.new-$NOW" "$FOLDER" && echo "Restored $BACKUP"
    DATA_THERE=1 tmp/main & SERVER=$!
    curl -s --retry 30 --retry-delay 1 --retry-connrefused 127.0.0.1:8080/healthz

The data that it replaces is kept beside it, in a folder such as data.old-…, until you remove that.
`DATA_THERE=1` keeps the server from starting empty if there's no data.

**Everything since the backup is undone,** even approvals. Tokens are as they were, so revoke again
any that you had revoked or replaced. Revisions are used again, so members have to review afresh,
leads have to read again before they confirm, and you have to fetch a curriculum again.

## The API

Each save to a year replies with its `year`, `revision` and `approval`. One that changes nothing
keeps the revision. An error has an `error` code and a `message`, and names the `field` if one is at
fault. Only `/healthz` needs no token. It says that the server is answering, and not that it can
save.

| Who | Request | What it does |
|-|-|-|
| Administrator | `GET`, `POST /people` | Lists people, or adds one and shows their token once |
| | `PUT /people/:name` | Sets `is_on_committee` |
| | `POST`, `DELETE /people/:name/token` | Replaces or revokes a token |
| | `POST /people/:name/handover` | Makes `to` the lead of all that person's courses in every draft, and lists their `approved_years` |
| | `PUT /years/:year/curriculum` | Sets up a year, or replaces a draft's curriculum unless its `revision` is out of date |
| | `POST /years` | Starts a draft with a copy of another year's curriculum, evidence and challenges, and every claim unconfirmed. Lists its `leads_without_token` |
| The course's lead | `PUT`, `DELETE /years/:year/courses/:course/assessments/:code` | Sets or removes an `exam`, `coursework`, `practical`, `project`, `presentation` or `other` |
| | `PUT`, `DELETE /years/:year/courses/:course/claims/:outcome` | Makes and confirms a claim, or withdraws it |
| | `POST /years/:year/courses/:course/confirmation` | Confirms all of the course's claims, or gets 409 `map_changed` if `revision` is older than the curriculum or above the current one |
| Committee | `POST /years/:year/approval` | Locks the `revision` that was reviewed, or gets 409 `not_covered`, `map_changed` or `year_approved` |
| | `PUT`, `DELETE /years/:year/courses/:course/claims/:outcome/challenge` | Challenges a claim with a `reason`, or lifts the challenge. The course's own lead gets 403 `own_course` |
| Anyone signed in | `GET /years` | Lists the years |
| | `GET /years/:year/curriculum` | Shows what was set up, and the year's `revision` |
| | `GET /years/:year/courses/:course` | Shows one course's `assessments`, `claims`, `unconfirmed` claims and `challenges` |
| | `GET /years/:year/map` | Shows the `status`, the curriculum and all of the evidence |
| | `GET /years/:year/coverage` | Shows the `status`, whether each outcome is covered, and the gaps |
| | `GET /years/:year/todo` | Shows the `status`, and the `claims` that count for nothing. `?lead=NAME` keeps one lead's |

To edit a curriculum, fetch it and send it back with the `revision` that it came with. If the
curriculum has changed since, as by a handover, or the revision is above the current one, it gets
409 `map_changed` and changes nothing, so fetch it again. Other changes to the map don't matter. Nor
does the revision, if the year isn't set up yet or already has exactly that curriculum. The field
isn't saved. **A curriculum with no `revision` isn't checked,** and can undo any change to the
curriculum, even a handover.

A curriculum that leaves out a course or an outcome deletes its evidence and challenges, but only if
you say so. Otherwise nothing changes, and the 409 lists everything at stake:

    {"error": "would_drop_evidence", "message": "this would delete evidence that `drop` doesn't name",
     "drop": {"courses": ["field"], "outcomes": ["design"]}}

To go ahead, send the curriculum again with that `drop` as one more field. It isn't saved as part of
the curriculum. It deletes all that those courses and outcomes have at that moment, **even what was
added since you were refused.** You're refused again only if another course or outcome has come to
be at stake.

A year may have 100 outcomes, 500 courses and 50 elective groups. A course may have 50 assessments,
a claim may cite 10, and a challenge's reason may have 500 bytes. With all of those at their limits,
a coverage report or an approval takes about 0.2 seconds, or over a second for the hardest elective
lists that we could make. Copying that year, rewording its outcomes or handing over its courses
takes about a second, and other writes wait for those and for an approval. Its map can be 260 MB of
JSON, and its to-do list 160 MB. With several such years stored, any save may now and then take
0.3 seconds, while it does part of rewriting the store's files. A save may compute for 10
seconds.

## What's proved, and what isn't

The numbers are those of the rules in NOTES.md. The proofs trust the library that stores the rows.

**Proved of every change that any request can make:**
- (1, 2, 10, 11) A year is approved only if every route reaches every outcome, going by that year's
  stored evidence. A claim counts for nothing if it cites none of its course's assessments, is
  unconfirmed or is challenged. No curriculum is saved that has no route at all.
- (4) An approved year's curriculum, evidence, confirmations, challenges and approval never change.
- (5, 9) A year's revision never names two different maps. It rises with each change to the map and
  only then, and is never lowered or removed. An approval changes neither the map nor its revision.
- (6) Only the administrator manages people and sets up years. No person is removed, or added under
  the administrator's name. An approval is in the name of the caller, who is on the committee.
- (6) Only a course's lead adds to its assessments and claims, with one exception: the administrator
  may start a new year with what the same courses have in one other year, unconfirmed. Only the lead
  and the administrator can remove any.
- (11) A challenge is set, replaced or lifted only by a member who doesn't lead that course, and is
  set in that member's name. The administrator can only copy one into a new year, or end it by
  leaving out its course or outcome.
- A year has assessments, claims and challenges only for its own courses and outcomes.
- (10) Only a request from the course's lead makes a claim confirmed in a year. A claim is never
  still confirmed after its outcome is reworded or its lead changes, and nothing else unconfirms it.
- A year remembers the revision at which its curriculum last changed.

**Proved of the function that does each job:**
- (1, 5) A member who names the current revision of a draft gets it approved if it's covered, and
  otherwise gets the gaps in that year's map. Any other request for approval fails. A refusal
  changes nothing.
- (3) There are no gaps exactly when the map is covered. Each gap is a permitted route, with just
  the outcomes that it misses and the highest level that it reaches in each. Every uncovered outcome
  is in some gap.
- (3, 5) The map and the coverage report are those of the revision that they name. The report lists
  each outcome, and calls it covered exactly when every route reaches it.
- (12) The to-do list has each claim that counts for nothing at the revision that it names, and no
  other, for one lead or for all. Each has its course's lead, and just the reasons that apply. A
  claim whose level is too low still counts, so an empty list doesn't mean that the year is covered.
- A new curriculum keeps all the evidence and challenges for the courses and outcomes that it lists,
  and drops the rest. It's refused if the year is approved or nobody could graduate, or if it would
  replace another and its `revision` is older than that one or above the current one. Otherwise it's
  saved exactly when `drop` names everything at stake, and the refusal lists just that, in the saved
  order. A refusal changes nothing, and nor does the curriculum that's already there.
- (15) A fetched curriculum comes with the year's revision at that moment. One that names a revision
  can only replace the curriculum that the year had at that revision, whatever was done in between.
- (8, 11) A new curriculum deletes evidence and challenges only for the courses and outcomes in
  `drop`. It leaves other years' evidence alone.
- Any year can be copied to a new one. The copy has just the curriculum, the evidence and the
  challenges of its source, with every claim unconfirmed.
- (14) A handover changes just the drafts in which the old lead has a course. In each, those courses
  get the new lead, the rest of the curriculum stays as it was, and the revision rises by one.
  Nobody's token or place on the committee changes.
- (14) A handover's reply has just the years that changed, each with its new revision and the
  courses that moved, in the curriculum's order.
- (16) A handover's `approved_years` are just the approved years in which the person leads a course.
  A copy's `leads_without_token` are just the year's leads who have no token, each once.
- (10, 11, 14) A course that's handed over keeps its assessments, claims and challenges, and its
  claims become unconfirmed. Every other course keeps its lead, evidence, challenges and
  confirmations.
- Setting or removing an assessment, a claim or a challenge changes that one, and nothing else in
  the course's evidence, except that a claim that's saved or withdrawn is no longer unconfirmed.
- (10) A course's claims are confirmed together only after a check of the revision that was sent. It
  passes exactly when that revision is no older than the curriculum, and not above the current one.
- The check at the start of a change refuses a person's token exactly when it's no longer theirs.

**Where the proofs stop:**
- They take the caller from sign-in. The administrator issues every token, and so could act as
  anyone.
- They assume that the stored data began as a new store, and was changed only under these rules.
  The server doesn't check the data that it opens against them. Data from before confirmations
  doesn't say when its curriculum last changed, so a `revision` isn't checked against the changes
  that were made back then.
- They end at the value that a function returns. Reading a request, passing it to that function,
  loading and saving what a lead or a member edits, and writing the reply are only tested. So it's
  only tested that a handover goes to the `to` that was sent, that both people have to be known,
  that a copy lists the new year's leads, and that a confirmation is checked against its own year's
  revisions. It is proved that an approval uses the year and the revision that were sent, a
  curriculum the year, the `drop` and the `revision`, and a handover the person in its path.
- They know an outcome or a course by its code. The administrator can change a course's title or an
  outcome's required level, and its claims stay confirmed. A lead who saves one claim names no
  revision, so that confirms it for the wording at that moment, whichever one they read.
- They don't cover putting back a backup, which undoes later changes and uses revisions again.
- They don't promise that a request finishes. It could panic, run out of time or memory, or be too
  large to save, as a handover of two of the largest years is.

**Checked as it runs:** the matching itself isn't proved. All that's said above about routes rests
on a proved check of each of its answers, which is made on every call. A wrong answer would fail the
request, even for a covered map, and approve nothing.

**Only tested:**
- That the matching's answers pass their check, against a model that tries every route.
- That requests save what was sent, and get the right status, against a plain model of the server.
  That includes the 200 for a save that changes nothing, and that `unconfirmed` lists only claims,
  in the curriculum's order. That a curriculum with a repeated or unknown code is refused, and which
  refusal comes first, by examples.
- That the to-do list, a handover's `years` and `approved_years` and a copy's `leads_without_token`
  are in order, and that the first three list nothing twice.
- (10) That data from before confirmations opens with its claims confirmed, by test/old_data.py.
- That the steps for backups work as they're shown, by test/backup.py.
- Signing in, and that a request saves nothing if its token is revoked while it waits to write.
- That no token is saved or logged, and that what a member is sent doesn't depend on someone else's.
- That edits, confirmations, challenges, approvals, new curricula, copies, handovers and a
  revocation are right when they race.
- (7, 13) That what was acknowledged survives crashes, power losses and disk faults, and that a
  change is saved whole or not at all. That's tried on an approval, a copy, a claim that's sent once
  or twice, a curriculum that drops evidence or rewords an outcome, a challenge, a handover of two
  years, and a revoked or replaced token.
- The limits. test/largest.py runs the largest curriculum through the built server, and
  slow/fullest.sh does that with the most evidence and challenges too, and with 60 reports or
  approvals at once. Both hand over the largest year, and more than can be saved at once.
  slow/confirmations.py makes 50,000 confirmations with three of the fullest years stored.
