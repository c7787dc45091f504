# Course outcome coverage map

A university department promises that its graduates achieve certain outcomes, such as designing an
experiment. But students choose their own electives, so some could graduate without ever being
assessed on one. This HTTP service keeps the evidence for each year, and lets a committee approve
the year only when every way to graduate covers every outcome.

- The **administrator** adds people, and sets up each year's **curriculum**. That has the outcomes,
  the required courses, and the elective groups, from each of which a student picks a set number.
- A course's **lead** lists its assessments, such as exams. They **claim** that the course teaches
  an outcome at some level, and cite those assessments as evidence.
- A **committee member** reviews the year's **map**, which is its curriculum and all of that
  evidence, and approves it. Until then the year is a **draft**, and each change to its map gives
  it a new **revision** number.

A **route** is one way to graduate: all the required courses, plus the set number from each group.
A course fills one place on a route, however many lists it's on. A route reaches an outcome if one
of its courses claims it at the required level or above, and that claim **counts**: it cites an
assessment, its lead has confirmed it, and it isn't challenged. The levels are `introduced`,
`practiced` and `mastered`, and they don't add up across courses. A year is **covered** when every
route reaches every outcome, and that answer is exact however many routes there are.

## Running it

Build the server and start it, from this folder:

    stet build
    export ADMIN_TOKEN=$(head -c 24 /dev/urandom | base64)
    tmp/main & SERVER=$!
    curl -s --retry 30 --retry-delay 1 --retry-connrefused 127.0.0.1:8080/healthz

The last line waits until the server answers. `ADMIN_TOKEN` is the administrator's token, of at
least 16 bytes. One that ends in a space or a newline can't be used to sign in. The server listens
on `HOST` and `PORT` (127.0.0.1:8080), and keeps its data in the folder `DATA` (data/).

The rest of this example runs in the same shell. First add Ann, who will lead the courses, and Cy,
who is on the committee. Each gets a token to sign in with:

    call() { curl -s -H "Authorization: Bearer $1" -X "$2" "127.0.0.1:8080$3" ${4:+--json} ${4:+"$4"}; echo; }
    token() { sed 's/.*"token":"\([^"]*\)".*/\1/'; }
    ANN=$(call $ADMIN_TOKEN POST /people '{"name": "ann", "is_on_committee": false}' | token)
    CY=$(call $ADMIN_TOKEN POST /people '{"name": "cy", "is_on_committee": true}' | token)

Set up 2027, in which everyone takes an introduction and then picks the laboratory or fieldwork.
Ann gives her evidence for the laboratory, and Cy tries to approve the map at that revision:

    call $ADMIN_TOKEN PUT /years/2027/curriculum '{
      "outcomes": [{"code": "design", "title": "Design an experiment", "required_level": "mastered"}],
      "courses": [{"code": "intro", "title": "Introduction", "lead": "ann"},
                  {"code": "lab", "title": "Laboratory", "lead": "ann"},
                  {"code": "field", "title": "Fieldwork", "lead": "ann"}],
      "required": ["intro"],
      "electives": [{"code": "practical", "pick": 1, "courses": ["lab", "field"]}]}'
    call $ANN PUT /years/2027/courses/lab/assessments/final '{"title": "Final exam", "kind": "exam"}'
    call $ANN PUT /years/2027/courses/lab/claims/design '{"level": "mastered", "assessments": ["final"]}'
    call $CY POST /years/2027/approval '{"revision": 3}'

That's refused with 409, because a student may pick fieldwork:

    {"error": "not_covered", "message": "some routes to graduation miss an outcome", "gaps": [{
      "route": {"required": ["intro"], "electives": [{"group": "practical", "courses": ["field"]}]},
      "misses": [{"outcome": {"code": "design", "title": "Design an experiment", "required_level": "mastered"},
                  "reached_level": null}]}]}

Each **gap** is a route that falls short, with what it misses. You're shown enough of them to see
every outcome that isn't covered, and not every such route. Now Ann closes the gap, Cy approves the
map, and the administrator starts the next year from it:

    call $ANN PUT /years/2027/courses/field/assessments/survey '{"title": "A survey", "kind": "project"}'
    call $ANN PUT /years/2027/courses/field/claims/design '{"level": "mastered", "assessments": ["survey"]}'
    call $CY POST /years/2027/approval '{"revision": 5}'
    call $ADMIN_TOKEN POST /years '{"year": "2028", "copy_of": "2027"}'

## The yearly review

A claim is unconfirmed once it's copied into a new year, its outcome is reworded or its course gets
another lead. So 2028 isn't covered yet, and its to-do list says why:

    call $ANN GET '/years/2028/todo?lead=ann'

    {"status": {"year": "2028", "revision": 1, "approval": null}, "claims": [
      {"course": "lab", "lead": "ann", "reasons": ["unconfirmed"],
       "outcome": {"code": "design", "title": "Design an experiment", "required_level": "mastered"}}, …]}

The `reasons` are any of `no_assessment`, `unconfirmed` and `challenged`. A claim whose level is too
low isn't listed, so an empty list doesn't mean that the year is covered.

A lead confirms one claim by saving it, or all of a course's by naming the revision that they read.
A member who doubts a claim challenges it, and it then counts for nothing until a member lifts the
challenge:

    call $ANN POST /years/2028/courses/lab/confirmation '{"revision": 1}'
    call $CY PUT /years/2028/courses/field/claims/design/challenge '{"reason": "Not an experiment"}'

## Changing a curriculum

To edit a curriculum, fetch it and send it back with the `revision` that it came with. If the
curriculum has changed since, as by a handover, or the revision is above the current one, it gets
409 `map_changed` and changes nothing, so fetch it again. Other changes to the map don't matter. Nor
does the revision, if the year isn't set up yet or already has exactly that curriculum. The field
isn't saved. **A curriculum with no `revision` isn't checked,** and can undo any change to the
curriculum, even a handover.

A curriculum that leaves out a course or an outcome deletes its evidence and challenges, but only if
you say so. Otherwise nothing changes, and the 409 lists everything at stake:

    {"error": "would_drop_evidence", "message": "this would delete evidence that `drop` doesn't name",
     "drop": {"courses": ["field"], "outcomes": ["design"]}}

To go ahead, send the curriculum again with that `drop` as one more field. It isn't saved as part of
the curriculum. It deletes all that those courses and outcomes have at that moment, **even what was
added since you were refused.** You're refused again only if another course or outcome has come to
be at stake.

## When a lead leaves

One request gives all of a person's courses to someone else, in every draft:

    call $ADMIN_TOKEN POST /people '{"name": "di", "is_on_committee": false}'
    call $ADMIN_TOKEN POST /people/ann/handover '{"to": "di"}'

    {"years": [{"year": "2028", "revision": 4, "courses": ["intro", "lab", "field"]}],
     "approved_years": ["2027"]}

`years` has each year that changed, in the order of `GET /years`, with its new revision and the
courses that moved. They keep their evidence and challenges, and their claims wait for Di to confirm
them. **An approved year never changes,** so 2027 still names Ann. `approved_years` has each such
year, in the same order, whoever `to` is. If you copy one of those, send the handover again too.

**A handover can't be undone by sending it back,** since that would move the new lead's own courses
too. Keep the reply, which says which courses to put back by hand. A handover doesn't change
anyone's token or place on the committee, so revoke the token of someone who has left.

A copy names the same leads as its source. Its reply's `leads_without_token` has each of them whose
token is revoked, once, in the order of their first course. The copy is made all the same:

    call $ADMIN_TOKEN DELETE /people/ann/token
    call $ADMIN_TOKEN POST /years '{"year": "2029", "copy_of": "2027"}'

    {"year": "2029", "revision": 1, "approval": null, "leads_without_token": ["ann"]}

## Backups

A backup is a copy of the data folder, made while the server is stopped. These steps are for Linux.
Run them in the shell that started the server, with `DATA`, `HOST` and `PORT` exported if you use
them, and your own address in the last line. If you started it some other way, stop it and wait for
it to exit in place of the first line, and start it your way in place of the last two.

To take one:

    kill $SERVER; wait $SERVER
    BACKUP=backups/$(date +%Y%m%d-%H%M%S)
    mkdir -p backups && cp -a "${DATA:-data}/." "$BACKUP.part" && sync &&
      mv -T "$BACKUP.part" "$BACKUP" && echo "Saved $BACKUP"
    DATA_THERE=1 tmp/main & SERVER=$!
    curl -s --retry 30 --retry-delay 1 --retry-connrefused 127.0.0.1:8080/healthz

It's complete only if that says `Saved`. Copy the folder to another machine too, and keep it
private. It has every year and every person, but not `ADMIN_TOKEN`.

To put one back, set `BACKUP` to its folder, if it isn't the one that you've just taken:

    kill $SERVER; wait $SERVER
    FOLDER=$(realpath -m "${DATA:-data}") NOW=$(date +%Y%m%d-%H%M%S-%N)
    cp -a "${BACKUP:?}/." "$FOLDER.new-$NOW" && sync && mkdir -p "$FOLDER" &&
      mv "$FOLDER" "$FOLDER.old-$NOW" && mv "$FOLDER.new-$NOW" "$FOLDER" && echo "Restored $BACKUP"
    DATA_THERE=1 tmp/main & SERVER=$!
    curl -s --retry 30 --retry-delay 1 --retry-connrefused 127.0.0.1:8080/healthz

The data that it replaces is kept beside it, in a folder such as data.old-…, until you remove that.
`DATA_THERE=1` keeps the server from starting empty if there's no data.

**Everything since the backup is undone,** even approvals. Tokens are as they were, so revoke again
any that you had revoked or replaced. Revisions are used again, so members have to review afresh,
leads have to read again before they confirm, and you have to fetch a curriculum again.

Data from before there were confirmations opens with every claim confirmed. Take a backup before you
open it, since the older build may refuse the data once this one has changed a map.

## The API

Each save to a year replies with its `year`, `revision` and `approval`. One that changes nothing
keeps the revision. An error has an `error` code and a `message`, and names the `field` if one is at
fault. Only `/healthz` needs no token. It says that the server is answering, and not that it can
save.

| Who | Request | What it does |
|-|-|-|
| Administrator | `GET`, `POST /people` | Lists people, or adds one and shows their token once |
| | `PUT /people/:name` | Sets `is_on_committee` |
| | `POST`, `DELETE /people/:name/token` | Replaces or revokes a token |
| | `POST /people/:name/handover` | Makes `to` the lead of all that person's courses in every draft, and lists their `approved_years` |
| | `PUT /years/:year/curriculum` | Sets up a year, or replaces a draft's curriculum unless its `revision` is out of date |
| | `POST /years` | Starts a draft with a copy of another year's curriculum, evidence and challenges, and every claim unconfirmed. Lists its `leads_without_token` |
| The course's lead | `PUT`, `DELETE /years/:year/courses/:course/assessments/:code` | Sets or removes an `exam`, `coursework`, `practical`, `project`, `presentation` or `other` |
| | `PUT`, `DELETE /years/:year/courses/:course/claims/:outcome` | Makes and confirms a claim, or withdraws it |
| | `POST /years/:year/courses/:course/confirmation` | Confirms all of the course's claims, or gets 409 `map_changed` if `revision` is older than the curriculum or above the current one |
| Committee | `POST /years/:year/approval` | Locks the `revision` that was reviewed, or gets 409 `not_covered`, `map_changed` or `year_approved` |
| | `PUT`, `DELETE /years/:year/courses/:course/claims/:outcome/challenge` | Challenges a claim with a `reason`, or lifts the challenge. The course's own lead gets 403 `own_course` |
| Anyone signed in | `GET /years` | Lists the years |
| | `GET /years/:year/curriculum` | Shows what was set up, and the year's `revision` |
| | `GET /years/:year/courses/:course` | Shows one course's `assessments`, `claims`, `unconfirmed` claims and `challenges` |
| | `GET /years/:year/map` | Shows the `status`, the curriculum and all of the evidence |
| | `GET /years/:year/coverage` | Shows the `status`, whether each outcome is covered, and the gaps |
| | `GET /years/:year/todo` | Shows the `status`, and the `claims` that count for nothing. `?lead=NAME` keeps one lead's |

## Limits

A year may have 100 outcomes, 500 courses and 50 elective groups. A course may have 50 assessments,
a claim may cite 10, and a challenge's reason may have 500 bytes. With all of those at their limits,
a coverage report or an approval takes about 0.2 seconds, or over a second for the hardest elective
lists that we could make. Copying that year, rewording its outcomes or handing over its courses
takes about a second, and other writes wait for those and for an approval. Its map can be 260 MB of
JSON, and its to-do list 160 MB. With several such years stored, any save may now and then take
0.3 seconds, while it does part of rewriting the store's files. A save may compute for 10
seconds.

A handover is saved whole or not at all, and **may rewrite 64 MiB.** That counts the curriculum of
each year that changes, and the evidence of each moved course that has a confirmed claim. One year
that's at every limit fits, at about 62 MiB, but two don't. With no evidence, 50 of the largest
curricula fit, and 60 don't. A handover that's too large gets 413 `too_large`, or 413 `over_memory`
if it first uses up a request's 256 MiB, and one that computes for 10 seconds gets 422. Nothing has
changed then, so change the lead in some years' curricula yourself, and send it again for the rest.

## What's proved, and what's only tested

When something is **proved**, the compiler has checked that it holds in every possible case. When
it's **tested**, we've tried it on many cases and it held, but there could be one that we missed.

### What's proved

No request can break these rules:

- A year is approved only if every route reaches every outcome, by claims that count. No curriculum
  is saved from which nobody could graduate.
- An approved year never changes.
- A revision always means the same map. It goes up when the map changes, and at no other time.
- Only the administrator manages people and sets up years. Only a committee member approves a year,
  and the approval is in their own name.
- Only a course's lead adds to its assessments and claims, or confirms a claim. The administrator
  can only delete them, or copy them unconfirmed into a new year.
- A confirmed claim becomes unconfirmed when its outcome is reworded or its course gets another
  lead, and at no other time.
- Only a member who doesn't lead a course sets or lifts its challenges. The administrator can only
  copy one into a new year, or delete it along with its course or outcome.

The code that does each of these jobs is proved to do it right:

- **Approving.** A member who names a draft's current revision gets it approved if it's covered, and
  is otherwise shown its gaps. Any other revision is refused.
- **Reporting.** Each gap is a route that a student could really take, with exactly what it misses,
  and every outcome that isn't covered is in some gap. The to-do list has exactly the claims that
  count for nothing. A map, a coverage report or a to-do list belongs to the revision that it names.
- **Saving a curriculum.** It deletes evidence only for the courses and outcomes in `drop`. If it
  names a revision, it can only replace the curriculum that the year had at that revision.
- **Copying a year.** The copy has the same curriculum, evidence and challenges, with every claim
  unconfirmed. The list of a year's leads who have no token is exact.
- **Handing over.** It moves all of that person's courses in the drafts, with their evidence, and
  nobody else's. Its lists of those courses and of the approved years are exact.

The search for a route that falls short isn't itself proved. Instead, **each of its answers is
checked every time,** by code that is proved. A wrong answer would make the request fail, even for
a covered map, and would approve nothing.

### What's only tested

- Signing in is only tested, and so is keeping tokens secret and refusing one that's been revoked.
- So is the way from a request to the proved code and back: that what you sent is what gets saved,
  that a mistake gets the right refusal, and that a reply shows each thing once and in order. This
  includes that a handover goes to the person you named, that a confirmation is checked against its
  own year, and that a copy lists its own leads. We also compare the server with a second, simpler
  version on random requests.
- We test that the search's answers pass their check, and compare them with trying every route.
- We test that people who act at the same moment get the right results.
- We simulate crashes, power cuts and failing disks, to test that what you were told is saved stays
  saved, and that a change is saved whole or not at all.
- We run the steps for backups as they're shown above, open data from before there were
  confirmations, and try the largest years that the limits allow.

### Where the proofs stop

- They can't tell whether an assessment really shows an outcome. That's for the committee to judge.
- They trust that a token's holder is who it says. The administrator issues every token, and so
  could act as anyone.
- They trust the library that stores the data, and that nothing but this program has changed that
  data, under these rules. The server doesn't check that when it starts. They don't cover putting
  back a backup, which can undo even an approval.
- Data from before there were confirmations doesn't say when its curriculum last changed. So a
  revision from back then isn't checked against the changes that were made back then. Only one
  that's typed in by hand could be so old, since a fetched curriculum has the current revision.
- A claim stays confirmed if the administrator changes its course's title or its outcome's required
  level. And a lead who saves one claim confirms it for the wording at that moment, even if they
  read an earlier one.
- They don't promise that a request finishes. It could hit a bug, run out of time or memory, or be
  too large to save.
