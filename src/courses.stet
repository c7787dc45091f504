// The routes by which a lead gives the evidence for their own course, and the committee challenges
// it.
import error
import json { Json }
import server/http { Request, Response, SignedIn }
import server/saved_state { Tx }
import server/verbs { Verbs }
import ./evidence { Assessment, Challenge, Claim, Evidence }
import ./names { Code, Title }
import ./reads
import ./state { admin_name, database, State, Status }
import ./writes
import ./years

pub fn add_routes(edit router: http.Router<Text>) {
  router.read("GET /years/:year/courses/:course", show_evidence)

  writes.add_routes(edit router, group => {
    // allow(mass-assignment): the lead sets every field of an assessment.
    group.write("PUT /years/:year/courses/:course/assessments/:code", set_assessment)
    group.write("DELETE /years/:year/courses/:course/assessments/:code", remove_assessment)

    // allow(mass-assignment): the lead sets every field of a claim.
    group.write("PUT /years/:year/courses/:course/claims/:outcome", set_claim)
    group.write("DELETE /years/:year/courses/:course/claims/:outcome", remove_claim)
    group.write("POST /years/:year/courses/:course/confirmation", confirm_claims)

    group.write("PUT /years/:year/courses/:course/claims/:outcome/challenge", set_challenge)
    group.write("DELETE /years/:year/courses/:course/claims/:outcome/challenge", lift_challenge)
  })
}

fn show_evidence(_: SignedIn<Text>, request: Request, year: Code, course: Code) -> Response {
  reads.reply(request, state => {
    if state.lead_of(year, course) is none { fail error.not_found() }
    state.evidence_for(year, course)
  })
}

// ## A lead's routes

fn set_assessment(
  lead: SignedIn<Text>,
  request: Request,
  year: Code,
  course: Code,
  code: Code,
  new: Assessment,
) -> Response {
  database.write(request, lead, (state, tx) => {
    check_lead(state, tx, year, course)
    change_evidence(edit state, year, course, evidence => evidence.set_assessment(code, new))
  })
}

fn remove_assessment(
  lead: SignedIn<Text>,
  request: Request,
  year: Code,
  course: Code,
  code: Code,
) -> Response {
  database.write(request, lead, (state, tx) => {
    check_lead(state, tx, year, course)
    change_evidence(edit state, year, course, evidence => evidence.remove_assessment(code))
  })
}

fn set_claim(
  lead: SignedIn<Text>,
  request: Request,
  year: Code,
  course: Code,
  outcome: Code,
  new: Claim,
) -> Response {
  database.write(request, lead, (state, tx) => {
    check_lead(state, tx, year, course)
    is_known = error.found(state.curricula.get(year)).has_outcome(outcome)
    change_evidence(edit state, year, course, evidence => {
      // It's refused here, to come after `year_approved`.
      if not is_known { fail error.not_found() }
      evidence.set_claim(outcome, new)
    })
  })
}

fn remove_claim(
  lead: SignedIn<Text>,
  request: Request,
  year: Code,
  course: Code,
  outcome: Code,
) -> Response {
  database.write(request, lead, (state, tx) => {
    check_lead(state, tx, year, course)
    change_evidence(edit state, year, course, evidence => evidence.remove_claim(outcome))
  })
}

// The lead names the revision that they read, so that nobody confirms a wording they haven't seen.
data Confirmation is Json { revision: Int }

fn confirm_claims(
  lead: SignedIn<Text>,
  request: Request,
  year: Code,
  course: Code,
  seen: Confirmation,
) -> Response {
  claim before Evidence.confirm_all(_) { Status.check_same_curriculum(_, seen.revision) returned _ }

  database.write(request, lead, (state, tx) => {
    check_lead(state, tx, year, course)
    state.draft_status(year).check_same_curriculum(seen.revision)
    change_evidence(edit state, year, course, evidence => evidence.confirm_all())
  })
}

// ## A member's routes

data Objection is Json { reason: Title }

fn set_challenge(
  member: SignedIn<Text>,
  request: Request,
  year: Code,
  course: Code,
  outcome: Code,
  sent: Objection,
) -> Response {
  database.write(request, member, (state, tx) => {
    check_challenger(state, tx, year, course)
    challenge = Challenge { member: tx.user_id, reason: sent.reason }
    change_evidence(
      edit state,
      year,
      course,
      evidence => evidence.set_challenge(outcome, challenge),
    )
  })
}

fn lift_challenge(
  member: SignedIn<Text>,
  request: Request,
  year: Code,
  course: Code,
  outcome: Code,
) -> Response {
  database.write(request, member, (state, tx) => {
    check_challenger(state, tx, year, course)
    change_evidence(edit state, year, course, evidence => evidence.lift_challenge(outcome))
  })
}

// ## Who may

// Both checks refuse `admin_name` only for the proofs' sake. Nobody can be added under that name,
// so it never leads a course or sits on the committee. But a proof starts from any stored rows, and
// has to show that the administrator adds no evidence and lifts no challenge.

fn check_lead(state: State, tx: Tx, year: Str, course: Str) {
  if error.found(state.lead_of(year, course)) != tx.user_id or tx.user_id == admin_name {
    fail error.forbidden("only the course's lead can do this", code: "not_lead")
  }
}

fn check_challenger(state: State, tx: Tx, year: Str, course: Str) {
  if not state.is_on_committee(tx.user_id) or tx.user_id == admin_name {
    fail error.forbidden("only the committee can do this", code: "not_on_committee")
  }

  if error.found(state.lead_of(year, course)) == tx.user_id {
    fail error.forbidden("a member can't do this for a course that they lead", code: "own_course")
  }
}

// ## Saving

// Every route above saves through this, once it has checked its caller. An approved year is refused
// before `change` runs, and the revision rises only if the evidence comes out different.
fn change_evidence(
  edit state: State,
  year: Code,
  course: Code,
  change: pure fn(edit Evidence) fails error.Error,
) -> Response {
  var status = state.draft_status(year)
  saved = state.evidence_for(year, course)
  var evidence = saved
  change(edit evidence)
  if evidence != saved {
    status = state.revise(year, :evidence)
    state.evidence.put((year, course), evidence)
  }

  http.json_of(200, years.summary(year, status))
}
