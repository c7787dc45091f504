// The routes for setting up each year, and for reading what was set up.
import error
import format { Flat }
import json { Json }
import server/http { Request, Response, SignedIn, Staff }
import server/verbs { Verbs }
import ./curriculum { Codes, Courses, Curriculum, Drop, ElectiveGroups, Outcomes }
import ./fields { bad_field }
import ./names { Code }
import ./reads
import ./state { Approval, check_admin, database, State, Status }
import ./writes

pub fn add_routes(edit router: http.Router<Text>) {
  router.read("GET /years", list_years)
  router.read("GET /years/:year/curriculum", show_curriculum)

  // The largest curriculum is over 1 MB, and each of these may rewrite all of a year's evidence.
  // That's up to 62 MiB with its challenges, and the store lets one change write 64.
  router.with(
    http.Options { max_body: 4_000_000 },
    large => writes.add_routes(edit large, group => {
      group.write("POST /years", copy_year)

      // allow(mass-assignment): the administrator sets every field of a curriculum.
      group.write("PUT /years/:year/curriculum", set_curriculum)
    }),
  )
}

// This is also the reply to each change of a year.
pub data Summary { year: Text, revision: Int, approval: Approval? }
pub Summary is Json { writes_null = true }

pub fn summary(year: Str, status: Status) -> Summary {
  Summary { year, revision: status.revision, approval: status.approval }
}

// Fails with 404 if the year isn't set up.
pub fn find_summary(state: State, year: Str) -> Summary {
  claim succeeds == (state.years.row(year) is not none)
  claim if succeeds { is_status_of(state, year, result) }

  summary(year, error.found(state.years.get(year)))
}

pub spec fn is_status_of(state: State, year: Str, shown: Summary) -> Bool {
  status = state.years.row(year) else return false
  shown.year == year and shown.revision == status.revision and shown.approval == status.approval
}

data Years is Json { years: List<Summary> }

fn list_years(_: SignedIn<Text>, request: Request) -> Response {
  reads.reply(request, state => {
    Years { years: state.years.all().to_list().map(((year, status)) => summary(year, status)) }
  })
}

data CurriculumReply is Json { curriculum: Flat<Curriculum>, revision: Int }

fn show_curriculum(_: SignedIn<Text>, request: Request, year: Code) -> Response {
  reads.reply(request, state => curriculum_reply(state, year))
}

// This can be edited and sent back, so the revision has to be that of the curriculum beside it.
fn curriculum_reply(state: State, year: Str) -> CurriculumReply {
  claim if state.is_valid() { succeeds == (state.years.row(year) is not none) }
  claim if succeeds {
    state.curricula.row(year) == result.curriculum.value
      and state.years.row(year)?.revision == result.revision
  }

  CurriculumReply {
    curriculum: Flat(error.found(state.curricula.get(year))),
    revision: error.found(state.years.get(year)).revision,
  }
}

// A curriculum's fields, and beside them the evidence that it may delete and the revision that it's
// based on.
data Proposal {
  outcomes: Outcomes,
  courses: Courses,
  required: Codes,
  electives: ElectiveGroups,
  drop: Drop = Drop.nothing(),
  revision: Int? = none,
}

// A null isn't taken for no revision, which would save the curriculum unchecked.
Proposal is Json { null_is_none = false }

// This has the fields of the server's other errors, and a `drop` that can be sent back.
data Refusal is Json { error: Text, message: Text, drop: Drop }

fn set_curriculum(admin: Staff<Text>, request: Request, year: Code, sent: Proposal) -> Response {
  claim before State.set_curriculum(_, changed, _, allowed_drop, seen) {
    changed == year and allowed_drop == sent.drop and seen == sent.revision
  }

  Proposal { outcomes, courses, required, electives, drop, revision } = sent
  new = Curriculum { outcomes, courses, required, electives }
  new.check_codes()
  database.write(request, admin, (state, tx) => {
    check_admin(tx)
    if new.courses.find_where(course => not state.people.has(course.lead)) is some(at) {
      fail bad_field("courses[{at}].lead", "isn't a known person")
    }

    match state.set_curriculum(year, new, drop, revision) {
      :saved(status) => http.json_of(200, summary(year, status))
      :would_drop(at_stake) => {
        message = "this would delete evidence that `drop` doesn't name"
        http.json(409, json.encode(Refusal {
          error: "would_drop_evidence",
          message,
          drop: at_stake,
        }))
      }
    }
  })
}

data NewYear is Json { year: Code, copy_of: Code }
data CopyReply is Json { status: Flat<Summary>, leads_without_token: List<Code> }

fn copy_year(admin: Staff<Text>, request: Request, new: NewYear) -> Response {
  database.write(request, admin, (state, tx) => {
    check_admin(tx)
    status = state.copy_year(new.copy_of, new.year)
    http.json_of(201, CopyReply {
      status: Flat(summary(new.year, status)),
      leads_without_token: state.leads_without_token(new.year),
    })
  })
}
