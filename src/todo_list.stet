// The to-do list, of the claims that count for nothing.
import error
import json { Json }
import server/http { Request, Response, SignedIn }
import server/verbs { Verbs }
import ./curriculum { Course, Outcome }
import ./evidence { Evidence }
import ./names { Code }
import ./reads
import ./state { State }
import ./years { Summary }

pub fn add_routes(edit router: http.Router<Text>) {
  router.with(
    http.Options { memory: reads.whole_year_memory },
    group => group.read("GET /years/:year/todo", show_todo),
  )
}

type Reason = no_assessment | unconfirmed | challenged

data Item { course: Code, lead: Code, outcome: Outcome, reasons: List<Reason> }
data TodoReply is Json { status: Summary, claims: List<Item> }

// An empty `lead` is a name like any other, so that a slip doesn't list everyone's claims as yours.
data Filter { lead: Text? }
Filter is http.Query { null_is_none = false }

fn show_todo(_: SignedIn<Text>, request: Request, year: Code, filter: Filter) -> Response {
  reads.reply(request, state => todo_reply(state, year, filter.lead))
}

// This reads only the lead's own rows, since many leads ask at once.
fn todo_reply(state: State, year: Str, lead: Text?) -> TodoReply {
  status = years.summary(year, error.found(state.years.get(year)))
  curriculum = error.found(state.curricula.get(year))
  var claims = List<Item>()
  for course in curriculum.courses {
    if lead is some(name) and course.lead != name { continue }
    claims.append(items_for(course, state.evidence_for(year, course.code), curriculum.outcomes))
  }

  TodoReply { status, claims }
}

fn items_for(course: Course, evidence: Evidence, outcomes: [Outcome]) -> List<Item> {
  var items = List<Item>()
  for outcome in outcomes {
    reasons = reasons_against(evidence, outcome.code)
    if not reasons.is_empty() {
      items.push(Item { course: course.code, lead: course.lead, outcome, reasons })
    }
  }

  items
}

// There are none if the claim counts, or if there's no claim.
fn reasons_against(evidence: Evidence, outcome: Code) -> List<Reason> {
  claimed = evidence.claims.get(outcome) else return []
  Reason.all.filter(reason => match reason {
    :no_assessment => not claimed.assessments.any(cited => evidence.assessments.has(cited))
    :unconfirmed => evidence.unconfirmed.has(outcome)
    :challenged => evidence.challenges.has(outcome)
  })
}
