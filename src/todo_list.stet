// The to-do list, of the claims that count for nothing.
import error
import json { Json }
import server/http { Request, Response, SignedIn }
import server/verbs { Verbs }
import ./coverage { YearMap }
import ./curriculum { Course, Outcome }
import ./evidence { Evidence }
import ./names { Code }
import ./reads
import ./state { State }
import ./years { is_status_of, Summary }

pub fn add_routes(edit router: http.Router<Text>) {
  router.with(
    http.Options { memory: reads.whole_year_memory },
    group => group.read("GET /years/:year/todo", show_todo),
  )
}

type Reason = no_assessment | unconfirmed | challenged

data Item { course: Code, lead: Code, outcome: Outcome, reasons: List<Reason> }
data TodoReply is Json { status: Summary, claims: List<Item> }

// An empty `lead` is a name like any other, so that a slip doesn't list everyone's claims as yours.
data Filter { lead: Text? }
Filter is http.Query { null_is_none = false }

fn show_todo(_: SignedIn<Text>, request: Request, year: Code, filter: Filter) -> Response {
  reads.reply(request, state => todo_reply(state, year, filter.lead))
}

// This reads only the lead's own rows, since many leads ask at once.
fn todo_reply(state: State, year: Str, lead: Text?) -> TodoReply {
  claim if state.is_valid() { succeeds == (state.years.row(year) is not none) }
  claim if succeeds { is_status_of(state, year, result.status) }
  claim if succeeds {
    every map: YearMap {
      if state.has_map(year, map) { is_todo_of(map, lead, result.claims) }
    }
  }

  status = years.find_summary(state, year)
  curriculum = error.found(state.curricula.get(year))
  var claims = List<Item>()
  for course in curriculum.courses {
    if lead is some(name) and course.lead != name { continue }
    claims.append(items_for(course, state.evidence_for(year, course.code), curriculum.outcomes))
  }

  TodoReply { status, claims }
}

// The items are just the claims that add nothing to the map's coverage, of one lead or of all.
spec fn is_todo_of(map: YearMap, lead: Text?, items: [Item]) -> Bool {
  every item in items {
    map.curriculum.courses.any(course => course.code == item.course and course.lead == item.lead)
      and map.curriculum.outcomes.has(item.outcome)
      and (lead is none or lead == item.lead)
      and counts_for_nothing(map, item.course, item.outcome.code)
      and map.evidence.get(item.course) is some(evidence)
      and item.reasons == reasons_against(evidence, item.outcome.code)
  }
    and every course in map.curriculum.courses {
      every outcome in map.curriculum.outcomes {
        if (lead is none or lead == course.lead)
            and counts_for_nothing(map, course.code, outcome.code) {
          items.any(item => item.course == course.code and item.outcome == outcome)
        }
      }
    }
}

spec fn counts_for_nothing(map: YearMap, course: Code, outcome: Code) -> Bool {
  map.evidence.get(course) is some(evidence)
    and evidence.claims.has(outcome)
    and not coverage.counts(map, course, outcome)
}

fn items_for(course: Course, evidence: Evidence, outcomes: [Outcome]) -> List<Item> {
  claim every item in result {
    item.course == course.code
      and item.lead == course.lead
      and outcomes.has(item.outcome)
      and item.reasons == reasons_against(evidence, item.outcome.code)
      and not item.reasons.is_empty()
  }

  claim every outcome in outcomes {
    reasons_against(evidence, outcome.code).is_empty()
      or result.any(item => item.outcome == outcome)
  }

  var items = List<Item>()
  for outcome in outcomes {
    reasons = reasons_against(evidence, outcome.code)
    if not reasons.is_empty() {
      items.push(Item { course: course.code, lead: course.lead, outcome, reasons })
    }
  }

  items
}

// There are none if the claim counts, or if there's no claim.
fn reasons_against(evidence: Evidence, outcome: Code) -> List<Reason> {
  claim if evidence.claims.get(outcome) is some(claimed) {
    result.has(:no_assessment)
        == every cited in claimed.assessments { not evidence.assessments.has(cited) }
      and result.has(:unconfirmed) == evidence.unconfirmed.has(outcome)
      and result.has(:challenged) == evidence.challenges.has(outcome)
  } else {
    result.is_empty()
  }

  claimed = evidence.claims.get(outcome) else return []
  Reason.all.filter(reason => match reason {
    :no_assessment => not claimed.assessments.any(cited => evidence.assessments.has(cited))
    :unconfirmed => evidence.unconfirmed.has(outcome)
    :challenged => evidence.challenges.has(outcome)
  })
}
