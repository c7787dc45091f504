// The routes that show a year's map and its coverage, and the one that approves it.
import error
import json { Json }
import server/http { Request, Response, SignedIn }
import server/verbs { Verbs }
import ./coverage { Gap, YearMap }
import ./curriculum { Curriculum, Outcome }
import ./evidence { Evidence }
import ./names { Code }
import ./reads
import ./state { database, State }
import ./writes
import ./years { is_status_of, Summary }

pub fn add_routes(edit router: http.Router<Text>) {
  router.with(
    http.Options { memory: reads.whole_year_memory },
    group => group.read("GET /years/:year/map", show_map),
  )

  router.read("GET /years/:year/coverage", show_coverage)

  // The routes are searched inside the change, so that the map that's checked is the one that's
  // locked. The hardest map can take over a second.
  writes.add_routes(edit router, group => group.write("POST /years/:year/approval", approve))
}

data MapReply is Json { status: Summary, curriculum: Curriculum, evidence: Map<Code, Evidence> }

fn show_map(_: SignedIn<Text>, request: Request, year: Code) -> Response {
  reads.reply(request, state => map_reply(state, year))
}

// A member approves by revision, so it has to be that of the map which is shown beside it.
fn map_reply(state: State, year: Str) -> MapReply {
  claim if state.is_valid() { succeeds == (state.years.row(year) is not none) }
  claim if succeeds {
    is_status_of(state, year, result.status)
      and state.has_map(year, YearMap { curriculum: result.curriculum, evidence: result.evidence })
  }

  status = years.find_summary(state, year)
  map = error.found(state.map_of(year))
  MapReply { status, curriculum: map.curriculum, evidence: map.evidence }
}

data Verdict { outcome: Outcome, is_covered: Bool }

data CoverageReply is Json {
  status: Summary,
  is_covered: Bool,
  outcomes: List<Verdict>,
  gaps: List<Gap>,
}

fn show_coverage(_: SignedIn<Text>, request: Request, year: Code) -> Response {
  reads.reply(request, state => coverage_reply(state, year))
}

fn coverage_reply(state: State, year: Str) -> CoverageReply {
  claim if state.is_valid() { succeeds == (state.years.row(year) is not none) }
  claim if succeeds {
    is_status_of(state, year, result.status)
      and any map: YearMap { state.has_map(year, map) and is_report_on(map, result) }
  }

  status = years.find_summary(state, year)
  map = error.found(state.map_of(year))
  gaps = coverage.find_gaps(map)
  outcomes = map.curriculum.outcomes.map(outcome => Verdict {
    outcome,
    is_covered: not gaps.any(gap => gap.is_missing(outcome)),
  })

  CoverageReply { status, is_covered: gaps.is_empty(), outcomes, gaps }
}

spec fn is_report_on(map: YearMap, reply: CoverageReply) -> Bool {
  reply.is_covered == coverage.is_covered(map)
    and coverage.are_gaps_of(map, reply.gaps)
    and reply.outcomes.map(verdict => verdict.outcome) == map.curriculum.outcomes
    and every verdict in reply.outcomes {
      verdict.is_covered == coverage.covers(map, verdict.outcome)
    }
}

// The member names the revision that they reviewed, so that nobody approves an edit they haven't
// seen.
data Reviewed is Json { revision: Int }

// This has the fields of the server's other errors, and the gaps too.
data Refusal is Json { error: Text, message: Text, gaps: List<Gap> }

fn approve(member: SignedIn<Text>, request: Request, year: Code, reviewed: Reviewed) -> Response {
  claim before State.approve(_, _, decided, revision) {
    decided == year and revision == reviewed.revision
  }

  database.write(request, member, (state, tx) => match state.approve(tx, year, reviewed.revision) {
    :approved(status) => http.json_of(200, years.summary(year, status))
    :refused(gaps) => {
      message = "some routes to graduation miss an outcome"
      http.json(409, json.encode(Refusal { error: "not_covered", message, gaps }))
    }
  })
}
