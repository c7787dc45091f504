// The routes for reviewing a year's map. Each reply has the revision that it shows.
import error
import json { Json }
import server/http { Request, SignedIn }
import server/verbs { Verbs }
import ./coverage { Gap }
import ./curriculum { Curriculum, Outcome }
import ./evidence { Evidence }
import ./names { Code }
import ./state { database }
import ./years { Summary }

pub fn add_routes(edit router: http.Router<Text>) {
  router.read("GET /years/:year/map", show_map)
  router.read("GET /years/:year/coverage", show_coverage)
}

data MapReply is Json { status: Summary, curriculum: Curriculum, evidence: Map<Code, Evidence> }

fn show_map(_: SignedIn<Text>, request: Request, year: Code) -> MapReply {
  database.read(request, state => {
    status = years.summary(year, error.found(state.years.get(year)))
    map = error.found(state.map_of(year))
    MapReply { status, curriculum: map.curriculum, evidence: map.evidence }
  })
}

data Verdict { outcome: Outcome, is_covered: Bool }

data CoverageReply is Json {
  status: Summary,
  is_covered: Bool,
  outcomes: List<Verdict>,
  gaps: List<Gap>,
}

fn show_coverage(_: SignedIn<Text>, request: Request, year: Code) -> CoverageReply {
  database.read(request, state => {
    status = years.summary(year, error.found(state.years.get(year)))
    map = error.found(state.map_of(year))
    gaps = coverage.find_gaps(map)
    outcomes = map.curriculum.outcomes.map(outcome => Verdict {
      outcome,
      is_covered: not gaps.any(gap => gap.is_missing(outcome)),
    })

    CoverageReply { status, is_covered: gaps.is_empty(), outcomes, gaps }
  })
}
