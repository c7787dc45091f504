// Whether every route to graduation reaches every outcome, and if not, which routes fall short.
import json { Json }
import ./curriculum { Curriculum, Level, Outcome }
import ./evidence { Evidence }
import ./graduation { courses_of, is_route, Route }
import ./names { Code }

// All that the committee reviews for one year. The evidence is found by its course.
pub data YearMap { curriculum: Curriculum, evidence: Map<Code, Evidence> }

// ## What it means to be covered

// The course claims the outcome at this level, and cites one of its own assessments. Its lead has
// confirmed the claim, and nobody has challenged it.
spec fn shows(map: YearMap, course: Code, outcome: Code, level: Level) -> Bool {
  map.evidence.get(course) is some(evidence)
    and evidence.claims.get(outcome) is some(claimed)
    and claimed.level == level
    and any cited in claimed.assessments { evidence.assessments.has(cited) }
    and not evidence.unconfirmed.has(outcome)
    and not evidence.challenges.has(outcome)
}

pub spec fn counts(map: YearMap, course: Code, outcome: Code) -> Bool {
  shows(map, course, outcome, :introduced)
    or shows(map, course, outcome, :practiced)
    or shows(map, course, outcome, :mastered)
}

// Levels don't add up, so one course has to reach the required level by itself.
spec fn teaches(map: YearMap, course: Code, outcome: Outcome) -> Bool {
  shows(map, course, outcome.code, :mastered)
    or (outcome.required_level != :mastered and shows(map, course, outcome.code, :practiced))
    or (outcome.required_level == :introduced and shows(map, course, outcome.code, :introduced))
}

pub spec fn reaches(map: YearMap, route: Route, outcome: Outcome) -> Bool {
  any course in courses_of(route) { teaches(map, course, outcome) }
}

// The highest level that any course on the route shows.
spec fn level_on(map: YearMap, route: Route, outcome: Code) -> Level? {
  highest_level(map, courses_of(route), outcome)
}

spec fn highest_level(map: YearMap, courses: [Code], outcome: Code) -> Level? {
  if any course in courses { shows(map, course, outcome, :mastered) } { return :mastered }
  if any course in courses { shows(map, course, outcome, :practiced) } { return :practiced }
  if any course in courses { shows(map, course, outcome, :introduced) } { return :introduced }
  none
}

pub spec fn covers(map: YearMap, outcome: Outcome) -> Bool {
  every route: Route {
    if is_route(map.curriculum, route) { reaches(map, route, outcome) }
  }
}

pub spec fn is_covered(map: YearMap) -> Bool {
  every outcome in map.curriculum.outcomes { covers(map, outcome) }
}

// ## Finding the gaps

// `reached_level` is none if no course on the route has evidence for the outcome.
pub data Miss { outcome: Outcome, reached_level: Level? }
pub Miss is Json { writes_null = true }

// A route that falls short, and all that it misses.
pub data Gap is Json { route: Route, misses: List<Miss> }

pub fn Gap.is_missing(self, outcome: Outcome) -> Bool {
  claim result == any miss in @misses { miss.outcome == outcome }

  @misses.any(miss => miss.outcome == outcome)
}

spec fn is_true_gap(map: YearMap, gap: Gap) -> Bool {
  is_route(map.curriculum, gap.route)
    and not gap.misses.is_empty()
    and every miss in gap.misses {
      map.curriculum.outcomes.has(miss.outcome) and not reaches(map, gap.route, miss.outcome)
    }
    and every miss in gap.misses {
      miss.reached_level == level_on(map, gap.route, miss.outcome.code)
    }
    and every outcome in map.curriculum.outcomes {
      reaches(map, gap.route, outcome) or gap.is_missing(outcome)
    }
}

// Each gap is real, and between them they show just the outcomes that aren't covered.
pub spec fn are_gaps_of(map: YearMap, gaps: [Gap]) -> Bool {
  every gap in gaps { is_true_gap(map, gap) } and every outcome in map.curriculum.outcomes {
    covers(map, outcome) == not gaps.any(gap => gap.is_missing(outcome))
  }
}

// There may be far too many failing routes to list, so this returns enough of them to show each
// outcome that isn't covered.
pub fn find_gaps(map: YearMap) -> List<Gap> {
  claim result.is_empty() == is_covered(map)
  claim are_gaps_of(map, result)

  levels = tabulate(map)
  var gaps = List<Gap>()
  for outcome in map.curriculum.outcomes {
    if gaps.any(gap => gap.is_missing(outcome)) { continue }
    if route_missing(map, outcome) is some(route) {
      gaps.push(Gap { route, misses: misses_of(map, levels, route) })
    }
  }

  gaps
}

fn route_missing(map: YearMap, outcome: Outcome) -> Route? {
  claim if result is some(route) {
    is_route(map.curriculum, route) and not reaches(map, route, outcome)
  } else {
    covers(map, outcome)
  }

  graduation.route_avoiding(map.curriculum, courses_teaching(map, outcome))
}

fn courses_teaching(map: YearMap, outcome: Outcome) -> Set<Code> {
  claim every course: Code { result.has(course) == teaches(map, course, outcome) }

  Set.of(
    map.evidence.keys()
      .filter(course => meets(shown_level(map, course, outcome.code), outcome.required_level))
  )
}

// For each course that has evidence, the level that it shows in each of the outcomes, in order.
// Every gap needs most of these, so they're looked up just once.
type LevelTable = Map<Code, List<Level?>>

spec fn is_table_of(map: YearMap, levels: LevelTable) -> Bool {
  every course: Code {
    if levels.get(course) is some(row) {
      is_row_of(map, course, row)
    } else {
      not map.evidence.has(course)
    }
  }
}

spec fn is_row_of(map: YearMap, course: Code, row: [Level?]) -> Bool {
  row.size == map.curriculum.outcomes.size and every at, outcome in map.curriculum.outcomes {
    every level: Level {
      (row[at] == level) == shows(map, course, outcome.code, level)
    }
  }
}

fn tabulate(map: YearMap) -> LevelTable {
  claim is_table_of(map, result)

  var levels = LevelTable()
  for course, _ in map.evidence {
    levels[course] = map.curriculum.outcomes.map(outcome => shown_level(map, course, outcome.code))
  }

  levels
}

fn misses_of(map: YearMap, levels: LevelTable, route: Route) -> List<Miss> {
  proved require is_table_of(map, levels)
  claim every miss in result {
    map.curriculum.outcomes.has(miss.outcome) and not reaches(map, route, miss.outcome)
  }

  claim every miss in result {
    miss.reached_level == level_on(map, route, miss.outcome.code)
  }

  claim every outcome in map.curriculum.outcomes {
    reaches(map, route, outcome) or result.any(miss => miss.outcome == outcome)
  }

  reached = best_levels(map, levels, route.courses())
  var misses = List<Miss>()
  for at, outcome in map.curriculum.outcomes {
    reached_level = reached[at]
    if not meets(reached_level, outcome.required_level) {
      misses.push(Miss { outcome, reached_level })
    }
  }

  misses
}

// The highest level that any of the courses shows in each of the outcomes, in order.
fn best_levels(map: YearMap, levels: LevelTable, courses: [Code]) -> List<Level?> {
  proved require is_table_of(map, levels)
  claim are_best(map, courses, result)

  var best = List.filled<Level?>(map.curriculum.outcomes.size, none)
  for done, course in courses {
    invariant are_best(map, courses[..done], best)

    row = levels.get(course) else continue
    best = List.filled_by(best.size, at => higher(best[at], row[at]))
  }

  best
}

spec fn are_best(map: YearMap, courses: [Code], best: [Level?]) -> Bool {
  best.size == map.curriculum.outcomes.size and every at, outcome in map.curriculum.outcomes {
    best[at] == highest_level(map, courses, outcome.code)
  }
}

fn higher(one: Level?, other: Level?) -> Level? {
  if other is some(level) and not meets(one, level) { other } else { one }
}

// Returns none if the course doesn't claim the outcome, or its claim counts for nothing.
fn shown_level(map: YearMap, course: Code, outcome: Code) -> Level? {
  claim every level: Level { (result == level) == shows(map, course, outcome, level) }

  evidence = try map.evidence.get(course)
  claimed = try evidence.claims.get(outcome)
  if evidence.unconfirmed.has(outcome) or evidence.challenges.has(outcome) { return none }
  if claimed.assessments.any(cited => evidence.assessments.has(cited)) {
    claimed.level
  } else {
    none
  }
}

fn meets(level: Level?, required: Level) -> Bool {
  level is some(reached) and reached.rank >= required.rank
}
