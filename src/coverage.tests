import random
import ./curriculum { ElectiveGroup, PickCount }
import ./evidence { Claim }
import ./samples { biology, examining }

fn biology_with(evidence: [(Code, Evidence)]) -> YearMap {
  YearMap { curriculum: biology(), evidence: Map.of_pairs(copy evidence) }
}

// Writes each gap as "COURSE COURSE: OUTCOME=LEVEL_REACHED".
fn gaps_in(map: YearMap) -> List<Text> {
  find_gaps(map).map(gap => {
    misses = gap.misses.map(miss => "{miss.outcome.code}={miss.reached_level?.name else "nothing"}")
    "{gap.route.courses().join(" ")}: {misses.join(" ")}"
  })
}

test "a required course covers an outcome at its level or above" {
  expect gaps_in(biology_with([("intro", examining(["design", "write"], :mastered))])) == []
  expect gaps_in(biology_with([("intro", examining(["design", "write"], :practiced))]))
    == ["intro lab field: design=practiced"]
}

test "electives cover an outcome only if no student can avoid them" {
  both = examining(["design", "write"], :mastered)
  expect gaps_in(biology_with([("lab", both), ("field", both)])) == []
  expect gaps_in(biology_with([("lab", both)]))
    == ["intro field essay: design=nothing write=nothing"]
}

test "outcomes that different routes miss each get a route" {
  map = biology_with([
    ("lab", examining(["design"], :mastered)),
    ("essay", examining(["write"], :mastered)),
  ])
  expect gaps_in(map) == ["intro field essay: design=nothing", "intro lab field: write=nothing"]
}

test "lower levels don't add up" {
  low = examining(["design", "write"], :introduced)
  expect gaps_in(biology_with([("intro", low), ("lab", low), ("field", low), ("essay", low)]))
    == ["intro lab field: design=introduced write=introduced"]
}

test "a claim with no assessment counts for nothing" {
  var evidence = examining(["write"], :mastered)
  evidence.claims["design"] = Claim { level: :mastered, assessments: [] }
  expect gaps_in(biology_with([("intro", evidence)])) == ["intro lab field: design=nothing"]
  evidence.claims["design"] = Claim { level: :mastered, assessments: ["no-such-exam"] }
  expect gaps_in(biology_with([("intro", evidence)])) == ["intro lab field: design=nothing"]
}

test "the one bad route is found among more than 10^58" {
  codes = List.filled_by(200, number => Code.of("c{number}") else panic("it's a valid code"))
  group = ElectiveGroup { code: "all", pick: 100, courses: codes }
  var map = YearMap { curriculum: Curriculum { ..biology(), electives: [group] }, evidence: Map() }
  for at in 0..200 by 2 {
    map.evidence[codes[at]] = examining(["design", "write"], :mastered)
  }

  expect find_gaps(map).map(gap => copy gap.route.electives[0].courses)
    == [List.filled_by(100, at => codes[2 * at + 1])]

  map.evidence["c199"] = examining(["design", "write"], :mastered)
  expect find_gaps(map).is_empty()
}

// ## A model that tries every combination of courses

// The proofs leave open whether the matching's answers pass their checks. This tries it on small
// departments, whose lists often overlap.
const course_codes: List<Code> = ["a", "b", "c", "d", "e", "f", "g", "h"]

data ModelClaim { course: Code, level: Int, is_cited: Bool }

// Each set of courses that a student could graduate with.
fn every_route(curriculum: Curriculum) -> List<List<Code>> {
  var routes: List<List<Code>> = [curriculum.required]
  for group in curriculum.electives {
    for _ in 0..group.pick {
      var longer = Set<List<Code>>()
      for route in routes {
        for course in group.courses {
          if not route.has(course) { longer.add((route + [course]).sorted()) }
        }
      }

      routes = longer.keys()
    }
  }

  routes
}

fn model_level(claims: [ModelClaim], route: [Code]) -> Int {
  claims.filter(each => each.is_cited and route.has(each.course)).map(each => each.level).max()
    else 0
}

test "the gaps are those that trying every route finds" (seed: u64) {
  var rng = random.new(seed)
  levels: List<Level> = [:introduced, :practiced, :mastered]
  electives = List.filled_by(rng.below(5), at => ElectiveGroup {
    code: course_codes[at],
    pick: PickCount(1 + rng.below(2)),
    courses: course_codes.filter(_ => rng.below(2) == 0),
  })

  required = course_codes.filter(_ => rng.below(8) == 0)
  var map = YearMap { curriculum: Curriculum { ..biology(), required, electives }, evidence: Map() }
  var claims = Map<Code, List<ModelClaim>>()
  for course in course_codes {
    var evidence = examining([], :mastered)
    for outcome in map.curriculum.outcomes {
      if rng.below(3) == 0 { continue }
      made = ModelClaim { course, level: 1 + rng.below(3), is_cited: rng.below(4) > 0 }
      assessments: List<Code> = if made.is_cited { ["exam"] } else { [] }
      evidence.claims[outcome.code] = Claim { level: levels[made.level - 1], assessments }
      claims.get_or_insert(outcome.code, []).push(made)
    }

    map.evidence[course] = evidence
  }

  routes = every_route(map.curriculum)
  gaps = find_gaps(map)
  for (code, needed) in [("design", 3), ("write", 2)] {
    made = claims.get(code) else []
    is_missed = routes.any(route => model_level(made, route) < needed)
    expect gaps.any(gap => gap.misses.any(miss => miss.outcome.code == code)) == is_missed
    for gap in gaps {
      taken = gap.route.courses().sorted()
      reached = model_level(made, taken)
      miss = gap.misses.first_where(miss => miss.outcome.code == code)
      expect routes.has(taken) and (miss is not none) == (reached < needed)
      if miss is some(found) { expect found.reached_level == levels.get(reached - 1) }
    }
  }
}
