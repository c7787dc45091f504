import ./curriculum { ElectiveGroup }
import ./evidence { Claim }
import ./samples { biology, examining }

fn biology_with(evidence: [(Code, Evidence)]) -> YearMap {
  YearMap { curriculum: biology(), evidence: Map.of_pairs(copy evidence) }
}

// Writes each gap as "COURSE COURSE: OUTCOME=LEVEL_REACHED".
fn gaps_in(map: YearMap) -> List<Text> {
  find_gaps(map).map(gap => {
    misses = gap.misses.map(miss => "{miss.outcome.code}={miss.reached_level?.name else "nothing"}")
    "{gap.route.courses().join(" ")}: {misses.join(" ")}"
  })
}

test "a required course covers an outcome at its level or above" {
  expect gaps_in(biology_with([("intro", examining(["design", "write"], :mastered))])) == []
  expect gaps_in(biology_with([("intro", examining(["design", "write"], :practiced))]))
    == ["intro lab field: design=practiced"]
}

test "electives cover an outcome only if no student can avoid them" {
  both = examining(["design", "write"], :mastered)
  expect gaps_in(biology_with([("lab", both), ("field", both)])) == []
  expect gaps_in(biology_with([("lab", both)]))
    == ["intro field essay: design=nothing write=nothing"]
}

test "outcomes that different routes miss each get a route" {
  map = biology_with([
    ("lab", examining(["design"], :mastered)),
    ("essay", examining(["write"], :mastered)),
  ])
  expect gaps_in(map) == ["intro field essay: design=nothing", "intro lab field: write=nothing"]
}

test "lower levels don't add up" {
  low = examining(["design", "write"], :introduced)
  expect gaps_in(biology_with([("intro", low), ("lab", low), ("field", low), ("essay", low)]))
    == ["intro lab field: design=introduced write=introduced"]
}

test "a claim with no assessment counts for nothing" {
  var evidence = examining(["write"], :mastered)
  evidence.claims["design"] = Claim { level: :mastered, assessments: [] }
  expect gaps_in(biology_with([("intro", evidence)])) == ["intro lab field: design=nothing"]
  evidence.claims["design"] = Claim { level: :mastered, assessments: ["no-such-exam"] }
  expect gaps_in(biology_with([("intro", evidence)])) == ["intro lab field: design=nothing"]
}

test "the one bad route is found among more than 10^58" {
  codes = List.filled_by(200, number => Code.of("c{number}") else panic("it's a valid code"))
  group = ElectiveGroup { code: "all", pick: 100, courses: codes }
  var map = YearMap { curriculum: Curriculum { ..biology(), electives: [group] }, evidence: Map() }
  for at in 0..200 by 2 {
    map.evidence[codes[at]] = examining(["design", "write"], :mastered)
  }

  expect find_gaps(map).map(gap => copy gap.route.electives[0].courses)
    == [List.filled_by(100, at => codes[2 * at + 1])]

  map.evidence["c199"] = examining(["design", "write"], :mastered)
  expect find_gaps(map).is_empty()
}
