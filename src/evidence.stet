// What a course's lead says about it in one year: its assessments, and the outcomes that it
// teaches. The committee's challenges of those claims are kept with them.
import error
import json { Json }
import ./curriculum { Level, Outcome }
import ./fields { bad_field, check_distinct }
import ./names { Code, Title }

pub type AssessmentKind = exam | coursework | practical | project | presentation | other
pub data Assessment is Json { title: Title, kind: AssessmentKind }

// A claim may be saved before it has any assessments, but counts for nothing until it does.
pub type Citations = List<Code> where it.size <= 10
pub data Claim is Json { level: Level, assessments: Citations }

// A challenge is of a course and an outcome, so it stays even if the claim is withdrawn.
pub data Challenge is Json { member: Text, reason: Title }

const max_assessments = 50

// Assessments are found by their own codes, and claims and challenges by their outcomes' codes.
// `unconfirmed` has the outcomes of the claims that the lead has yet to confirm, in the
// curriculum's order.
pub data Evidence is Json {
  assessments: Map<Code, Assessment> = Map(),
  claims: Map<Code, Claim> = Map(),
  unconfirmed: List<Code> = [],
  challenges: Map<Code, Challenge> = Map(),
}

pub fn Evidence.is_empty(self) -> Bool {
  @assessments.is_empty() and @claims.is_empty() and @challenges.is_empty()
}

// The map now has `value` for this code, and what it had before for every other.
spec fn differs_only_in<V: Copy + Owned>(
  now: Map<Code, V>,
  was: Map<Code, V>,
  code: Code,
  value: V?,
) -> Bool {
  every other: Code {
    identical(now.get(other), if other == code { value } else { was.get(other) })
  }
}

pub fn Evidence.set_assessment(edit self, code: Code, assessment: Assessment) {
  claim succeeds == (old @assessments.size < 50 or (old @assessments).has(code))
  claim if succeeds {
    differs_only_in(@assessments, old @assessments, code, assessment)
  }

  claim identical(self, Evidence { ..old self, assessments: @assessments })

  if @assessments.size >= max_assessments and not @assessments.has(code) {
    fail error.conflict(
      "a course can have {max_assessments} assessments",
      code: "too_many_assessments",
    )
  }

  @assessments[code] = assessment
}

pub fn Evidence.remove_assessment(edit self, code: Code) {
  claim succeeds
    == ((old @assessments).has(code)
      and every _, claimed in old @claims { not claimed.assessments.has(code) })
  claim if succeeds { differs_only_in(@assessments, old @assessments, code, none) }
  claim identical(self, Evidence { ..old self, assessments: @assessments })

  if not @assessments.has(code) { fail error.not_found() }
  if @claims.any((_, claimed) => claimed.assessments.has(code)) {
    fail error.conflict("a claim still cites this assessment", code: "assessment_cited")
  }

  @assessments.retain((other, _) => other != code)
}

// Saving a claim confirms it.
pub fn Evidence.set_claim(edit self, outcome: Code, claimed: Claim) {
  claim succeeds
    == (claimed.assessments.all_distinct(code => code)
      and every code in claimed.assessments { @assessments.has(code) })
  claim if succeeds { differs_only_in(@claims, old @claims, outcome, claimed) }
  claim if succeeds {
    @unconfirmed == (old @unconfirmed).filter(other => other != outcome)
  }

  claim identical(@assessments, old @assessments) and identical(@challenges, old @challenges)

  check_distinct("assessments", claimed.assessments)
  if claimed.assessments.find_where(code => not @assessments.has(code)) is some(at) {
    fail bad_field("assessments[{at}]", "isn't one of this course's assessments")
  }

  @claims[outcome] = claimed
  @unconfirmed.retain(other => other != outcome)
}

pub fn Evidence.remove_claim(edit self, outcome: Code) {
  claim succeeds == (old @claims).has(outcome)
  claim if succeeds { differs_only_in(@claims, old @claims, outcome, none) }
  claim if succeeds {
    @unconfirmed == (old @unconfirmed).filter(other => other != outcome)
  }

  claim identical(@assessments, old @assessments) and identical(@challenges, old @challenges)

  if not @claims.has(outcome) { fail error.not_found() }
  @claims.retain((other, _) => other != outcome)
  @unconfirmed.retain(other => other != outcome)
}

pub fn Evidence.confirm_all(edit self) {
  claim @unconfirmed.is_empty()
  claim identical(self, Evidence { ..old self, unconfirmed: @unconfirmed })

  @unconfirmed.clear()
}

// Unconfirms the claims on the `stale` outcomes, and lists all that are unconfirmed in the order of
// `outcomes`, which are the curriculum's. Returns whether that changed anything.
pub fn Evidence.unconfirm(edit self, stale: Set<Code>, outcomes: [Code]) -> Bool {
  claim every code: Code {
    @unconfirmed.has(code)
      == (outcomes.has(code)
        and @claims.has(code)
        and (stale.has(code) or (old @unconfirmed).has(code)))
  }

  claim identical(self, Evidence { ..old self, unconfirmed: @unconfirmed })
  claim result or identical(self, old self)

  unconfirmed =
    outcomes.filter(code => (stale.has(code) or @unconfirmed.has(code)) and @claims.has(code))
  if unconfirmed == @unconfirmed { return false }
  @unconfirmed = unconfirmed
  true
}

pub fn Evidence.set_challenge(edit self, outcome: Code, challenge: Challenge) {
  claim succeeds == @claims.has(outcome)
  claim if succeeds {
    differs_only_in(@challenges, old @challenges, outcome, challenge)
  }

  claim identical(self, Evidence { ..old self, challenges: @challenges })

  if not @claims.has(outcome) { fail error.not_found() }
  @challenges[outcome] = challenge
}

pub fn Evidence.lift_challenge(edit self, outcome: Code) {
  claim succeeds == (old @challenges).has(outcome)
  claim if succeeds { differs_only_in(@challenges, old @challenges, outcome, none) }
  claim identical(self, Evidence { ..old self, challenges: @challenges })

  if not @challenges.has(outcome) { fail error.not_found() }
  @challenges.retain((other, _) => other != outcome)
}

// Drops the claims and challenges on other outcomes, and returns whether there were any.
pub fn Evidence.drop_outcomes_except(edit self, outcomes: Set<Code>) -> Bool {
  claim identical(@assessments, old @assessments)
  claim every code: Code {
    @claims.get(code) == if outcomes.has(code) { (old @claims).get(code) } else { none }
  }

  claim every code: Code {
    @challenges.get(code) == if outcomes.has(code) { (old @challenges).get(code) } else { none }
  }

  claim every code in outcomes { @unconfirmed.has(code) == (old @unconfirmed).has(code) }
  claim result or identical(self, old self)

  if @claims.all((outcome, _) => outcomes.has(outcome))
      and @challenges.all((outcome, _) => outcomes.has(outcome)) {
    return false
  }

  @claims.retain((outcome, _) => outcomes.has(outcome))
  @unconfirmed.retain(outcome => outcomes.has(outcome))
  @challenges.retain((outcome, _) => outcomes.has(outcome))
  true
}

// Whether this says nothing that `earlier` didn't, and confirms no claim that was unconfirmed.
pub fn Evidence.is_part_of(self, earlier: Evidence) -> Bool {
  claim result == (every code: Code {
    (not @assessments.has(code) or @assessments.get(code) == earlier.assessments.get(code))
      and (not @claims.has(code) or @claims.get(code) == earlier.claims.get(code))
      and (not @claims.has(code) or @unconfirmed.has(code) or not earlier.unconfirmed.has(code))
      and (not @challenges.has(code) or @challenges.get(code) == earlier.challenges.get(code))
  })

  @assessments.all((code, assessment) => earlier.assessments.get(code) == assessment)
    and @claims.all((outcome, claimed) => earlier.claims.get(outcome) == claimed)
    and earlier.unconfirmed.all(outcome => @unconfirmed.has(outcome) or not @claims.has(outcome))
    and @challenges.all((outcome, challenge) => earlier.challenges.get(outcome) == challenge)
}

// Whether this says just what `source` does, but with no confirmed claim on the year's outcomes.
pub fn Evidence.is_copy_of(self, source: Evidence, outcomes: [Outcome]) -> Bool {
  @assessments == source.assessments
    and @claims == source.claims
    and @challenges == source.challenges
    and outcomes.all(outcome => @unconfirmed.has(outcome.code) or not @claims.has(outcome.code))
}

pub fn Evidence.differs_only_in_challenges(self, other: Evidence) -> Bool {
  @assessments == other.assessments
    and @claims == other.claims
    and @unconfirmed == other.unconfirmed
}
