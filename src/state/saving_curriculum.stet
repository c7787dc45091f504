// Saving a year's curriculum, and what that does to its evidence.
part of state

pub type Saving = saved(Status) | would_drop(Drop)

// The evidence for a course or an outcome is dropped along with it, so that it can't come back if
// its code is used for something else. Nothing is saved unless `drop` names all of those.
// `seen` is the revision that the curriculum is based on, if it names one.
pub fn State.set_curriculum(
  edit self,
  year: Str,
  new: Curriculum,
  drop: Drop,
  seen: Int? = none,
) -> Saving {
  claim succeeds
    == (not (old self).is_approved(year)
      and graduation.has_route(new)
      and not (old self).is_out_of_date(year, new, seen))
  claim if succeeds and result is :saved(_) { @curricula.row(year) == new }
  claim if succeeds and result is :saved(status) and (old self).is_valid() {
    @years.row(year) == status
  }

  claim if succeeds and result is :saved(_) and (old @curricula).row(year) != new {
    every course: Text { @keeps_listed(old self, (year, course), new) }
  } else {
    identical(self, old self)
  }

  claim if succeeds {
    (result is :saved(_)) == (old self).names_all_at_stake(year, new, drop)
  }

  claim if succeeds and result is :would_drop(listed) { @lists_at_stake(year, new, listed) }

  // Whatever is taken to be at stake, nobody loses evidence that wasn't named.
  claim if (old self).is_valid() {
    every course: Text { @keeps_unnamed(old self, (year, course), drop) }
  }

  // Whatever is taken to be out of date, it replaces only the curriculum that its sender fetched.
  claim every fetched: State {
    if fetched.years.row(year) is some(then)
        and then.revision == seen
        and remembers_changes(fetched, old self, year) {
      (old @curricula).row(year) == fetched.curricula.row(year) or identical(self, old self)
    }
  }

  claim every key: (Text, Text) {
    key.0 == year or identical(@evidence.row(key), (old @evidence).row(key))
  }

  status = @draft_status(year)
  check_has_route(new)
  if @curricula.get(year) == new { return :saved(status) }
  if seen is some(revision) and @years.has(year) { status.check_same_curriculum(revision) }

  at_stake = @at_stake(year, new)
  if not drop.names_all_of(at_stake) { return :would_drop(at_stake) }

  @fit_evidence(year, new)
  @curricula.put(year, new)
  :saved(@revise(year, :curriculum))
}

fn check_has_route(curriculum: Curriculum) {
  if graduation.route_avoiding(curriculum, Set()) is none {
    fail bad_field("electives", "have too few courses for anyone to graduate")
  }
}

// What `new` leaves out that has evidence, in the order of the year's saved curriculum.
fn State.at_stake(self, year: Str, new: Curriculum) -> Drop {
  claim @lists_at_stake(year, new, result)

  saved = @curricula.get(year) else return Drop.nothing()
  courses = saved.courses.map(course => course.code)
  outcomes = saved.outcomes.map(outcome => outcome.code)
  prove every code in outcomes {
    @is_outcome_at_stake(year, new, code)
      == (not new.has_outcome(code) and courses.any(course => @mentions(year, course, code)))
  }

  Drop {
    courses: courses.filter(course => not new.has_course(course) and @has_evidence(year, course)),
    outcomes: outcomes.filter(outcome => {
      not new.has_outcome(outcome) and courses.any(course => @mentions(year, course, outcome))
    }),
  }
}

// A course keeps its row after its lead has withdrawn everything.
fn State.has_evidence(self, year: Str, course: Str) -> Bool {
  claim result
    == (@evidence.row((year, course)) is some(given)
      and (given.assessments.size > 0 or given.claims.size > 0 or given.challenges.size > 0))

  @evidence.read((year, course), given => not given.is_empty()) == true
}

// Whether the course has a claim or a challenge on the outcome.
fn State.mentions(self, year: Str, course: Str, outcome: Code) -> Bool {
  claim result
    == (@evidence.row((year, course)) is some(given)
      and (given.claims.has(outcome) or given.challenges.has(outcome)))

  @evidence.read(
    (year, course),
    given => given.claims.has(outcome) or given.challenges.has(outcome),
  ) == true
}

// Call this just before the curriculum is saved. It drops the evidence that has no place there, and
// unconfirms each claim whose course gets another lead or whose outcome is reworded.
fn State.fit_evidence(edit self, year: Str, curriculum: Curriculum) {
  claim every course: Text { @keeps_listed(old self, (year, course), curriculum) }
  claim every key: (Text, Text) {
    key.0 == year or identical(@evidence.row(key), (old @evidence).row(key))
  }

  courses = Set.of<Text>(curriculum.courses.map(course => course.code))
  order = curriculum.outcome_codes()
  outcomes = Set.of(order)
  saved = @curricula.get(year) else curriculum
  reworded = Set.of(order.filter(code => saved.wording_of(code) != curriculum.wording_of(code)))
  keys = @evidence.all().under(year).keys()
  for done, key in keys {
    invariant every at in 0..done { @keeps_listed(old self, keys[at], curriculum) }
    invariant every other: (Text, Text) {
      keys[..done].has(other) or identical(@evidence.row(other), (old @evidence).row(other))
    }

    prove identical(@evidence.row(key), (old @evidence).row(key))
    if courses.has(key.1) {
      var evidence = @evidence_for(year, key.1)
      has_new_lead = saved.lead_of(key.1) != curriculum.lead_of(key.1)
      has_dropped = evidence.drop_outcomes_except(outcomes)
      has_unconfirmed = evidence.unconfirm(if has_new_lead { outcomes } else { reworded }, order)
      if has_dropped or has_unconfirmed { @evidence.put(key, evidence) }
    } else {
      @evidence.remove(key)
    }

    prove @keeps_listed(old self, key, curriculum)
  }
}

// ## Terms for the claims

// The year has another curriculum than `new`, and has got it since `seen` or hasn't reached `seen`.
spec fn State.is_out_of_date(self, year: Str, new: Curriculum, seen: Int?) -> Bool {
  revision = seen else return false
  status = @years.row(year) else return false
  @curricula.row(year) != new
    and (status.curriculum_revision > revision or revision > status.revision)
}

spec fn State.is_course_at_stake(self, year: Str, new: Curriculum, code: Code) -> Bool {
  given = @evidence.row((year, code)) else return false
  (given.assessments.size > 0 or given.claims.size > 0 or given.challenges.size > 0)
    and every course in new.courses { course.code != code }
}

spec fn State.is_outcome_at_stake(self, year: Str, new: Curriculum, code: Code) -> Bool {
  saved = @curricula.row(year) else return false
  every outcome in new.outcomes { outcome.code != code } and any course in saved.courses {
    @evidence.row((year, course.code)) is some(given)
      and (given.claims.has(code) or given.challenges.has(code))
  }
}

spec fn State.lists_at_stake(self, year: Str, new: Curriculum, listed: Drop) -> Bool {
  saved = @curricula.row(year) else return listed.courses.is_empty() and listed.outcomes.is_empty()
  listed.courses == saved.courses
      .map(course => course.code)
      .filter(code => @is_course_at_stake(year, new, code))
    and listed.outcomes == saved.outcomes
      .map(outcome => outcome.code)
      .filter(code => @is_outcome_at_stake(year, new, code))
}

spec fn State.names_all_at_stake(self, year: Str, new: Curriculum, drop: Drop) -> Bool {
  saved = @curricula.row(year) else return true
  every course in saved.courses {
    drop.courses.has(course.code) or not @is_course_at_stake(year, new, course.code)
  }
    and every outcome in saved.outcomes {
      drop.outcomes.has(outcome.code) or not @is_outcome_at_stake(year, new, outcome.code)
    }
}

// Unless `drop` names the course, it has every assessment that it had `earlier`, and every claim
// and challenge on an outcome that `drop` doesn't name.
spec fn State.keeps_unnamed(self, earlier: State, key: (Text, Text), drop: Drop) -> Bool {
  given = earlier.evidence.row(key) else return true
  if drop.courses.any(code => code == key.1) { return true }

  kept = @evidence.row(key)
    else return given.assessments.size == 0
      and given.claims.size == 0
      and given.challenges.size == 0

  identical(kept.assessments, given.assessments) and every code: Code {
    drop.outcomes.has(code)
      or (kept.claims.get(code) == given.claims.get(code)
        and kept.challenges.get(code) == given.challenges.get(code))
  }
}

// Of the evidence that a course had `earlier`, it has just what the curriculum has a place for. A
// claim stays confirmed just if its lead and its outcome's wording stay the same.
spec fn State.keeps_listed(
  self,
  earlier: State,
  key: (Text, Text),
  curriculum: Curriculum,
) -> Bool {
  given = earlier.evidence.row(key) else return @evidence.row(key) is none
  if not curriculum.courses.any(course => course.code == key.1) {
    return @evidence.row(key) is none
  }

  kept = @evidence.row(key) else return false
  saved = earlier.curricula.row(key.0) else curriculum
  identical(kept.assessments, given.assessments) and every code: Code {
    if curriculum.outcomes.any(outcome => outcome.code == code) {
      kept.claims.get(code) == given.claims.get(code)
        and kept.challenges.get(code) == given.challenges.get(code)
        and kept.unconfirmed.has(code)
          == (given.claims.has(code)
            and (given.unconfirmed.has(code) or not has_same_terms(saved, curriculum, key.1, code)))
    } else {
      not kept.claims.has(code) and not kept.challenges.has(code) and not kept.unconfirmed.has(code)
    }
  }
}

spec fn has_same_terms(was: Curriculum, now: Curriculum, course: Str, outcome: Code) -> Bool {
  now.lead_of(course) == was.lead_of(course) and now.wording_of(outcome) == was.wording_of(outcome)
}
