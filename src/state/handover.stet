// Handing all of a lead's courses to someone else.
part of state

// A year that a handover changed, with its new revision and the courses that moved.
pub data HandedYear is Json { year: Text, revision: Int, courses: List<Code> }

// Gives `to` each course that `from` leads in a draft. An approved map never changes, so it goes on
// naming the lead that it was approved with.
pub fn State.hand_over(edit self, from: Code, to: Code) -> List<HandedYear> {
  claim identical(@people, old @people)

  // By this, the rules are known to see each curriculum that has changed.
  claim @curricula.has_same_origin(old @curricula)

  claim if succeeds {
    every year: Text { @has_handed_over(old self, year, from, to) }
  }

  claim if succeeds {
    every listed in result { (old self).is_handed_year(listed, from, to) } and every year: Text {
      if (old self).awaits_handover(year, from, to) {
        any listed in result { listed.year == year }
      }
    }
  }

  // It's never refused, since no curriculum is saved without a route.
  claim if fails {
    any year: Text {
      (old @curricula).row(year) is some(saved) and not graduation.has_route(saved)
    }
  }

  // Whatever is taken to be handed over, nobody else loses a course or a confirmation.
  claim if succeeds and (old self).is_valid() {
    every key: (Text, Text) { @keeps_others_course(old self, key, from) }
  }

  var handed = List<HandedYear>()
  years = @years.all().keys()
  for done, year in years {
    invariant every other: Text {
      if years[..done].has(other) {
        @has_handed_over(old self, other, from, to)
      } else {
        has_same_year(old self, self, other)
      }
    }

    invariant every at in 0..done {
      if (old self).awaits_handover(years[at], from, to) {
        any listed in handed { listed.year == years[at] }
      }
    }

    if @hand_over_year(year, from, to) is some(changed) { handed.push(changed) }
  }

  prove every key: (Text, Text) {
    if (old self).is_valid() { @keeps_others_course(old self, key, from) }
  } by {
    handover_keeps_others_course(old self, self, key, from, to)
  }

  handed
}

// Returns none if that leaves the year as it was.
fn State.hand_over_year(edit self, year: Str, from: Code, to: Code) -> HandedYear? {
  proved require @years.row(year) is not none
  claim identical(@people, old @people) and @curricula.has_same_origin(old @curricula)
  claim if succeeds { @has_handed_over(old self, year, from, to) }
  claim every other: Text { other == year or has_same_year(old self, self, other) }
  claim if fails {
    (old @curricula).row(year) is some(saved) and not graduation.has_route(saved)
  }

  claim if succeeds {
    (result is not none) == (old self).awaits_handover(year, from, to)
  }

  claim if succeeds and result is some(listed) {
    listed.year == year and (old self).is_handed_year(listed, from, to)
  }

  if from == to or @is_approved(year) { return none }

  var curriculum = @curricula.get(year) else panic("a year is created with its curriculum")
  courses = curriculum.hand_over(from, to)
  if courses.is_empty() { return none }

  :saved(status) = @set_curriculum(year, curriculum, Drop.nothing())
    else panic("a handover leaves out no course or outcome")
  HandedYear { year, revision: status.revision, courses }
}

// The years that a handover of this lead's courses passes over.
pub fn State.approved_years_of(self, lead: Code) -> List<Text> {
  claim every year: Text {
    result.has(year)
      == (@years.row(year) is some(status)
        and status.approval is not none
        and @curricula.row(year) is some(curriculum)
        and any course in curriculum.courses { course.lead == lead })
  }

  @years.all().keys().filter(year => {
    @is_approved(year)
      and @curricula.read(year, plan => plan.courses.any(course => course.lead == lead)) == true
  })
}

// ## Terms for the claims

// The year is a draft in which `from` leads a course, and `to` is someone else.
spec fn State.awaits_handover(self, year: Str, from: Code, to: Code) -> Bool {
  from != to
    and @years.row(year) is some(status)
    and status.approval is none
    and @curricula.row(year) is some(curriculum)
    and any course in curriculum.courses { course.lead == from }
}

// If the year awaited the handover `earlier`, it has had that as one new curriculum. Otherwise it's
// as it was.
spec fn State.has_handed_over(self, earlier: State, year: Str, from: Code, to: Code) -> Bool {
  if not earlier.awaits_handover(year, from, to) { return has_same_year(earlier, self, year) }

  was = earlier.curricula.row(year) else return false
  now = @curricula.row(year) else return false
  status = @years.row(year) else return false
  now.is_handover_of(was, from, to)
    and now != was
    and graduation.has_route(now)
    and earlier.years.row(year) is some(last)
    and status.revision == last.revision + 1
    and status.curriculum_revision == status.revision
    and status.approval is none
    and every course: Text { @keeps_listed(earlier, (year, course), now) }
}

spec fn has_same_year(before: State, after: State, year: Str) -> Bool {
  identical(after.years.row(year), before.years.row(year)) and has_same_map(before, after, year)
}

// The year awaits the handover, and this has its next revision and the courses that `from` leads.
spec fn State.is_handed_year(self, listed: HandedYear, from: Code, to: Code) -> Bool {
  @awaits_handover(listed.year, from, to)
    and @years.row(listed.year) is some(status)
    and listed.revision == status.revision + 1
    and @curricula.row(listed.year) is some(curriculum)
    and listed.courses == curriculum.courses_led_by(from)
}

// Unless `from` led the course `earlier`, it has the same lead, evidence and confirmations.
spec fn State.keeps_others_course(self, earlier: State, key: (Text, Text), from: Code) -> Bool {
  was = earlier.curricula.row(key.0) else return true
  now = @curricula.row(key.0) else return false
  if was.lead_of(key.1) == from { return true }
  if now.lead_of(key.1) != was.lead_of(key.1) { return false }

  given = earlier.evidence.row(key) else return @evidence.row(key) is none
  kept = @evidence.row(key) else return false
  identical(kept.assessments, given.assessments) and every code: Code {
    kept.claims.get(code) == given.claims.get(code)
      and kept.challenges.get(code) == given.challenges.get(code)
      and @confirmed_claim(key, code) == earlier.confirmed_claim(key, code)
  }
}

proof fn handover_keeps_others_course(
  before: State,
  after: State,
  key: (Text, Text),
  from: Code,
  to: Code,
) {
  require after.has_handed_over(before, key.0, from, to)
  claim if before.is_valid() { after.keeps_others_course(before, key, from) }
}
