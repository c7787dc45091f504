// Starting a year as a copy of another.
part of state

// Starts a year as a draft with its own copy of another's curriculum and evidence. Its claims are
// all unconfirmed.
pub fn State.copy_year(edit self, source: Str, year: Str) -> Status {
  claim succeeds
    == ((old @years).row(year) is none
      and (old @curricula).row(source) is some(curriculum)
      and graduation.has_route(curriculum))
  claim if succeeds { only_copies(old self, self, source) }
  claim if succeeds and (old self).is_valid() {
    identical(@curricula.row(year), (old @curricula).row(source))
      and every course: Text { @has_copy(old self, source, (year, course)) }
  }

  if @years.has(year) {
    fail error.conflict("that year is already set up", code: "year_exists")
  }

  map = @map_of(source) else fail bad_field("copy_of", "isn't a known year")
  prove if @is_valid() {
    every course: Text {
      @evidence.row((source, course)) is none
        or any code: Code { code == course and map.evidence.has(code) }
    }
  }

  check_has_route(map.curriculum)
  status = @revise(year, :curriculum)
  @curricula.insert(year, map.curriculum)
  prove if (old self).is_valid() {
    every course: Text { @evidence.row((year, course)) is none }
  }

  outcomes = map.curriculum.outcome_codes()
  stale = Set.of(outcomes)
  spec started = @evidence
  for course, given in map.evidence {
    invariant every key: (Text, Text) {
      identical(@evidence.row(key), started.row(key))
        or (key.0 == year and @has_copy(old self, source, key))
    }

    var evidence = given
    _ = evidence.unconfirm(stale, outcomes)
    @evidence.insert((year, course), evidence)
  }

  status
}

// The year's leads who can't sign in, in the order of their first courses.
pub fn State.leads_without_token(self, year: Str) -> List<Code> {
  claim result.all_distinct(name => name)
  claim every name: Code {
    result.has(name)
      == (@people.row(name)?.token_hash is none
        and @curricula.row(year) is some(curriculum)
        and any course in curriculum.courses { course.lead == name })
  }

  curriculum = @curricula.get(year) else return []
  var leads = List<Code>()
  for course in curriculum.courses {
    if @people.get(course.lead)?.token_hash is none { leads.push_unique(course.lead) }
  }

  leads
}

// ## Terms for the claims

// The course has just what it had `earlier` in the year `source`, with every claim on that year's
// outcomes unconfirmed.
spec fn State.has_copy(self, earlier: State, source: Str, key: (Text, Text)) -> Bool {
  given = earlier.evidence.row((source, key.1)) else return @evidence.row(key) is none
  curriculum = earlier.curricula.row(source) else return false
  @evidence.row(key) is some(copied)
    and identical(copied, Evidence { ..given, unconfirmed: copied.unconfirmed })
    and every code: Code {
      copied.unconfirmed.has(code)
        == (given.claims.has(code) and curriculum.outcomes.any(outcome => outcome.code == code))
    }
}
