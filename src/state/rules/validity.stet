// The rule that the tables fit together, which many other proofs start from.
part of state

spec fn stays_valid(before: State, after: State) -> Bool {
  not before.is_valid() or after.is_valid()
}

// A year has both a status and a curriculum, and evidence only for that curriculum's courses and
// outcomes. So no evidence lies outside a map, where it would start to count if its course were
// added, or be deleted without being listed as at stake.
pub spec fn State.is_valid(self) -> Bool {
  every year: Text { (@years.row(year) is none) == (@curricula.row(year) is none) }
    and every key: (Text, Text) {
      @evidence.row(key) is none
        or (@curricula.row(key.0) is some(curriculum)
          and curriculum.courses.any(course => course.code == key.1))
    }
    and every key: (Text, Text), code: Code {
      if @evidence.row(key) is some(given)
          and (given.claims.has(code) or given.challenges.has(code)) {
        @curricula.row(key.0) is some(curriculum)
          and curriculum.outcomes.any(outcome => outcome.code == code)
      }
    }
}

pub proof fn new_state_is_valid() { claim State {}.is_valid() }
