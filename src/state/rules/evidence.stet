// The rules on who changes a course's assessments, claims, confirmations and challenges.
part of state

// In a course that the user doesn't lead, nothing but the challenges changes.
inline fn leads_speak(before: State, after: State, user: Str) -> Bool {
  after.evidence.all_changes(before.evidence, ((year, course), was, now) => {
    before.lead_of(year, course) == user
      or (was else Evidence {}).differs_only_in_challenges(now else Evidence {})
  })
}

// If a course's challenges change, the user is a member who doesn't lead it, and any new challenge
// is in their name.
inline fn members_challenge(before: State, after: State, user: Str) -> Bool {
  after.evidence.all_changes(before.evidence, ((year, course), was, now) => {
    (earlier, given) = (was else Evidence {}, now else Evidence {})
    if given.challenges == earlier.challenges { return true }
    before.is_on_committee(user)
      and before.lead_of(year, course) != user
      and given.challenges.all((outcome, challenge) => {
        earlier.challenges.get(outcome) == challenge or challenge.member == user
      })
  })
}

// Each challenge stays if the curriculum still has its course and its outcome.
inline fn challenges_stay(before: State, after: State) -> Bool {
  after.evidence.all_changes(before.evidence, ((year, course), was, now) => {
    earlier = was else return true
    after.curricula.read(year, plan => {
      not plan.courses.any(each => each.code == course)
        or earlier.challenges.all((outcome, challenge) => {
          now?.challenges.get(outcome) == challenge or not plan.has_outcome(outcome)
        })
    }) == true
  })
}

// A copy's source is usually the latest year, so that's tried first.
inline fn only_copies_or_drops(before: State, after: State) -> Bool {
  only_copies(before, after, none)
    or before.curricula.all().reversed().keys().any(source => only_copies(before, after, source))
}

// Whether all that the change adds to the evidence is in a new year, and is what the same courses
// have in the year `source`, but unconfirmed. With no source, it may add nothing.
inline fn only_copies(before: State, after: State, source: Text?) -> Bool {
  after.evidence.all_changes(before.evidence, ((year, course), was, now) => {
    given = now else return true
    if given.is_part_of(was else Evidence {}) { return true }
    source is some(copied)
      and not before.years.has(year)
      and before.evidence.get((copied, course)) is some(original)
      and before.curricula.read(copied, plan => given.is_copy_of(original, plan.outcomes)) == true
  })
}

spec fn only_leads_confirm(before: State, after: State, user: Str) -> Bool {
  every key: (Text, Text), outcome: Code {
    if before.is_valid() { is_leads_word(before, after, user, key, outcome) }
  }
}

// A claim that's confirmed after a change has kept its lead and its wording, in the same year. And
// either that lead made the change, or the same claim was already confirmed.
spec fn is_leads_word(
  before: State,
  after: State,
  user: Str,
  key: (Text, Text),
  outcome: Code,
) -> Bool {
  claimed = after.confirmed_claim(key, outcome) else return true
  was = before.curricula.row(key.0) else return false
  now = after.curricula.row(key.0) else return false
  has_same_terms(was, now, key.1, outcome)
    and (was.lead_of(key.1) == user or before.confirmed_claim(key, outcome) == claimed)
}

spec fn only_new_terms_unconfirm(before: State, after: State) -> Bool {
  every key: (Text, Text), outcome: Code {
    if before.is_valid() { stays_confirmed(before, after, key, outcome) }
  }
}

// Only a new lead or a new wording unconfirms a claim.
spec fn stays_confirmed(before: State, after: State, key: (Text, Text), outcome: Code) -> Bool {
  if before.confirmed_claim(key, outcome) is none { return true }
  given = after.evidence.row(key) else return true
  was = before.curricula.row(key.0) else return true
  now = after.curricula.row(key.0) else return true
  not given.unconfirmed.has(outcome) or not has_same_terms(was, now, key.1, outcome)
}

// Returns none unless the course has this claim, and it's confirmed.
spec fn State.confirmed_claim(self, key: (Text, Text), outcome: Code) -> Claim? {
  given = try @evidence.row(key)
  if given.unconfirmed.has(outcome) { none } else { given.claims.get(outcome) }
}
