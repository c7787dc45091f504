// The stored data, and what every job needs of it. Each job that changes it has a part of its own.
part state/approval, state/copying, state/handover, state/saving_curriculum

import error
import json { Json }
import server/saved_state { Tx }
import server/store
import ./coverage { Gap, YearMap }
import ./curriculum { bad_field, Curriculum, Drop }
import ./evidence { Claim, Evidence }
import ./graduation
import ./names { Code }

// The administrator signs in with the token in ADMIN_TOKEN, and has no row in `people`.
pub const admin_name = "admin"

pub const admin_role = 1

// Whether someone leads a course isn't kept here, since each year's curriculum says that.
pub data Person { is_on_committee: Bool, token_hash: Text? }

pub data PersonIndexes { token_hash: store.Index<Text> }

pub PersonIndexes is store.Indexes<Text, Person> {
  fn add_keys(edit self, _name: Text, person: Person) {
    if person.token_hash is some(hash) { @token_hash.add_unique(hash) }
  }
}

pub data Approval is Json { member: Text, time: Moment }

// `revision` goes up with each change to the year's map, and only then. `curriculum_revision` is
// the one at which the curriculum last changed. A year that was saved before that was kept is known
// to have got one at revision 1.
pub data Status { revision: Int, approval: Approval? = none, curriculum_revision: Int = 1 }

// Fails unless the curriculum is still that of the revision that the caller has read.
pub fn Status.check_same_curriculum(self, seen: Int) {
  claim succeeds == (@curriculum_revision <= seen <= @revision)

  if seen < @curriculum_revision or seen > @revision { fail map_changed(@revision) }
}

// A year is the key of the other tables. Its status is kept apart from its curriculum, since it
// changes far more often.
pub type State {
  pub people: store.Table<Text, Person, store.InMemory, PersonIndexes> = store.Table(),
  pub years: store.Table<Text, Status> = store.Table(),
  pub curricula: store.Table<Text, Curriculum> = store.Table(),
  pub evidence: store.Table<(Text, Text), Evidence> = store.Table(),  // by year and course
}

pub State is store.Tables

pub const database = saved_state.Database<State>.new()

// A year has both a status and a curriculum, and evidence only for that curriculum's courses and
// outcomes. So no evidence lies outside a map, where it would start to count if its course were
// added, or be deleted without being listed as at stake.
pub spec fn State.is_valid(self) -> Bool {
  every year: Text { (@years.row(year) is none) == (@curricula.row(year) is none) }
    and every key: (Text, Text) {
      @evidence.row(key) is none
        or (@curricula.row(key.0) is some(curriculum)
          and curriculum.courses.any(course => course.code == key.1))
    }
    and every key: (Text, Text), code: Code {
      if @evidence.row(key) is some(given)
          and (given.claims.has(code) or given.challenges.has(code)) {
        @curricula.row(key.0) is some(curriculum)
          and curriculum.outcomes.any(outcome => outcome.code == code)
      }
    }
}

pub proof fn new_state_is_valid() { claim State {}.is_valid() }

// Call this first in each of the administrator's changes. A `Staff` caller has already passed, but
// that rests on a setting in `main`, which a proof doesn't see.
pub fn check_admin(tx: Tx) {
  claim succeeds == (tx.user_id == admin_name and tx.role == admin_role)

  if tx.user_id != admin_name or tx.role != admin_role { fail error.forbidden() }
}

// Returns none if the year has no such course.
pub fn State.lead_of(self, year: Str, course: Str) -> Code? {
  claim if result is some(lead) {
    @curricula.row(year) is some(curriculum)
      and any each in curriculum.courses { each.code == course and each.lead == lead }
  } else {
    if @curricula.row(year) is some(curriculum) {
      every each in curriculum.courses { each.code != course }
    }
  }

  (try @curricula.get(year)).lead_of(course)
}

// A course has no row until its lead has said something.
pub fn State.evidence_for(self, year: Str, course: Str) -> Evidence {
  @evidence.get((year, course)) else Evidence {}
}

// Returns none if the year hasn't been set up.
pub fn State.map_of(self, year: Str) -> YearMap? {
  claim if result is some(map) { @has_map(year, map) } else { @curricula.row(year) is none }

  curriculum = try @curricula.get(year)
  var evidence = Map<Code, Evidence>()
  for course in curriculum.courses {
    if @evidence.get((year, course.code)) is some(given) { evidence[course.code] = given }
  }

  YearMap { curriculum, evidence }
}

// The map has this year's curriculum, and just this year's evidence for its courses.
pub spec fn State.has_map(self, year: Str, map: YearMap) -> Bool {
  @curricula.row(year) == map.curriculum and every code: Code {
    if map.curriculum.courses.any(course => course.code == code) {
      identical(map.evidence.get(code), @evidence.row((year, code)))
    } else {
      not map.evidence.has(code)
    }
  }
}

fn State.is_approved(self, year: Str) -> Bool {
  claim result == (@years.row(year) is some(status) and status.approval is not none)

  @years.get(year)?.approval is not none
}

pub fn State.is_on_committee(self, name: Str) -> Bool {
  claim result == (@people.row(name) is some(person) and person.is_on_committee)

  @people.get(name)?.is_on_committee == true
}

fn already_approved() -> error.Error {
  error.conflict("this year's map is approved, and can't change", code: "year_approved")
}

fn map_changed(revision: Int) -> error.Error {
  error.conflict("the map is now at revision {revision}", code: "map_changed")
}

// Fails if the year is approved. Call this in every save, even one that would change nothing.
pub fn State.draft_status(self, year: Str) -> Status {
  if @is_approved(year) { fail already_approved() }

  @years.get(year) else Status { revision: 0 }
}

// Call this in every change to a year's map, and in no other. The first call creates the year.
pub fn State.revise(edit self, year: Str, is_new_curriculum: Bool = false) -> Status {
  var status = @draft_status(year)
  status.revision += 1
  if is_new_curriculum { status.curriculum_revision = status.revision }
  @years.put(year, status)
  status
}

fn State.revision_of(self, year: Str) -> Int {
  claim if @years.row(year) is some(status) { result == status.revision } else { result == 0 }

  @years.get(year)?.revision else 0
}

// Between the two states, the year has either moved to a higher revision or kept its map.
spec fn keeps_revisions(before: State, after: State, year: Str) -> Bool {
  was = before.years.row(year) else return true
  now = after.years.row(year) else return false
  now.revision > was.revision
    or (now.revision == was.revision and has_same_map(before, after, year))
}

spec fn has_same_map(before: State, after: State, year: Str) -> Bool {
  identical(after.curricula.row(year), before.curricula.row(year)) and every course: Text {
    identical(after.evidence.row((year, course)), before.evidence.row((year, course)))
  }
}

// Each change keeps revisions, and by this so does any run of changes. So however long a member
// takes over a review, the revision that they saw never comes to name another map.
pub proof fn revisions_are_kept_over_time(first: State, second: State, third: State, year: Str) {
  require keeps_revisions(first, second, year), keeps_revisions(second, third, year)
  claim keeps_revisions(first, third, year)
}

// Returns none unless the course has this claim, and it's confirmed.
spec fn State.confirmed_claim(self, key: (Text, Text), outcome: Code) -> Claim? {
  given = try @evidence.row(key)
  if given.unconfirmed.has(outcome) { none } else { given.claims.get(outcome) }
}

// A claim that's confirmed after a change has kept its lead and its wording, in the same year. And
// either that lead made the change, or the same claim was already confirmed.
spec fn is_leads_word(
  before: State,
  after: State,
  user: Str,
  key: (Text, Text),
  outcome: Code,
) -> Bool {
  claimed = after.confirmed_claim(key, outcome) else return true
  was = before.curricula.row(key.0) else return false
  now = after.curricula.row(key.0) else return false
  has_same_terms(was, now, key.1, outcome)
    and (was.lead_of(key.1) == user or before.confirmed_claim(key, outcome) == claimed)
}

// Only a new lead or a new wording unconfirms a claim.
spec fn stays_confirmed(before: State, after: State, key: (Text, Text), outcome: Code) -> Bool {
  if before.confirmed_claim(key, outcome) is none { return true }
  given = after.evidence.row(key) else return true
  was = before.curricula.row(key.0) else return true
  now = after.curricula.row(key.0) else return true
  not given.unconfirmed.has(outcome) or not has_same_terms(was, now, key.1, outcome)
}

// The status names this revision if the curriculum has changed, and otherwise the one that it did.
spec fn dates_curriculum(before: State, after: State, year: Str) -> Bool {
  status = after.years.row(year) else return true
  if after.curricula.row(year) != before.curricula.row(year) {
    status.curriculum_revision == status.revision
  } else {
    status.curriculum_revision == before.years.row(year)?.curriculum_revision
  }
}

// Either the year has the curriculum that it had `earlier`, or its status says that it has changed
// since. That's so of a state and itself.
spec fn remembers_changes(earlier: State, later: State, year: Str) -> Bool {
  was = earlier.years.row(year) else return true
  now = later.years.row(year) else return false
  now.revision >= was.revision
    and (now.curriculum_revision > was.revision
      or (later.curricula.row(year) == earlier.curricula.row(year)
        and now.curriculum_revision == was.curriculum_revision))
}

// By this it stays so through any run of changes, on whichever routes, since the rules hold of
// each.
pub proof fn changes_are_remembered(first: State, second: State, third: State, year: Str) {
  require remembers_changes(first, second, year)
  require keeps_revisions(second, third, year), dates_curriculum(second, third, year)
  claim remembers_changes(first, first, year) and remembers_changes(first, third, year)
}

// Whether all that the change adds to the evidence is in a new year, and is what the same courses
// have in the year `source`, but unconfirmed. With no source, it may add nothing.
inline fn only_copies(before: State, after: State, source: Text?) -> Bool {
  after.evidence.all_changes(before.evidence, ((year, course), was, now) => {
    given = now else return true
    if given.is_part_of(was else Evidence {}) { return true }
    source is some(copied)
      and not before.years.has(year)
      and before.evidence.get((copied, course)) is some(original)
      and before.curricula.read(copied, plan => given.is_copy_of(original, plan.outcomes)) == true
  })
}

// Whether the change leaves the year's curriculum and evidence as they were. Saving an empty row
// for a course that had none says nothing new.
inline fn leaves_map_alone(before: State, after: State, year: Str) -> Bool {
  after.curricula.all_changes(before.curricula, (changed, _, _) => changed != year)
    and after.evidence.all_changes(before.evidence, ((changed, _), was, now) => {
      changed != year or (was else Evidence {}) == (now else Evidence {})
    })
}

pub State is saved_state.Stored {
  // A token may be revoked while a request that used it is waiting for its turn to write.
  fn check_caller(self, user: saved_state.AppUser, _now: Moment) {
    claim succeeds == (user.key_hash is none or @people.row(user.id)?.token_hash == user.key_hash)

    hash = user.key_hash else return
    if @people.get(user.id)?.token_hash != hash { fail error.new(401, code: "token_revoked") }
  }

  fn rules(before: State, after: State, edit tx: Tx) {
    // A new table won't compile until it's listed here.
    State { people, years, curricula, evidence } = after
    is_admin = tx.user_id == admin_name and tx.role == admin_role

    approved_is_fixed = years.all_changes(
      before.years,
      (year, _, _) => not before.is_approved(year),
    )
      and curricula.all_changes(before.curricula, (year, _, _) => not before.is_approved(year))
      and evidence.all_changes(before.evidence, ((year, _), _, _) => not before.is_approved(year))
    kept_approved_is_fixed = tx.keeps_rule("an approved map never changes", approved_is_fixed)
    proved require kept_approved_is_fixed

    admin_manages_people = people.all_changes(before.people, (_, _, _) => is_admin)
    kept_admin_manages_people =
      tx.keeps_rule("only the administrator manages people", admin_manages_people)
    proved require kept_admin_manages_people

    // Whoever was given a name that had been used would lead its courses.
    names_stay = people.all_changes(
      before.people,
      (name, was, person) => person is not none and (was is not none or name != admin_name),
    )
    kept_names_stay = tx.keeps_rule("a name always means the same person", names_stay)
    proved require kept_names_stay

    admin_sets_up = curricula.all_changes(before.curricula, (_, _, _) => is_admin)
      and years.all_changes(before.years, (year, _, _) => is_admin or before.curricula.has(year))
    kept_admin_sets_up = tx.keeps_rule("only the administrator sets up a year", admin_sets_up)
    proved require kept_admin_sets_up

    leads_speak = evidence.all_changes(before.evidence, ((year, course), was, now) => {
      is_admin
        or before.lead_of(year, course) == tx.user_id
        or (was else Evidence {}).differs_only_in_challenges(now else Evidence {})
    })

    kept_leads_speak = tx.keeps_rule("only a course's lead speaks for it", leads_speak)
    proved require kept_leads_speak

    members_challenge = is_admin
      or evidence.all_changes(before.evidence, ((year, course), was, now) => {
        (earlier, given) = (was else Evidence {}, now else Evidence {})
        if given.challenges == earlier.challenges { return true }
        before.is_on_committee(tx.user_id)
          and before.lead_of(year, course) != tx.user_id
          and given.challenges.all((outcome, challenge) => {
            earlier.challenges.get(outcome) == challenge or challenge.member == tx.user_id
          })
      })

    kept_members_challenge = tx.keeps_rule(
      "only a member who doesn't lead a course sets or lifts its challenges",
      members_challenge,
    )
    proved require kept_members_challenge

    challenges_stay = not is_admin
      or evidence.all_changes(before.evidence, ((year, course), was, now) => {
        earlier = was else return true
        curricula.read(year, plan => {
          not plan.courses.any(each => each.code == course)
            or earlier.challenges.all((outcome, challenge) => {
              now?.challenges.get(outcome) == challenge or not plan.has_outcome(outcome)
            })
        }) == true
      })

    kept_challenges_stay = tx.keeps_rule(
      "the administrator ends a challenge only by dropping its course or outcome",
      challenges_stay,
    )
    proved require kept_challenges_stay

    // The source is usually the latest year, so that's tried first.
    admin_adds_nothing = not is_admin
      or only_copies(before, after, none)
      or before.curricula.all().reversed().keys().any(source => only_copies(before, after, source))
    kept_admin_adds_nothing =
      tx.keeps_rule("the administrator only copies or drops evidence", admin_adds_nothing)
    proved require kept_admin_adds_nothing

    is_revised = curricula.all_changes(
      before.curricula,
      (year, _, _) => after.revision_of(year) > before.revision_of(year),
    )
      and evidence.all_changes(
        before.evidence,
        ((year, _), _, _) => after.revision_of(year) > before.revision_of(year),
      )
    kept_is_revised = tx.keeps_rule("each change to a map gives it a new revision", is_revised)
    proved require kept_is_revised

    // Otherwise a later change could reach the same revision again, with another map.
    never_goes_back = years.all_changes(before.years, (_, old_status, new_status) => {
      was = old_status else return true
      new_status is some(status) and status.revision >= was.revision
    })

    kept_never_goes_back = tx.keeps_rule("a revision is never lowered or removed", never_goes_back)
    proved require kept_never_goes_back

    committee_approves = years.all_changes(before.years, (year, _, status) => {
      approval = status?.approval else return true
      approval.member == tx.user_id
        and before.is_on_committee(tx.user_id)
        and after.revision_of(year) == before.revision_of(year)
    })

    kept_committee_approves = tx.keeps_rule(
      "only the committee approves, and only the map as it stands",
      committee_approves,
    )
    proved require kept_committee_approves

    // Otherwise a member would have to review a map again for nothing.
    needs_change = years.all_changes(before.years, (year, _, _) => {
      after.revision_of(year) == before.revision_of(year)
        or not leaves_map_alone(before, after, year)
    })

    kept_needs_change = tx.keeps_rule("a revision rises only when its map changes", needs_change)
    proved require kept_needs_change

    // These speak of every year or every route to graduation, so they're proved and never run.
    if not tx.skips_proof {
      proved require if before.is_valid() { after.is_valid() }
      proved require every year: Text { keeps_revisions(before, after, year) }
      proved require every year: Text {
        if before.is_valid() and has_same_map(before, after, year) {
          after.revision_of(year) == before.revision_of(year)
        }
      }

      proved require every year: Text {
        if after.is_approved(year) and not before.is_approved(year) { after.is_covered(year) }
      }

      proved require every key: (Text, Text), outcome: Code {
        if before.is_valid() { is_leads_word(before, after, tx.user_id, key, outcome) }
      }

      proved require every key: (Text, Text), outcome: Code {
        if before.is_valid() { stays_confirmed(before, after, key, outcome) }
      }

      proved require every year: Text {
        if before.is_valid() { dates_curriculum(before, after, year) }
      }

      // With no route at all, any map would count as covered.
      proved require every year: Text {
        if curricula.row(year) is some(curriculum) and before.curricula.row(year) != curriculum {
          graduation.has_route(curriculum)
        }
      }
    }
  }
}
