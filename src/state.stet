// The stored data, and what every job needs of it. Each job that changes it has a part in state/,
// and state/rules.stet lists the rules that every change has to pass.
part state/approval, state/copying, state/handover, state/saving_curriculum
part state/rules, state/rules/administration, state/rules/approval, state/rules/evidence
part state/rules/revisions, state/rules/validity

import error
import json { Json }
import server/saved_state { Tx }
import server/store
import ./coverage { Gap, YearMap }
import ./curriculum { Curriculum, Drop }
import ./evidence { Claim, Evidence }
import ./fields { bad_field }
import ./graduation
import ./names { Code }

// The administrator signs in with the token in ADMIN_TOKEN, and has no row in `people`.
pub const admin_name = "admin"
pub const admin_role = 1

// Whether someone leads a course isn't kept here, since each year's curriculum says that.
pub data Person { is_on_committee: Bool, token_hash: Text? }

pub data PersonIndexes { token_hash: store.Index<Text> }

pub PersonIndexes is store.Indexes<Text, Person> {
  fn add_keys(edit self, _name: Text, person: Person) {
    if person.token_hash is some(hash) { @token_hash.add_unique(hash) }
  }
}

pub data Approval is Json { member: Text, time: Moment }

// `revision` goes up with each change to the year's map, and only then. `curriculum_revision` is
// the revision at which the curriculum last changed. Its default is only for data from before there
// were confirmations, which doesn't have the field. All that's known of such a year is that it got
// its first curriculum at revision 1.
pub data Status { revision: Int, approval: Approval? = none, curriculum_revision: Int = 1 }

// Fails unless the curriculum is still that of the revision that the caller has read.
pub fn Status.check_same_curriculum(self, seen: Int) {
  claim succeeds == (@curriculum_revision <= seen <= @revision)

  if seen < @curriculum_revision or seen > @revision { fail map_changed(@revision) }
}

// A year is the key of the other tables. Its status is kept apart from its curriculum, since it
// changes far more often.
pub type State {
  pub people: store.Table<Text, Person, store.InMemory, PersonIndexes> = store.Table(),
  pub years: store.Table<Text, Status> = store.Table(),
  pub curricula: store.Table<Text, Curriculum> = store.Table(),
  pub evidence: store.Table<(Text, Text), Evidence> = store.Table(),  // by year and course
}

pub State is store.Tables

pub const database = saved_state.Database<State>.new()

// Call this first in each of the administrator's changes. A `Staff` caller has already passed, but
// that rests on a setting in `main`, which a proof doesn't see.
pub fn check_admin(tx: Tx) {
  claim succeeds == (tx.user_id == admin_name and tx.role == admin_role)

  if tx.user_id != admin_name or tx.role != admin_role { fail error.forbidden() }
}

// Returns none if the year has no such course.
pub fn State.lead_of(self, year: Str, course: Str) -> Code? {
  claim if result is some(lead) {
    @curricula.row(year) is some(curriculum)
      and any each in curriculum.courses { each.code == course and each.lead == lead }
  } else {
    if @curricula.row(year) is some(curriculum) {
      every each in curriculum.courses { each.code != course }
    }
  }

  (try @curricula.get(year)).lead_of(course)
}

// A course has no row until its lead has said something.
pub fn State.evidence_for(self, year: Str, course: Str) -> Evidence {
  @evidence.get((year, course)) else Evidence {}
}

// Returns none if the year hasn't been set up.
pub fn State.map_of(self, year: Str) -> YearMap? {
  claim if result is some(map) { @has_map(year, map) } else { @curricula.row(year) is none }

  curriculum = try @curricula.get(year)
  var evidence = Map<Code, Evidence>()
  for course in curriculum.courses {
    if @evidence.get((year, course.code)) is some(given) { evidence[course.code] = given }
  }

  YearMap { curriculum, evidence }
}

// The map has this year's curriculum, and just this year's evidence for its courses.
pub spec fn State.has_map(self, year: Str, map: YearMap) -> Bool {
  @curricula.row(year) == map.curriculum and every code: Code {
    if map.curriculum.courses.any(course => course.code == code) {
      identical(map.evidence.get(code), @evidence.row((year, code)))
    } else {
      not map.evidence.has(code)
    }
  }
}

fn State.is_approved(self, year: Str) -> Bool {
  claim result == (@years.row(year) is some(status) and status.approval is not none)

  @years.get(year)?.approval is not none
}

pub fn State.is_on_committee(self, name: Str) -> Bool {
  claim result == (@people.row(name) is some(person) and person.is_on_committee)

  @people.get(name)?.is_on_committee == true
}

fn already_approved() -> error.Error {
  error.conflict("this year's map is approved, and can't change", code: "year_approved")
}

fn map_changed(revision: Int) -> error.Error {
  error.conflict("the map is now at revision {revision}", code: "map_changed")
}

// Fails if the year is approved. Call this in every save, even one that would change nothing. A
// year that isn't set up yet is at revision 0.
pub fn State.draft_status(self, year: Str) -> Status {
  if @is_approved(year) { fail already_approved() }

  @years.get(year) else Status { revision: 0, curriculum_revision: 0 }
}

// A change that has a new curriculum counts as `curriculum`, even if it changes evidence too.
pub type MapChange = evidence | curriculum

// Call this in every change to a year's map, and in no other. The first call creates the year.
pub fn State.revise(edit self, year: Str, change: MapChange) -> Status {
  var status = @draft_status(year)
  status.revision += 1
  if change is :curriculum { status.curriculum_revision = status.revision }
  @years.put(year, status)
  status
}
