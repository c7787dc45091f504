// The stored data, and the rules that every change to it has to pass.
import error
import json { Json }
import server/saved_state { Tx }
import server/store
import ./coverage { Gap, YearMap }
import ./curriculum { bad_field, Curriculum, Drop }
import ./evidence { Claim, Evidence }
import ./graduation
import ./names { Code }

// The administrator signs in with the token in ADMIN_TOKEN, and has no row in `people`.
pub const admin_name = "admin"
pub const admin_role = 1

// Whether someone leads a course isn't kept here, since each year's curriculum says that.
pub data Person { is_on_committee: Bool, token_hash: Text? }

pub data PersonIndexes { token_hash: store.Index<Text> }

pub PersonIndexes is store.Indexes<Text, Person> {
  fn add_keys(edit self, _name: Text, person: Person) {
    if person.token_hash is some(hash) { @token_hash.add_unique(hash) }
  }
}

pub data Approval is Json { member: Text, time: Moment }

// `revision` goes up with each change to the year's map, and only then. `curriculum_revision` is
// the one at which the curriculum last changed. A year that was saved before that was kept is known
// to have got one at revision 1.
pub data Status { revision: Int, approval: Approval? = none, curriculum_revision: Int = 1 }

// Fails unless the curriculum is still that of the revision that the caller has read.
pub fn Status.check_same_curriculum(self, seen: Int) {
  claim succeeds == (@curriculum_revision <= seen <= @revision)

  if seen < @curriculum_revision or seen > @revision { fail map_changed(@revision) }
}

// A year is the key of the other tables. Its status is kept apart from its curriculum, since it
// changes far more often.
pub type State {
  pub people: store.Table<Text, Person, store.InMemory, PersonIndexes> = store.Table(),
  pub years: store.Table<Text, Status> = store.Table(),
  pub curricula: store.Table<Text, Curriculum> = store.Table(),
  pub evidence: store.Table<(Text, Text), Evidence> = store.Table(),  // by year and course
}

pub State is store.Tables

pub const database = saved_state.Database<State>.new()

// A year has both a status and a curriculum, and evidence only for that curriculum's courses and
// outcomes. So no evidence lies outside a map, where it would start to count if its course were
// added, or be deleted without being listed as at stake.
pub spec fn State.is_valid(self) -> Bool {
  every year: Text { (@years.row(year) is none) == (@curricula.row(year) is none) }
    and every key: (Text, Text) {
      @evidence.row(key) is none
        or (@curricula.row(key.0) is some(curriculum)
          and curriculum.courses.any(course => course.code == key.1))
    }
    and every key: (Text, Text), code: Code {
      if @evidence.row(key) is some(given)
          and (given.claims.has(code) or given.challenges.has(code)) {
        @curricula.row(key.0) is some(curriculum)
          and curriculum.outcomes.any(outcome => outcome.code == code)
      }
    }
}

pub proof fn new_state_is_valid() { claim State {}.is_valid() }

// Call this first in each of the administrator's changes. A `Staff` caller has already passed, but
// that rests on a setting in `main`, which a proof doesn't see.
pub fn check_admin(tx: Tx) {
  claim succeeds == (tx.user_id == admin_name and tx.role == admin_role)

  if tx.user_id != admin_name or tx.role != admin_role { fail error.forbidden() }
}

// Returns none if the year has no such course.
pub fn State.lead_of(self, year: Str, course: Str) -> Code? {
  claim if result is some(lead) {
    @curricula.row(year) is some(curriculum)
      and any each in curriculum.courses { each.code == course and each.lead == lead }
  } else {
    if @curricula.row(year) is some(curriculum) {
      every each in curriculum.courses { each.code != course }
    }
  }

  (try @curricula.get(year)).lead_of(course)
}

// A course has no row until its lead has said something.
pub fn State.evidence_for(self, year: Str, course: Str) -> Evidence {
  @evidence.get((year, course)) else Evidence {}
}

// Returns none if the year hasn't been set up.
pub fn State.map_of(self, year: Str) -> YearMap? {
  claim if result is some(map) { @has_map(year, map) } else { @curricula.row(year) is none }

  curriculum = try @curricula.get(year)
  var evidence = Map<Code, Evidence>()
  for course in curriculum.courses {
    if @evidence.get((year, course.code)) is some(given) { evidence[course.code] = given }
  }

  YearMap { curriculum, evidence }
}

// The map has this year's curriculum, and just this year's evidence for its courses.
pub spec fn State.has_map(self, year: Str, map: YearMap) -> Bool {
  @curricula.row(year) == map.curriculum and every code: Code {
    if map.curriculum.courses.any(course => course.code == code) {
      identical(map.evidence.get(code), @evidence.row((year, code)))
    } else {
      not map.evidence.has(code)
    }
  }
}

spec fn State.is_covered(self, year: Str) -> Bool {
  any map: YearMap { @has_map(year, map) and coverage.is_covered(map) }
}

fn State.is_approved(self, year: Str) -> Bool {
  claim result == (@years.row(year) is some(status) and status.approval is not none)

  @years.get(year)?.approval is not none
}

pub fn State.is_on_committee(self, name: Str) -> Bool {
  claim result == (@people.row(name) is some(person) and person.is_on_committee)

  @people.get(name)?.is_on_committee == true
}

fn already_approved() -> error.Error {
  error.conflict("this year's map is approved, and can't change", code: "year_approved")
}

fn map_changed(revision: Int) -> error.Error {
  error.conflict("the map is now at revision {revision}", code: "map_changed")
}

// Fails if the year is approved. Call this in every save, even one that would change nothing.
pub fn State.draft_status(self, year: Str) -> Status {
  if @is_approved(year) { fail already_approved() }

  @years.get(year) else Status { revision: 0 }
}

// Call this in every change to a year's map, and in no other. The first call creates the year.
pub fn State.revise(edit self, year: Str, is_new_curriculum: Bool = false) -> Status {
  var status = @draft_status(year)
  status.revision += 1
  if is_new_curriculum { status.curriculum_revision = status.revision }
  @years.put(year, status)
  status
}

pub type Saving = saved(Status) | would_drop(Drop)

// The evidence for a course or an outcome is dropped along with it, so that it can't come back if
// its code is used for something else. Nothing is saved unless `drop` names all of those.
// `seen` is the revision that the curriculum is based on, if it names one.
pub fn State.set_curriculum(
  edit self,
  year: Str,
  new: Curriculum,
  drop: Drop,
  seen: Int? = none,
) -> Saving {
  claim succeeds
    == (not (old self).is_approved(year)
      and graduation.has_route(new)
      and not (old self).is_out_of_date(year, new, seen))
  claim if succeeds and result is :saved(_) { @curricula.row(year) == new }
  claim if succeeds and result is :saved(status) and (old self).is_valid() {
    @years.row(year) == status
  }

  claim if succeeds and result is :saved(_) and (old @curricula).row(year) != new {
    every course: Text { @keeps_listed(old self, (year, course), new) }
  } else {
    identical(self, old self)
  }

  claim if succeeds {
    (result is :saved(_)) == (old self).names_all_at_stake(year, new, drop)
  }

  claim if succeeds and result is :would_drop(listed) { @lists_at_stake(year, new, listed) }

  // Whatever is taken to be at stake, nobody loses evidence that wasn't named.
  claim if (old self).is_valid() {
    every course: Text { @keeps_unnamed(old self, (year, course), drop) }
  }

  // Whatever is taken to be out of date, it replaces only the curriculum that its sender fetched.
  claim every fetched: State {
    if fetched.years.row(year) is some(then)
        and then.revision == seen
        and remembers_changes(fetched, old self, year) {
      (old @curricula).row(year) == fetched.curricula.row(year) or identical(self, old self)
    }
  }

  claim every key: (Text, Text) {
    key.0 == year or identical(@evidence.row(key), (old @evidence).row(key))
  }

  status = @draft_status(year)
  check_has_route(new)
  if @curricula.get(year) == new { return :saved(status) }
  if seen is some(named) and @years.has(year) { status.check_same_curriculum(named) }

  at_stake = @at_stake(year, new)
  if not drop.names_all_of(at_stake) { return :would_drop(at_stake) }

  @fit_evidence(year, new)
  @curricula.put(year, new)
  :saved(@revise(year, is_new_curriculum: true))
}

// The year has another curriculum than `new`, and has got it since `seen` or hasn't reached `seen`.
spec fn State.is_out_of_date(self, year: Str, new: Curriculum, seen: Int?) -> Bool {
  named = seen else return false
  status = @years.row(year) else return false
  @curricula.row(year) != new and (status.curriculum_revision > named or named > status.revision)
}

// What `new` leaves out that has evidence, in the order of the year's saved curriculum.
fn State.at_stake(self, year: Str, new: Curriculum) -> Drop {
  claim @lists_at_stake(year, new, result)

  saved = @curricula.get(year) else return Drop.nothing()
  courses = saved.courses.map(course => course.code)
  outcomes = saved.outcomes.map(outcome => outcome.code)
  prove every code in outcomes {
    @is_outcome_at_stake(year, new, code)
      == (not new.has_outcome(code) and courses.any(course => @mentions(year, course, code)))
  }

  Drop {
    courses: courses.filter(course => not new.has_course(course) and @has_evidence(year, course)),
    outcomes: outcomes.filter(outcome => {
      not new.has_outcome(outcome) and courses.any(course => @mentions(year, course, outcome))
    }),
  }
}

// A course keeps its row after its lead has withdrawn everything.
fn State.has_evidence(self, year: Str, course: Str) -> Bool {
  claim result
    == (@evidence.row((year, course)) is some(given)
      and (given.assessments.size > 0 or given.claims.size > 0 or given.challenges.size > 0))

  @evidence.read((year, course), given => not given.is_empty()) == true
}

// Whether the course has a claim or a challenge on the outcome.
fn State.mentions(self, year: Str, course: Str, outcome: Code) -> Bool {
  claim result
    == (@evidence.row((year, course)) is some(given)
      and (given.claims.has(outcome) or given.challenges.has(outcome)))

  @evidence.read(
    (year, course),
    given => given.claims.has(outcome) or given.challenges.has(outcome),
  ) == true
}

spec fn State.is_course_at_stake(self, year: Str, new: Curriculum, code: Code) -> Bool {
  given = @evidence.row((year, code)) else return false
  (given.assessments.size > 0 or given.claims.size > 0 or given.challenges.size > 0)
    and every course in new.courses { course.code != code }
}

spec fn State.is_outcome_at_stake(self, year: Str, new: Curriculum, code: Code) -> Bool {
  saved = @curricula.row(year) else return false
  every outcome in new.outcomes { outcome.code != code } and any course in saved.courses {
    @evidence.row((year, course.code)) is some(given)
      and (given.claims.has(code) or given.challenges.has(code))
  }
}

spec fn State.lists_at_stake(self, year: Str, new: Curriculum, listed: Drop) -> Bool {
  saved = @curricula.row(year) else return listed.courses.is_empty() and listed.outcomes.is_empty()
  listed.courses == saved.courses
      .map(course => course.code)
      .filter(code => @is_course_at_stake(year, new, code))
    and listed.outcomes == saved.outcomes
      .map(outcome => outcome.code)
      .filter(code => @is_outcome_at_stake(year, new, code))
}

spec fn State.names_all_at_stake(self, year: Str, new: Curriculum, drop: Drop) -> Bool {
  saved = @curricula.row(year) else return true
  every course in saved.courses {
    drop.courses.has(course.code) or not @is_course_at_stake(year, new, course.code)
  }
    and every outcome in saved.outcomes {
      drop.outcomes.has(outcome.code) or not @is_outcome_at_stake(year, new, outcome.code)
    }
}

// Unless `drop` names the course, it has every assessment that it had `earlier`, and every claim
// and challenge on an outcome that `drop` doesn't name.
spec fn State.keeps_unnamed(self, earlier: State, key: (Text, Text), drop: Drop) -> Bool {
  given = earlier.evidence.row(key) else return true
  if drop.courses.any(code => code == key.1) { return true }

  kept = @evidence.row(key)
    else return given.assessments.size == 0
      and given.claims.size == 0
      and given.challenges.size == 0

  identical(kept.assessments, given.assessments) and every code: Code {
    drop.outcomes.has(code)
      or (kept.claims.get(code) == given.claims.get(code)
        and kept.challenges.get(code) == given.challenges.get(code))
  }
}

fn check_has_route(curriculum: Curriculum) {
  if graduation.route_avoiding(curriculum, Set()) is none {
    fail bad_field("electives", "have too few courses for anyone to graduate")
  }
}

// Call this just before the curriculum is saved. It drops the evidence that has no place there, and
// unconfirms each claim whose course gets another lead or whose outcome is reworded.
fn State.fit_evidence(edit self, year: Str, curriculum: Curriculum) {
  claim every course: Text { @keeps_listed(old self, (year, course), curriculum) }
  claim every key: (Text, Text) {
    key.0 == year or identical(@evidence.row(key), (old @evidence).row(key))
  }

  courses = Set.of<Text>(curriculum.courses.map(course => course.code))
  order = curriculum.outcome_codes()
  outcomes = Set.of(order)
  saved = @curricula.get(year) else curriculum
  reworded = Set.of(order.filter(code => saved.wording_of(code) != curriculum.wording_of(code)))
  keys = @evidence.all().under(year).keys()
  for done, key in keys {
    invariant every at in 0..done { @keeps_listed(old self, keys[at], curriculum) }
    invariant every other: (Text, Text) {
      keys[..done].has(other) or identical(@evidence.row(other), (old @evidence).row(other))
    }

    prove identical(@evidence.row(key), (old @evidence).row(key))
    if courses.has(key.1) {
      var evidence = @evidence_for(year, key.1)
      has_new_lead = saved.lead_of(key.1) != curriculum.lead_of(key.1)
      has_dropped = evidence.drop_outcomes_except(outcomes)
      has_unconfirmed = evidence.unconfirm(if has_new_lead { outcomes } else { reworded }, order)
      if has_dropped or has_unconfirmed { @evidence.put(key, evidence) }
    } else {
      @evidence.remove(key)
    }

    prove @keeps_listed(old self, key, curriculum)
  }
}

// Of the evidence that a course had `earlier`, it has just what the curriculum has a place for. A
// claim stays confirmed just if its lead and its outcome's wording stay the same.
spec fn State.keeps_listed(
  self,
  earlier: State,
  key: (Text, Text),
  curriculum: Curriculum,
) -> Bool {
  given = earlier.evidence.row(key) else return @evidence.row(key) is none
  if not curriculum.courses.any(course => course.code == key.1) {
    return @evidence.row(key) is none
  }

  kept = @evidence.row(key) else return false
  saved = earlier.curricula.row(key.0) else curriculum
  identical(kept.assessments, given.assessments) and every code: Code {
    if curriculum.outcomes.any(outcome => outcome.code == code) {
      kept.claims.get(code) == given.claims.get(code)
        and kept.challenges.get(code) == given.challenges.get(code)
        and kept.unconfirmed.has(code)
          == (given.claims.has(code)
            and (given.unconfirmed.has(code) or not has_same_terms(saved, curriculum, key.1, code)))
    } else {
      not kept.claims.has(code) and not kept.challenges.has(code) and not kept.unconfirmed.has(code)
    }
  }
}

spec fn has_same_terms(was: Curriculum, now: Curriculum, course: Str, outcome: Code) -> Bool {
  now.lead_of(course) == was.lead_of(course) and now.wording_of(outcome) == was.wording_of(outcome)
}

// A year that a handover changed, with its new revision and the courses that moved.
pub data HandedYear is Json { year: Text, revision: Int, courses: List<Code> }

// Gives `to` each course that `from` leads in a draft. An approved map never changes, so it goes on
// naming the lead that it was approved with.
pub fn State.hand_over(edit self, from: Code, to: Code) -> List<HandedYear> {
  claim identical(@people, old @people)

  // By this, the rules are known to see each curriculum that has changed.
  claim @curricula.has_same_origin(old @curricula)

  claim if succeeds {
    every year: Text { @has_handed_over(old self, year, from, to) }
  }

  claim if succeeds {
    every listed in result { (old self).is_handed_year(listed, from, to) } and every year: Text {
      if (old self).awaits_handover(year, from, to) {
        any listed in result { listed.year == year }
      }
    }
  }

  // It's never refused, since no curriculum is saved without a route.
  claim if fails {
    any year: Text {
      (old @curricula).row(year) is some(saved) and not graduation.has_route(saved)
    }
  }

  // Whatever is taken to be handed over, nobody else loses a course or a confirmation.
  claim if succeeds and (old self).is_valid() {
    every key: (Text, Text) { @keeps_others_course(old self, key, from) }
  }

  var handed = List<HandedYear>()
  years = @years.all().keys()
  for done, year in years {
    invariant every other: Text {
      if years[..done].has(other) {
        @has_handed_over(old self, other, from, to)
      } else {
        has_same_year(old self, self, other)
      }
    }

    invariant every at in 0..done {
      if (old self).awaits_handover(years[at], from, to) {
        any listed in handed { listed.year == years[at] }
      }
    }

    if @hand_over_year(year, from, to) is some(changed) { handed.push(changed) }
  }

  prove every key: (Text, Text) {
    if (old self).is_valid() { @keeps_others_course(old self, key, from) }
  } by {
    handover_keeps_others_course(old self, self, key, from, to)
  }

  handed
}

// Returns none if that leaves the year as it was.
fn State.hand_over_year(edit self, year: Str, from: Code, to: Code) -> HandedYear? {
  proved require @years.row(year) is not none
  claim identical(@people, old @people) and @curricula.has_same_origin(old @curricula)
  claim if succeeds { @has_handed_over(old self, year, from, to) }
  claim every other: Text { other == year or has_same_year(old self, self, other) }
  claim if fails {
    (old @curricula).row(year) is some(saved) and not graduation.has_route(saved)
  }

  claim if succeeds {
    (result is not none) == (old self).awaits_handover(year, from, to)
  }

  claim if succeeds and result is some(listed) {
    listed.year == year and (old self).is_handed_year(listed, from, to)
  }

  if from == to or @is_approved(year) { return none }

  var curriculum = @curricula.get(year) else panic("a year is created with its curriculum")
  courses = curriculum.hand_over(from, to)
  if courses.is_empty() { return none }

  :saved(status) = @set_curriculum(year, curriculum, Drop.nothing())
    else panic("a handover leaves out no course or outcome")
  HandedYear { year, revision: status.revision, courses }
}

// The year is a draft in which `from` leads a course, and `to` is someone else.
spec fn State.awaits_handover(self, year: Str, from: Code, to: Code) -> Bool {
  from != to
    and @years.row(year) is some(status)
    and status.approval is none
    and @curricula.row(year) is some(curriculum)
    and any course in curriculum.courses { course.lead == from }
}

// If the year awaited the handover `earlier`, it has had that as one new curriculum. Otherwise it's
// as it was.
spec fn State.has_handed_over(self, earlier: State, year: Str, from: Code, to: Code) -> Bool {
  if not earlier.awaits_handover(year, from, to) { return has_same_year(earlier, self, year) }

  was = earlier.curricula.row(year) else return false
  now = @curricula.row(year) else return false
  status = @years.row(year) else return false
  now.is_handover_of(was, from, to)
    and now != was
    and graduation.has_route(now)
    and earlier.years.row(year) is some(last)
    and status.revision == last.revision + 1
    and status.curriculum_revision == status.revision
    and status.approval is none
    and every course: Text { @keeps_listed(earlier, (year, course), now) }
}

spec fn has_same_year(before: State, after: State, year: Str) -> Bool {
  identical(after.years.row(year), before.years.row(year)) and has_same_map(before, after, year)
}

// Unless `from` led the course `earlier`, it has the same lead, evidence and confirmations.
spec fn State.keeps_others_course(self, earlier: State, key: (Text, Text), from: Code) -> Bool {
  was = earlier.curricula.row(key.0) else return true
  now = @curricula.row(key.0) else return false
  if was.lead_of(key.1) == from { return true }
  if now.lead_of(key.1) != was.lead_of(key.1) { return false }

  given = earlier.evidence.row(key) else return @evidence.row(key) is none
  kept = @evidence.row(key) else return false
  identical(kept.assessments, given.assessments) and every code: Code {
    kept.claims.get(code) == given.claims.get(code)
      and kept.challenges.get(code) == given.challenges.get(code)
      and @confirmed_claim(key, code) == earlier.confirmed_claim(key, code)
  }
}

proof fn handover_keeps_others_course(
  before: State,
  after: State,
  key: (Text, Text),
  from: Code,
  to: Code,
) {
  require after.has_handed_over(before, key.0, from, to)
  claim if before.is_valid() { after.keeps_others_course(before, key, from) }
}

// The year awaits the handover, and this has its next revision and the courses that `from` leads.
spec fn State.is_handed_year(self, listed: HandedYear, from: Code, to: Code) -> Bool {
  @awaits_handover(listed.year, from, to)
    and @years.row(listed.year) is some(status)
    and listed.revision == status.revision + 1
    and @curricula.row(listed.year) is some(curriculum)
    and listed.courses == curriculum.courses_led_by(from)
}

// The years that a handover of this lead's courses passes over.
pub fn State.approved_years_of(self, lead: Code) -> List<Text> {
  claim every year: Text {
    result.has(year)
      == (@years.row(year) is some(status)
        and status.approval is not none
        and @curricula.row(year) is some(curriculum)
        and any course in curriculum.courses { course.lead == lead })
  }

  @years.all().keys().filter(year => {
    @is_approved(year)
      and @curricula.read(year, plan => plan.courses.any(course => course.lead == lead)) == true
  })
}

// The year's leads who can't sign in, in the order of their first courses.
pub fn State.leads_without_token(self, year: Str) -> List<Code> {
  claim result.all_distinct(name => name)
  claim every name: Code {
    result.has(name)
      == (@people.row(name)?.token_hash is none
        and @curricula.row(year) is some(curriculum)
        and any course in curriculum.courses { course.lead == name })
  }

  curriculum = @curricula.get(year) else return []
  var leads = List<Code>()
  for course in curriculum.courses {
    if @people.get(course.lead)?.token_hash is none { leads.push_unique(course.lead) }
  }

  leads
}

// Starts a year as a draft with its own copy of another's curriculum and evidence. Its claims are
// all unconfirmed.
pub fn State.copy_year(edit self, source: Str, year: Str) -> Status {
  claim succeeds
    == ((old @years).row(year) is none
      and (old @curricula).row(source) is some(curriculum)
      and graduation.has_route(curriculum))
  claim if succeeds { only_copies(old self, self, source) }
  claim if succeeds and (old self).is_valid() {
    identical(@curricula.row(year), (old @curricula).row(source))
      and every course: Text { @has_copy(old self, source, (year, course)) }
  }

  if @years.has(year) {
    fail error.conflict("that year is already set up", code: "year_exists")
  }

  map = @map_of(source) else fail bad_field("copy_of", "isn't a known year")
  prove if @is_valid() {
    every course: Text {
      @evidence.row((source, course)) is none
        or any code: Code { code == course and map.evidence.has(code) }
    }
  }

  check_has_route(map.curriculum)
  status = @revise(year)
  @curricula.insert(year, map.curriculum)
  prove if (old self).is_valid() {
    every course: Text { @evidence.row((year, course)) is none }
  }

  outcomes = map.curriculum.outcome_codes()
  stale = Set.of(outcomes)
  spec started = @evidence
  for course, given in map.evidence {
    invariant every key: (Text, Text) {
      identical(@evidence.row(key), started.row(key))
        or (key.0 == year and @has_copy(old self, source, key))
    }

    var evidence = given
    _ = evidence.unconfirm(stale, outcomes)
    @evidence.insert((year, course), evidence)
  }

  status
}

// The course has just what it had `earlier` in the year `source`, with every claim on that year's
// outcomes unconfirmed.
spec fn State.has_copy(self, earlier: State, source: Str, key: (Text, Text)) -> Bool {
  given = earlier.evidence.row((source, key.1)) else return @evidence.row(key) is none
  curriculum = earlier.curricula.row(source) else return false
  @evidence.row(key) is some(copied)
    and identical(copied, Evidence { ..given, unconfirmed: copied.unconfirmed })
    and every code: Code {
      copied.unconfirmed.has(code)
        == (given.claims.has(code) and curriculum.outcomes.any(outcome => outcome.code == code))
    }
}

pub type Decision = approved(Status) | refused(List<Gap>)

// The member is on the committee, and names the current revision of a draft.
spec fn State.awaits_decision(self, member: Str, year: Str, revision: Int) -> Bool {
  @people.row(member) is some(person)
    and person.is_on_committee
    and @years.row(year) is some(status)
    and status.approval is none
    and status.revision == revision
}

// Locks the map that the member reviewed, unless some route falls short.
pub fn State.approve(edit self, tx: Tx, year: Str, reviewed_revision: Int) -> Decision {
  claim succeeds == (old self).awaits_decision(tx.user_id, year, reviewed_revision)
  claim if succeeds { (result is :approved(_)) == (old self).is_covered(year) }
  claim if succeeds and result is :approved(status) {
    @years.row(year) == status
      and status.revision == reviewed_revision
      and status.approval == Approval { member: tx.user_id, time: tx.now }
      and @years.differs_only_at(old @years, year)
      and identical(self, State { ..old self, years: @years })
  } else {
    identical(self, old self)
  }

  claim if succeeds and result is :refused(gaps) {
    not gaps.is_empty()
      and any map: YearMap { @has_map(year, map) and coverage.are_gaps_of(map, gaps) }
  }

  if not @is_on_committee(tx.user_id) {
    fail error.forbidden("only the committee can approve a map", code: "not_on_committee")
  }

  var status = error.found(@years.get(year))
  if status.approval is not none { fail already_approved() }
  if status.revision != reviewed_revision { fail map_changed(status.revision) }

  map = @map_of(year) else panic("a year is created with its curriculum")
  gaps = coverage.find_gaps(map)
  if not gaps.is_empty() { return :refused(gaps) }

  status.approval = Approval { member: tx.user_id, time: tx.now }
  @years.put(year, status)
  :approved(status)
}

fn State.revision_of(self, year: Str) -> Int {
  claim if @years.row(year) is some(status) { result == status.revision } else { result == 0 }

  @years.get(year)?.revision else 0
}

// Between the two states, the year has either moved to a higher revision or kept its map.
spec fn keeps_revisions(before: State, after: State, year: Str) -> Bool {
  was = before.years.row(year) else return true
  now = after.years.row(year) else return false
  now.revision > was.revision
    or (now.revision == was.revision and has_same_map(before, after, year))
}

spec fn has_same_map(before: State, after: State, year: Str) -> Bool {
  identical(after.curricula.row(year), before.curricula.row(year)) and every course: Text {
    identical(after.evidence.row((year, course)), before.evidence.row((year, course)))
  }
}

// Each change keeps revisions, and by this so does any run of changes. So however long a member
// takes over a review, the revision that they saw never comes to name another map.
pub proof fn revisions_are_kept_over_time(first: State, second: State, third: State, year: Str) {
  require keeps_revisions(first, second, year), keeps_revisions(second, third, year)
  claim keeps_revisions(first, third, year)
}

// Returns none unless the course has this claim, and it's confirmed.
spec fn State.confirmed_claim(self, key: (Text, Text), outcome: Code) -> Claim? {
  given = try @evidence.row(key)
  if given.unconfirmed.has(outcome) { none } else { given.claims.get(outcome) }
}

// A claim that's confirmed after a change has kept its lead and its wording, in the same year. And
// either that lead made the change, or the same claim was already confirmed.
spec fn is_leads_word(
  before: State,
  after: State,
  user: Str,
  key: (Text, Text),
  outcome: Code,
) -> Bool {
  claimed = after.confirmed_claim(key, outcome) else return true
  was = before.curricula.row(key.0) else return false
  now = after.curricula.row(key.0) else return false
  has_same_terms(was, now, key.1, outcome)
    and (was.lead_of(key.1) == user or before.confirmed_claim(key, outcome) == claimed)
}

// Only a new lead or a new wording unconfirms a claim.
spec fn stays_confirmed(before: State, after: State, key: (Text, Text), outcome: Code) -> Bool {
  if before.confirmed_claim(key, outcome) is none { return true }
  given = after.evidence.row(key) else return true
  was = before.curricula.row(key.0) else return true
  now = after.curricula.row(key.0) else return true
  not given.unconfirmed.has(outcome) or not has_same_terms(was, now, key.1, outcome)
}

// The status names this revision if the curriculum has changed, and otherwise the one that it did.
spec fn dates_curriculum(before: State, after: State, year: Str) -> Bool {
  status = after.years.row(year) else return true
  if after.curricula.row(year) != before.curricula.row(year) {
    status.curriculum_revision == status.revision
  } else {
    status.curriculum_revision == before.years.row(year)?.curriculum_revision
  }
}

// Either the year has the curriculum that it had `earlier`, or its status says that it has changed
// since. That's so of a state and itself.
spec fn remembers_changes(earlier: State, later: State, year: Str) -> Bool {
  was = earlier.years.row(year) else return true
  now = later.years.row(year) else return false
  now.revision >= was.revision
    and (now.curriculum_revision > was.revision
      or (later.curricula.row(year) == earlier.curricula.row(year)
        and now.curriculum_revision == was.curriculum_revision))
}

// By this it stays so through any run of changes, on whichever routes, since the rules hold of
// each.
pub proof fn changes_are_remembered(first: State, second: State, third: State, year: Str) {
  require remembers_changes(first, second, year)
  require keeps_revisions(second, third, year), dates_curriculum(second, third, year)
  claim remembers_changes(first, first, year) and remembers_changes(first, third, year)
}

// Whether all that the change adds to the evidence is in a new year, and is what the same courses
// have in the year `source`, but unconfirmed. With no source, it may add nothing.
inline fn only_copies(before: State, after: State, source: Text?) -> Bool {
  after.evidence.all_changes(before.evidence, ((year, course), was, now) => {
    given = now else return true
    if given.is_part_of(was else Evidence {}) { return true }
    source is some(copied)
      and not before.years.has(year)
      and before.evidence.get((copied, course)) is some(original)
      and before.curricula.read(copied, plan => given.is_copy_of(original, plan.outcomes)) == true
  })
}

// Whether the change leaves the year's curriculum and evidence as they were. Saving an empty row
// for a course that had none says nothing new.
inline fn leaves_map_alone(before: State, after: State, year: Str) -> Bool {
  after.curricula.all_changes(before.curricula, (changed, _, _) => changed != year)
    and after.evidence.all_changes(before.evidence, ((changed, _), was, now) => {
      changed != year or (was else Evidence {}) == (now else Evidence {})
    })
}

pub State is saved_state.Stored {
  // A token may be revoked while a request that used it is waiting for its turn to write.
  fn check_caller(self, user: saved_state.AppUser, _now: Moment) {
    claim succeeds == (user.key_hash is none or @people.row(user.id)?.token_hash == user.key_hash)

    hash = user.key_hash else return
    if @people.get(user.id)?.token_hash != hash { fail error.new(401, code: "token_revoked") }
  }

  fn rules(before: State, after: State, edit tx: Tx) {
    // A new table won't compile until it's listed here.
    State { people, years, curricula, evidence } = after
    is_admin = tx.user_id == admin_name and tx.role == admin_role

    approved_is_fixed = years.all_changes(
      before.years,
      (year, _, _) => not before.is_approved(year),
    )
      and curricula.all_changes(before.curricula, (year, _, _) => not before.is_approved(year))
      and evidence.all_changes(before.evidence, ((year, _), _, _) => not before.is_approved(year))
    kept_approved_is_fixed = tx.keeps_rule("an approved map never changes", approved_is_fixed)
    proved require kept_approved_is_fixed

    admin_manages_people = people.all_changes(before.people, (_, _, _) => is_admin)
    kept_admin_manages_people =
      tx.keeps_rule("only the administrator manages people", admin_manages_people)
    proved require kept_admin_manages_people

    // Whoever was given a name that had been used would lead its courses.
    names_stay = people.all_changes(
      before.people,
      (name, was, person) => person is not none and (was is not none or name != admin_name),
    )
    kept_names_stay = tx.keeps_rule("a name always means the same person", names_stay)
    proved require kept_names_stay

    admin_sets_up = curricula.all_changes(before.curricula, (_, _, _) => is_admin)
      and years.all_changes(before.years, (year, _, _) => is_admin or before.curricula.has(year))
    kept_admin_sets_up = tx.keeps_rule("only the administrator sets up a year", admin_sets_up)
    proved require kept_admin_sets_up

    leads_speak = evidence.all_changes(before.evidence, ((year, course), was, now) => {
      is_admin
        or before.lead_of(year, course) == tx.user_id
        or (was else Evidence {}).differs_only_in_challenges(now else Evidence {})
    })

    kept_leads_speak = tx.keeps_rule("only a course's lead speaks for it", leads_speak)
    proved require kept_leads_speak

    members_challenge = is_admin
      or evidence.all_changes(before.evidence, ((year, course), was, now) => {
        (earlier, given) = (was else Evidence {}, now else Evidence {})
        if given.challenges == earlier.challenges { return true }
        before.is_on_committee(tx.user_id)
          and before.lead_of(year, course) != tx.user_id
          and given.challenges.all((outcome, challenge) => {
            earlier.challenges.get(outcome) == challenge or challenge.member == tx.user_id
          })
      })

    kept_members_challenge = tx.keeps_rule(
      "only a member who doesn't lead a course sets or lifts its challenges",
      members_challenge,
    )
    proved require kept_members_challenge

    challenges_stay = not is_admin
      or evidence.all_changes(before.evidence, ((year, course), was, now) => {
        earlier = was else return true
        curricula.read(year, plan => {
          not plan.courses.any(each => each.code == course)
            or earlier.challenges.all((outcome, challenge) => {
              now?.challenges.get(outcome) == challenge or not plan.has_outcome(outcome)
            })
        }) == true
      })

    kept_challenges_stay = tx.keeps_rule(
      "the administrator ends a challenge only by dropping its course or outcome",
      challenges_stay,
    )
    proved require kept_challenges_stay

    // The source is usually the latest year, so that's tried first.
    admin_adds_nothing = not is_admin
      or only_copies(before, after, none)
      or before.curricula.all().reversed().keys().any(source => only_copies(before, after, source))
    kept_admin_adds_nothing =
      tx.keeps_rule("the administrator only copies or drops evidence", admin_adds_nothing)
    proved require kept_admin_adds_nothing

    is_revised = curricula.all_changes(
      before.curricula,
      (year, _, _) => after.revision_of(year) > before.revision_of(year),
    )
      and evidence.all_changes(
        before.evidence,
        ((year, _), _, _) => after.revision_of(year) > before.revision_of(year),
      )
    kept_is_revised = tx.keeps_rule("each change to a map gives it a new revision", is_revised)
    proved require kept_is_revised

    // Otherwise a later change could reach the same revision again, with another map.
    never_goes_back = years.all_changes(before.years, (_, old_status, new_status) => {
      was = old_status else return true
      new_status is some(status) and status.revision >= was.revision
    })

    kept_never_goes_back = tx.keeps_rule("a revision is never lowered or removed", never_goes_back)
    proved require kept_never_goes_back

    committee_approves = years.all_changes(before.years, (year, _, status) => {
      approval = status?.approval else return true
      approval.member == tx.user_id
        and before.is_on_committee(tx.user_id)
        and after.revision_of(year) == before.revision_of(year)
    })

    kept_committee_approves = tx.keeps_rule(
      "only the committee approves, and only the map as it stands",
      committee_approves,
    )
    proved require kept_committee_approves

    // Otherwise a member would have to review a map again for nothing.
    needs_change = years.all_changes(before.years, (year, _, _) => {
      after.revision_of(year) == before.revision_of(year)
        or not leaves_map_alone(before, after, year)
    })

    kept_needs_change = tx.keeps_rule("a revision rises only when its map changes", needs_change)
    proved require kept_needs_change

    // These speak of every year or every route to graduation, so they're proved and never run.
    if not tx.skips_proof {
      proved require if before.is_valid() { after.is_valid() }
      proved require every year: Text { keeps_revisions(before, after, year) }
      proved require every year: Text {
        if before.is_valid() and has_same_map(before, after, year) {
          after.revision_of(year) == before.revision_of(year)
        }
      }

      proved require every year: Text {
        if after.is_approved(year) and not before.is_approved(year) { after.is_covered(year) }
      }

      proved require every key: (Text, Text), outcome: Code {
        if before.is_valid() { is_leads_word(before, after, tx.user_id, key, outcome) }
      }

      proved require every key: (Text, Text), outcome: Code {
        if before.is_valid() { stays_confirmed(before, after, key, outcome) }
      }

      proved require every year: Text {
        if before.is_valid() { dates_curriculum(before, after, year) }
      }

      // With no route at all, any map would count as covered.
      proved require every year: Text {
        if curricula.row(year) is some(curriculum) and before.curricula.row(year) != curriculum {
          graduation.has_route(curriculum)
        }
      }
    }
  }
}
