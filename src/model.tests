// A plain model of a department's maps, written from SPEC.md and NOTES.md. It calls none of the
// server's code, and lists each curriculum's routes by hand. scenes/against_model.tests
// compares the two.
import ./curriculum { Curriculum, ElectiveGroup, Level }
import ./samples { biology }

pub type Caller = admin | ann | bo | cy
pub type Year = this_year | next_year
pub type Course = intro | lab | field | essay
pub type Outcome = design | write

pub fn Year.code(self) -> Str {
  if self is :this_year { "2027" } else { "2028" }
}

const committee: List<Caller> = [:bo, :cy]

// `full` is biology. `reduced` leaves out "field" and "write", and hands "lab" to Bo.
// `reworded` is biology with "write" put first and reworded, and with another title for "lab".
pub type Plan = full | reduced | reworded

pub fn Plan.curriculum(self) -> Curriculum {
  var curriculum = biology()
  if self is :reduced {
    curriculum.outcomes.retain(outcome => outcome.code != "write")
    curriculum.courses.retain(course => course.code != "field")
    curriculum.courses[1].lead = "bo"
    curriculum.electives = [ElectiveGroup { code: "options", pick: 1, courses: ["lab", "essay"] }]
  }

  if self is :reworded {
    curriculum.outcomes.reverse()
    curriculum.outcomes[0].title = "Write a paper"
    curriculum.courses[1].title = "Bench work"
  }

  curriculum
}

table lead_of(plan: Plan, course: Course) -> Caller? {
  _        | :essay => :bo
  :reduced | :lab   => :bo
  :reduced | :field => none
  _        | _      => :ann
}

fn Plan.leads(self) -> Map<Course, Caller> {
  Map.of_pairs(Course.all.filter_map(course => (course, try lead_of(self, course))))
}

pub fn Plan.outcomes(self) -> List<Outcome> {
  match self {
    :full => [:design, :write]
    :reduced => [:design]
    :reworded => [:write, :design]
  }
}

fn Plan.routes(self) -> List<List<Course>> {
  match self {
    :full | :reworded => [[:intro, :lab, :field], [:intro, :lab, :essay], [:intro, :field, :essay]]
    :reduced => [[:intro, :lab], [:intro, :essay]]
  }
}

// A course has at most one assessment here, its exam.
pub data Claim { level: Level, cites_exam: Bool }

pub type Edit =
  | add_exam
  | remove_exam
  | make_claim(Outcome, Claim)
  | withdraw(Outcome)
  | confirm(Int)

pub data Challenge { member: Caller, reason: Text }

pub data YearMap {
  plan: Plan,
  leads: Map<Course, Caller>,  // the plan's, until there's a handover
  revision: Int = 0,
  replanned_at: List<Int> = [],  // each revision that a curriculum or a handover made
  is_approved: Bool = false,
  exams: Set<Course> = Set(),
  claims: Map<(Course, Outcome), Claim> = Map(),
  confirmed: Set<(Course, Outcome)> = Set(),
  challenges: Map<(Course, Outcome), Challenge> = Map(),
}

pub fn YearMap.curriculum(self) -> Curriculum {
  var curriculum = @plan.curriculum()
  for course, lead in @leads {
    for edit listed in curriculum.courses {
      if listed.code == course.name { listed.lead = lead.name }
    }
  }

  curriculum
}

pub fn YearMap.covers(self, outcome: Outcome) -> Bool {
  @plan.routes().all(route => route.any(course => {
    made = @claims.get((course, outcome)) else return false
    made.cites_exam
      and @confirmed.has((course, outcome))
      and not @challenges.has((course, outcome))
      and (made.level is :mastered or (outcome is :write and made.level is :practiced))
  }))
}

pub fn YearMap.is_unconfirmed(self, course: Course, outcome: Outcome) -> Bool {
  @claims.has((course, outcome)) and not @confirmed.has((course, outcome))
}

// Each line is "COURSE LEAD OUTCOME: REASONS".
pub fn YearMap.todo(self, only: Caller?) -> List<Text> {
  var lines = List<Text>()
  for course in Course.all {
    lead = @leads.get(course) else continue
    if only is not none and only != lead { continue }
    for outcome in @plan.outcomes() {
      made = @claims.get((course, outcome)) else continue
      var reasons = ""
      if not made.cites_exam { reasons += " no_assessment" }
      if not @confirmed.has((course, outcome)) { reasons += " unconfirmed" }
      if @challenges.has((course, outcome)) { reasons += " challenged" }
      if reasons != "" {
        lines.push("{course.name} {lead.name} {outcome.name}:{reasons}")
      }
    }
  }

  lines
}

pub data Drop { courses: List<Course> = [], outcomes: List<Outcome> = [] }

pub fn YearMap.at_stake(self, plan: Plan) -> Drop {
  claimed = @claims.keys() + @challenges.keys()
  Drop {
    courses: Course.all.filter(course => {
      lead_of(plan, course) is none and (@exams.has(course) or claimed.any(key => key.0 == course))
    }),
    outcomes: Outcome.all.filter(outcome => {
      not plan.outcomes().has(outcome) and claimed.any(key => key.1 == outcome)
    }),
  }
}

pub fn YearMap.is_out_of_date(self, seen: Int) -> Bool {
  seen > @revision or @replanned_at.any(at => at > seen)
}

// Call this with a copy that has just been made.
pub fn YearMap.leads_without_token(self, revoked: [Caller]) -> List<Text> {
  var names = List<Text>()
  for course in Course.all {
    if @leads.get(course) is some(lead) and revoked.has(lead) { names.push_unique(lead.name) }
  }

  names
}

// Each of its methods that returns an Int gives the status that the server should reply with.
pub data Department { years: Map<Year, YearMap> = Map() }

pub fn Department.set_up(
  edit self,
  year: Year,
  plan: Plan,
  drop: Drop = Drop {},
  seen: Int? = none,
) -> Int {
  is_new = not @years.has(year)
  edit map = @years.get_or_insert(year, YearMap { plan, leads: plan.leads() })
  if map.is_approved { return 409 }
  if not is_new and map.plan == plan and map.leads == plan.leads() { return 200 }
  if not is_new and seen is some(revision) and map.is_out_of_date(revision) { return 409 }

  at_stake = map.at_stake(plan)
  if at_stake.courses.any(course => not drop.courses.has(course)) { return 409 }
  if at_stake.outcomes.any(outcome => not drop.outcomes.has(outcome)) { return 409 }

  (had_leads, keeps_wording) = (map.leads, map.plan == plan)
  map.confirmed.retain(((course, outcome)) => {
    // No two plans word "write" alike.
    lead_of(plan, course) == had_leads.get(course) and (outcome is :design or keeps_wording)
  })

  map.plan = plan
  map.leads = plan.leads()
  map.exams.retain(course => lead_of(plan, course) is not none)
  map.claims.retain(
    ((course, outcome), _) => lead_of(plan, course) is not none and plan.outcomes().has(outcome)
  )
  map.challenges.retain(
    ((course, outcome), _) => lead_of(plan, course) is not none and plan.outcomes().has(outcome)
  )
  map.revision += 1
  map.replanned_at.push(map.revision)
  200
}

pub fn Department.copy_forward(edit self) -> Int {
  if @years.has(:next_year) { return 409 }
  source = @years.get(:this_year) else return 400
  @years[:next_year] = YearMap {
    ..source,
    revision: 1,
    replanned_at: [1],
    is_approved: false,
    confirmed: Set(),
  }

  201
}

pub fn handover_status(caller: Caller, from: Caller, to: Caller) -> Int {
  if caller is not :admin {
    403
  } else if from is :admin {
    404
  } else if to is :admin {
    400
  } else {
    200
  }
}

// Call this if the status is 200. Each line is "YEAR at REVISION: COURSES".
pub fn Department.hand_over(edit self, from: Caller, to: Caller) -> List<Text> {
  var lines = List<Text>()
  for year in Year.all {
    edit map = @years.get(year) else continue
    moved = Course.all.filter(course => map.leads.get(course) == from)
    if map.is_approved or moved.is_empty() or from == to { continue }

    for course in moved { map.leads[course] = to }
    map.confirmed.retain(((course, _)) => not moved.has(course))
    map.revision += 1
    map.replanned_at.push(map.revision)
    lines.push("{year.code()} at {map.revision}: {moved.map(course => course.name).join(" ")}")
  }

  lines
}

pub fn Department.approved_years(self, lead: Caller) -> List<Text> {
  var codes = List<Text>()
  for year in Year.all {
    map = @years.get(year) else continue
    if map.is_approved and map.leads.values().has(lead) { codes.push(year.code()) }
  }

  codes
}

pub fn Department.change(
  edit self,
  caller: Caller,
  year: Year,
  course: Course,
  change: Edit,
) -> Int {
  edit map = @years.get(year) else return 404
  lead = map.leads.get(course) else return 404
  if caller != lead { return 403 }
  if map.is_approved { return 409 }

  match change {
    :add_exam => {
      if map.exams.has(course) { return 200 }
      map.exams.add(course)
    }
    :remove_exam => {
      if not map.exams.has(course) { return 404 }
      if map.claims.any(((other, _), made) => other == course and made.cites_exam) { return 409 }
      map.exams.retain(other => other != course)
    }
    :make_claim(outcome, made) => {
      if not map.plan.outcomes().has(outcome) { return 404 }
      if made.cites_exam and not map.exams.has(course) { return 400 }
      if map.claims.get((course, outcome)) == made and map.confirmed.has((course, outcome)) {
        return 200
      }

      map.claims[(course, outcome)] = made
      map.confirmed.add((course, outcome))
    }
    :withdraw(outcome) => if map.claims.swap_remove((course, outcome)) is none { return 404 }
    :confirm(seen) => {
      if map.is_out_of_date(seen) { return 409 }
      waiting = Outcome.all.filter(outcome => map.is_unconfirmed(course, outcome))
      if waiting.is_empty() { return 200 }
      for outcome in waiting { map.confirmed.add((course, outcome)) }
    }
  }

  map.revision += 1
  200
}

// With no reason, this lifts the challenge.
pub fn Department.challenge(
  edit self,
  caller: Caller,
  year: Year,
  course: Course,
  outcome: Outcome,
  reason: Text?,
) -> Int {
  if not committee.has(caller) { return 403 }
  edit map = @years.get(year) else return 404
  lead = map.leads.get(course) else return 404
  if caller == lead { return 403 }
  if map.is_approved { return 409 }

  if reason is some(given) {
    if not map.claims.has((course, outcome)) { return 404 }
    made = Challenge { member: caller, reason: given }
    if map.challenges.get((course, outcome)) == made { return 200 }
    map.challenges[(course, outcome)] = made
  } else if map.challenges.swap_remove((course, outcome)) is none {
    return 404
  }

  map.revision += 1
  200
}

pub fn Department.approve(edit self, caller: Caller, year: Year, revision: Int) -> Int {
  if not committee.has(caller) { return 403 }
  edit map = @years.get(year) else return 404
  if map.is_approved or revision != map.revision { return 409 }
  if not map.plan.outcomes().all(outcome => map.covers(outcome)) { return 409 }

  map.is_approved = true
  200
}
