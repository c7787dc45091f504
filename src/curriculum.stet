// What the administrator sets up for a year: the outcomes, the courses, and how students choose.
import json { Json }
import ./fields { bad_field, check_distinct }
import ./names { Code, Title }

pub table Level | rank: Int {
  introduced    | 1
  practiced     | 2
  mastered      | 3
}

pub data Outcome { code: Code, title: Title, required_level: Level }
pub data Course { code: Code, title: Title, lead: Code }

pub const max_courses = 500

pub type Codes = List<Code> where it.size <= max_courses
pub type PickCount = Int where 1 <= it <= max_courses

// A student takes exactly `pick` of these courses.
pub data ElectiveGroup { code: Code, pick: PickCount, courses: Codes }

// With no outcomes, a map would be approved without promising anything.
pub type Outcomes = List<Outcome> where 1 <= it.size <= 100
pub type Courses = List<Course> where it.size <= max_courses
pub type ElectiveGroups = List<ElectiveGroup> where it.size <= 50

pub data Curriculum is Json {
  outcomes: Outcomes,
  courses: Courses,
  required: Codes,
  electives: ElectiveGroups,
}

// The courses and outcomes whose evidence a new curriculum would delete, or is allowed to.
pub data Drop is Json { courses: List<Code>, outcomes: List<Code> }

pub fn Drop.nothing() -> Drop { Drop { courses: [], outcomes: [] } }

pub fn Drop.names_all_of(self, other: Drop) -> Bool {
  (courses, outcomes) = (Set.of(@courses), Set.of(@outcomes))
  other.courses.all(code => courses.has(code)) and other.outcomes.all(code => outcomes.has(code))
}

pub fn Curriculum.has_course(self, code: Code) -> Bool { @courses.any(each => each.code == code) }
pub fn Curriculum.has_outcome(self, code: Code) -> Bool { @outcomes.any(each => each.code == code) }

pub fn Curriculum.outcome_codes(self) -> List<Code> { @outcomes.map(outcome => outcome.code) }

// Returns none if there's no such course.
pub fn Curriculum.lead_of(self, course: Str) -> Code? {
  claim if result is some(lead) {
    any each in @courses { each.code == course and each.lead == lead }
  } else {
    every each in @courses { each.code != course }
  }

  @courses.first_where(each => each.code == course)?.lead
}

// Gives `to` each course that `from` leads, and returns their codes.
pub fn Curriculum.hand_over(edit self, from: Code, to: Code) -> List<Code> {
  claim result == (old self).courses_led_by(from) and @is_handover_of(old self, from, to)

  moved = @courses.filter(course => course.lead == from).map(course => course.code)
  for edit course in @courses {
    if course.lead == from { course.lead = to }
  }

  moved
}

pub spec fn Curriculum.courses_led_by(self, lead: Code) -> [Code] {
  @courses.filter(course => course.lead == lead).map(course => course.code)
}

// This differs from `earlier` just in that `to` leads what `from` did.
pub spec fn Curriculum.is_handover_of(self, earlier: Curriculum, from: Code, to: Code) -> Bool {
  @outcomes == earlier.outcomes
    and @required == earlier.required
    and @electives == earlier.electives
    and @courses.size == earlier.courses.size
    and every at, was in earlier.courses {
      @courses[at] == if was.lead == from { Course { ..was, lead: to } } else { was }
    }
}

// Returns none if there's no such outcome.
pub fn Curriculum.wording_of(self, outcome: Code) -> Title? {
  claim if result is some(title) {
    any each in @outcomes { each.code == outcome and each.title == title }
  } else {
    every each in @outcomes { each.code != outcome }
  }

  @outcomes.first_where(each => each.code == outcome)?.title
}

// Fails with a 400 that names the field, if a code is repeated or refers to no course.
pub fn Curriculum.check_codes(self) {
  check_distinct("outcomes", @outcomes.map(outcome => outcome.code))
  check_distinct("electives", @electives.map(group => group.code))
  courses = @courses.map(course => course.code)
  check_distinct("courses", courses)

  known = Set.of(courses)
  check_course_list("required", @required, known)
  for at, group in @electives {
    check_course_list("electives[{at}].courses", group.courses, known)
  }
}

fn check_course_list(field: Str, codes: [Code], known: Set<Code>) {
  check_distinct(field, codes)
  if codes.find_where(code => not known.has(code)) is some(at) {
    fail bad_field("{field}[{at}]", "isn't one of this year's courses")
  }
}
