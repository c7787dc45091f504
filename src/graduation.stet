// Routes to graduation. The matching proposes each answer, and the checks here decide, so the
// proofs don't depend on how it searches.
part proofs/graduation

import ./curriculum { Curriculum, ElectiveGroup }
import ./matching
import ./names { Code }

// The courses that a student picked from one elective group.
pub data Choice { group: Code, courses: List<Code> }

pub data Route { required: List<Code>, electives: List<Choice> }

pub fn Route.courses(self) -> List<Code> {
  claim result == courses_of(self)

  @required + @electives.flat_map(choice => choice.courses)
}

pub spec fn courses_of(route: Route) -> [Code] { route.required + courses_in(route.electives) }
pub spec fn courses_in(choices: [Choice]) -> [Code] { choices.flat_map(choice => choice.courses) }

// A student takes every required course, and the set number from each group's list. No elective
// counts twice, and no required course counts as one.
pub spec fn is_route(curriculum: Curriculum, route: Route) -> Bool {
  route.required == curriculum.required
    and route.electives.size == curriculum.electives.size
    and every at, choice in route.electives { is_choice(curriculum.electives[at], choice) }
    and courses_in(route.electives).all_distinct(code => code)
    and every code in courses_in(route.electives) { not curriculum.required.has(code) }
}

pub spec fn is_choice(group: ElectiveGroup, choice: Choice) -> Bool {
  choice.group == group.code
    and choice.courses.size == group.pick
    and every code in choice.courses { group.courses.has(code) }
}

pub spec fn has_route(curriculum: Curriculum) -> Bool {
  any route: Route { is_route(curriculum, route) }
}

pub spec fn takes_any(route: Route, courses: Set<Code>) -> Bool {
  any code in courses_of(route) { courses.has(code) }
}

// Returns a route that takes none of the `avoided` courses, or none if there's no such route.
pub fn route_avoiding(curriculum: Curriculum, avoided: Set<Code>) -> Route? {
  claim if result is some(route) {
    is_route(curriculum, route) and not takes_any(route, avoided)
  }

  claim if result is none {
    every route: Route {
      if is_route(curriculum, route) { takes_any(route, avoided) }
    }
  }

  if curriculum.required.any(code => avoided.has(code)) { return none }

  groups = curriculum.electives
  unusable = avoided.union(Set.of(curriculum.required))
  match matching.fill_groups(groups, unusable) {
    :filled(picks) => {
      electives =
        List.filled_by(groups.size, at => Choice { group: groups[at].code, courses: picks[at] })
      if not fills(groups, electives, unusable) { panic("the matching made a wrong choice") }
      Route { required: curriculum.required, electives }
    }
    :short(is_marked) => {
      if not is_short(groups, is_marked, unusable) { panic("the matching gave up too soon") }
      none
    }
  }
}

spec fn is_filling(groups: [ElectiveGroup], choices: [Choice], unusable: Set<Code>) -> Bool {
  choices.size == groups.size
    and every at, choice in choices { is_choice(groups[at], choice) }
    and courses_in(choices).all_distinct(code => code)
    and every code in courses_in(choices) { not unusable.has(code) }
}

// Whether the choices fill every group, with different courses that are all usable.
fn fills(groups: [ElectiveGroup], choices: [Choice], unusable: Set<Code>) -> Bool {
  claim if result { is_filling(groups, choices, unusable) }

  if choices.size != groups.size { return false }
  for at, choice in choices {
    group = groups[at]
    if choice.group != group.code or choice.courses.size != group.pick { return false }
    if not choice.courses.all(code => group.courses.has(code)) { return false }
  }

  var seen = Set<Code>()
  picked = choices.flat_map(choice => choice.courses)
  for code in picked {
    if seen.has(code) or unusable.has(code) { return false }
    seen.add(code)
  }

  true
}

// Whether the marked groups have more places between them than usable courses.
fn is_short(groups: [ElectiveGroup], is_marked: [Bool], unusable: Set<Code>) -> Bool {
  claim if result {
    every choices: List<Choice> { not is_filling(groups, choices, unusable) }
  }

  if is_marked.size != groups.size { return false }
  var places = 0, pool = Set<Code>()
  for at, group in groups {
    // This ties the count to the lemma below.
    invariant places == marked_places(groups, is_marked, at)

    // And this ties the pool to it.
    invariant is_pool(pool, groups, is_marked, unusable, at)

    if not is_marked[at] { continue }
    places += group.pick
    pool.extend(group.courses.filter(code => not unusable.has(code)))
  }

  prove every choices: List<Choice> {
    if is_filling(groups, choices, unusable) { places <= pool.size }
  } by {
    places_fit_pool(groups, is_marked, unusable, pool, choices)
  }

  places > pool.size
}
