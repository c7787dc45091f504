// Fills elective groups with courses, using no course twice.
//
// Trying each combination would take forever when electives are plentiful. This is bipartite
// matching by augmenting paths, which reads the groups' lists at most once for each place that it
// fills.
import ./curriculum { ElectiveGroup }
import ./names { Code }

// Each case has an item for each group. `filled` has the group's courses. `short` marks some groups
// that have more places between them than usable courses, which is why they can't all be filled.
pub type Attempt = filled(List<List<Code>>) | short(List<Bool>)

pub fn fill_groups(groups: [ElectiveGroup], unusable: Set<Code>) -> Attempt {
  var matching = Matching.new(groups, unusable)
  for at, group in groups {
    for _ in 0..group.pick {
      if matching.fill_place(at) is some(searched) { return :short(searched) }
    }
  }

  var picks = List.filled(groups.size, List<Code>())
  for code, course in matching.numbers {
    if matching.holders[course] is some(group) { picks[group].push(code) }
  }

  :filled(picks)
}

// Groups are known by their positions here, and courses by `numbers`.
type Matching {
  numbers: Map<Code, Size>,
  options: List<List<Size>>,  // each group's usable courses
  holders: List<Size?>,       // the group in which each course fills a place
}

fn Matching.new(groups: [ElectiveGroup], unusable: Set<Code>) -> Matching {
  var numbers = Map<Code, Size>(), options = List<List<Size>>()
  for group in groups {
    var usable = List<Size>()
    for code in group.courses {
      if unusable.has(code) { continue }
      next = numbers.size
      usable.push(numbers.get_or_insert(code, next))
    }

    options.push(usable)
  }

  holders = List.filled<Size?>(numbers.size, none)
  Matching { numbers, options, holders }
}

// A group would give `course` to the group `to`, if it could get another in its place.
data Transfer { course: Size, to: Size }

// Gives the group `needy` one more course, and returns none. If all of its courses are taken, it
// asks their holders to find replacements, and so on. If none of them can, it returns the groups
// that it searched.
fn Matching.fill_place(edit self, needy: Size) -> List<Bool>? {
  var is_searched = List.filled(@options.size, false)
  var transfers = List.filled<Transfer?>(@options.size, none)
  var queue = Deque<Size>()
  is_searched[needy] = true
  queue.push_back(needy)
  while queue.pop_front() is some(group) {
    if @options[group].first_where(course => @holders[course] is none) is some(free) {
      var next: Transfer? = Transfer { course: free, to: group }
      while next is some(transfer) {
        @holders[transfer.course] = transfer.to
        next = transfers[transfer.to]
      }

      return none
    }

    for course in @options[group] {
      if @holders[course] is some(holder) and not is_searched[holder] {
        is_searched[holder] = true
        transfers[holder] = Transfer { course, to: group }
        queue.push_back(holder)
      }
    }
  }

  is_searched
}
