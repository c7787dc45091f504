import ./samples { biology }

fn codes(names: [Code]) -> Set<Code> { Set.of(names) }

test "a route can avoid an elective, but not a required course or too many electives" {
  expect route_avoiding(biology(), codes(["lab"]))?.courses() == some(["intro", "field", "essay"])
  expect route_avoiding(biology(), codes(["intro"])) is none
  expect route_avoiding(biology(), codes(["lab", "field"])) is none
}

test "a required course doesn't fill an elective place" {
  curriculum = Curriculum { ..biology(), required: ["lab"] }
  expect route_avoiding(curriculum, codes([]))?.courses() == some(["lab", "field", "essay"])
  expect route_avoiding(curriculum, codes(["essay"])) is none
}

test "a course that's on two lists fills only one place" {
  var curriculum = biology()
  curriculum.electives.push(ElectiveGroup { code: "practical", pick: 1, courses: ["lab", "field"] })
  expect route_avoiding(curriculum, codes([])) is not none
  expect route_avoiding(curriculum, codes(["essay"])) is none
}

test "the checks refuse a wrong answer from the matching" {
  groups = biology().electives
  expect fills(groups, [Choice { group: "options", courses: ["lab", "field"] }], codes(["essay"]))
  wrong: List<List<Code>> = [["lab"], ["lab", "lab"], ["lab", "intro"], ["lab", "essay"]]
  for courses in wrong {
    expect not fills(groups, [Choice { group: "options", courses }], codes(["essay"]))
  }

  expect is_short(groups, [true], codes(["lab", "field"]))
  expect not is_short(groups, [true], codes(["lab"]))
  expect not is_short(groups, [false], codes(["lab", "field"]))
}
