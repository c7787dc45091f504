import ./curriculum { PickCount }

fn group(pick: PickCount, courses: [Code]) -> ElectiveGroup {
  ElectiveGroup { code: "group", pick, courses: copy courses }
}

test "a group passes over the courses that can't be used" {
  groups = [group(2, ["a", "b", "c"])]
  expect fill_groups(groups, Set.of<Code>(["a"])) == :filled([["b", "c"]])
  expect fill_groups(groups, Set.of<Code>(["a", "c"])) == :short([true])
}

test "earlier groups give up courses that a later one needs" {
  groups = [group(1, ["a", "b"]), group(1, ["b", "c"]), group(1, ["a"])]
  expect fill_groups(groups, Set()) == :filled([["b"], ["c"], ["a"]])
}

test "only the groups that compete for too few courses are marked" {
  groups = [group(1, ["a", "b"]), group(1, ["a", "c"]), group(2, ["a", "b"])]
  expect fill_groups(groups, Set()) == :short([true, false, true])
}
