// Why groups that have more places than usable courses can't all be filled. This is the easy half
// of Hall's marriage theorem.
part of graduation

// The places in the marked groups among the first `count`.
spec fn marked_places(groups: [ElectiveGroup], is_marked: [Bool], count: Int) -> Int {
  if count <= 0 or count > groups.size or count > is_marked.size { return 0 }
  marked_places(groups, is_marked, count - 1)
    + if is_marked[count - 1] { groups[count - 1].pick } else { 0 }
}

// Whether `pool` has each usable course of the marked groups among the first `count`.
spec fn is_pool(
  pool: Set<Code>,
  groups: [ElectiveGroup],
  is_marked: [Bool],
  unusable: Set<Code>,
  count: Int,
) -> Bool {
  count <= groups.size and count <= is_marked.size and every at in 0..count {
    if is_marked[at] {
      every code in groups[at].courses { unusable.has(code) or pool.has(code) }
    }
  }
}

// The courses that were picked from the pool are all different, so there are no more than it has.
proof fn places_fit_pool(
  groups: [ElectiveGroup],
  is_marked: [Bool],
  unusable: Set<Code>,
  pool: Set<Code>,
  choices: [Choice],
) {
  require is_pool(pool, groups, is_marked, unusable, groups.size)
  require is_filling(groups, choices, unusable)
  claim marked_places(groups, is_marked, groups.size) <= pool.size

  places_come_from_pool(groups, is_marked, unusable, pool, choices, groups.size)
  pooled = courses_in(choices).filter(code => pool.has(code))
  pigeonhole(pooled, code => code, pool.keys())
}

// Each place in a marked group is filled from the pool.
proof fn places_come_from_pool(
  groups: [ElectiveGroup],
  is_marked: [Bool],
  unusable: Set<Code>,
  pool: Set<Code>,
  choices: [Choice],
  count: Int,
) {
  require is_pool(pool, groups, is_marked, unusable, groups.size)
  require is_filling(groups, choices, unusable), 0 <= count <= groups.size
  claim marked_places(groups, is_marked, count)
    <= courses_in(choices[..count]).count(code => pool.has(code))

  if count > 0 {
    places_come_from_pool(groups, is_marked, unusable, pool, choices, count - 1)
    last = choices[count - 1]
    prove if is_marked[count - 1] {
      last.courses.count(code => pool.has(code)) == groups[count - 1].pick
    }
  }
}
