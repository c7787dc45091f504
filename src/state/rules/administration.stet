// The rules on managing people and setting up years.
part of state

inline fn admin_manages_people(before: State, after: State, is_admin: Bool) -> Bool {
  after.people.all_changes(before.people, (_, _, _) => is_admin)
}

// Nobody is removed, or added under the administrator's name. Whoever was given a name that had
// been used would lead its courses.
inline fn names_stay(before: State, after: State) -> Bool {
  after.people.all_changes(
    before.people,
    (name, was, person) => person is not none and (was is not none or name != admin_name),
  )
}

// Nobody else changes a curriculum, or gives a status to a year that has no curriculum.
inline fn admin_sets_up(before: State, after: State, is_admin: Bool) -> Bool {
  after.curricula.all_changes(before.curricula, (_, _, _) => is_admin)
    and after.years.all_changes(
      before.years,
      (year, _, _) => is_admin or before.curricula.has(year),
    )
}
