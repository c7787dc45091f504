// The rules on a year's revision, and the lemmas that carry them from one change to a run of them.
part of state

inline fn changes_are_revised(before: State, after: State) -> Bool {
  after.curricula.all_changes(
    before.curricula,
    (year, _, _) => after.revision_of(year) > before.revision_of(year),
  )
    and after.evidence.all_changes(
      before.evidence,
      ((year, _), _, _) => after.revision_of(year) > before.revision_of(year),
    )
}

// Otherwise a later change could reach the same revision again, with another map.
inline fn never_goes_back(before: State, after: State) -> Bool {
  after.years.all_changes(before.years, (_, old_status, new_status) => {
    was = old_status else return true
    new_status is some(status) and status.revision >= was.revision
  })
}

// Otherwise a member would have to review a map again for nothing.
inline fn revision_needs_change(before: State, after: State) -> Bool {
  after.years.all_changes(before.years, (year, _, _) => {
    after.revision_of(year) == before.revision_of(year) or not leaves_map_alone(before, after, year)
  })
}

// Whether the change leaves the year's curriculum and evidence as they were. Saving an empty row
// for a course that had none says nothing new.
inline fn leaves_map_alone(before: State, after: State, year: Str) -> Bool {
  after.curricula.all_changes(before.curricula, (changed, _, _) => changed != year)
    and after.evidence.all_changes(before.evidence, ((changed, _), was, now) => {
      changed != year or (was else Evidence {}) == (now else Evidence {})
    })
}

fn State.revision_of(self, year: Str) -> Int {
  claim if @years.row(year) is some(status) { result == status.revision } else { result == 0 }

  @years.get(year)?.revision else 0
}

spec fn each_revision_names_one_map(before: State, after: State) -> Bool {
  every year: Text { keeps_revisions(before, after, year) }
}

// Between the two states, the year has either moved to a higher revision or kept its map.
spec fn keeps_revisions(before: State, after: State, year: Str) -> Bool {
  was = before.years.row(year) else return true
  now = after.years.row(year) else return false
  now.revision > was.revision
    or (now.revision == was.revision and has_same_map(before, after, year))
}

spec fn same_map_keeps_its_revision(before: State, after: State) -> Bool {
  every year: Text {
    if before.is_valid() and has_same_map(before, after, year) {
      after.revision_of(year) == before.revision_of(year)
    }
  }
}

spec fn has_same_map(before: State, after: State, year: Str) -> Bool {
  identical(after.curricula.row(year), before.curricula.row(year)) and every course: Text {
    identical(after.evidence.row((year, course)), before.evidence.row((year, course)))
  }
}

spec fn curriculum_changes_are_dated(before: State, after: State) -> Bool {
  every year: Text {
    if before.is_valid() { dates_curriculum(before, after, year) }
  }
}

// The status names this revision if the curriculum has changed, and otherwise the one that it did.
spec fn dates_curriculum(before: State, after: State, year: Str) -> Bool {
  status = after.years.row(year) else return true
  if after.curricula.row(year) != before.curricula.row(year) {
    status.curriculum_revision == status.revision
  } else {
    status.curriculum_revision == before.years.row(year)?.curriculum_revision
  }
}

// ## Any run of changes

// Each change keeps revisions, and by this so does any run of changes. So however long a member
// takes over a review, the revision that they saw never comes to name another map.
pub proof fn revisions_are_kept_over_time(first: State, second: State, third: State, year: Str) {
  require keeps_revisions(first, second, year), keeps_revisions(second, third, year)
  claim keeps_revisions(first, third, year)
}

// Either the year has the curriculum that it had `earlier`, or its status says that it has changed
// since. That's so of a state and itself.
spec fn remembers_changes(earlier: State, later: State, year: Str) -> Bool {
  was = earlier.years.row(year) else return true
  now = later.years.row(year) else return false
  now.revision >= was.revision
    and (now.curriculum_revision > was.revision
      or (later.curricula.row(year) == earlier.curricula.row(year)
        and now.curriculum_revision == was.curriculum_revision))
}

// By this it stays so through any run of changes, on whichever routes, since the rules hold of
// each.
pub proof fn changes_are_remembered(first: State, second: State, third: State, year: Str) {
  require remembers_changes(first, second, year)
  require keeps_revisions(second, third, year), dates_curriculum(second, third, year)
  claim remembers_changes(first, first, year) and remembers_changes(first, third, year)
}
