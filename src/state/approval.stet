// Approving a year's map.
part of state

pub type Decision = approved(Status) | refused(List<Gap>)

// Locks the map that the member reviewed, unless some route falls short.
pub fn State.approve(edit self, tx: Tx, year: Str, reviewed_revision: Int) -> Decision {
  claim succeeds == (old self).awaits_decision(tx.user_id, year, reviewed_revision)
  claim if succeeds { (result is :approved(_)) == (old self).is_covered(year) }
  claim if succeeds and result is :approved(status) {
    @years.row(year) == status
      and status.revision == reviewed_revision
      and status.approval == Approval { member: tx.user_id, time: tx.now }
      and @years.differs_only_at(old @years, year)
      and identical(self, State { ..old self, years: @years })
  } else {
    identical(self, old self)
  }

  claim if succeeds and result is :refused(gaps) {
    not gaps.is_empty()
      and any map: YearMap { @has_map(year, map) and coverage.are_gaps_of(map, gaps) }
  }

  if not @is_on_committee(tx.user_id) {
    fail error.forbidden("only the committee can approve a map", code: "not_on_committee")
  }

  var status = error.found(@years.get(year))
  if status.approval is not none { fail already_approved() }
  if status.revision != reviewed_revision { fail map_changed(status.revision) }

  map = @map_of(year) else panic("a year is created with its curriculum")
  gaps = coverage.find_gaps(map)
  if not gaps.is_empty() { return :refused(gaps) }

  status.approval = Approval { member: tx.user_id, time: tx.now }
  @years.put(year, status)
  :approved(status)
}

// ## Terms for the claims

// The member is on the committee, and names the current revision of a draft.
spec fn State.awaits_decision(self, member: Str, year: Str, revision: Int) -> Bool {
  @people.row(member) is some(person)
    and person.is_on_committee
    and @years.row(year) is some(status)
    and status.approval is none
    and status.revision == revision
}

spec fn State.is_covered(self, year: Str) -> Bool {
  any map: YearMap { @has_map(year, map) and coverage.is_covered(map) }
}
