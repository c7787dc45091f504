// The rules on approving a year.
part of state

inline fn approved_is_fixed(before: State, after: State) -> Bool {
  after.years.all_changes(before.years, (year, _, _) => not before.is_approved(year))
    and after.curricula.all_changes(before.curricula, (year, _, _) => not before.is_approved(year))
    and after.evidence.all_changes(
      before.evidence,
      ((year, _), _, _) => not before.is_approved(year),
    )
}

inline fn committee_approves(before: State, after: State, user: Str) -> Bool {
  after.years.all_changes(before.years, (year, _, status) => {
    approval = status?.approval else return true
    approval.member == user
      and before.is_on_committee(user)
      and after.revision_of(year) == before.revision_of(year)
  })
}

spec fn approves_only_covered_maps(before: State, after: State) -> Bool {
  every year: Text {
    if after.is_approved(year) and not before.is_approved(year) { after.is_covered(year) }
  }
}

// With no route at all, any map would count as covered.
spec fn new_curricula_have_routes(before: State, after: State) -> Bool {
  every year: Text {
    if after.curricula.row(year) is some(curriculum) and before.curricula.row(year) != curriculum {
      graduation.has_route(curriculum)
    }
  }
}
