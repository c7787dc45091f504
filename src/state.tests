// These break each rule in `State.rules` on purpose. The routes never do, so nothing else would
// notice if a rule were weakened or removed.
import ./evidence { Challenge }
import ./samples { biology, examining }

// Returns the name of the rule that stops `user` from making this edit, if one does.
fn broken_rule(before: State, user: Str, make_edit: fn(edit State)) -> Text? {
  role = if user == admin_name { admin_role } else { 0 }
  var after = copy before, tx = saved_state.fake_tx(user, Moment.epoch(), role)
  make_edit(edit after)
  saved_state.run_rules(before, after, edit tx)
  tx.broken_rule.map(rule => "{rule.text()}")
}

fn join_committee(edit state: State, name: Str) {
  state.people.put(name, Person { is_on_committee: true, token_hash: none })
}

test "only the administrator manages people" {
  expect broken_rule(State {}, "admin", state => join_committee(edit state, "cy")) is none
  expect broken_rule(State {}, "cy", state => join_committee(edit state, "cy"))
    == "only the administrator manages people"
}

test "it takes both the administrator's name and their role" {
  (name, role) = each(("admin", 0), ("cy", admin_role))
  var after = State {}, tx = saved_state.fake_tx(name, Moment.epoch(), role)
  expect check_admin(tx) fails error.Error { status: 403, .. }

  join_committee(edit after, "cy")
  saved_state.run_rules(State {}, after, edit tx)
  expect tx.broken_rule?.text() == "only the administrator manages people"
}

test "a name always means the same person" {
  rule = "a name always means the same person"
  var before = State {}
  join_committee(edit before, "cy")
  expect broken_rule(before, "admin", state => state.people.remove("cy")) == rule
  expect broken_rule(before, "admin", state => join_committee(edit state, "admin")) == rule
}

fn set_up(edit state: State, year: Str) {
  _ = state.set_curriculum(year, biology(), Drop.nothing())
}

fn give_evidence(edit state: State, course: Str, evidence: Evidence) {
  _ = state.revise("2027", :evidence)
  state.evidence.put(("2027", course), evidence)
}

// In this draft of 2027, "intro" has mastered "design".
fn draft() -> State {
  var state = State {}
  set_up(edit state, "2027")
  give_evidence(edit state, "intro", examining(["design"], :mastered))
  state
}

test "only the administrator sets up a year" {
  expect broken_rule(State {}, "admin", state => set_up(edit state, "2027")) is none
  expect broken_rule(State {}, "ann", state => set_up(edit state, "2027"))
    == "only the administrator sets up a year"
  expect broken_rule(draft(), "ann", state => {
    _ = state.set_curriculum("2027", Curriculum { ..biology(), required: [] }, Drop.nothing())
  }) == "only the administrator sets up a year"

  expect broken_rule(State {}, "ann", state => { _ = state.revise("2027", :evidence) })
    == "only the administrator sets up a year"
}

test "each change to a map gives it a new revision" {
  expect broken_rule(State {}, "admin", state => state.curricula.put("2027", biology()))
    == "each change to a map gives it a new revision"
  expect broken_rule(draft(), "ann", state => state.evidence.remove(("2027", "intro")))
    == "each change to a map gives it a new revision"
}

test "a revision rises only when its map changes" {
  rule = "a revision rises only when its map changes"
  same = examining(["design"], :mastered)
  expect broken_rule(draft(), "ann", state => { _ = state.revise("2027", :evidence) }) == rule
  expect broken_rule(draft(), "ann", state => give_evidence(edit state, "intro", same)) == rule
  expect broken_rule(draft(), "ann", state => give_evidence(edit state, "lab", Evidence {})) == rule
  expect broken_rule(draft(), "ann", state => give_evidence(edit state, "lab", same)) is none
  expect broken_rule(draft(), "admin", state => {
    state.curricula.put("2027", biology())
    _ = state.revise("2027", :curriculum)
  }) == rule

  // A change to another year's map doesn't count.
  expect broken_rule(draft(), "admin", state => {
    _ = state.copy_year("2027", "2028")
    _ = state.revise("2027", :evidence)
  }) == rule
}

test "a revision is never lowered or removed" {
  rule = "a revision is never lowered or removed"
  expect broken_rule(draft(), "admin", state => {
    _ = state.set_curriculum("2027", Curriculum { ..biology(), required: [] }, Drop.nothing())
  }) is none

  expect broken_rule(draft(), "admin", state => state.years.put("2027", Status { revision: 1 }))
    == rule
  expect broken_rule(draft(), "admin", state => state.years.remove("2027")) == rule
}

test "only a course's lead speaks for it" {
  more = examining(["design", "write"], :mastered)
  expect broken_rule(draft(), "ann", state => give_evidence(edit state, "intro", more)) is none
  expect broken_rule(draft(), "bo", state => give_evidence(edit state, "intro", more))
    == "only a course's lead speaks for it"
  expect broken_rule(draft(), "bo", state => give_evidence(edit state, "intro", Evidence {}))
    == "only a course's lead speaks for it"
}

test "the administrator only copies or drops evidence" {
  rule = "the administrator only copies or drops evidence"
  more = examining(["design", "write"], :mastered)
  expect broken_rule(draft(), "admin", state => give_evidence(edit state, "intro", more)) == rule
  less = examining([], :mastered)
  expect broken_rule(draft(), "admin", state => give_evidence(edit state, "intro", less)) is none
}

fn challenged(member: Str) -> Evidence {
  var evidence = examining(["design"], :mastered)
  evidence.challenges["design"] = Challenge { member, reason: "I doubt it" }
  evidence
}

test "only a member who doesn't lead a course sets or lifts its challenges" {
  rule = "only a member who doesn't lead a course sets or lifts its challenges"
  var before = draft()
  for name in ["ann", "cy"] { join_committee(edit before, name) }
  expect broken_rule(before, "cy", state => give_evidence(edit state, "intro", challenged("cy")))
    is none
  expect broken_rule(before, "cy", state => give_evidence(edit state, "intro", challenged("di")))
    == rule
  for other in ["ann", "bo"] {
    expect broken_rule(
      before,
      other,
      state => give_evidence(edit state, "intro", challenged(other)),
    ) == rule
  }

  expect broken_rule(before, "admin", state => give_evidence(edit state, "intro", challenged("cy")))
    == "the administrator only copies or drops evidence"

  give_evidence(edit before, "intro", challenged("di"))
  lifted = examining(["design"], :mastered)
  expect broken_rule(before, "cy", state => give_evidence(edit state, "intro", lifted)) is none
  for other in ["ann", "bo"] {
    expect broken_rule(before, other, state => give_evidence(edit state, "intro", lifted)) == rule
  }

  for more in [examining([], :mastered), unconfirmed(lifted)] {
    expect broken_rule(before, "cy", state => give_evidence(edit state, "intro", more))
      == "only a course's lead speaks for it"
  }
}

test "the administrator ends a challenge only by dropping its course or outcome" {
  rule = "the administrator ends a challenge only by dropping its course or outcome"
  var before = draft()
  give_evidence(edit before, "intro", challenged("cy"))
  lifted = examining(["design"], :mastered)
  expect broken_rule(before, "admin", state => give_evidence(edit state, "intro", lifted)) == rule

  var fewer = biology()
  if each(false, true) {
    fewer.outcomes.retain(outcome => outcome.code != "design")
  } else {
    fewer.courses.retain(course => course.code != "intro")
    fewer.required = []
  }

  expect broken_rule(before, "admin", state => {
    drop = Drop { courses: ["intro"], outcomes: ["design"] }
    expect state.set_curriculum("2027", fewer, drop) is :saved(_)
  }) is none

  // Nor may a copy leave one behind.
  expect broken_rule(before, "admin", state => {
    _ = state.copy_year("2027", "2028")
    state.evidence.put(("2028", "intro"), unconfirmed(lifted))
  }) == "the administrator only copies or drops evidence"
}

fn unconfirmed(take evidence: Evidence) -> Evidence {
  Evidence { ..evidence, unconfirmed: evidence.claims.keys() }
}

test "the administrator confirms nothing" {
  confirmed = examining(["design"], :mastered)
  var before = draft()
  give_evidence(edit before, "intro", unconfirmed(confirmed))
  expect broken_rule(before, "ann", state => give_evidence(edit state, "intro", confirmed)) is none
  expect broken_rule(before, "admin", state => give_evidence(edit state, "intro", confirmed))
    == "the administrator only copies or drops evidence"
}

test "a new year's evidence is what the same courses have in one other year" {
  rule = "the administrator only copies or drops evidence"
  (intro, lab) = (examining(["design"], :mastered), examining(["write"], :practiced))
  var before = draft()
  set_up(edit before, "2026")
  before.evidence.put(("2026", "lab"), lab)

  expect broken_rule(before, "admin", state => {
    _ = state.copy_year(each("2026", "2027"), "2028")
  }) is none

  made_up: List<(Text, Evidence)> = each(
    [("intro", unconfirmed(examining(["design", "write"], :mastered)))],
    [("intro", intro)],                                          // This is still confirmed.
    [("field", unconfirmed(intro))],                             // This is another course's.
    [("intro", unconfirmed(intro)), ("lab", unconfirmed(lab))],  // No one year had both.
  )
  expect broken_rule(before, "admin", state => {
    set_up(edit state, "2028")
    for (course, evidence) in made_up { state.evidence.put(("2028", course), evidence) }
  }) == rule

  // Once a year is set up, even a true copy would be speaking for the lead.
  expect broken_rule(before, "admin", state => give_evidence(edit state, "lab", unconfirmed(lab)))
    == rule
}

// Marks 2027 as approved, without the checks that `State.approve` makes.
fn stamp(edit state: State, member: Str) {
  approval = Approval { member, time: Moment.epoch() }
  _ = state.years.update("2027", status => status.approval = approval)
}

test "only the committee approves, and only the map as it stands" {
  rule = "only the committee approves, and only the map as it stands"
  var before = draft()
  give_evidence(edit before, "intro", examining(["design", "write"], :mastered))
  for name in ["cy", "ann"] { join_committee(edit before, name) }
  expect broken_rule(before, "cy", state => stamp(edit state, "cy")) is none
  expect broken_rule(before, "cy", state => stamp(edit state, "ann")) == rule
  for other in ["bo", "admin"] {
    expect broken_rule(before, other, state => stamp(edit state, other)) == rule
  }

  expect broken_rule(before, "ann", state => {
    give_evidence(edit state, "lab", Evidence {})
    stamp(edit state, "ann")
  }) == rule
}

test "an approved map never changes" {
  rule = "an approved map never changes"
  var before = draft()
  stamp(edit before, "cy")
  expect broken_rule(before, "admin", state => set_up(edit state, "2028")) is none
  expect broken_rule(before, "admin", state => state.years.remove("2027")) == rule
  expect broken_rule(before, "admin", state => state.years.put("2027", Status { revision: 9 }))
    == rule
  expect broken_rule(before, "admin", state => state.curricula.remove("2027")) == rule
  expect broken_rule(before, "ann", state => state.evidence.remove(("2027", "intro"))) == rule
}
