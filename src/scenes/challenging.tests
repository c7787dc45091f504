// The committee's challenges of claims.
import json
import tasks
import server/scenarios
import ../main { with_server }
import ../samples { biology }
import ./requests {
  add_person, admin, approve, challenge, challenges, confirm, design_challenged, examine,
  expect_bad_field, expect_refused, expect_saved, is_covered, lift, put_curriculum, set_membership,
  start_next_year, unconfirmed,
}
import ./setups { Department, set_up_covered_year, start_example }

test "any member but the course's lead sets, replaces or lifts a challenge" with scenarios {
  with_server(() => {
    Department { ann, bo, cy } = set_up_covered_year()
    di = add_person("di", true)
    for _ in 0..2 { expect_saved(challenge(cy, "lab", "design"), 8) }
    expect challenges("lab") == design_challenged("cy") and not is_covered()
    expect_saved(challenge(di, "lab", "design"), 9)
    expect challenges("lab") == design_challenged("di")

    set_membership("ann", is_on_committee: true)
    refusals = [(ann, "own_course"), (bo, "not_on_committee"), (admin(), "not_on_committee")]
    for (other, code) in refusals {
      for outcome in ["design", "write"] {
        expect_refused(challenge(other, "lab", outcome), 403, code)
        expect_refused(lift(other, "lab", outcome), 403, code)
      }
    }

    missing: List<(Str, Str, Str)> = [
      ("lab", "write", "2027"),
      ("lab", "juggle", "2027"),
      ("essay", "design", "2027"),
      ("maths", "design", "2027"),
      ("lab", "design", "2028"),
    ]

    for (course, outcome, year) in missing {
      expect challenge(cy, course, outcome, year).status() == 404
      expect lift(cy, course, outcome, year).status() == 404
    }

    expect_bad_field(challenge(cy, "lab", "design", reason: "x".repeat(501)), "reason")
    expect_saved(challenge(cy, "lab", "design", reason: "x".repeat(500)), 10)
    expect_saved(lift(di, "lab", "design"), 11)
    expect challenges("lab") == `{}` and is_covered()
  })
}

test "the refusals of a challenge and of a confirmation come in a fixed order" with scenarios {
  with_server(() => {
    (ann, cy) = start_example()
    expect_bad_field(challenge(ann, "lab", "design", "1999", reason: ""), "reason")
    expect_refused(challenge(ann, "lab", "design", "1999"), 403, "not_on_committee")
    expect challenge(cy, "lab", "design", "1999").status() == 404

    // A member may approve a year even if they lead all of it.
    set_membership("ann", is_on_committee: true)
    expect approve(ann, 5).text_at("approval.member") == "ann"
    expect_refused(challenge(ann, "lab", "design"), 403, "own_course")
    expect_refused(challenge(cy, "intro", "design"), 409, "year_approved")  // It has no claim.
    expect_refused(confirm(cy, "lab", 5), 403, "not_lead")
  })
}

test "a challenge outlasts its claim, its lead, its wording and its member, and is copied"
    with scenarios {
  with_server(() => {
    Department { ann, bo, cy } = set_up_covered_year()
    expect_saved(challenge(cy, "lab", "design"), 8)
    expect_saved(ann.delete("/years/2027/courses/lab/claims/design"), 9)
    expect challenge(cy, "lab", "design").status() == 404
    examine(ann, "lab", "design")

    set_membership("cy", is_on_committee: false)
    expect_refused(lift(cy, "lab", "design"), 403, "not_on_committee")
    changed = json.encode(biology()).replace("ann", "bo").replace("Design an", "Plan an")
    expect_saved(put_curriculum("2027", changed), 11)
    for course in ["intro", "lab", "field"] { expect confirm(bo, course, 11).status() == 200 }
    expect challenges("lab") == design_challenged("cy") and not is_covered()

    start_next_year()
    expect_saved(lift(add_person("di", true), "lab", "design"), 15)
    expect is_covered() and challenges("lab", "2028") == design_challenged("cy")
  })
}

test "when a challenge races an approval that needs the claim, just one succeeds" with scenarios {
  with_server(() => {
    (cy, di) = (set_up_covered_year().cy, add_person("di", true))
    (approved, challenged) = simulate(
      only: [],
      () => tasks.all(() => approve(cy, 7), () => challenge(di, "lab", "design")),
    )

    if approved.status() == 200 {
      expect_refused(challenged, 409, "year_approved")
    } else {
      expect_refused(approved, 409, "map_changed")
      expect_saved(challenged, 8)
    }

    expect is_covered() == (approved.status() == 200)
  })
}

test "a challenge and a confirmation that race are both kept" with scenarios {
  with_server(() => {
    Department { ann, cy, .. } = set_up_covered_year()
    start_next_year()
    (confirmed, challenged) = simulate(
      only: [],
      () => tasks.all(
        () => confirm(ann, "lab", 1, "2028"),
        () => challenge(cy, "lab", "design", "2028"),
      ),
    )

    expect [confirmed.int_at("revision"), challenged.int_at("revision")].sorted() == [2, 3]
    expect unconfirmed("lab", "2028") == "[]"
      and challenges("lab", "2028") == design_challenged("cy")
  })
}
