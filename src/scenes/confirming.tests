// A lead's confirming of claims. Those that a curriculum unconfirms are in saving_curriculum.tests.
import json
import tasks
import server/scenarios
import ../main { with_server }
import ../samples { biology }
import ./requests {
  admin, citing, confirm, exam, examine, expect_at_stake, expect_refused, expect_saved, is_covered,
  put_curriculum, restart, start_next_year, unconfirmed,
}
import ./setups { Department, set_up_covered_year }

test "a copied claim counts for nothing until its lead saves it" with scenarios {
  with_server(() => {
    Department { ann, .. } = set_up_covered_year()
    examine(ann, "intro", "design")
    start_next_year()
    expect unconfirmed("intro", "2028") == `["design","write"]`  // They were claimed the other way.
    expect unconfirmed("intro") == "[]" and is_covered() and not is_covered("2028")

    intro = "/years/2028/courses/intro"
    expect_saved(ann.put("{intro}/assessments/exam", exam.replace("Final", "Oral")), 2)
    expect ann.put("{intro}/claims/write", citing("mastered", ["nope"])).status() == 400
    expect unconfirmed("intro", "2028") == `["design","write"]`

    for _ in 0..2 {
      expect_saved(ann.put("{intro}/claims/write", citing("mastered", ["exam"])), 3)
    }

    expect unconfirmed("intro", "2028") == `["design"]` and not is_covered("2028")
    expect_saved(ann.delete("{intro}/claims/design"), 4)
    expect unconfirmed("intro", "2028") == "[]"

    for course in ["lab", "field"] { examine(ann, course, "design", "2028") }
    expect is_covered("2028")
  })
}

test "a lead confirms a course's claims together, unless the curriculum has changed since they read it"
    with scenarios {
  with_server(() => {
    Department { ann, bo, cy } = set_up_covered_year()
    examine(ann, "lab", "write")
    reworded = json.encode(biology()).replace("Design an", "Plan an").replace("a report", "a paper")
    expect_saved(put_curriculum("2027", reworded), 9)

    // None of these changes the curriculum.
    examine(bo, "essay", "write")
    expect_saved(put_curriculum("2027", reworded), 11)
    expect_at_stake(put_curriculum("2027", reworded.replace(`"field"`, `"museum"`)), ["field"], [])
    restart()

    for seen in [-1, 0, 8, 12] {
      expect_refused(confirm(ann, "lab", seen), 409, "map_changed")
    }

    for other in [bo, cy, admin()] { expect_refused(confirm(other, "lab", 8), 403, "not_lead") }
    expect confirm(ann, "maths", 9).status() == 404
      and confirm(ann, "lab", 9, "2028").status() == 404
    expect ann.post("/years/2027/courses/lab/confirmation", `{}`).status() == 400
    expect unconfirmed("lab") == `["design","write"]`

    for seen in [9, 9, 12] { expect_saved(confirm(ann, "lab", seen), 12) }
    expect unconfirmed("lab") == "[]" and unconfirmed("field") == `["design"]`

    // Any change to the curriculum counts, even if there's nothing to confirm.
    expect_saved(put_curriculum("2027", reworded.replace("Essay", "Thesis")), 13)
    expect_refused(confirm(ann, "lab", 12), 409, "map_changed")
  })
}

test "leads who confirm at once all succeed" with scenarios {
  with_server(() => {
    Department { ann, bo, .. } = set_up_covered_year()
    examine(bo, "essay", "write")
    start_next_year()
    courses = [(ann, "intro"), (ann, "lab"), (ann, "field"), (bo, "essay")]
    revisions = simulate(only: [], () => tasks.map(courses, ((lead, course)) => {
      confirm(lead, course, 1, "2028").int_at("revision")
    }))

    expect revisions.sorted() == [2, 3, 4, 5] and is_covered("2028")
  })
}

test "a confirmation that races a rewording never confirms the new wording" with scenarios {
  with_server(() => {
    Department { ann, .. } = set_up_covered_year()
    start_next_year()
    reworded = json.encode(biology()).replace("Design an", "Plan an")
    (confirmed, replaced) = simulate(
      only: [],
      () => tasks.all(() => confirm(ann, "lab", 1, "2028"), () => put_curriculum("2028", reworded)),
    )

    expect unconfirmed("lab", "2028") == `["design"]`
    if confirmed.status() == 200 {
      expect_saved(replaced, 3)
    } else {
      expect_refused(confirmed, 409, "map_changed")
      expect_saved(replaced, 2)
    }
  })
}
