// One long story, of the year after README.md's example. Each of its chapters goes on from the
// revision at which the last one left 2028.
import server/scenarios { TestClient }
import ../main { with_server }
import ./requests {
  add_person, admin, approve, challenge, challenges, citing, confirm, copy_year, design_challenged,
  exam, expect_at_stake, expect_refused, expect_saved, is_covered, left_to_do, lift, put_curriculum,
  unconfirmed,
}
import ./setups { both_unconfirmed, edit_2028, example, run_example }

test "a copied year is approved once its leads have confirmed it, and its challenge is lifted"
    with scenarios {
  with_server(() => {
    (ann, cy) = run_example()
    di = add_person("di", true)
    confirm_the_copy(ann, cy)
    reword_and_change_lead(ann, di)
    challenge_fieldwork(ann, cy, di)
    copy_and_approve(ann, cy, di)
  })
}

fn confirm_the_copy(ann: TestClient, cy: TestClient) {
  expect unconfirmed("lab", "2028") == `["design"]` and challenges("lab", "2028") == `{}`
  expect left_to_do("2028") == both_unconfirmed
  refusal = approve(cy, 1, "2028")
  expect_refused(refusal, 409, "not_covered")
  expect refusal.json_at("gaps.0.misses.0.reached_level") == "null"
  expect is_covered("2027") and left_to_do("2027") == []

  cited = citing("mastered", ["exam"])
  for _ in 0..2 {
    expect_saved(ann.put("/years/2028/courses/lab/claims/design", cited), 2)
  }

  for _ in 0..2 { expect_saved(confirm(ann, "field", 1, "2028"), 3) }
  expect_refused(confirm(ann, "field", 4, "2028"), 409, "map_changed")
  for other in [cy, admin()] {
    expect_refused(confirm(other, "field", 3, "2028"), 403, "not_lead")
  }

  expect is_covered("2028") and left_to_do("2028") == []
}

fn reword_and_change_lead(ann: TestClient, di: TestClient) {
  expect_saved(
    edit_2028(plan => {
      plan.courses[1].title = "Bench work"
      plan.outcomes[0].required_level = :practiced
    }),
    4,
  )

  expect left_to_do("2028") == []
  expect_saved(edit_2028(plan => plan.outcomes[0].title = "Another outcome"), 5)
  expect_saved(edit_2028(plan => plan.outcomes[0].title = "An outcome"), 6)
  expect left_to_do("2028") == both_unconfirmed
  expect_refused(confirm(ann, "lab", 5, "2028"), 409, "map_changed")
  expect_saved(confirm(ann, "lab", 6, "2028"), 7)
  expect_saved(confirm(ann, "field", 6, "2028"), 8)

  expect_saved(edit_2028(plan => plan.courses[2].lead = "di"), 9)
  waiting: List<Text> = ["field di design: unconfirmed"]
  expect left_to_do("2028") == waiting and left_to_do("2028", "?lead=di") == waiting
  for name in ["ann", "nobody"] { expect left_to_do("2028", "?lead={name}") == [] }
  expect_refused(confirm(ann, "field", 9, "2028"), 403, "not_lead")
  retitled = exam.replace("Final", "Oral")
  expect_saved(di.put("/years/2028/courses/field/assessments/exam", retitled), 10)
  expect left_to_do("2028") == waiting
  expect_saved(confirm(di, "field", 9, "2028"), 11)
  expect is_covered("2028")
}

fn challenge_fieldwork(ann: TestClient, cy: TestClient, di: TestClient) {
  reason = "A survey isn't an experiment"
  for _ in 0..2 {
    expect_saved(challenge(cy, "field", "design", "2028", reason), 12)
  }

  expect challenges("field", "2028") == design_challenged("cy", reason)
  expect_refused(approve(cy, 11, "2028"), 409, "map_changed")
  refusal = approve(cy, 12, "2028")
  expect_refused(refusal, 409, "not_covered")
  expect refusal.json_at("gaps.0.route.electives.0.courses") == `["field"]`
  for (other, code) in [
    (ann, "not_on_committee"),
    (admin(), "not_on_committee"),
    (di, "own_course"),
  ] {
    expect_refused(challenge(other, "field", "design", "2028"), 403, code)
    expect_refused(lift(other, "field", "design", "2028"), 403, code)
  }

  expect challenge(cy, "field", "design", "2028", " ").status() == 400
  expect challenge(cy, "intro", "design", "2028").status() == 404

  // Di can't get rid of it.
  field = "/years/2028/courses/field"
  expect_saved(di.delete("{field}/claims/design"), 13)
  expect_saved(di.delete("{field}/assessments/exam"), 14)
  expect left_to_do("2028") == [] and challenges("field", "2028") == design_challenged("cy", reason)
  expect_at_stake(put_curriculum("2028", example(["intro", "lab"], ["design"])), ["field"], [])
  expect_saved(di.put("{field}/claims/design", citing("mastered", [])), 15)
  expect left_to_do("2028") == ["field di design: no_assessment challenged"]
  expect_saved(di.put("{field}/assessments/exam", exam), 16)
  expect_saved(di.put("{field}/claims/design", citing("mastered", ["exam"])), 17)
  expect left_to_do("2028") == ["field di design: challenged"] and not is_covered("2028")
}

fn copy_and_approve(ann: TestClient, cy: TestClient, di: TestClient) {
  expect copy_year("2028", "2029").status() == 201
  copied: List<Text> = ["lab ann design: unconfirmed", "field di design: unconfirmed challenged"]
  expect left_to_do("2029") == copied
  expect_saved(lift(cy, "field", "design", "2028"), 18)
  expect lift(cy, "field", "design", "2028").status() == 404
  expect left_to_do("2029") == copied

  expect_saved(ann.put("/years/2028/courses/intro/claims/design", citing("mastered", [])), 19)
  expect_saved(challenge(di, "intro", "design", "2028"), 20)
  expect_saved(approve(cy, 20, "2028"), 20)
  expect_refused(confirm(ann, "lab", 20, "2028"), 409, "year_approved")
  expect_refused(challenge(cy, "lab", "design", "2028"), 409, "year_approved")
  expect_refused(lift(cy, "intro", "design", "2028"), 409, "year_approved")
}
