// Handing over a lead's courses.
import json
import tasks
import server/scenarios { TestClient }
import ../curriculum { Curriculum }
import ../main { with_server }
import ../samples { biology }
import ./requests {
  add_person, admin, approve, as_copied, challenge, challenges, citing, confirm, copy_year,
  design_challenged, examine, expect_bad_field, expect_refused, expect_saved, fetch_curriculum,
  hand_over, is_covered, left_to_do, lift, moved, naming, new_token, put_curriculum, restart,
  revision_now, revoke, start_next_year, unconfirmed, with_token, write_and_lose_power,
}
import ./setups {
  Department, both_unconfirmed, edit_2028, fetch_and_hand_over, run_example, set_up_covered_year,
  set_up_department, start_example,
}

fn both_maps() -> List<Text> {
  ["2027", "2028"].map(year => admin().get("/years/{year}/map").body)
}

fn refuse_handovers(ann: TestClient, cy: TestClient) {
  before = both_maps()
  for other in [ann, cy] {
    expect_refused(hand_over("ann", "di", other), 403, "forbidden")
  }

  for unknown in ["nobody", "admin"] {
    for to in ["di", "nobody"] { expect hand_over(unknown, to).status() == 404 }
    expect_bad_field(hand_over("ann", unknown), "to")
  }

  expect moved(hand_over("ann", "ann")) == [] and moved(hand_over("cy", "di")) == []
  expect revision_now("2027") == 5 and revision_now("2028") == 4 and both_maps() == before
}

fn hand_anns_courses_to_di(di: TestClient) {
  revoke("ann")
  expect hand_over("ann", "di").body
    == `{"years":[{"year":"2027","revision":6,"courses":["intro","lab","field"]},`
      + `{"year":"2028","revision":5,"courses":["intro","field"]}],"approved_years":[]}`
  expect hand_over("ann", "di").body == `{"years":[],"approved_years":[]}`

  expect left_to_do("2027") == ["lab di design: unconfirmed", "field di design: unconfirmed"]
  expect left_to_do("2028") == ["field di design: unconfirmed challenged"]
  expect di.get("/years/2028/curriculum").text_at("courses.1.lead") == "bob"
  expect_refused(lift(di, "field", "design", "2028"), 403, "own_course")

  expect_refused(confirm(di, "lab", 5), 409, "map_changed")
  expect_saved(confirm(di, "lab", 6), 7)
  expect_saved(confirm(di, "field", 6), 8)
  expect is_covered()
}

test "a lead's courses are handed over in each year, and wait for the new lead to confirm them"
    with scenarios {
  with_server(() => {
    (ann, cy) = start_example()
    (bob, di) = (add_person("bob"), add_person("di", true))
    start_next_year()
    expect_saved(edit_2028(plan => plan.courses[1].lead = "bob"), 2)
    expect_saved(confirm(bob, "lab", 2, "2028"), 3)
    expect_saved(challenge(cy, "field", "design", "2028"), 4)

    refuse_handovers(ann, cy)
    hand_anns_courses_to_di(di)

    expect moved(hand_over("di", "bob")) == ["2027 at 9: intro lab field", "2028 at 6: intro field"]
    expect left_to_do("2027") == ["lab bob design: unconfirmed", "field bob design: unconfirmed"]
    expect unconfirmed("lab", "2028") == "[]"
    expect_saved(lift(di, "field", "design", "2028"), 7)

    before = both_maps()
    restart()
    expect both_maps() == before
  })
}

test "a handover lists years as `GET /years` does, and courses as each curriculum does"
    with scenarios {
  with_server(() => {
    _ = set_up_department()
    var reordered = biology()
    reordered.courses.reverse()
    reordered.electives = []  // So all but "intro" are on no route.
    for year in ["999", "2026"] {
      expect_saved(put_curriculum(year, json.encode(reordered)), 1)
    }

    expect_saved(put_curriculum("2028", json.encode(biology()).replace("ann", "bo")), 1)

    expect moved(hand_over("ann", "cy"))
      == ["2026 at 2: field lab intro", "2027 at 2: intro lab field", "999 at 2: field lab intro"]
    years = admin().get("/years")
    expect [0, 1, 2, 3].map(at => years.text_at("years.{at}.year"))
      == ["2026", "2027", "2028", "999"]
    expect revision_now("2028") == 1
  })
}

test "an unknown name is refused before a handover's body is read" with scenarios {
  with_server(() => {
    Department { ann, .. } = set_up_department()
    for body in [`{"to":"a b"}`, `{"to":""}`, `{"to":null}`, `{"to":7}`, `{}`] {
      expect_refused(ann.post("/people/nobody/handover", body), 403, "forbidden")
      for name in ["nobody", "Ann", "a%20b"] {
        expect admin().post("/people/{name}/handover", body).status() == 404
      }

      expect_bad_field(admin().post("/people/ann/handover", body), "to")
    }

    expect hand_over("nobody", "nobody").status() == 404
  })
}

test "a handover leaves tokens, the committee and the new lead's own challenge alone"
    with scenarios {
  with_server(() => {
    Department { ann, cy, .. } = set_up_covered_year()
    expect_saved(challenge(cy, "lab", "design"), 8)
    revoke("cy")
    people = admin().get("/people").body

    expect moved(hand_over("ann", "cy")) == ["2027 at 9: intro lab field"]
    expect admin().get("/people").body == people
    expect cy.get("/years").status() == 401
    expect_refused(confirm(ann, "lab", 9), 403, "not_lead")
    expect challenges("lab") == design_challenged("cy")
    expect_refused(lift(with_token("cy", new_token("cy")), "lab", "design"), 403, "own_course")
  })
}

// ## Approved years

test "a handover passes over an approved year, and has to be sent again for a later copy of it"
    with scenarios {
  with_server(() => {
    _ = run_example()
    _ = add_person("di")
    approved = admin().get("/years/2027/map").body
    expect moved(hand_over("ann", "di")) == ["2028 at 2: intro lab field"]
    expect moved(hand_over("ann", "di")) == []

    expect copy_year("2027", "2029").status() == 201
    expect left_to_do("2029") == both_unconfirmed
    expect moved(hand_over("ann", "di")) == ["2029 at 2: intro lab field"]
    expect admin().get("/years/2027/map").body == approved
  })
}

test "a handover names the approved years that it passes over, and a copy the leads who have left"
    with scenarios {
  with_server(() => {
    (_, cy) = start_example()
    di = add_person("di")
    _ = fetch_and_hand_over(di)
    expect_saved(approve(cy, 8), 8)

    revoke("di")
    expect hand_over("di", "ann").body == `{"years":[],"approved_years":["2027"]}`
    copied = copy_year("2027", "2028")
    expect copied.status() == 201
    expect copied.body
      == `{"year":"2028","revision":1,"approval":null,"leads_without_token":["di"]}`
    expect hand_over("di", "ann").body
      == `{"years":[{"year":"2028","revision":2,"courses":["intro","lab","field"]}],`
        + `"approved_years":["2027"]}`
    expect copy_year("2028", "2029").json_at("leads_without_token") == "[]"

    var plan = json.decode<Curriculum>(fetch_curriculum("2029"))
    for at in [0, 2] { plan.courses[at].lead = "di" }
    expect_saved(put_curriculum("2029", json.encode(plan)), 2)
    revoke("ann")
    expect copy_year("2029", "2031").json_at("leads_without_token") == `["di","ann"]`
    _ = new_token("di")
    expect copy_year("2029", "2032").json_at("leads_without_token") == `["ann"]`
  })
}

test "a handover names approved years as `GET /years` lists them, whoever it's to" with scenarios {
  with_server(() => {
    Department { ann, cy, .. } = set_up_department()

    // Bo's one course is on no route here, and he has none in 2028.
    plan = json.encode(Curriculum { ..biology(), electives: [] })
    for (year, body) in [("999", plan), ("2028", plan.replace(`"bo"`, `"ann"`)), ("2026", plan)] {
      expect_saved(put_curriculum(year, body), 1)
      for outcome in ["design", "write"] { examine(ann, "intro", outcome, year) }
      expect_saved(approve(cy, 4, year), 4)
    }

    for to in ["bo", "cy", "ann"] {
      expect hand_over("bo", to).json_at("approved_years") == `["2026","999"]`
    }

    expect hand_over("cy", "bo").json_at("approved_years") == "[]"
  })
}

// ## Races and faults

test "when two handovers race, all of the courses go to just one of the two" with scenarios {
  with_server(() => {
    _ = set_up_covered_year()
    start_next_year()
    successors: List<Text> = ["bo", "cy"]
    replies = simulate(only: [], () => tasks.map(successors, to => moved(hand_over("ann", to))))

    winner = if replies[0].is_empty() { 1 } else { 0 }
    expect replies[winner] == ["2027 at 8: intro lab field", "2028 at 2: intro lab field"]
    expect replies[1 - winner] == []
    for (year, revision) in [("2027", 8), ("2028", 2)] {
      expect fetch_curriculum(year)
        == naming(json.encode(biology()).replace("ann", successors[winner]), revision)
    }
  })
}

test "when a handover races an approval, the year is approved as it was reviewed or not at all"
    with scenarios {
  with_server(() => {
    Department { cy, .. } = set_up_covered_year()
    (approved, handed) =
      simulate(only: [], () => tasks.all(() => approve(cy, 7), () => hand_over("ann", "bo")))

    if approved.status() == 200 {
      expect moved(handed) == [] and revision_now() == 7 and is_covered()
      expect handed.json_at("approved_years") == `["2027"]`
      expect cy.get("/years/2027/curriculum").body == naming(json.encode(biology()), 7)
    } else {
      expect_refused(approved, 409, "map_changed")
      expect moved(handed) == ["2027 at 8: intro lab field"] and not is_covered()
      expect handed.json_at("approved_years") == "[]"
    }
  })
}

test "a claim that races its course's handover is never left confirmed" with scenarios {
  with_server(() => {
    Department { ann, .. } = set_up_covered_year()
    (claimed, handed) = simulate(
      only: [],
      () => tasks.all(
        () => ann.put("/years/2027/courses/lab/claims/write", citing("mastered", ["exam"])),
        () => hand_over("ann", "bo"),
      ),
    )

    if claimed.status() == 200 {
      expect moved(handed) == ["2027 at 9: intro lab field"]
      expect unconfirmed("lab") == `["design","write"]`
    } else {
      expect_refused(claimed, 403, "not_lead")
      expect moved(handed) == ["2027 at 8: intro lab field"] and unconfirmed("lab") == `["design"]`
    }
  })
}

test "whatever fails, a handover is saved in every year or in none, and kept if acknowledged"
    with scenarios {
  set_time_limit(5m)
  with_server(() => {
    Department { ann, cy, .. } = set_up_covered_year()
    start_next_year()
    expect_saved(confirm(ann, "lab", 1, "2028"), 2)
    before = both_maps()
    evidence = cy.get("/years/2027/map").json_at("evidence")
    reply = simulate(() => hand_over("ann", "bo"))

    maps = both_maps()
    if reply.end is :status(200) or maps != before {
      for (year, revision) in [("2027", 8), ("2028", 3)] {
        map = cy.get("/years/{year}/map")
        expect map.int_at("status.revision") == revision
        expect map.json_at("curriculum") == json.encode(biology()).replace("ann", "bo")
        expect map.json_at("evidence") == as_copied(evidence)
      }
    }

    write_and_lose_power()
    expect both_maps() == maps
  })
}
