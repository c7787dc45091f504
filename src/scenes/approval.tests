// Reading a year's map, and approving the revision that was read.
import json
import tasks
import server/scenarios
import ../main { with_server }
import ../samples { biology }
import ./requests {
  add_person, admin, approve, challenge, citing, confirm, exam, examine, expect_refused,
  expect_saved, left_to_do, lift, naming, put_curriculum, revision_now, set_membership,
}
import ./setups { Department, set_up_covered_year, set_up_department, start_example }

test "the committee sees the map, a route that falls short, and what it misses" with scenarios {
  with_server(() => {
    Department { ann, cy, .. } = set_up_department()
    examine(ann, "intro", "write")
    examine(ann, "lab", "design")
    expect ann.put("/years/2027/courses/field/claims/design", citing("mastered", [])).status()
      == 200

    map = cy.get("/years/2027/map")
    expect map.json_at("curriculum") == json.encode(biology())
    expect map.text_at("evidence.lab.claims.design.assessments.0") == "exam"
    expect map.int_at("status.revision") == 6

    report = cy.get("/years/2027/coverage")
    expect report.json_at("is_covered") == "false" and report.int_at("gaps.size") == 1
    expect [0, 1].map(at => report.json_at("outcomes.{at}.is_covered")) == ["false", "true"]
    expect report.json_at("gaps.0.route")
      == `{"required":["intro"],"electives":[{"group":"options","courses":["field","essay"]}]}`
    expect report.int_at("gaps.0.misses.size") == 1
    expect report.text_at("gaps.0.misses.0.outcome.code") == "design"
    expect report.json_at("gaps.0.misses.0.reached_level") == "null"

    examine(ann, "field", "design")
    covered = cy.get("/years/2027/coverage")
    expect covered.json_at("is_covered") == "true" and covered.json_at("gaps") == "[]"
    expect cy.get("/years/2028/coverage").status() == 404
  })
}

// ## Approving

test "approval is refused while one route falls short, and the refusal shows it" with scenarios {
  with_server(() => {
    Department { ann, cy, .. } = set_up_covered_year()
    expect ann.put("/years/2027/courses/lab/claims/design", citing("practiced", ["exam"])).status()
      == 200

    refusal = approve(cy, revision_now())
    expect_refused(refusal, 409, "not_covered")
    expect refusal.json_at("gaps.0.route.electives.0.courses") == `["lab","essay"]`
    expect refusal.text_at("gaps.0.misses.0.outcome.code") == "design"
    expect refusal.text_at("gaps.0.misses.0.reached_level") == "practiced"
    expect cy.get("/years").json_at("years.0.approval") == "null"

    examine(ann, "lab", "design")
    expect approve(cy, revision_now()).text_at("approval.member") == "cy"
  })
}

test "a year with no courses has one route, which misses its outcome" with scenarios {
  with_server(() => {
    (_, cy) = start_example()
    design = `{"code":"design","title":"An outcome","required_level":"mastered"}`
    no_courses = `{"outcomes":[` + design + `],"courses":[],"required":[],"electives":[]}`
    expect_saved(put_curriculum("2030", no_courses), 1)

    refusal = approve(cy, 1, "2030")
    expect_refused(refusal, 409, "not_covered")
    expect refusal.int_at("gaps.size") == 1
    expect refusal.json_at("gaps.0.route") == `{"required":[],"electives":[]}`
    expect refusal.json_at("gaps.0.misses") == `[{"outcome":` + design + `,"reached_level":null}]`
    expect left_to_do("2030") == []
  })
}

test "only a member of the committee approves, and only the revision that they saw" with scenarios {
  with_server(() => {
    Department { ann, bo, cy } = set_up_covered_year()
    seen = revision_now()
    for other in [ann, admin()] { expect approve(other, seen).status() == 403 }
    expect approve(cy, seen, "2028").status() == 404

    examine(bo, "essay", "write")
    expect_refused(approve(cy, seen), 409, "map_changed")

    set_membership("cy", is_on_committee: false)
    expect approve(cy, revision_now()).status() == 403
  })
}

test "an approved map refuses every change" with scenarios {
  with_server(() => {
    Department { ann, cy, .. } = set_up_covered_year()
    expect approve(cy, revision_now()).status() == 200
    approved = cy.get("/years/2027/map").body

    lab = "/years/2027/courses/lab"
    refusals = [
      put_curriculum("2027", json.encode(biology())),
      put_curriculum("2027", json.encode(biology()).replace("Essay", "Thesis")),
      ann.put("{lab}/assessments/exam", exam),
      ann.put("{lab}/assessments/quiz", exam),
      ann.put("{lab}/claims/design", citing("mastered", ["exam"])),
      ann.put("{lab}/claims/write", citing("mastered", ["exam"])),
      ann.put("{lab}/claims/write", citing("mastered", ["nope"])),
      ann.put("{lab}/claims/juggle", citing("mastered", ["exam"])),
      ann.delete("{lab}/claims/design"),
      ann.delete("{lab}/assessments/exam"),
      confirm(ann, "lab", revision_now()),
      confirm(ann, "lab", 0),
      challenge(cy, "lab", "design"),
      lift(cy, "lab", "design"),
      approve(cy, revision_now()),
    ]

    for reply in refusals { expect_refused(reply, 409, "year_approved") }

    expect cy.get("/years/2027/map").body == approved
  })
}

test "when an approval races the withdrawal of a claim that it needs, just one succeeds"
    with scenarios {
  with_server(() => {
    Department { ann, cy, .. } = set_up_covered_year()
    seen = revision_now()
    statuses = simulate(only: [], () => tasks.map_index(2, turn => {
      if turn == 0 {
        approve(cy, seen).status()
      } else {
        ann.delete("/years/2027/courses/lab/claims/design").status()
      }
    }))

    expect statuses.sorted() == [200, 409]
    report = cy.get("/years/2027/coverage")
    expect (report.json_at("status.approval") != "null") == (statuses[0] == 200)
    expect (report.json_at("is_covered") == "true") == (statuses[0] == 200)
  })
}

test "when two members approve at once, the one who is told so is the one on record"
    with scenarios {
  with_server(() => {
    members = [set_up_covered_year().cy, add_person("di", true)]
    seen = revision_now()
    statuses =
      simulate(only: [], () => tasks.map(members, member => approve(member, seen).status()))

    expect statuses.sorted() == [200, 409]
    expect admin().get("/years").text_at("years.0.approval.member")
      == if statuses[0] == 200 { "cy" } else { "di" }
  })
}

// ## Which saves make a new revision

test "a save that changes nothing keeps the revision, so a review still stands" with scenarios {
  with_server(() => {
    Department { ann, bo, cy } = set_up_covered_year()
    seen = cy.get("/years/2027/map")
    lab = "/years/2027/courses/lab"
    replies = [
      ann.put("{lab}/assessments/exam", exam),
      ann.put("{lab}/claims/design", citing("mastered", ["exam"])),
      put_curriculum("2027", json.pretty(json.encode(biology()))),
    ]

    for reply in replies {
      expect reply.status() == 200 and reply.body == seen.json_at("status")
    }

    expect_refused(bo.put("{lab}/assessments/exam", exam), 403, "not_lead")
    expect cy.get("/years/2027/map").body == seen.body
    expect approve(cy, seen.int_at("status.revision")).status() == 200
  })
}

test "a list in another order is a change, and so is changing it back" with scenarios {
  with_server(() => {
    Department { ann, .. } = set_up_covered_year()
    lab = "/years/2027/courses/lab"
    expect_saved(ann.put("{lab}/assessments/quiz", exam), 8)
    orders: List<List<Text>> = [["exam", "quiz"], ["quiz", "exam"], ["exam", "quiz"]]
    for at, cited in orders {
      claimed = citing("mastered", cited)
      expect_saved(ann.put("{lab}/claims/design", claimed), 9 + at)
      expect ann.get(lab).json_at("claims.design") == claimed
    }

    var reordered = biology()
    match each(0..3) {
      0 => reordered.outcomes.reverse()
      1 => reordered.courses.reverse()
      else => reordered.electives[0].courses.reverse()
    }

    for at, body in [json.encode(reordered), json.encode(biology())] {
      expect_saved(put_curriculum("2027", body), 12 + at)
      expect ann.get("/years/2027/curriculum").body == naming(body, 12 + at)
    }
  })
}
