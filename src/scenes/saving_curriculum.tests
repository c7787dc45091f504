// Saving a year's curriculum: its mistakes, what it does to the evidence, and its `revision`.
import json
import tasks
import server/scenarios { anonymous }
import ../curriculum { Course, ElectiveGroup, Outcome }
import ../main { with_server }
import ../names { Code }
import ../samples { biology }
import ./requests {
  add_person, admin, approve, challenge, challenges, citing, design_challenged, drop_of, dropping,
  exam, examine, expect_at_stake, expect_bad_field, expect_refused, expect_saved, fetch_curriculum,
  hand_over, is_covered, moved, naming, no_evidence, put_curriculum, restart, revision_now,
  start_next_year, unconfirmed, write_and_lose_power,
}
import ./setups {
  Department, example, fetch_and_hand_over, set_up_covered_year, set_up_department, start_example,
}

// ## Setting up a year

test "the administrator sets up a year, which everyone who is signed in can read" with scenarios {
  with_server(() => {
    Department { ann, cy, .. } = set_up_department()
    body = json.encode(biology())
    expect ann.get("/years/2027/curriculum").body == naming(body, 1)
    expect ann.get("/years").text_at("years.0.year") == "2027"
    expect ann.get("/years/2028/curriculum").status() == 404
    expect anonymous().get("/years/2027/curriculum").status() == 401

    for other in [ann, cy] { expect put_curriculum("2027", body, other).status() == 403 }

    expect_saved(put_curriculum("2027", body.replace("Essay", "Thesis")), 2)
  })
}

test "a mistake in a curriculum is refused, and its field is named" with scenarios {
  with_server(() => {
    _ = set_up_department()
    mistakes = [
      (`"code":"write"`, `"code":"design"`, "outcomes[1]"),
      (`"mastered"`, `"expert"`, "outcomes[0].required_level"),
      (`"code":"lab"`, `"code":"intro"`, "courses[1]"),
      (`"lead":"bo"`, `"lead":"eve"`, "courses[3].lead"),
      (`["intro"]`, `["intro","intro"]`, "required[1]"),
      (`["intro"]`, `["maths"]`, "required[0]"),
      (`["lab",`, `["maths",`, "electives[0].courses[0]"),
      (`["lab",`, `["field",`, "electives[0].courses[1]"),
      (`"pick":2`, `"pick":0`, "electives[0].pick"),
      (`"pick":2`, `"pick":4`, "electives"),
      (`["intro"]`, `["lab","field"]`, "electives"),
      (
        `"electives":[`,
        `"electives":[{"code":"options","pick":1,"courses":["lab"]},`,
        "electives[1]",
      ),
    ]

    for (right, wrong, field) in mistakes {
      expect_bad_field(put_curriculum("2028", json.encode(biology()).replace(right, wrong)), field)
    }

    no_outcomes = `{"outcomes":[],"courses":[],"required":[],"electives":[]}`
    expect_bad_field(put_curriculum("2028", no_outcomes), "outcomes")
    expect admin().get("/years").int_at("years.size") == 1
  })
}

// A Curriculum can't hold too many of anything, so this has plain lists.
data Unlimited is json.Json {
  outcomes: List<Outcome>,
  courses: List<Course>,
  required: List<Code> = [],
  electives: List<ElectiveGroup>,
}

// Each group picks a course of its own.
fn curriculum_with(outcomes: Size, courses: Size, groups: Size) -> Text {
  json.encode(Unlimited {
    outcomes: List.filled_by(outcomes, at => Outcome {
      code: "o{at}",
      title: "An outcome",
      required_level: :mastered,
    }),
    courses: List.filled_by(courses, at => Course {
      code: "c{at}",
      title: "A course",
      lead: "ann",
    }),
    electives: List.filled_by(groups, at => ElectiveGroup {
      code: "g{at}",
      pick: 1,
      courses: ["c{at}"],
    }),
  })
}

test "a year has at most 100 outcomes, 500 courses and 50 groups" with scenarios {
  with_server(() => {
    _ = start_example()
    expect_bad_field(put_curriculum("2030", curriculum_with(101, 500, 50)), "outcomes")
    expect_bad_field(put_curriculum("2030", curriculum_with(100, 501, 50)), "courses")
    expect_bad_field(put_curriculum("2030", curriculum_with(100, 500, 51)), "electives")
    expect_saved(put_curriculum("2030", curriculum_with(100, 500, 50)), 1)
  })
}

// ## Evidence that it would delete

test "a new curriculum keeps the evidence, except for what it drops" with scenarios {
  with_server(() => {
    Department { ann, bo, .. } = set_up_department()
    for outcome in ["design", "write"] { examine(ann, "lab", outcome) }
    examine(ann, "field", "design")

    original = json.encode(biology())
    changed =
      original.replace(`"write"`, `"speak"`).replace(`"field"`, `"museum"`).replace("ann", "bo")
    drop = drop_of(["field"], ["write"])
    expect put_curriculum("2027", dropping(changed, drop)).status() == 200
    expect ann.delete("/years/2027/courses/lab/claims/design").status() == 403
    expect bo.put("/years/2027/courses/lab/assessments/exam", exam).status() == 200

    expect put_curriculum("2027", original).status() == 200
    expect ann.get("/years/2027/courses/lab").json_at("claims")
      == `{"design":{"level":"mastered","assessments":["exam"]}}`
    expect ann.get("/years/2027/courses/field").body == no_evidence
  })
}

test "a refusal lists all that's at stake, in the saved order, and can be sent back"
    with scenarios {
  with_server(() => {
    Department { ann, bo, .. } = set_up_department()
    expect bo.put("/years/2027/courses/essay/claims/write", citing("mastered", [])).status() == 200
    expect ann.put("/years/2027/courses/field/assessments/exam", exam).status() == 200
    examine(ann, "lab", "design")
    before = ann.get("/years/2027/map").body

    var renamed = json.encode(biology())
    for code in ["design", "write", "intro", "lab", "field", "essay"] {
      renamed = renamed.replace("\"{code}\"", "\"new-{code}\"")
    }

    at_stake = drop_of(["lab", "field", "essay"], ["design", "write"])
    too_little = [
      renamed,
      dropping(renamed, drop_of([], [])),
      dropping(renamed, drop_of(["essay", "lab", "lab"], ["write", "design"])),
      dropping(renamed, drop_of(["lab", "field", "essay"], ["design", "Write"])),
      dropping(renamed, drop_of(["design", "write"], ["lab", "field", "essay"])),
    ]

    for body in too_little {
      refusal = put_curriculum("2027", body)
      expect_refused(refusal, 409, "would_drop_evidence")
      expect refusal.json_at("drop") == at_stake and refusal.text_at("message") != ""
      expect ann.get("/years/2027/map").body == before
    }

    expect put_curriculum("2027", dropping(renamed, at_stake)).status() == 200
    expect ann.get("/years/2027/curriculum").body == naming(renamed, 6)
    expect ann.get("/years/2027/map").json_at("evidence") == `{}`
  })
}

test "a `drop` deletes what its courses have gained since the refusal, but nothing of another's"
    with scenarios {
  with_server(() => {
    Department { ann, bo, .. } = set_up_covered_year()
    original = json.encode(biology())
    changed = original.replace(`"field"`, `"museum"`).replace(`"essay"`, `"thesis"`)
    expect_at_stake(put_curriculum("2027", changed), ["field"], [])
    sent_back = dropping(changed, drop_of(["field"], []))

    essay = "/years/2027/courses/essay/assessments/exam"
    expect_saved(bo.put(essay, exam), 8)
    expect_at_stake(put_curriculum("2027", sent_back), ["field", "essay"], [])
    expect_saved(bo.delete(essay), 9)

    expect_saved(ann.put("/years/2027/courses/field/assessments/quiz", exam), 10)
    expect_saved(put_curriculum("2027", sent_back), 11)
    expect_saved(put_curriculum("2027", original), 12)
    expect ann.get("/years/2027/courses/field").body == no_evidence
  })
}

test "other codes in `drop`, and any number of repeats, delete nothing" with scenarios {
  with_server(() => {
    Department { ann, .. } = set_up_covered_year()
    before = ann.get("/years/2027/map")
    changed = json.encode(biology()).replace(`"field"`, `"museum"`)
    drop = drop_of(List.filled<Text>(600, "lab") + ["field", "field", "nope"], ["write", "design"])
    expect put_curriculum("2027", dropping(changed, drop)).status() == 200
    for course in ["intro", "lab"] {
      expect ann.get("/years/2027/courses/{course}").body == before.json_at("evidence.{course}")
    }

    expect_saved(put_curriculum("2028", dropping(changed, drop)), 1)
  })
}

test "a challenge puts its course and its outcome at stake, and is deleted with either"
    with scenarios {
  with_server(() => {
    Department { ann, cy, .. } = set_up_department()
    claim_path = "/years/2027/courses/lab/claims/design"
    expect_saved(ann.put(claim_path, citing("mastered", [])), 2)
    expect_saved(challenge(cy, "lab", "design"), 3)
    expect_saved(ann.delete(claim_path), 4)

    original = json.encode(biology())
    (left_out, at_stake) =
      each((`"lab"`, drop_of(["lab"], [])), (`"design"`, drop_of([], ["design"])))
    changed = original.replace(left_out, `"other"`)
    expect put_curriculum("2027", changed).json_at("drop") == at_stake
    expect challenges("lab") == design_challenged("cy")

    expect_saved(put_curriculum("2027", dropping(changed, at_stake)), 5)
    expect_saved(put_curriculum("2027", original), 6)
    expect ann.get("/years/2027/courses/lab").body == no_evidence
  })
}

test "every other refusal comes before `would_drop_evidence`" with scenarios {
  with_server(() => {
    Department { ann, cy, .. } = set_up_covered_year()
    slip = json.encode(biology()).replace(`"design"`, `"Design"`)
    no_route = slip.replace(`"pick":2`, `"pick":4`)
    expect put_curriculum("2027", slip, ann).status() == 403
    mistakes: List<(Text, Text)> = [
      (no_route, "electives"),
      (slip.replace(`"bo"`, `"eve"`), "courses[3].lead"),
      (slip.replace(`["intro"]`, `["maths"]`), "required[0]"),
      (dropping(slip, "null"), "drop"),
      (dropping(slip, `{"outcomes":["design"]}`), "drop.courses"),
      (dropping(slip, `{"courses":[]}`), "drop.outcomes"),
      (dropping(slip, drop_of([], ["design", "a b"])), "drop.outcomes[1]"),
    ]

    for (body, field) in mistakes { expect_bad_field(put_curriculum("2027", body), field) }

    expect approve(cy, revision_now()).status() == 200
    for body in [slip, no_route, dropping(slip, drop_of([], ["design"]))] {
      expect_refused(put_curriculum("2027", body), 409, "year_approved")
    }
  })
}

test "when a claim races a curriculum that has no place for it, just one is saved" with scenarios {
  with_server(() => {
    Department { ann, .. } = set_up_department()
    (left_out, at_stake) =
      each((`"field"`, drop_of(["field"], [])), (`"design"`, drop_of([], ["design"])))
    changed = json.encode(biology()).replace(left_out, `"other"`)
    (claimed, replaced) = simulate(
      only: [],
      () => tasks.all(
        () => ann.put("/years/2027/courses/field/claims/design", citing("mastered", [])),
        () => put_curriculum("2027", changed),
      ),
    )

    map = ann.get("/years/2027/map")
    expect map.int_at("status.revision") == 2
    if claimed.status() == 200 {
      expect replaced.status() == 409 and replaced.json_at("drop") == at_stake
      expect map.text_at("evidence.field.claims.design.level") == "mastered"
    } else {
      expect claimed.status() == 404 and replaced.status() == 200
      expect map.json_at("curriculum") == changed and map.json_at("evidence") == `{}`
    }
  })
}

test "evidence goes only when it's named, and a review only when the map changes" with scenarios {
  with_server(() => {
    (ann, cy) = start_example()
    original = example(["intro", "lab", "field"], ["design"])
    seen = cy.get("/years/2027/map").body

    // A mistyped code deletes nothing.
    expect_at_stake(put_curriculum("2027", original.replace("design", "Design")), [], ["design"])
    half_named = dropping(example(["intro", "lab"], ["Design"]), drop_of(["field"], []))
    expect_at_stake(put_curriculum("2027", half_named), ["field"], ["design"])
    expect_bad_field(
      put_curriculum("2027", half_named.replace(`"pick":1`, `"pick":2`)),
      "electives",
    )

    // Nor do saves that change nothing, and they leave the review standing.
    (lab, cited) = ("/years/2027/courses/lab", citing("mastered", ["exam"]))
    expect_saved(ann.put("{lab}/assessments/exam", exam), 5)
    expect_saved(ann.put("{lab}/claims/design", cited), 5)
    expect_saved(
      put_curriculum("2027", dropping(original, drop_of(["lab", "nope"], ["design"]))),
      5,
    )
    expect cy.get("/years/2027/map").body == seen
    expect_saved(approve(cy, 5), 5)
    expect_refused(ann.put("{lab}/claims/design", cited), 409, "year_approved")

    // A course with no evidence just goes, and one with some goes once it's named.
    start_next_year()
    expect_saved(put_curriculum("2028", example(["lab", "field"], ["design"])), 2)
    only_lab = example(["lab"], ["design"])
    expect_at_stake(put_curriculum("2028", only_lab), ["field"], [])
    for _ in 0..2 {
      expect_saved(put_curriculum("2028", dropping(only_lab, drop_of(["field"], []))), 3)
    }

    expect cy.get("/years/2028/curriculum").body == naming(only_lab, 3)
    expect not cy.get("/years/2028/map").contains("field")
    expect cy.get("/years/2027/courses/field").json_at("claims.design") == cited

    // A claim with no assessment is at stake, until it's withdrawn.
    expect_saved(put_curriculum("2028", example(["intro", "lab"], ["design", "ethics"])), 4)
    ethics = "/years/2028/courses/intro/claims/ethics"
    expect_saved(ann.put(ethics, citing("mastered", [])), 5)
    expect_at_stake(put_curriculum("2028", only_lab), ["intro"], ["ethics"])
    expect_saved(ann.delete(ethics), 6)
    expect_saved(put_curriculum("2028", only_lab), 7)

    // Changing a title and changing it back is two changes.
    final = "/years/2028/courses/lab/assessments/exam"
    expect_saved(ann.put(final, exam.replace("Final", "Oral")), 8)
    expect_saved(ann.put(final, exam), 9)
    expect_refused(approve(cy, 7, "2028"), 409, "map_changed")
  })
}

test "whatever fails, a new curriculum drops its evidence all at once or not at all"
    with scenarios {
  set_time_limit(5m)
  with_server(() => {
    Department { ann, cy, .. } = set_up_covered_year()
    before = cy.get("/years/2027/map")
    changed = json.encode(biology()).replace(`"write"`, `"speak"`).replace(`"field"`, `"museum"`)
    drop = drop_of(["field"], ["write"])
    reply = simulate(() => put_curriculum("2027", dropping(changed, drop)))

    map = cy.get("/years/2027/map")
    is_saved = reply.end is :status(200) or map.body != before.body
    if is_saved {
      expect map.json_at("curriculum") == changed
      expect map.int_at("status.revision") == before.int_at("status.revision") + 1
      expect map.json_at("evidence.intro.claims") == `{}`
      expect map.json_at("evidence.lab") == before.json_at("evidence.lab")
    }

    write_and_lose_power()
    expect cy.get("/years/2027/map").body == map.body

    // A map wouldn't show a row that was left behind for "field", until that course came back.
    expect put_curriculum("2027", json.encode(biology())).status() == 200
    expect ann.get("/years/2027/courses/field").body
      == if is_saved { no_evidence } else { before.json_at("evidence.field") }
  })
}

// ## Claims that it unconfirms

test "a new wording or a new lead unconfirms just its own claims, even once it's changed back"
    with scenarios {
  with_server(() => {
    Department { ann, .. } = set_up_covered_year()
    examine(ann, "lab", "write")
    original = json.encode(biology())
    change: (Str, Str, List<Text>) = each(
      ("a report", "a Report", [`["write"]`, `["write"]`, `[]`]),
      (`Laboratory","lead":"ann`, `Laboratory","lead":"bo`, [`[]`, `["design","write"]`, `[]`]),
      ("Laboratory", "Bench work", [`[]`, `[]`, `[]`]),
      ("mastered", "introduced", [`[]`, `[]`, `[]`]),
      (`"pick":2`, `"pick":1`, [`[]`, `[]`, `[]`]),
    )

    (was, now, expected) = change
    for at, body in [original.replace(was, now), original] {
      expect_saved(put_curriculum("2027", body), 9 + at)
      expect ["intro", "lab", "field"].map(course => unconfirmed(course)) == expected
    }
  })
}

test "unconfirmed claims follow the curriculum's order when it changes" with scenarios {
  with_server(() => {
    Department { ann, .. } = set_up_covered_year()
    examine(ann, "lab", "write")
    start_next_year()

    var reordered = biology()
    reordered.outcomes.reverse()
    expect_saved(put_curriculum("2028", json.encode(reordered)), 2)
    expect unconfirmed("lab", "2028") == `["write","design"]`
  })
}

test "whatever fails, a rewording unconfirms its claims as it's saved, and a challenge is kept if acknowledged"
    with scenarios {
  set_time_limit(5m)
  with_server(() => {
    Department { cy, .. } = set_up_covered_year()
    reworded = json.encode(biology()).replace("Design an", "Plan an")
    (replaced, challenged) =
      simulate(() => (put_curriculum("2027", reworded), challenge(cy, "lab", "design")))

    map = cy.get("/years/2027/map")
    is_reworded = map.json_at("curriculum") == reworded
    is_challenged = challenges("lab") == design_challenged("cy")
    if replaced.end is :status(200) { expect is_reworded }
    if challenged.end is :status(200) { expect is_challenged }
    expect map.int_at("status.revision")
      == 7 + [is_reworded, is_challenged].count(is_saved => is_saved)
    for course in ["lab", "field"] {
      expect unconfirmed(course) == if is_reworded { `["design"]` } else { "[]" }
    }

    write_and_lose_power()
    expect cy.get("/years/2027/map").body == map.body
  })
}

// ## A curriculum that was fetched earlier

// Gives "intro" this title, in the JSON of the example's curriculum.
fn retitled(curriculum: Str, title: Str) -> Text {
  curriculum.replace(`"intro","title":"A course`, "\"intro\",\"title\":\"{title}")
}

test "a curriculum that was fetched before a handover doesn't undo it" with scenarios {
  with_server(() => {
    _ = start_example()
    di = add_person("di")
    old_copy = fetch_and_hand_over(di)
    before = di.get("/years/2027/map").body

    expect_refused(put_curriculum("2027", retitled(old_copy, "Basics")), 409, "map_changed")

    // That comes before `would_drop_evidence`, whatever `drop` names, and after the other refusals.
    no_field = naming(example(["intro", "lab"], ["design"]), 5)
    for body in [no_field, dropping(no_field, drop_of(["field"], []))] {
      expect_refused(put_curriculum("2027", body), 409, "map_changed")
    }

    mistakes = [
      (`"ann"},{"code":"lab"`, `"nobody"},{"code":"lab"`, "courses[0].lead"),
      (`["intro"]`, `["maths"]`, "required[0]"),
      (`"pick":1`, `"pick":3`, "electives"),
    ]

    for (right, wrong, field) in mistakes {
      expect_bad_field(put_curriculum("2027", old_copy.replace(right, wrong)), field)
    }

    map = di.get("/years/2027/map")
    expect map.body == before and map.int_at("status.revision") == 8 and is_covered()
    for at in 0..3 { expect map.text_at("curriculum.courses.{at}.lead") == "di" }
  })
}

test "a curriculum's revision has to be a whole number, and only matters if it would replace another"
    with scenarios {
  with_server(() => {
    (_, cy) = start_example()
    di = add_person("di")
    old_copy = fetch_and_hand_over(di)
    led_by_di = example(["intro", "lab", "field"], ["design"]).replace(`"ann"`, `"di"`)
    expect fetch_curriculum() == naming(led_by_di, 8)

    basics = retitled(led_by_di, "Basics")
    for seen in [9, 5, 0, -1] {
      expect_refused(put_curriculum("2027", naming(basics, seen)), 409, "map_changed")
    }

    for odd in [`"8"`, "8.5", "null", "true", "[8]"] {
      expect_bad_field(
        put_curriculum("2027", naming(basics, 8).replace(":8}", ":{odd}}")),
        "revision",
      )
    }

    expect_saved(di.put("/years/2027/courses/intro/assessments/exam", exam), 9)
    for seen in [8, 8, 99, -1] {
      expect_saved(put_curriculum("2027", naming(basics, seen)), 10)
    }

    expect di.get("/years/2027/map").json_at("curriculum") == basics
    expect_saved(put_curriculum("2027", retitled(led_by_di, "First steps")), 11)

    expect_saved(approve(cy, 11), 11)
    expect_refused(put_curriculum("2027", old_copy), 409, "year_approved")
    expect_saved(put_curriculum("2030", old_copy), 1)
  })
}

test "a curriculum that was changed and changed back has changed, even after a crash"
    with scenarios {
  with_server(() => {
    _ = start_example()
    _ = add_person("di")
    old_copy = fetch_curriculum()
    expect moved(hand_over("ann", "di")).size == 1 and moved(hand_over("di", "ann")).size == 1
    restart()
    expect_refused(put_curriculum("2027", retitled(old_copy, "Basics")), 409, "map_changed")
    expect_saved(put_curriculum("2027", old_copy), 7)
  })
}

test "of two edits of one fetched curriculum that race, just one is saved" with scenarios {
  with_server(() => {
    _ = start_example()
    edits = ["Basics", "First steps"].map(title => retitled(fetch_curriculum(), title))
    replies = simulate(only: [], () => tasks.map(edits, body => put_curriculum("2027", body)))

    winner = if replies[0].status() == 200 { 0 } else { 1 }
    expect_saved(replies[winner], 6)
    expect_refused(replies[1 - winner], 409, "map_changed")
    expect fetch_curriculum() == edits[winner].replace(":5}", ":6}")
  })
}

test "a curriculum that's fetched and sent back while a handover races it never undoes that"
    with scenarios {
  with_server(() => {
    _ = start_example()
    _ = add_person("di")
    (edited, handed) = simulate(
      only: [],
      () => tasks.all(
        () => put_curriculum("2027", retitled(fetch_curriculum(), "Basics")),
        () => hand_over("ann", "di"),
      ),
    )

    expect moved(handed).size == 1
    led_by_di = example(["intro", "lab", "field"], ["design"]).replace(`"ann"`, `"di"`)
    if edited.status() == 200 {
      expect fetch_curriculum() == naming(retitled(led_by_di, "Basics"), 7)
    } else {
      expect_refused(edited, 409, "map_changed")
      expect fetch_curriculum() == naming(led_by_di, 6)
    }
  })
}
