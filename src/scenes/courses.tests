// A lead's assessments and claims.
import tasks
import server/scenarios
import ../main { with_server }
import ./requests {
  admin, citing, exam, examine, expect_bad_field, expect_refused, expect_saved, no_evidence,
  restart_after_power_loss, revision_now, write_and_lose_power,
}
import ./setups { Department, set_up_covered_year, set_up_department, start_example }

test "only a course's lead gives or withdraws its evidence" with scenarios {
  with_server(() => {
    Department { ann, bo, cy } = set_up_department()
    lab = "/years/2027/courses/lab"
    examine(ann, "lab", "design")
    for other in [bo, cy, admin()] {
      expect other.get(lab).text_at("claims.design.level") == "mastered"
      expect other.put("{lab}/assessments/quiz", exam).status() == 403
      expect other.put("{lab}/claims/write", citing("mastered", ["exam"])).status() == 403
      expect other.delete("{lab}/claims/design").status() == 403
      expect other.delete("{lab}/assessments/exam").status() == 403
    }

    expect_refused(ann.delete("{lab}/assessments/exam"), 409, "assessment_cited")
    for path in ["{lab}/claims/design", "{lab}/assessments/exam"] {
      expect ann.delete(path).status() == 200
      expect ann.delete(path).status() == 404
    }

    expect ann.get(lab).body == no_evidence
  })
}

test "a claim is for one of the year's outcomes, and cites the course's own assessments"
    with scenarios {
  with_server(() => {
    Department { ann, .. } = set_up_department()
    examine(ann, "lab", "design")
    cited = citing("mastered", ["exam"])
    expect_bad_field(ann.put("/years/2027/courses/field/claims/design", cited), "assessments[0]")
    expect ann.put("/years/2027/courses/lab/claims/design", citing("mastered", ["exam", "exam"]))
        .status()
      == 400
    expect ann.put("/years/2027/courses/lab/claims/juggle", cited).status() == 404
    expect ann.put("/years/2027/courses/maths/claims/design", cited).status() == 404
    expect ann.put("/years/2028/courses/lab/claims/design", cited).status() == 404
    expect ann.get("/years/2027/courses/maths").status() == 404
  })
}

test "a course has at most 50 assessments" with scenarios {
  with_server(() => {
    Department { ann, .. } = set_up_department()
    path = "/years/2027/courses/lab/assessments"
    for number in 1..=50 { expect ann.put("{path}/{number}", exam).status() == 200 }
    expect_refused(ann.put("{path}/51", exam), 409, "too_many_assessments")
    expect ann.put("{path}/50", exam).status() == 200
  })
}

test "a claim cites at most 10 assessments" with scenarios {
  with_server(() => {
    (ann, _) = start_example()
    lab = "/years/2027/courses/lab"
    quizzes = List.filled_by(10, at => "quiz{at}")
    for at, quiz in quizzes {
      expect_saved(ann.put("{lab}/assessments/{quiz}", exam), 6 + at)
    }

    eleven = citing("mastered", quizzes + ["exam"])
    expect_bad_field(ann.put("{lab}/claims/design", eleven), "assessments")
    expect_saved(ann.put("{lab}/claims/design", citing("mastered", quizzes)), 16)
  })
}

test "an assessment has a title of at most 500 bytes, a known kind and no other field"
    with scenarios {
  with_server(() => {
    (ann, _) = start_example()
    quiz = "/years/2027/courses/lab/assessments/quiz"
    expect_bad_field(ann.put(quiz, exam.replace("Final exam", "é".repeat(251))), "title")
    expect_bad_field(ann.put(quiz, `{"title":"A quiz","kind":"essay"}`), "kind")

    weighted = ann.put(quiz, `{"title":"A quiz","kind":"exam","weight":1}`)
    expect_refused(weighted, 400, "unknown_name")
    expect_bad_field(weighted, "weight")
    expect_saved(ann.put(quiz, exam.replace("Final exam", "é".repeat(250))), 6)
  })
}

test "edits that race are all kept, and each has its own revision" with scenarios {
  with_server(() => {
    Department { ann, bo, .. } = set_up_department()
    edits = [(ann, "lab", "exam"), (ann, "lab", "quiz"), (bo, "essay", "exam")]
    revisions = simulate(only: [], () => tasks.map(edits, ((lead, course, code)) => {
      lead.put("/years/2027/courses/{course}/assessments/{code}", exam).int_at("revision")
    }))

    expect revisions.sorted() == [2, 3, 4]
    map = ann.get("/years/2027/map")
    for (_, course, code) in edits {
      expect map.json_at("evidence.{course}.assessments.{code}") == exam
    }
  })
}

test "whatever fails, a claim and its revision are saved together, and kept if acknowledged"
    with scenarios {
  set_time_limit(5m)
  with_server(() => {
    Department { ann, cy, .. } = set_up_covered_year()
    before = cy.get("/years/2027/map")
    claimed = citing("practiced", ["exam"])
    reply = simulate(() => ann.put("/years/2027/courses/lab/claims/design", claimed))

    map = cy.get("/years/2027/map")
    if reply.end is :status(200) or map.body != before.body {
      expect map.json_at("evidence.lab.claims.design") == claimed
      expect map.int_at("status.revision") == before.int_at("status.revision") + 1
    }

    write_and_lose_power()
    expect cy.get("/years/2027/map").body == map.body
  })
}

// The second save has nothing to write, but mustn't be acknowledged until the first is on the disk.
test "whatever fails, a claim that's sent twice at once is one change, and kept if acknowledged"
    with scenarios {
  set_time_limit(5m)
  with_server(() => {
    Department { ann, cy, .. } = set_up_covered_year()
    seen = revision_now()
    claimed = citing("practiced", ["exam"])
    replies = simulate(() => tasks.map_index(2, _ => {
      ann.put("/years/2027/courses/lab/claims/design", claimed)
    }))

    restart_after_power_loss()
    map = cy.get("/years/2027/map")
    is_saved = map.json_at("evidence.lab.claims.design") == claimed
    expect map.int_at("status.revision") == if is_saved { seen + 1 } else { seen }
    for reply in replies {
      if reply.end is :status(200) { expect is_saved and reply.int_at("revision") == seen + 1 }
    }
  })
}
