// Starting a year as a copy of another.
import json
import tasks
import server/scenarios
import ../main { with_server }
import ../samples { biology }
import ./requests {
  admin, approve, as_copied, copy_year, drop_of, dropping, exam, examine, expect_bad_field,
  expect_refused, put_curriculum, restart, revision_now, revoke, start_next_year,
  write_and_lose_power,
}
import ./setups { Department, set_up_covered_year, set_up_department, start_example }

test "the next year starts as a copy, and editing it leaves the approved map alone" with scenarios {
  with_server(() => {
    Department { ann, bo, cy } = set_up_covered_year()
    expect approve(cy, revision_now()).status() == 200
    approved = ["map", "coverage"].map(page => cy.get("/years/2027/{page}").body)

    expect copy_year("2027", "2028").json_at("approval") == "null"
    (source, copied) = (cy.get("/years/2027/map"), cy.get("/years/2028/map"))
    expect copied.json_at("curriculum") == source.json_at("curriculum")
    expect copied.json_at("evidence") == as_copied(source.json_at("evidence"))

    expect ann.delete("/years/2028/courses/lab/claims/design").status() == 200
    expect ann.put("/years/2028/courses/lab/assessments/exam", exam.replace("Final", "Oral"))
        .status()
      == 200
    changed = json.encode(biology()).replace(`"field"`, `"museum"`).replace("ann", "bo")
    drop = drop_of(["field"], [])
    expect put_curriculum("2028", dropping(changed, drop)).status() == 200
    expect_refused(approve(cy, revision_now("2028"), "2028"), 409, "not_covered")
    for course in ["lab", "museum"] { examine(bo, course, "design", "2028") }
    examine(bo, "intro", "write", "2028")
    expect approve(cy, revision_now("2028"), "2028").status() == 200

    revoke("ann")
    restart()
    expect ["map", "coverage"].map(page => cy.get("/years/2027/{page}").body) == approved
  })
}

test "only the administrator copies a year, and never over another" with scenarios {
  with_server(() => {
    Department { ann, .. } = set_up_covered_year()
    expect copy_year("2027", "2028", ann).status() == 403
    expect_bad_field(copy_year("1999", "2028"), "copy_of")
    start_next_year()
    expect_refused(copy_year("2027", "2028"), 409, "year_exists")
  })
}

test "a year that exists is refused before an unknown source, and no year is its own source"
    with scenarios {
  with_server(() => {
    _ = start_example()
    for source in ["2027", "1999"] {
      expect_refused(copy_year(source, "2027"), 409, "year_exists")
    }

    expect_bad_field(copy_year("2028", "2028"), "copy_of")
    expect admin().get("/years").body == `{"years":[{"year":"2027","revision":5,"approval":null}]}`
  })
}

test "a copy that races a revocation names the lead if the revocation came first" with scenarios {
  with_server(() => {
    _ = set_up_department()
    (copied, is_copied_by_then) = simulate(
      only: [],
      () => tasks.all(
        () => copy_year("2027", "2028"),
        () => {
          revoke("bo")
          admin().get("/years").int_at("years.size") == 2
        },
      ),
    )

    warned = copied.json_at("leads_without_token")
    expect warned == `["bo"]` or (is_copied_by_then and warned == "[]")
  })
}

test "whatever fails, what was acknowledged is kept, and a copy is whole or absent" with scenarios {
  set_time_limit(5m)
  with_server(() => {
    Department { cy, .. } = set_up_covered_year()
    seen = revision_now()
    evidence = cy.get("/years/2027/map").json_at("evidence")
    (approval, copied) = simulate(() => (approve(cy, seen), copy_year("2027", "2028")))

    map = cy.get("/years/2027/map")
    expect map.json_at("evidence") == evidence
    if approval.end is :status(200) { expect map.text_at("status.approval.member") == "cy" }

    next = cy.get("/years/2028/map")
    if copied.end is :status(201) or next.status() != 404 {
      expect next.json_at("evidence") == as_copied(evidence)
    }

    write_and_lose_power()
    expect cy.get("/years/2027/map").body == map.body
    expect cy.get("/years/2028/map").status() == next.status()
  })
}
