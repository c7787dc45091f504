// The to-do list, of the claims that count for nothing.
import tasks
import server/scenarios { anonymous }
import ../main { with_server }
import ./requests { challenge, citing, confirm, examine, expect_saved, left_to_do, start_next_year }
import ./setups { Department, set_up_covered_year }

test "the to-do list has each claim that counts for nothing, in the curriculum's order"
    with scenarios {
  with_server(() => {
    Department { ann, bo, cy } = set_up_covered_year()
    expect left_to_do("2027") == []
    expect_saved(bo.put("/years/2027/courses/essay/claims/write", citing("mastered", [])), 8)
    expect_saved(challenge(cy, "essay", "write"), 9)
    examine(ann, "intro", "design")
    start_next_year()
    expect_saved(confirm(ann, "lab", 1, "2028"), 2)

    anns: List<Text> = [
      "intro ann design: unconfirmed",
      "intro ann write: unconfirmed",
      "field ann design: unconfirmed",
    ]

    bos: List<Text> = ["essay bo write: no_assessment unconfirmed challenged"]
    expect left_to_do("2028") == anns + bos
    expect left_to_do("2028", "?lead=ann") == anns and left_to_do("2028", "?lead=bo") == bos
    for name in ["cy", "Ann", "nobody", "a%20b", ""] {
      expect left_to_do("2028", "?lead={name}") == []
    }

    list = bo.get("/years/2028/todo")
    expect list.json_at("status") == bo.get("/years/2028/map").json_at("status")
    expect list.json_at("claims.0.outcome")
      == `{"code":"design","title":"Design an experiment","required_level":"mastered"}`
    expect bo.get("/years/2029/todo").status() == 404
    expect anonymous().get("/years/2028/todo").status() == 401
  })
}

test "a to-do list that races a confirmation is that of the revision that it names" with scenarios {
  with_server(() => {
    Department { ann, cy, .. } = set_up_covered_year()
    start_next_year()
    (list, _) = simulate(
      only: [],
      () => tasks.all(() => cy.get("/years/2028/todo"), () => confirm(ann, "lab", 1, "2028")),
    )

    expect (list.int_at("status.revision"), list.int_at("claims.size")) is (1, 3) | (2, 2)
  })
}
