// People and their tokens.
import json
import tasks
import server/scenarios { Reply, anonymous, checkpoint, count_writes_containing, wait, write }
import server/two_worlds
import ../curriculum { Course, Curriculum, Outcome }
import ../main { admin_token, with_server }
import ../samples { biology }
import ./requests {
  add_person, admin, approve, citing, copy_year, exam, expect_refused, expect_saved, is_covered,
  new_token, profile, put_curriculum, restart, reviewed, revision_now, revoke, set_membership,
  with_token, write_and_lose_power,
}
import ./setups { Department, example, set_up_covered_year, start_example }

test "only the administrator adds people, and their tokens outlast a crash" with scenarios {
  with_server(() => {
    ann = add_person("ann")
    restart()
    expect ann.post("/people", profile("bo")).status() == 403
    expect anonymous().post("/people", profile("bo")).status() == 401
    expect with_token("eve", "a-token-that-nobody-issued").post("/people", profile("bo")).status()
      == 401
  })
}

test "a name is used once, and the administrator's is taken" with scenarios {
  with_server(() => {
    _ = add_person("ann")
    for name in ["ann", "admin"] {
      expect_refused(admin().post("/people", profile(name)), 409, "name_taken")
    }

    expect admin().post("/people", profile("a/b")).status() == 400
  })
}

test "a token stops working once it's replaced or revoked" with scenarios {
  with_server(() => {
    first = add_person("ann")
    second = with_token("ann", new_token("ann"))
    expect first.get("/people").status() == 401
    expect second.get("/people").status() == 403  // She's known, but isn't the administrator.

    revoke("ann")
    expect second.get("/people").status() == 401
    expect admin().post("/people/bo/token", "").status() == 404
  })
}

test "someone whose token is revoked is still known, and their claims still count" with scenarios {
  with_server(() => {
    _ = start_example()
    for _ in 0..2 { revoke("ann") }
    expect admin().get("/people").json_at("people.0")
      == `{"name":"ann","is_on_committee":false,"has_token":false}`
    expect is_covered()
    expect_saved(put_curriculum("2030", example(["intro", "lab", "field"], ["design"])), 1)
  })
}

test "no request replaces or revokes the administrator's token" with scenarios {
  with_server(() => {
    expect admin().post("/people/admin/token", "").status() == 404
    expect admin().delete("/people/admin/token").status() == 404
    expect admin().get("/people").status() == 200
  })
}

test "the administrator sees who is on the committee, and can change that" with scenarios {
  with_server(() => {
    _ = add_person("ann")
    set_membership("ann", is_on_committee: true)
    expect admin().get("/people").body
      == `{"people":[{"name":"ann","is_on_committee":true,"has_token":true}]}`
  })
}

test "whatever fails, a token that was revoked or replaced never works again" with scenarios {
  set_time_limit(5m)
  with_server(() => {
    (ann, bo) = (add_person("ann"), add_person("bo"))
    (revoked, replaced) =
      simulate(() => (admin().delete("/people/ann/token"), admin().post("/people/bo/token", "")))

    statuses = [ann, bo].map(person => person.get("/years").status())
    if revoked.end is :status(204) { expect statuses[0] == 401 }
    if replaced.end is :status(200) { expect statuses[1] == 401 }

    write_and_lose_power()
    expect [ann, bo].map(person => person.get("/years").status()) == statuses
    if replaced.end is :status(200) {
      expect with_token("bo", replaced.text_at("token")).get("/years").status() == 200
    }
  })
}

// ## Keeping tokens secret

test "a token is shown once, and is never saved or logged" with scenarios {
  with_server(() => {
    since = checkpoint()
    var tokens: List<Text> = [admin_token]
    for (path, body) in [("/people", profile("ann-smith")), ("/people/ann-smith/token", copy "")] {
      // The reply to a request with this header is usually saved, to be sent again.
      retrying = admin().with_header("idempotency-key", "attempt-{tokens.size}")
      tokens.push(retrying.post(path, body).text_at("token"))
      expect retrying.post(path, body).status() == 409
    }

    expect tokens.map(token => with_token("anyone", token).get("/people").status())
      == [200, 401, 403]
    wait(10s)
    expect count_writes_containing("ann-smith") > 0  // so the search would find a token too
    for token in tokens {
      expect count_writes_containing(token) == 0 and since.places_reached(token) == []
    }
  })
}

// Ann's token is revoked in one world, so a reply that showed its hash would differ too.
test "no reply to anyone but the administrator depends on a person's token" with scenarios {
  set_time_limit(5m)
  two_worlds.run(with_server, worlds => {
    // Each word of the scene is tried in each input of each route, so this has as few as it can.
    _ = add_person("ann")
    cy = add_person("cy", true)
    curriculum = Curriculum {
      outcomes: [Outcome { code: "ann", title: "ann", required_level: :mastered }],
      courses: [Course { code: "ann", title: "ann", lead: "ann" }],
      required: ["ann"],
      electives: [],
    }

    expect put_curriculum("ann", json.encode(curriculum)).status() == 200
    _ = worlds.secretly(owner: admin(), outsiders: [cy], () => admin().delete("/people/ann/token"))
    expect cy.put("/years/ann/courses/ann/assessments/ann", exam).status() == 403
    expect copy_year("ann", "cy", cy).status() == 403
    expect_refused(approve(cy, 1, "ann"), 409, "not_covered")
  })
}

// ## Permissions that end during a request

// Sends a request's headers, which sign the caller in, and holds back its body until `meanwhile` is
// done.
fn send_slowly(token: Str, request_line: Str, body: Str, meanwhile: fn()) -> Reply {
  headers = [
    "{request_line} HTTP/1.1",
    "host: localhost",
    "authorization: Bearer {token}",
    "content-type: application/json",
    "content-length: {body.size}",
  ]

  expect write("slow", headers.join("\r\n") + "\r\n\r\n", 1s)[0].end is :gave_up
  meanwhile()
  write("slow", body, 1s)[0]
}

test "a token that ends while its request is waiting saves nothing" with scenarios {
  with_server(() => {
    _ = set_up_covered_year()
    before = admin().get("/years/2027/map").body
    (name, request_line, body) = each(
      ("ann", "PUT /years/2027/courses/lab/claims/write", citing("mastered", ["exam"])),
      ("cy", "POST /years/2027/approval", reviewed(revision_now())),
    )

    reply = send_slowly(new_token(name), request_line, body, () => {
      if each(false, true) { _ = new_token(name) } else { revoke(name) }
    })

    // A token that had already ended at sign-in would get another code.
    expect_refused(reply, 401, "token_revoked")
    expect admin().get("/years/2027/map").body == before
    expect send_slowly(new_token(name), request_line, body, () => {}).status() == 200
  })
}

test "nor does a lead or a member who is replaced while their request is waiting" with scenarios {
  with_server(() => {
    _ = set_up_covered_year()
    approval = send_slowly(
      new_token("cy"),
      "POST /years/2027/approval",
      reviewed(revision_now()),
      () => set_membership("cy", is_on_committee: false),
    )

    expect_refused(approval, 403, "not_on_committee")

    led_by_bo = json.encode(biology()).replace("ann", "bo")
    assessment = send_slowly(
      new_token("ann"),
      "PUT /years/2027/courses/lab/assessments/quiz",
      exam,
      () => { expect put_curriculum("2027", led_by_bo).status() == 200 },
    )

    expect_refused(assessment, 403, "not_lead")
  })
}

test "when a claim races the revoking of its token, it's saved first or not at all" with scenarios {
  with_server(() => {
    Department { ann, .. } = set_up_covered_year()
    seen = revision_now()
    (claimed, revision_when_revoked) = simulate(
      only: [],
      () => tasks.all(
        () => ann.put("/years/2027/courses/lab/claims/write", citing("mastered", ["exam"]))
          .status(),
        () => {
          revoke("ann")
          revision_now()
        },
      ),
    )

    expect claimed is 200 | 401
    expect revision_now() == if claimed == 200 { seen + 1 } else { seen }
    expect revision_now() == revision_when_revoked
  })
}
