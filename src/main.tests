// These tests run the real server on a simulated network, disk and clock.
import json
import server/scenarios { TestClient, anonymous, as_user, kill, start }
import ./samples { biology }

const admin_token = "the-administrator's-token"

fn with_server(scene: fn()) {
  scenarios.run(main, settings: ["ADMIN_TOKEN={admin_token}"], scene)
}

fn with_token(name: Str, token: Str) -> TestClient {
  as_user(name).with_header("authorization", "Bearer {token}")
}

fn admin() -> TestClient { with_token("admin", admin_token) }

fn profile(name: Str, is_on_committee: Bool = false) -> Text {
  json.object().put("name", name).put("is_on_committee", is_on_committee).finish()
}

fn add_person(name: Str, is_on_committee: Bool = false) -> TestClient {
  with_token(name, admin().post("/people", profile(name, is_on_committee)).text_at("token"))
}

// ## People

test "only the administrator adds people, and their tokens outlast a crash" with scenarios {
  with_server(() => {
    ann = add_person("ann")
    kill()
    start([])
    expect ann.post("/people", profile("bo")).status() == 403
    expect anonymous().post("/people", profile("bo")).status() == 401
    expect with_token("eve", "a-token-that-nobody-issued").post("/people", profile("bo")).status()
      == 401
  })
}

test "a name is used once, and the administrator's is taken" with scenarios {
  with_server(() => {
    _ = add_person("ann")
    for name in ["ann", "admin"] {
      expect admin().post("/people", profile(name)).text_at("error") == "name_taken"
    }

    expect admin().post("/people", profile("a/b")).status() == 400
  })
}

test "a token stops working once it's replaced or revoked" with scenarios {
  with_server(() => {
    first = add_person("ann")
    second = with_token("ann", admin().post("/people/ann/token", "").text_at("token"))
    expect first.get("/people").status() == 401
    expect second.get("/people").status() == 403  // She's known, but isn't the administrator.

    expect admin().delete("/people/ann/token").status() == 204
    expect second.get("/people").status() == 401
    expect admin().post("/people/bo/token", "").status() == 404
  })
}

test "the administrator sees who is on the committee, and can change that" with scenarios {
  with_server(() => {
    _ = add_person("ann")
    expect admin().put("/people/ann", `{"is_on_committee":true}`).status() == 204
    expect admin().get("/people").body
      == `{"people":[{"name":"ann","is_on_committee":true,"has_token":true}]}`
  })
}

// ## Setting up a year

data Department { ann: TestClient, bo: TestClient, cy: TestClient }

// Sets up biology for 2027. Ann and Bo lead its courses, and Cy is on the committee.
fn set_up_department() -> Department {
  people = Department { ann: add_person("ann"), bo: add_person("bo"), cy: add_person("cy", true) }
  expect admin().put("/years/2027/curriculum", json.encode(biology())).status() == 200
  people
}

test "the administrator sets up a year, which everyone who is signed in can read" with scenarios {
  with_server(() => {
    Department { ann, cy, .. } = set_up_department()
    body = json.encode(biology())
    expect ann.get("/years/2027/curriculum").body == body
    expect ann.get("/years").text_at("years.0.year") == "2027"
    expect ann.get("/years/2028/curriculum").status() == 404
    expect anonymous().get("/years/2027/curriculum").status() == 401

    for other in [ann, cy] {
      expect other.put("/years/2027/curriculum", body).status() == 403
    }

    expect admin().put("/years/2027/curriculum", body).int_at("revision") == 2
  })
}

test "a mistake in a curriculum is refused, and its field is named" with scenarios {
  with_server(() => {
    _ = set_up_department()
    mistakes = [
      (`"code":"write"`, `"code":"design"`, "outcomes[1]"),
      (`"mastered"`, `"expert"`, "outcomes[0].required_level"),
      (`"code":"lab"`, `"code":"intro"`, "courses[1]"),
      (`"lead":"bo"`, `"lead":"eve"`, "courses[3].lead"),
      (`["intro"]`, `["intro","intro"]`, "required[1]"),
      (`["intro"]`, `["maths"]`, "required[0]"),
      (`["lab",`, `["maths",`, "electives[0].courses[0]"),
      (`["lab",`, `["field",`, "electives[0].courses[1]"),
      (`"pick":2`, `"pick":0`, "electives[0].pick"),
      (`"pick":2`, `"pick":4`, "electives"),
      (`["intro"]`, `["lab","field"]`, "electives"),
      (
        `"electives":[`,
        `"electives":[{"code":"options","pick":1,"courses":["lab"]},`,
        "electives[1]",
      ),
    ]

    for (right, wrong, field) in mistakes {
      reply = admin().put("/years/2028/curriculum", json.encode(biology()).replace(right, wrong))
      expect reply.status() == 400 and reply.text_at("field") == field
    }

    no_outcomes = `{"outcomes":[],"courses":[],"required":[],"electives":[]}`
    expect admin().put("/years/2028/curriculum", no_outcomes).text_at("field") == "outcomes"
    expect admin().get("/years").int_at("years.size") == 1
  })
}
