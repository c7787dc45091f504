// These tests run the real server on a simulated network, disk and clock.
import json
import server/scenarios { TestClient, anonymous, as_user, kill, start }

const admin_token = "the-administrator's-token"

fn with_server(scene: fn()) {
  scenarios.run(main, settings: ["ADMIN_TOKEN={admin_token}"], scene)
}

fn with_token(name: Str, token: Str) -> TestClient {
  as_user(name).with_header("authorization", "Bearer {token}")
}

fn admin() -> TestClient { with_token("admin", admin_token) }

fn profile(name: Str, is_on_committee: Bool = false) -> Text {
  json.object().put("name", name).put("is_on_committee", is_on_committee).finish()
}

fn add_person(name: Str, is_on_committee: Bool = false) -> TestClient {
  with_token(name, admin().post("/people", profile(name, is_on_committee)).text_at("token"))
}

// ## People

test "only the administrator adds people, and their tokens outlast a crash" with scenarios {
  with_server(() => {
    ann = add_person("ann")
    kill()
    start([])
    expect ann.post("/people", profile("bo")).status() == 403
    expect anonymous().post("/people", profile("bo")).status() == 401
    expect with_token("eve", "a-token-that-nobody-issued").post("/people", profile("bo")).status()
      == 401
  })
}

test "a name is used once, and the administrator's is taken" with scenarios {
  with_server(() => {
    _ = add_person("ann")
    for name in ["ann", "admin"] {
      expect admin().post("/people", profile(name)).text_at("error") == "name_taken"
    }

    expect admin().post("/people", profile("a/b")).status() == 400
  })
}

test "a token stops working once it's replaced or revoked" with scenarios {
  with_server(() => {
    first = add_person("ann")
    second = with_token("ann", admin().post("/people/ann/token", "").text_at("token"))
    expect first.get("/people").status() == 401
    expect second.get("/people").status() == 403  // She's known, but isn't the administrator.

    expect admin().delete("/people/ann/token").status() == 204
    expect second.get("/people").status() == 401
    expect admin().post("/people/bo/token", "").status() == 404
  })
}

test "the administrator sees who is on the committee, and can change that" with scenarios {
  with_server(() => {
    _ = add_person("ann")
    expect admin().put("/people/ann", `{"is_on_committee":true}`).status() == 204
    expect admin().get("/people").body
      == `{"people":[{"name":"ann","is_on_committee":true,"has_token":true}]}`
  })
}
