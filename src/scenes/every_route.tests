// These try every route, with callers and requests that nobody thought of.
import json
import server/access_test { Customer }
import server/request_search
import server/scenarios
import ../main { with_server }
import ../samples { biology }
import ./requests {
  add_person, admin, approve, challenge, confirm, copy_year, examine, hand_over, lift, moved,
  put_curriculum, revision_now,
}

// Gives `name` a year that's approved and one that's a draft, and sends each route a request that
// works, so that the next two tests can vary them.
fn set_up_customer(name: Str) -> Customer {
  (lead, member) = (add_person("{name}-lead"), add_person("{name}-member", true))
  (year, draft) = ("{name}-2027", "{name}-2028")
  curriculum = json.encode(biology()).replace(`"bo"`, `"ann"`).replace(`"ann"`, "\"{name}-lead\"")
  expect put_curriculum(year, curriculum).status() == 200
  for outcome in ["design", "write"] { examine(lead, "intro", outcome, year) }
  expect approve(member, revision_now(year), year).status() == 200

  expect copy_year(year, draft).status() == 201
  expect confirm(lead, "intro", 1, draft).status() == 200
  examine(lead, "lab", "design", draft)
  for outcome in ["design", "write"] {
    expect challenge(member, "intro", outcome, draft).status() == 200
  }

  expect lift(member, "intro", "write", draft).status() == 200
  for part in ["claims/design", "assessments/exam"] {
    expect lead.delete("/years/{draft}/courses/lab/{part}").status() == 200
  }

  for (from, to) in [("lead", "member"), ("member", "lead")] {
    expect moved(hand_over("{name}-{from}", "{name}-{to}")).size == 1
  }

  challenges = "/years/:year/courses/:course/claims/:outcome/challenge"
  Customer {
    people: [lead, member],
    staff: [admin()],
    staff_only: ["/people/*", "POST /years", "PUT /years/:year/curriculum"],
    refused: [
      (lead, "POST /years/:year/approval"),
      (lead, "PUT DELETE {challenges}"),
      (member, "POST PUT DELETE /years/:year/courses/* except {challenges}"),
    ],
  }
}

// The department shares all of its maps, so this is about roles and tokens.
test "each route refuses the wrong roles, and tokens that were never issued" with scenarios {
  set_time_limit(5m)
  access_test.run(with_server, set_up_customer, [:shared("/*")])
}

test "no sequence of requests breaks a rule or panics" (seed: request_search.Seed) with scenarios {
  request_search.run(with_server, seed, set_up_customer)
}
