// Sends the same random requests to the server and to the plain model in src/model.tests, and
// compares the two.
import json
import random
import server/scenarios { Reply, TestClient }
import ../curriculum { Level }
import ../evidence { Evidence }
import ../main { with_server }
import ../model
import ../names { Code }
import ./requests {
  admin, approve, challenge, citing, confirm, copy_year, drop_of, dropping, exam, expect_refused,
  hand_over, left_to_do, lift, moved, naming, new_token, put_curriculum, restart_after_power_loss,
  revoke, set_membership, with_token,
}
import ./setups { set_up_covered_year }

test "the server agrees with a plain model, and still does after a power loss" (seed: u64)
    with scenarios {
  set_time_limit(5m)
  with_server(() => {
    // It starts from a covered year, or few runs would get as far as an approval.
    people = set_up_covered_year()
    set_membership("bo", is_on_committee: true)
    var rng = random.new(seed), expected = model.Department {}
    _ = expected.set_up(:this_year, :full)
    examined: List<(model.Course, model.Outcome)> = [
      (:intro, :write),
      (:lab, :design),
      (:field, :design),
    ]
    for (course, outcome) in examined {
      made = model.Claim { level: :mastered, cites_exam: true }
      _ = expected.change(:ann, :this_year, course, :add_exam)
      _ = expected.change(:ann, :this_year, course, :make_claim(outcome, made))
    }

    var clients: List<TestClient> = [admin(), people.ann, people.bo, people.cy]
    for step in 1..=60 {
      take_step(edit rng, edit expected, edit clients)
      if step % 30 == 0 { restart_after_power_loss() }

      if step % 4 == 0 {
        for year, map in expected.years { expect_map(year, map) }
      }
    }
  })
}

fn expect_map(year: model.Year, expected: model.YearMap) {
  map = admin().get("/years/{year.code()}/map")
  expect map.int_at("status.revision") == expected.revision
  expect (map.json_at("status.approval") != "null") == expected.is_approved
  expect map.json_at("curriculum") == json.encode(expected.curriculum())

  evidence = json.decode<Map<Text, Evidence>>(map.json_at("evidence"))
  for course in model.Course.all {
    shown = evidence.get(course.name) else Evidence {}
    expect shown.assessments.keys() == if expected.exams.has(course) { ["exam"] } else { [] }
    for outcome in model.Outcome.all {
      made = shown.claims.get(Code(outcome.name))
        .map(each => model.Claim { level: each.level, cites_exam: each.assessments == ["exam"] })
      expect made == expected.claims.get((course, outcome))
      expect shown.challenges.get(Code(outcome.name)).map(each => "{each.member}: {each.reason}")
        == expected.challenges.get((course, outcome))
          .map(each => "{each.member.name}: {each.reason}")
    }

    unconfirmed = expected.plan.outcomes().filter(each => expected.is_unconfirmed(course, each))
    expect shown.unconfirmed == unconfirmed.map(outcome => Code(outcome.name))
  }

  expect left_to_do(year.code()) == expected.todo(none)
  expect left_to_do(year.code(), "?lead=bo") == expected.todo(:bo)

  report = admin().get("/years/{year.code()}/coverage")
  for at, outcome in expected.plan.outcomes() {
    expect report.json_at("outcomes.{at}.is_covered") == "{expected.covers(outcome)}"
  }
}

// ## Choosing a step

// Each kind of step is drawn in proportion to its weight.
table Step   | weight: Size {
  curriculum | 2
  year_copy  | 1
  approval   | 2
  challenge  | 4
  handover   | 2
  lead_edit  | 12
}

// Sends one random request to both, and expects the same status. There's a client for each Caller.
// `caller` is usually a lead, and the steps that are for someone else try them only now and then.
fn take_step(
  edit rng: random.Rng,
  edit expected: model.Department,
  edit clients: List<TestClient>,
) {
  year = pick(edit rng, model.Year.all)
  caller = pick<model.Caller>(edit rng, [:ann, :ann, :ann, :bo, :bo, :cy, :admin])
  match pick(edit rng, Step.all.flat_map(step => List.filled(step.weight, step))) {
    :curriculum => send_plan(edit rng, edit expected, year)
    :year_copy => send_copy(edit rng, edit expected, edit clients)
    :approval => send_approval(edit rng, edit expected, clients, caller, year)
    :challenge => send_challenge(edit rng, edit expected, clients, caller, year)
    :handover => send_handover(edit rng, edit expected, clients, caller)
    :lead_edit => send_lead_edit(edit rng, edit expected, clients, caller, year)
  }
}

fn pick<T: Copy>(edit rng: random.Rng, choices: [T]) -> T { choices[rng.below(choices.size)] }

// A year that isn't set up is at revision 0.
fn revision_in(expected: model.Department, year: model.Year) -> Int {
  expected.years.get(year)?.revision else 0
}

// ## Each kind of step

// Sends a random curriculum to both, with a random `drop` or none, and a `revision` or none.
fn send_plan(edit rng: random.Rng, edit expected: model.Department, year: model.Year) {
  plan = pick(edit rng, model.Plan.all)
  var body = json.encode(plan.curriculum()), drop = model.Drop {}
  if rng.below(4) > 0 {
    for course in model.Course.all {
      if rng.below(4) > 0 { drop.courses.push(course) }
    }

    for outcome in model.Outcome.all {
      if rng.below(4) > 0 { drop.outcomes.push(outcome) }
    }

    body = dropping(body, drop_json(drop))
  }

  current = revision_in(expected, year)
  seen = pick<Int?>(edit rng, [none, none, current, current - 1, rng.below(current + 2)])
  if seen is some(revision) { body = naming(body, revision) }

  reply = put_curriculum(year.code(), body)
  expect reply.status() == expected.set_up(year, plan, drop, seen)
  if reply.status() == 409 and expected.years.get(year) is some(map) and not map.is_approved {
    if seen is some(revision) and map.is_out_of_date(revision) {
      expect_refused(reply, 409, "map_changed")
    } else {
      expect reply.json_at("drop") == drop_json(map.at_stake(plan))
    }
  }
}

fn drop_json(drop: model.Drop) -> Text {
  drop_of(drop.courses.map(course => course.name), drop.outcomes.map(outcome => outcome.name))
}

// Has both copy the year while some people's tokens are revoked, and then issues them new ones.
fn send_copy(
  edit rng: random.Rng,
  edit expected: model.Department,
  edit clients: List<TestClient>,
) {
  var revoked = List<model.Caller>()
  for person in model.Caller.all {
    if person is not :admin and rng.below(2) == 0 { revoked.push(person) }
  }

  for person in revoked { revoke(person.name) }
  reply = copy_year("2027", "2028")
  expect reply.status() == expected.copy_forward()
  if reply.status() == 201 and expected.years.get(:next_year) is some(map) {
    expect reply.json_at("leads_without_token") == json.encode(map.leads_without_token(revoked))
  }

  for person in revoked {
    clients[Int(person)] = with_token(person.name, new_token(person.name))
  }
}

fn send_approval(
  edit rng: random.Rng,
  edit expected: model.Department,
  clients: [TestClient],
  caller: model.Caller,
  year: model.Year,
) {
  member = pick<model.Caller>(edit rng, [:cy, :cy, caller])
  revision = revision_in(expected, year) + pick(edit rng, [0, 0, 0, -1, 1])
  expect approve(clients[Int(member)], revision, year.code()).status()
    == expected.approve(member, year, revision)
}

// Sets a challenge, or lifts one.
fn send_challenge(
  edit rng: random.Rng,
  edit expected: model.Department,
  clients: [TestClient],
  caller: model.Caller,
  year: model.Year,
) {
  member = pick<model.Caller>(edit rng, [:cy, :bo, caller])
  (course, outcome) = (pick(edit rng, model.Course.all), pick(edit rng, model.Outcome.all))
  reason = pick<Text?>(edit rng, ["too easy", "too short", none])
  reply = if reason is some(given) {
    challenge(clients[Int(member)], course.name, outcome.name, year.code(), given)
  } else {
    lift(clients[Int(member)], course.name, outcome.name, year.code())
  }

  expect reply.status() == expected.challenge(member, year, course, outcome, reason)
}

fn send_handover(
  edit rng: random.Rng,
  edit expected: model.Department,
  clients: [TestClient],
  caller: model.Caller,
) {
  sender = pick<model.Caller>(edit rng, [:admin, :admin, :admin, caller])
  (from, to) = (pick(edit rng, model.Caller.all), pick(edit rng, model.Caller.all))
  reply = hand_over(from.name, to.name, clients[Int(sender)])
  expect reply.status() == model.handover_status(sender, from, to)
  if reply.status() == 200 {
    expect moved(reply) == expected.hand_over(from, to)
    expect reply.json_at("approved_years") == json.encode(expected.approved_years(from))
  }
}

// Sends one of the requests that are for a course's lead.
fn send_lead_edit(
  edit rng: random.Rng,
  edit expected: model.Department,
  clients: [TestClient],
  caller: model.Caller,
  year: model.Year,
) {
  (course, outcome) = (pick(edit rng, model.Course.all), pick(edit rng, model.Outcome.all))
  made = model.Claim { level: pick(edit rng, Level.all), cites_exam: rng.below(3) > 0 }
  change = pick<model.Edit>(edit rng, [
    :add_exam,
    :remove_exam,
    :make_claim(outcome, made),
    :make_claim(outcome, made),
    :withdraw(outcome),
    :confirm(revision_in(expected, year) + pick(edit rng, [1, 0, -1, -2, -3])),
  ])
  expect request_edit(clients[Int(caller)], year, course, change).status()
    == expected.change(caller, year, course, change)
}

fn request_edit(
  caller: TestClient,
  year: model.Year,
  course: model.Course,
  change: model.Edit,
) -> Reply {
  path = "/years/{year.code()}/courses/{course.name}"
  match change {
    :add_exam => caller.put("{path}/assessments/exam", exam)
    :remove_exam => caller.delete("{path}/assessments/exam")
    :make_claim(outcome, made) => {
      cited: List<Text> = if made.cites_exam { ["exam"] } else { [] }
      caller.put("{path}/claims/{outcome.name}", citing(made.level.name, cited))
    }
    :withdraw(outcome) => caller.delete("{path}/claims/{outcome.name}")
    :confirm(seen) => confirm(caller, course.name, seen, year.code())
  }
}
