// The requests that scenes send, and what they often expect of a reply. A helper that takes a year
// last uses 2027 unless it's given another.
import json
import server/scenarios { Reply, TestClient, as_user, kill, power_loss, start }
import ../curriculum { Outcome }
import ../evidence { Evidence }
import ../main { admin_token }

// ## Replies

pub fn expect_saved(reply: Reply, revision: Int) {
  expect reply.status() == 200 and reply.int_at("revision") == revision
}

pub fn expect_refused(reply: Reply, status: Int, code: Str) {
  expect reply.status() == status and reply.text_at("error") == code
}

// The request got 400, and its reply names this field.
pub fn expect_bad_field(reply: Reply, field: Str) {
  expect reply.status() == 400 and reply.text_at("field") == field
}

pub fn expect_at_stake(reply: Reply, courses: [Text], outcomes: [Text]) {
  expect_refused(reply, 409, "would_drop_evidence")
  expect reply.json_at("drop") == drop_of(courses, outcomes)
}

// ## People

pub fn with_token(name: Str, token: Str) -> TestClient {
  as_user(name).with_header("authorization", "Bearer {token}")
}

pub fn admin() -> TestClient { with_token("admin", admin_token) }

pub fn profile(name: Str, is_on_committee: Bool = false) -> Text {
  json.object().put("name", name).put("is_on_committee", is_on_committee).finish()
}

pub fn add_person(name: Str, is_on_committee: Bool = false) -> TestClient {
  with_token(name, admin().post("/people", profile(name, is_on_committee)).text_at("token"))
}

pub fn set_membership(name: Str, is_on_committee: Bool) {
  body = json.object().put("is_on_committee", is_on_committee).finish()
  expect admin().put("/people/{name}", body).status() == 204
}

pub fn new_token(name: Str) -> Text { admin().post("/people/{name}/token", "").text_at("token") }

pub fn revoke(name: Str) {
  expect admin().delete("/people/{name}/token").status() == 204
}

// ## Curricula and copies

pub fn put_curriculum(year: Str, body: Str, caller: TestClient = admin()) -> Reply {
  caller.put("/years/{year}/curriculum", body)
}

pub fn fetch_curriculum(year: Str = "2027") -> Text { admin().get("/years/{year}/curriculum").body }

pub fn drop_of(courses: [Text], outcomes: [Text]) -> Text {
  json.object().put("courses", courses).put("outcomes", outcomes).finish()
}

// Adds a `drop` to a curriculum. Both are JSON.
pub fn dropping(curriculum: Str, drop: Str) -> Text {
  "{curriculum.trim_suffix("}")},\"drop\":{drop}}"
}

// Adds a `revision` to a curriculum's JSON, as fetching it does.
pub fn naming(curriculum: Str, revision: Int) -> Text {
  "{curriculum.trim_suffix("}")},\"revision\":{revision}}"
}

pub fn copy_year(source: Str, year: Str, caller: TestClient = admin()) -> Reply {
  caller.post("/years", json.object().put("year", year).put("copy_of", source).finish())
}

// Starts 2028 as a copy of 2027.
pub fn start_next_year() {
  reply = copy_year("2027", "2028")
  expect reply.status() == 201 and reply.int_at("revision") == 1
}

// The evidence of `set_up_covered_year`, as a copy should have it.
pub fn as_copied(evidence: Str) -> Text {
  var copied = json.decode<Map<Text, Evidence>>(evidence)
  for _, edit given in copied { given.unconfirmed = given.claims.keys() }
  json.encode(copied)
}

// ## Evidence

pub const exam = `{"title":"Final exam","kind":"exam"}`

pub const no_evidence = `{"assessments":{},"claims":{},"unconfirmed":[],"challenges":{}}`

pub fn citing(level: Str, assessments: [Text]) -> Text {
  json.object().put("level", level).put("assessments", assessments).finish()
}

// Gives a course an exam, and claims that it shows mastery of an outcome.
pub fn examine(lead: TestClient, course: Str, outcome: Str, year: Str = "2027") {
  path = "/years/{year}/courses/{course}"
  expect lead.put("{path}/assessments/exam", exam).status() == 200
  expect lead.put("{path}/claims/{outcome}", citing("mastered", ["exam"])).status() == 200
}

pub fn confirm(lead: TestClient, course: Str, revision: Int, year: Str = "2027") -> Reply {
  lead.post("/years/{year}/courses/{course}/confirmation", reviewed(revision))
}

pub fn unconfirmed(course: Str, year: Str = "2027") -> Text {
  admin().get("/years/{year}/courses/{course}").json_at("unconfirmed")
}

// ## Challenges

pub const doubt = "I doubt it"

pub fn challenge(
  member: TestClient,
  course: Str,
  outcome: Str,
  year: Str = "2027",
  reason: Str = doubt,
) -> Reply {
  path = "/years/{year}/courses/{course}/claims/{outcome}/challenge"
  member.put(path, json.object().put("reason", reason).finish())
}

pub fn lift(member: TestClient, course: Str, outcome: Str, year: Str = "2027") -> Reply {
  member.delete("/years/{year}/courses/{course}/claims/{outcome}/challenge")
}

pub fn challenges(course: Str, year: Str = "2027") -> Text {
  admin().get("/years/{year}/courses/{course}").json_at("challenges")
}

pub fn design_challenged(member: Str, reason: Str = doubt) -> Text {
  json.object().object("design", json.object().put("member", member).put("reason", reason)).finish()
}

// ## Reports and approval

pub fn revision_now(year: Str = "2027") -> Int {
  admin().get("/years/{year}/map").int_at("status.revision")
}

pub fn is_covered(year: Str = "2027") -> Bool {
  admin().get("/years/{year}/coverage").json_at("is_covered") == "true"
}

data Listed is json.Json { course: Text, lead: Text, outcome: Outcome, reasons: List<Text> }

// Writes each claim as "COURSE LEAD OUTCOME: REASONS".
pub fn left_to_do(year: Str, query: Str = "") -> List<Text> {
  claims = json.decode<List<Listed>>(admin().get("/years/{year}/todo{query}").json_at("claims"))
  claims.map(each => "{each.course} {each.lead} {each.outcome.code}: {each.reasons.join(" ")}")
}

pub fn reviewed(revision: Int) -> Text { json.object().put("revision", revision).finish() }

pub fn approve(member: TestClient, revision: Int, year: Str = "2027") -> Reply {
  member.post("/years/{year}/approval", reviewed(revision))
}

// ## Handovers

pub fn hand_over(from: Str, to: Str, caller: TestClient = admin()) -> Reply {
  caller.post("/people/{from}/handover", json.object().put("to", to).finish())
}

data Handed is json.Json { year: Text, revision: Int, courses: List<Text> }

// Writes each year as "YEAR at REVISION: COURSES".
pub fn moved(reply: Reply) -> List<Text> {
  expect reply.status() == 200
  years = json.decode<List<Handed>>(reply.json_at("years"))
  years.map(each => "{each.year} at {each.revision}: {each.courses.join(" ")}")
}

// ## Crashes

pub fn restart() {
  kill()
  start([])
}

pub fn restart_after_power_loss() {
  power_loss()
  start([])
}

// A failed sync may leave bytes that only look saved. This builds on them, and then cuts the power.
pub fn write_and_lose_power() {
  _ = add_person("di")
  restart_after_power_loss()
}
