// Signing in, and the administrator's routes for the people who may.
import codec
import error
import json { Json }
import keys
import server/auth
import server/http { Created, Reply, Request, Response, Staff }
import server/verbs { Verbs }
import ./fields { bad_field }
import ./names { Code }
import ./reads
import ./state { admin_name, admin_role, check_admin, database, HandedYear, Person, State }
import ./writes

// A person is never removed, since the maps of past years name them. Revoke their token instead.
pub fn add_routes(edit router: http.Router<Text>) {
  router.read("GET /people", list_people)
  writes.add_routes(edit router, group => {
    group.write("POST /people", add_person)
    group.write("PUT /people/:name", set_membership)
    group.write("POST /people/:name/token", replace_token)
    group.write("DELETE /people/:name/token", revoke_token)
    group.write("POST /people/:name/handover", hand_over)
  })
}

pub fn sign_in(request: http.SignInRequest, admin_token: keys.Key) -> auth.SignIn<Text> {
  admin = auth.verify_key(admin_name, request.bearer(), admin_token) catch e {
    return auth.key_unavailable(e)
  }

  if admin is not none { return auth.by_proof(admin, admin_role) }

  auth.by_hash(request.bearer(), hash => {
    (name, _) =
      database.state().people.find(it => it.token_hash, codec.hex(hash)) else return :unknown
    :found(name, 0)
  })
}

data Profile is Json { name: Code, is_on_committee: Bool }

fn add_person(admin: Staff<Text>, request: Request, new: Profile) -> Response {
  token = auth.new_token()
  database.write(request, admin, (state, tx) => {
    check_admin(tx)
    if new.name == admin_name or state.people.has(new.name) {
      fail error.conflict("that name is taken", code: "name_taken")
    }

    person = Person { is_on_committee: new.is_on_committee, token_hash: codec.hex(token.hash) }
    state.people.insert(new.name, person)
    Created(new).respond().with_token("token", token)
  })
}

data Listed is Json { name: Text, is_on_committee: Bool, has_token: Bool }
data People is Json { people: List<Listed> }

fn list_people(_: Staff<Text>, request: Request) -> Response {
  reads.reply(request, state => {
    people = state.people.all().to_list().map(((name, person)) => Listed {
      name,
      is_on_committee: person.is_on_committee,
      has_token: person.token_hash is not none,
    })

    People { people }
  })
}

data Membership is Json { is_on_committee: Bool }

fn set_membership(admin: Staff<Text>, request: Request, name: Str, new: Membership) -> Response {
  change_person(admin, request, name, person => person.is_on_committee = new.is_on_committee)
}

fn replace_token(admin: Staff<Text>, request: Request, name: Str) -> Response {
  token = auth.new_token()
  change_person(admin, request, name, person => person.token_hash = codec.hex(token.hash))
    .with_token("token", token)
}

fn revoke_token(admin: Staff<Text>, request: Request, name: Str) -> Response {
  change_person(admin, request, name, person => person.token_hash = none)
}

fn change_person(
  admin: Staff<Text>,
  request: Request,
  name: Str,
  change: pure fn(edit Person),
) -> Response {
  database.write(request, admin, (state, tx) => {
    check_admin(tx)
    if not state.people.update(name, change) { fail error.not_found() }
    http.empty(204)
  })
}

data Successor is Json { to: Code }
data Handover is Json { years: List<HandedYear>, approved_years: List<Text> }

// The body is read late, so that an unknown name gets 404 whatever `to` is.
fn hand_over(
  admin: Staff<Text>,
  request: Request,
  name: Code,
  sent: http.Later<Successor>,
) -> Response {
  claim before State.hand_over(_, from, _) { from == name }
  claim before State.approved_years_of(_, lead) { lead == name }

  database.write(request, admin, (state, tx) => {
    check_admin(tx)
    if not state.people.has(name) { fail error.not_found() }

    Successor { to } = sent.read()
    if not state.people.has(to) { fail bad_field("to", "isn't a known person") }

    years = state.hand_over(name, to)
    http.json_of(200, Handover { years, approved_years: state.approved_years_of(name) })
  })
}
