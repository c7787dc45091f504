// Signing in, and the administrator's routes for the people who may.
import codec
import error
import json { Json }
import keys
import server/auth
import server/http { Created, Reply, Request, Response, Staff }
import server/verbs { Verbs }
import ./names { Code }
import ./state { admin_name, admin_role, database, Person }

pub fn add_routes(edit router: http.Router<Text>) { router.write("POST /people", add_person) }

pub fn sign_in(request: http.SignInRequest, admin_token: keys.Key) -> auth.SignIn<Text> {
  admin = auth.verify_key(admin_name, request.bearer(), admin_token) catch e {
    return auth.key_unavailable(e)
  }

  if admin is not none { return auth.by_proof(admin, admin_role) }

  auth.by_hash(request.bearer(), hash => {
    (name, _) =
      database.state().people.find(it => it.token_hash, codec.hex(hash)) else return :unknown
    :found(name, 0)
  })
}

data Profile is Json { name: Code, is_on_committee: Bool }

fn add_person(admin: Staff<Text>, request: Request, new: Profile) -> Response {
  token = auth.new_token()
  database.write(request, admin, (state, _) => {
    if new.name == admin_name or state.people.has(new.name) {
      fail error.conflict("that name is taken", code: "name_taken")
    }

    person = Person { is_on_committee: new.is_on_committee, token_hash: codec.hex(token.hash) }
    state.people.insert(new.name, person)
    Created(new).respond().with_token("token", token)
  })
}
