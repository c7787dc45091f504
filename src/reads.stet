// How a route reads the store. package.stet lets no other module call `database.read`.
import error
import json { Json }
import server/http { Request, Response }
import ./state { database, State }

// Replies with the JSON of what `find` returns.
//
// A reply can be 100 MB. Writing it inside the read lets it share the core, and take the time that
// it needs. If a handler returned the value, writing it would be cut off after 250 ms.
pub fn reply<T: Json>(request: Request, find: pure fn(State) -> T fails error.Error) -> Response {
  database.read(request, state => http.json_of(200, find(state)))
}
