// How a route reads the store. package.stet lets no other module call `database.read`.
import error
import json { Json }
import server/http { Request, Response }
import ./state { database, State }

// For a route that can show every claim of a year. With all of them challenged, the largest map and
// its JSON take more than the usual 256 MiB.
pub const whole_year_memory = 512 << 20

// Replies with the JSON of what `find` returns.
//
// A reply can be 250 MB. Writing it inside the read lets it share the core, and take the time that
// it needs. If a handler returned the value, writing it would be cut off after 250 ms.
pub fn reply<T: Json>(request: Request, find: pure fn(State) -> T fails error.Error) -> Response {
  database.read(request, state => http.json_of(200, find(state)))
}
