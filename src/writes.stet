// How a route that writes is added. By a claim in main.stet, no `write` is added anywhere else.
import server/http

// Gives each of these routes 10 s of CPU time, in place of the usual 250 ms.
//
// Even the smallest write needs that. The store has whichever write comes next do part of rewriting
// its journal, which takes about 0.3 s when much is stored.
pub fn add_routes(edit router: http.Router<Text>, routes: fn(edit http.Router<Text>)) {
  router.with(http.Options { cpu: 10s }, routes)
}
