// An HTTP service that maps courses to a degree's learning outcomes, and locks a year's map once
// every route to graduation covers them. NOTES.md lists the rules that must always hold, and
// README.md says what makes sure of each.

import cores
import keys { Keys }
import settings
import system
import server/config
import server/http
import server/saved_state
import server/verbs { Verbs }
import ./courses
import ./maps
import ./people
import ./state { admin_role, database }
import ./todo_list
import ./writes
import ./years

// No `write` route is left with the usual CPU limit.
claim before Verbs.write(_, _, _) inside writes.add_routes { true }

fn add_routes(edit router: http.Router<Text>) {
  people.add_routes(edit router)
  years.add_routes(edit router)
  courses.add_routes(edit router)
  maps.add_routes(edit router)
  todo_list.add_routes(edit router)
  router.health("/healthz", () => true)
}

fn main() {
  system.private_file_modes()  // so that this machine's other users can't read what it saves
  host = settings.host("HOST") else "127.0.0.1"
  port = settings.port("PORT") else 8080
  admin_token = Keys.get("ADMIN_TOKEN") else fail settings.invalid("ADMIN_TOKEN", "is required")
  if not keys.has_min_size(admin_token, 16) {
    fail settings.invalid("ADMIN_TOKEN", "must have at least 16 bytes")
  }

  http_config = http.Config { max_body: 65_536, staff_role: admin_role }

  // Check the settings first, since opening the data may upgrade it, and that can't be undone.
  http_config.validate(host)
  with saved_state.Store = database.open() {
    cores.each(config.core_count(port), _ => {
      http.serve(
        host,
        port,
        http_config,
        request => people.sign_in(request, admin_token),
        http.coded_errors,
        add_routes,
        store: database.upkeep(),
      )
    })
  }
}
