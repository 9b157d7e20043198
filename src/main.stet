// Minibus Survey Assignments: an HTTP API on Postgres. Any number of copies can share the database.
// database.stet has the tables, access.stet says who may do what, and NOTES.md lists the rules that
// must always hold.

import cores
import error
import json
import keys
import settings
import system
import server/config
import server/db { Db, Tx }
import server/http
import ./access { Role }
import ./accounts
import ./database
import ./payouts
import ./assignments
import ./repayments
import ./ways
import ./reports
import ./trips
import ./submitting
import ./taking_back
import ./orders
import ./bus_routes
import ./corrections

fn add_routes(edit router: http.Router<Text>) {
  // Only a coordinator may call a route that writes, apart from these four of a rider's.
  claim before http.Router.adds(_, route, _) {
    route.entry is :staff
      or not route.writes
      or route.text == "POST /trips"
      or route.text == "PUT /trips/:id/fare"
      or route.text == "POST /trips/:id/withdraw"
      or route.text == "POST /assignments/:id/withdraw"
  }

  accounts.add_routes(edit router)
  bus_routes.add_routes(edit router)
  corrections.add_routes(edit router)
  orders.add_routes(edit router)
  trips.add_routes(edit router)
  submitting.add_routes(edit router)
  taking_back.add_routes(edit router)
  reports.add_routes(edit router)
  ways.add_routes(edit router)
  repayments.add_routes(edit router)
  assignments.add_routes(edit router)
  payouts.add_routes(edit router)
  router.health("/healthz", () => true)
}

// A refusal's message is logged, so one that quotes what someone typed has a sentence in its place.
fn show_error(request: http.Request, e: error.Error) -> http.Response {
  (sentence, values) = e.sentence() else return http.json_errors(request, e)
  var message = sentence
  for (name, value) in values { message = message.replace("\{{name}}", value) }
  http.json(e.status, json.object().put("error", message).put("code", e.client_code()).finish())
}

// HOSTS lists the names that the server answers to, and DATABASE_URL names the database.
pub fn main() {
  system.private_file_modes()  // so that this machine's other users can't read what it saves
  host = settings.host("HOST") else "127.0.0.1"
  port = settings.port("PORT") else 8080
  admin_token = Keys.get("ADMIN_TOKEN") else fail config.invalid("ADMIN_TOKEN", "it isn't set")
  if not keys.has_min_size(admin_token, 16) {
    fail config.invalid("ADMIN_TOKEN", "it's under 16 bytes, so it could be guessed")
  }

  // The longest trip fits, even if each character of its stops' names is escaped.
  http_config = http.Config { max_body: 512 << 10, staff_role: Int(Role.coordinator) }

  // Check the settings first, since a migration can't be undone.
  http_config.validate(host)

  // Transactions behave as if they ran one at a time, across all copies of the server. So what a
  // handler has checked is still true when it commits.
  var opened = db.open_from_settings(db.all_serializable())

  // Any new trip can make a route's correction start again. Once that keeps happening, other writes
  // wait for it, which has to be for long enough.
  opened.max_write_pause = 15s
  opened.migrate<database.Migrations>()

  // Up to four cores serve requests. They share what's created above, and the database's
  // connections. Each has its own copy of anything that's created inside this call.
  cores.each(config.core_count(port), _ => {
    with Db = opened {
      http.serve(
        host,
        port,
        http_config,
        request => access.sign_in(request, admin_token),
        show_error,
        add_routes,
      )
    }
  })
}
