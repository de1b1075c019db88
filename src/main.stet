// A mail boat service on Postgres, which sends each item to where its recipient will be when the
// boat arrives. Any number of copies can share the database. NOTES.md lists the rules that must
// always hold, and README.md says how each is checked.

import cores
import keys
import settings
import system
import server/config
import server/db { Db }
import server/http
import ./access { Role }
import ./boat_plans
import ./cargo
import ./database
import ./departures
import ./desks
import ./incoming
import ./items
import ./landings
import ./lists
import ./orders
import ./people
import ./recording
import ./reports
import ./routes
import ./sailings
import ./whereabouts

// Only a departure and a report send mail or close a sailing, and their claims say when they may.
claim never uses access.send_items except [recording.save]
claim never uses access.close_sailing except [recording.save]
claim never uses recording.save except [departures.depart, reports.record]

// Everybody's orders are only read to sort the mail. Any other route gets its caller's own.
claim never uses access.orders_for_routing except [desks.read_for_staff]

fn add_routes(edit router: http.Router<Text>) {
  landings.add_routes(edit router)
  people.add_routes(edit router)
  orders.add_routes(edit router)
  whereabouts.add_routes(edit router)
  routes.add_routes(edit router)
  sailings.add_routes(edit router)
  items.add_routes(edit router)
  lists.add_routes(edit router)
  boat_plans.add_routes(edit router)
  incoming.add_routes(edit router)
  departures.add_routes(edit router)
  reports.add_routes(edit router)
  cargo.add_routes(edit router)
  router.health("/healthz", () => true)
}

// HOSTS lists the names that the server answers to, and DATABASE_URL names the database.
fn main() {
  system.private_file_modes()  // so that this machine's other users can't read what it saves
  host = settings.host("HOST") else "127.0.0.1"
  port = settings.port("PORT") else 8080
  postmaster_token =
    Keys.get("POSTMASTER_TOKEN") else fail config.invalid("POSTMASTER_TOKEN", "it isn't set")
  if not keys.has_min_size(postmaster_token, 16) {
    fail config.invalid("POSTMASTER_TOKEN", "it's under 16 bytes, so it could be guessed")
  }

  http_config = http.Config { max_body: 65_536, staff_role: Int(Role.postmaster) }

  // Check the settings first, since a migration can't be undone.
  http_config.validate(host)

  // A handler takes a turn (src/turns.stet), so that what it has checked is still true when it
  // commits. A serializable departure with a large load would lose to every small change.
  var opened = db.open_from_settings(db.all_read_committed())
  opened.migrate<database.Migrations>()

  // Up to four cores serve requests. They share what's created above, and the database's
  // connections. Each has its own copy of anything that's created inside this call.
  cores.each(config.core_count(port), _ => {
    with Db = opened {
      http.serve(
        host,
        port,
        http_config,
        request => access.sign_in(request, postmaster_token),
        http.json_errors,
        add_routes,
      )
    }
  })
}
