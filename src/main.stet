// Tracks the batches of fuel in a pipeline, and projects when they'll reach each terminal. Any
// number of copies can share the database. NOTES.md lists the rules that must always hold.

import cores
import keys
import settings
import system
import server/config
import server/db { Db, Tx }
import server/http
import server/slots
import ./access { Role }
import ./accounts
import ./batches
import ./database
import ./forecast
import ./lines
import ./logbook
import ./plans
import ./products
import ./readings
import ./schedules
import ./shipments
import ./terminals
import ./voids

// A forecast can take a second of CPU, so no route makes one without waiting for a slot.
claim before forecast.project(_, _, _, _) inside slots.run_when_free { true }

fn add_routes(edit router: http.Router<Text>) {
  accounts.add_routes(edit router)
  products.add_routes(edit router)
  terminals.add_routes(edit router)
  batches.add_routes(edit router)

  // These work on a whole line. One that's at every limit takes longer than the usual 250 ms.
  router.with(http.Options { cpu: 10s }, group => {
    lines.add_routes(edit group)
    readings.add_routes(edit group)
    voids.add_routes(edit group)
    logbook.add_routes(edit group)
    plans.add_routes(edit group)
    schedules.add_routes(edit group)
    shipments.add_routes(edit group)
  })

  router.health("/healthz", () => true)
}

// HOSTS lists the names that the server answers to, and DATABASE_URL names the database.
fn main() {
  system.private_file_modes()  // so that this machine's other users can't read what it saves
  host = settings.host("HOST") else "127.0.0.1"
  port = settings.port("PORT") else 8080
  admin_token = Keys.get("ADMIN_TOKEN") else fail config.invalid("ADMIN_TOKEN", "it isn't set")
  if not keys.has_min_size(admin_token, 16) {
    fail config.invalid("ADMIN_TOKEN", "it's under 16 bytes, so it could be guessed")
  }

  http_config = http.Config { max_body: 262_144, staff_role: Int(Role.controller) }

  // Check the settings first, since a migration can't be undone.
  http_config.validate(host)

  // Transactions behave as if they ran one at a time, across all copies of the server. So what a
  // handler has checked is still true when it commits.
  var opened = db.open_from_settings(db.all_serializable())
  opened.migrate<database.Migrations>()

  // Up to four cores serve requests. They share what's created above, the slots and the database's
  // connections. Each has its own copy of anything that's created inside `cores.each`.
  with slots.Slots = slots.SlotTable.new() {
    cores.each(config.core_count(port), _ => {
      with Db = opened {
        http.serve(
          host,
          port,
          http_config,
          request => access.sign_in(request, admin_token),
          http.json_errors,
          add_routes,
        )
      }
    })
  }
}
