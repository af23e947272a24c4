// A service for one-way vehicle rentals. NOTES.md lists the rules that must always hold, and
// README.md says what checks each one.

import cores
import settings
import system
import server/auth
import server/config
import server/http
import server/members
import server/private_rows
import server/saved_state
import ./access
import ./accounts
import ./booking_routes
import ./catalog_routes
import ./counter_routes
import ./deadlines
import ./privacy
import ./quote_routes
import ./state { database }
import ./transfer_routes
import ./vehicle_routes

// Quotes and bookings can be read only through these. The rules show nothing to anyone, and the
// others have claims that say who may read.
claim never uses private_rows.read_as except [
  access.viewer_for,
  access.writer_for,
  access.booking,
  state.State.rules,
]

fn add_routes(edit router: http.Router<Text>) {
  accounts.add_routes(edit router)
  catalog_routes.add_routes(edit router)
  vehicle_routes.add_routes(edit router)
  quote_routes.add_routes(edit router)
  booking_routes.add_routes(edit router)
  transfer_routes.add_routes(edit router)
  counter_routes.add_routes(edit router)
  deadlines.add_jobs(edit router)
  router.health("/healthz", () => true)
}

fn sign_in(request: http.SignInRequest) -> auth.SignIn<Text> {
  members.identify_caller(request, database.members())
}

fn main() {
  system.private_file_modes()  // so that this machine's other users can't read what it saves
  host = settings.host("HOST") else "127.0.0.1"
  port = settings.port("PORT") else 8080

  http_config = http.Config {
    max_body: 65_536,
    staff_role: access.manager_role,
    logged_params: ["id"],  // The log shows each write's :id, so it mustn't be a secret.
  }

  // Check the settings first, since opening the data may upgrade it, and that can't be undone.
  http_config.validate(host)
  with saved_state.Store = database.open() {
    members.add_admin_from_env("ADMIN_NAME", "ADMIN_PASSWORD", database, role: access.owner_role)
    cores.each(config.core_count(port), _ => {
      http.serve(
        host,
        port,
        http_config,
        sign_in,
        http.coded_errors,
        add_routes,
        store: database.upkeep(),
      )
    })
  }
}
