// A billing service that turns approved hours into invoices. Any number of copies can share the
// database. NOTES.md lists the rules that must always hold, and README.md says what checks each.

import cores
import keys
import settings
import system
import server/config
import server/db { Db, Tx }
import server/http
import ./access { Login, Role }
import ./accounts
import ./clients
import ./database
import ./invoices
import ./unbilled
import ./reviews
import ./entries
import ./lines
import ./months
import ./work_orders

fn add_routes(edit router: http.Router<Login>) {
  accounts.add_routes(edit router)
  clients.add_routes(edit router)
  work_orders.add_routes(edit router)
  lines.add_routes(edit router)
  months.add_routes(edit router)
  entries.add_routes(edit router)
  reviews.add_routes(edit router)
  unbilled.add_routes(edit router)
  invoices.add_routes(edit router)
  router.health("/healthz", () => true)
}

// HOSTS lists the names that the server answers to, and DATABASE_URL names the database.
fn main() {
  system.private_file_modes()  // so that this machine's other users can't read what it saves
  host = settings.host("HOST") else "127.0.0.1"
  port = settings.port("PORT") else 8080
  admin_token = Keys.get("ADMIN_TOKEN") else fail config.invalid("ADMIN_TOKEN", "it isn't set")
  if not keys.has_min_size(admin_token, 16) {
    fail config.invalid("ADMIN_TOKEN", "it's under 16 bytes, so it could be guessed")
  }

  http_config = http.Config { max_body: 65_536, staff_role: Int(Role.partner) }

  // Check the settings first, since a migration can't be undone.
  http_config.validate(host)

  // A long billing run that was serializable would keep losing to approvals. So a write that relies
  // on what it has read takes a lock first: `clients.lock` for billing, and its row for an entry.
  var opened = db.open_from_settings(db.all_read_committed())
  opened.migrate<database.Migrations>()

  // Up to four cores serve requests. They share what's created above, and the database's
  // connections.
  cores.each(config.core_count(port), _ => {
    with Db = opened {
      http.serve(
        host,
        port,
        http_config,
        request => access.sign_in(request, admin_token),
        http.json_errors,
        add_routes,
      )
    }
  })
}
