// Follows one keyboard group order from the factory to its members. Any number of copies can share
// the database. NOTES.md has the rules that must always hold, and README.md says what checks each.

import cores
import keys
import settings
import system
import server/config
import server/db { Db }
import server/http
import ./access { Role }
import ./accounts
import ./catalog
import ./damage
import ./database
import ./order_changes
import ./orders
import ./overview
import ./parcels
import ./shipments
import ./stock
import ./supply
import ./turns

// Whichever route releases extras, it has counted the stock in the same turn, and by that count the
// release leaves every paid order and every reserve covered. One turn makes only one release.
claim before overview.save_release(_, _, part_id, units) inside turns.change {
  not overview.save_release called
    and last stock.supplies(_) returned supplies
    and supplies.find_where(each => each.part_id == part_id) is some(at)
    and supply.is_safe_release(supplies, at, units)
}

claim never uses access.Turn.releases except [overview.save_release]

fn add_routes(edit router: access.Router) {
  accounts.add_routes(edit router)
  catalog.add_routes(edit router)
  orders.add_routes(edit router)
  shipments.add_routes(edit router)
  parcels.add_routes(edit router)
  order_changes.add_routes(edit router)
  damage.add_routes(edit router)
  overview.add_routes(edit router)
  router.health("/healthz", () => true)
}

// HOSTS lists the names that the server answers to, and DATABASE_URL names the database.
pub fn main() {
  system.private_file_modes()  // so that this machine's other users can't read what it saves
  host = settings.host("HOST") else "127.0.0.1"
  port = settings.port("PORT") else 8080
  organizer_token =
    Keys.get("ORGANIZER_TOKEN") else fail config.invalid("ORGANIZER_TOKEN", "it isn't set")
  if not keys.has_min_size(organizer_token, 16) {
    fail config.invalid("ORGANIZER_TOKEN", "it's under 16 bytes, so it could be guessed")
  }

  // A plan goes down the whole queue twice, and doesn't wait in between.
  http_config = http.Config { max_body: 65_536, cpu: 1s, staff_role: Int(Role.organizer) }

  // Check the settings first, since a migration can't be undone.
  http_config.validate(host)

  // Nearly every write reads the whole stock, so serializable ones would keep undoing each other.
  // They take turns under one lock instead, in `turns.change`.
  var opened = db.open_from_settings(db.all_read_committed())
  opened.migrate<database.Migrations>()
  with Db = opened { turns.catch_up() }

  // Up to four cores serve requests. They share what's created above, and the database's
  // connections. Each has its own copy of anything that's created inside this call.
  cores.each(config.core_count(port), _ => {
    with Db = opened {
      http.serve(
        host,
        port,
        http_config,
        request => access.sign_in(request, organizer_token),
        http.json_errors,
        add_routes,
      )
    }
  })
}
