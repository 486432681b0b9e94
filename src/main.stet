// A reporting service that compares a hotel's bookings for each night with those at the same lead
// time last year. Any number of servers can share the database. NOTES.md lists the rules that must
// always hold, and README.md says what checks each of them.

import cores
import keys
import net
import settings
import system
import server/config
import server/db { Db }
import server/http
import server/owned
import ./access
import ./accounts
import ./copies
import ./database
import ./holidays
import ./hotels
import ./outages
import ./queries
import ./reports
import ./stay_rows
import ./stays

// Apart from its founder, nobody is seated as a hotel's owner but by answering their own offer.
claim before access.seat(_, tenant, who, role) inside db.change {
  role is not :owner or any access.answer_offer(user, _, _) returned offered_at {
    user.id == who and identical(offered_at, tenant)
  }
}

// No request reads a page of a list, or a report's rows, until its query's names have been checked.
claim before owned.Wanted.page(_) inside http.run_route { queries.take_only(_, _) returned _ }

claim before stay_rows.versions_during(_, _, _) inside http.run_route {
  queries.take_only(_, _) returned _
}

// Every route but the reports.
pub fn add_record_routes(edit router: http.Router<Text>) {
  accounts.add_routes(edit router)
  hotels.add_routes(edit router)
  stays.add_routes(edit router)
  outages.add_routes(edit router)
  holidays.add_routes(edit router)
  copies.add_routes(edit router)
  router.health("/healthz", () => true)
}

pub type Server {
  host: net.Host,
  port: net.Port,
  admin_token: keys.Key,
  http_config: http.Config,
  pub readonly database: db.Database,
}

// Reads the settings, and brings the database up to date. HOSTS lists the names that the server
// answers to, and DATABASE_URL names the database.
pub fn Server.open() -> Server {
  system.private_file_modes()  // so that this machine's other users can't read what it saves
  host = settings.host("HOST") else "127.0.0.1"
  port = settings.port("PORT") else 8080
  admin_token = Keys.get("ADMIN_TOKEN") else fail config.invalid("ADMIN_TOKEN", "it isn't set")
  if not keys.has_min_size(admin_token, 16) {
    fail config.invalid("ADMIN_TOKEN", "it's under 16 bytes, so it could be guessed")
  }

  http_config = http.Config { max_body: 65_536, staff_role: access.admin_rank }

  // Check the settings first, since a migration can't be undone.
  http_config.validate(host)

  // Admitting a caller locks their hotel, so its writes take turns, whichever server they reach.
  // What a handler has checked is therefore still true when it commits.
  var opened = db.open_from_settings(db.all_read_committed())
  opened.migrate<database.Migrations>()
  Server { host, port, admin_token, http_config, database: opened }
}

pub fn Server.serve(self, add_routes: fn(edit http.Router<Text>)) {
  http.serve(
    @host,
    @port,
    @http_config,
    request => access.sign_in(request, @admin_token),
    http.json_errors,
    add_routes,
  )
}

fn main() {
  server = Server.open()

  // Up to four cores serve requests. They share `server`, and the database's connections. Anything
  // that's created inside this call belongs to one core.
  cores.each(config.core_count(server.port), _ => {
    with Db = server.database {
      server.serve(router => {
        add_record_routes(edit router)
        reports.add_routes(edit router)
      })
    }
  })
}
