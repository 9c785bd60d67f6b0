// A service that works out what kitchen workers are owed when their shifts change at short notice.
// Any number of copies can share the database. NOTES.md lists the rules that must always hold.

import cores
import keys
import settings
import system
import tzdata
import server/config
import server/db { Db, Tx }
import server/http
import ./access { Role }
import ./accounts
import ./branches
import ./calendar { Calendar }
import ./changes
import ./closing
import ./corrections
import ./database
import ./explanations
import ./premiums
import ./requests
import ./settlements
import ./shifts
import ./statements
import ./terms
import ./timeclock
import ./unexplained

fn add_routes(edit router: http.Router<Text>) {
  accounts.add_routes(edit router)
  branches.add_routes(edit router)
  shifts.add_routes(edit router)
  changes.add_routes(edit router)
  requests.add_routes(edit router)
  timeclock.add_routes(edit router)
  terms.add_routes(edit router)
  statements.add_routes(edit router)
  unexplained.add_routes(edit router)
  premiums.add_routes(edit router)
  explanations.add_routes(edit router)
  settlements.add_routes(edit router)
  closing.add_routes(edit router)
  corrections.add_routes(edit router)
  router.health("/healthz", () => true)
}

// Another zone would move the ends of the weeks, and some minutes would be paid twice or never. So
// the first start records the zone, and later ones have to agree.
fn keep_time_zone(name: Str) {
  recorded = db.transaction(tx => {
    tx.execute("insert into {access.chain()} (time_zone) values ({name}) on conflict do nothing")

    // The rules on closed weeks need Postgres to know the zone too. This fails if it doesn't.
    _ = tx.one<Moment?>("select current_date::timestamp at time zone (':' || {name})")
    tx.one<Text>("select time_zone from {access.chain()}")
  })

  if recorded != name {
    fail config.invalid("TIME_ZONE", "the database was begun in another zone")
  }
}

// HOSTS lists the names that the server answers to, and DATABASE_URL names the database.
fn main() {
  system.private_file_modes()  // so that this machine's other users can't read what it saves
  host = settings.host("HOST") else "127.0.0.1"
  port = settings.port("PORT") else 8080
  admin_token = Keys.get("ADMIN_TOKEN") else fail config.invalid("ADMIN_TOKEN", "it isn't set")
  if not keys.has_min_size(admin_token, 16) {
    fail config.invalid("ADMIN_TOKEN", "it's under 16 bytes, so it could be guessed")
  }

  zone_name = Env.get("TIME_ZONE") else fail config.invalid("TIME_ZONE", "it isn't set")
  zone = tzdata.load(zone_name) else fail config.invalid("TIME_ZONE", "it isn't an IANA time zone")

  http_config = http.Config { max_body: 65_536, staff_role: Int(Role.admin) }

  // Check the settings first, since a migration can't be undone.
  http_config.validate(host)

  // Transactions behave as if they ran one at a time, across all copies of the server. So what a
  // handler has checked is still true when it commits.
  var opened = db.open_from_settings(db.all_serializable())
  opened.migrate<database.Migrations>()
  with Db = opened { keep_time_zone(zone_name) }

  cores.each(config.core_count(port), _ => {
    with Db = opened, settings.Given = settings.give(Calendar { zone }) {
      http.serve(
        host,
        port,
        http_config,
        request => access.sign_in(request, admin_token),
        http.json_errors,
        add_routes,
      )
    }
  })
}
