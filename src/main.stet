// A quality-control lab's service for titration results. It finds each run's endpoint, and accepts
// a sample once enough of its replicates agree. Any number of copies can share the database.
// NOTES.md has the rules that must always hold.

import cores
import keys
import settings
import system
import tzdata
import zone { Zone }
import server/config
import server/db { Db }
import server/http
import ./access { Bearer, Role }
import ./accounts
import ./corrections
import ./database
import ./export
import ./releases
import ./runs
import ./samples
import ./workup

// Only these write to the database, so a new route can't go round the claims in workup.stet.
claim never uses Db.write except [
  accounts.add_account,
  accounts.replace_token,
  samples.register,
  runs.upload,
  workup.change_releases,
  workup.change_runs,
  workup.correct,
]

// These two have the claims that say which runs may be added, and which excluded.
claim never uses workup.change_runs except [runs.upload, runs.exclude]

// And these say what a release holds, and which may be withdrawn.
claim never uses workup.change_releases except [releases.release, releases.withdraw]

// Only this route, which takes a reviewer, corrects a sample.
claim never uses workup.correct except [corrections.correct]

fn add_routes(edit router: http.Router<Bearer>) {
  accounts.add_routes(edit router)
  samples.add_routes(edit router)
  runs.add_routes(edit router)
  releases.add_routes(edit router)
  corrections.add_routes(edit router)
  export.add_routes(edit router)
  router.health("/healthz", () => true)
}

// HOSTS lists the names that the server answers to, and DATABASE_URL names the database.
fn main() {
  system.private_file_modes()  // so that this machine's other users can't read what it saves
  host = settings.host("HOST") else "127.0.0.1"
  port = settings.port("PORT") else 8080
  admin_token = Keys.get("ADMIN_TOKEN") else fail config.invalid("ADMIN_TOKEN", "it isn't set")
  if not keys.has_min_size(admin_token, 16) {
    fail config.invalid("ADMIN_TOKEN", "it's under 16 bytes, so it could be guessed")
  }

  lab_zone = settings.parsed("LAB_TIME_ZONE", tzdata.load, "a time zone, such as Europe/Berlin")
    else Zone.new_utc()
  http_config = http.Config { max_body: 65_536, staff_role: Int(Role.supervisor) }

  // Check the settings first, since a migration can't be undone.
  http_config.validate(host)

  // Changes to one sample take turns by its lock, across all copies of the server. So they wait for
  // each other, where serializable transactions would conflict and run again.
  var opened =
    db.open_from_settings(db.all_read_committed(), plain: db.plain_of<database.Migrations>)
  opened.migrate<database.Migrations>()

  // Up to four cores serve requests. They share what's created above, and the database's
  // connections. Each has its own copy of anything that's created inside this call.
  cores.each(config.core_count(port), _ => {
    with Db = opened, settings.Given = settings.give(lab_zone) {
      http.serve(
        host,
        port,
        http_config,
        request => access.sign_in(request, admin_token),
        http.json_errors,
        add_routes,
      )
    }
  })
}
