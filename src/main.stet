// Decodes sensors' bit-packed frames into readings, which it keeps in Postgres. Any number of
// copies can share the database. NOTES.md lists the rules that must always hold.

import backoff
import cores
import settings
import system
import server/account
import server/config
import server/db { Db }
import server/http
import server/members
import server/session
import server/session_sql
import ./access { Role }
import ./accounts
import ./backlog
import ./database
import ./downloads
import ./held
import ./readings
import ./searches
import ./sensors
import ./uploads
import ./versions

// Only an upload and the backlog write readings or held frames, so their claims cover every row
// that's stored. The only other way for a frame to go is an engineer's discard.
claim never uses access.late_readings except [backlog.decode_some]
claim never uses access.held_to_decode except [backlog.decode_some]
claim never uses access.held_for except [held.delete_frames]
claim never uses access.readings_from except [uploads.store_batch]
claim never uses access.held_from except [uploads.store_batch]
claim never uses uploads.store_batch except [uploads.upload]
claim never uses uploads.upload except [uploads.receive]

fn add_routes(edit router: http.Router<Text>) {
  accounts.add_routes(edit router)
  versions.add_routes(edit router)
  sensors.add_routes(edit router)
  uploads.add_routes(edit router)
  held.add_routes(edit router)
  readings.add_routes(edit router)
  downloads.add_routes(edit router)
  searches.add_routes(edit router)
  backlog.start(edit router)
  router.health("/healthz", () => true)
}

fn add_admin() {
  members.add_admin_from_env("ADMIN_NAME", "ADMIN_PASSWORD", access.accounts, role: Int(Role.admin))
}

// DATABASE_URL names the database, and HOSTS lists the names that the server answers to. ADMIN_NAME
// and ADMIN_PASSWORD add the first admin.
pub fn main() {
  system.private_file_modes()
  host = settings.host("HOST") else "127.0.0.1"
  port = settings.port("PORT") else 8080
  http_config = http.Config { max_body: 65_536, staff_role: Int(Role.admin) }

  // Check the settings first, since a migration can't be undone.
  http_config.validate(host)
  session.bearer_only()
  account.reserve_hash_memory()

  var opened = db.open_from_settings(db.all_serializable())
  opened.migrate<database.Migrations>()
  with Db = opened, session.Sessions = session_sql.in_db() {
    // It's safe to repeat, and a connection that's lost here shouldn't stop a restart.
    backoff.retry(add_admin, should_retry: e => e.status >= 500)
    cores.each(config.core_count(port), _ => {
      http.serve(host, port, http_config, access.sign_in, http.json_errors, add_routes)
    })
  }
}
