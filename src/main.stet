// The tightening results ledger: spindles file their curves, and each is judged by the acceptance
// window that was in force when its bolt was tightened. Any number of copies can share the
// database. NOTES.md lists the rules that must always hold.

import cores
import settings
import system
import server/account
import server/config
import server/db { Db }
import server/http
import server/members
import server/session
import server/session_sql
import ./access { Role }
import ./curves
import ./database
import ./parameters
import ./parts
import ./people
import ./rejudging
import ./results
import ./searches
import ./spindles
import ./windows

// The claims of `file_curve` cover every curve that's saved, as long as `curves_of` is the only
// function in access.stet that allows it.
claim never uses access.curves_of except [curves.save]
claim never uses curves.save except [curves.file_curve]

// Likewise for `publish`, and every version.
claim never uses access.versions_to_publish except [windows.save]
claim never uses windows.save except [windows.publish]

// And for `withdraw`, and every withdrawal.
claim never uses access.versions_to_withdraw except [windows.save_withdrawal]
claim never uses windows.save_withdrawal except [windows.withdraw]

fn add_routes(edit router: http.Router<Text>) {
  people.add_routes(edit router)
  windows.add_routes(edit router)
  spindles.add_routes(edit router)
  curves.add_routes(edit router)
  results.add_routes(edit router)
  searches.add_routes(edit router)
  rejudging.add_routes(edit router)
  parts.add_routes(edit router)
  router.health("/healthz", () => true)
}

// HOSTS lists the names that the server answers to, and DATABASE_URL names the database.
fn main() {
  system.private_file_modes()
  host = settings.host("HOST") else "127.0.0.1"
  port = settings.port("PORT") else 8080
  http_config = http.Config { max_body: 65_536, staff_role: Int(Role.admin) }

  // Check the settings first, since a migration can't be undone.
  http_config.validate(host)
  account.reserve_hash_memory()
  session.bearer_only()

  // Transactions behave as if they ran one at a time, across all copies of the server. So what a
  // handler has checked is still true when it commits.
  var opened = db.open_from_settings(db.all_serializable())
  opened.migrate<database.Migrations>()

  with Db = opened, session.Sessions = session_sql.in_db() {
    members.add_admin_from_env("ADMIN_NAME", "ADMIN_PASSWORD", access.accounts, Int(Role.admin))
    cores.each(config.core_count(port), _ => {
      http.serve(
        host,
        port,
        http_config,
        access.sign_in,
        http.json_errors,
        add_routes,
        order: parameters.RefusedOnChanges {},
      )
    })
  }
}
