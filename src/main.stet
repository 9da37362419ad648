// A service in which schedulers cut bus schedules into duties, and drivers pick them by seniority.
// NOTES.md lists what must always hold, and README.md says how each of those is checked.

import cores
import settings
import system
import server/auth
import server/config
import server/http
import server/members
import server/saved_state
import ./access { Role }
import ./accounts
import ./administration
import ./bid_routes
import ./block_routes
import ./copy_routes
import ./duty_routes
import ./picking
import ./roster_routes
import ./state { database }

fn add_routes(edit router: http.Router<Text>) {
  accounts.add_routes(edit router)
  administration.add_routes(edit router)
  bid_routes.add_routes(edit router)
  block_routes.add_routes(edit router)
  copy_routes.add_routes(edit router)
  duty_routes.add_routes(edit router)
  picking.add_routes(edit router)
  roster_routes.add_routes(edit router)
  router.health("/healthz", () => true)
}

fn sign_in(request: http.SignInRequest) -> auth.SignIn<Text> {
  members.identify_caller(request, database.members())
}

pub fn main() {
  system.private_file_modes()  // so that this machine's other users can't read what it saves
  host = settings.host("HOST") else "127.0.0.1"
  port = settings.port("PORT") else 8080
  http_config = http.Config { max_body: 262_144, staff_role: Role.administrator.rank }

  // Check the settings first, since opening the data may upgrade it, and that can't be undone.
  http_config.validate(host)
  with saved_state.Store = database.open() {
    members.add_admin_from_env("ADMIN_NAME", "ADMIN_PASSWORD", database, Role.administrator.rank)
    cores.each(config.core_count(port), _ => {
      http.serve(
        host,
        port,
        http_config,
        sign_in,
        http.coded_errors,
        add_routes,
        store: database.upkeep(),
      )
    })
  }
}
