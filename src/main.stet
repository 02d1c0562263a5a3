// A service that maps the original episodes of a series onto their export version, by asking
// viewers to locate single moments. NOTES.md lists the rules that must always hold.

import cores
import settings
import system
import server/auth
import server/config
import server/http
import server/members
import server/saved_state
import ./accounts
import ./editors
import ./maps
import ./pairings
import ./queue
import ./review
import ./state { admin_role, database, editor_role }

// Nobody deletes an account without its right password. `members.delete_account` is the only other
// way to remove one.
claim before members.remove_account(_, _, _, _) inside accounts.leave {
  members.confirm_password returned _
}

claim never uses members.delete_account

fn add_routes(edit router: http.Router<Text>) {
  accounts.add_routes(edit router)
  editors.add_routes(edit router)
  pairings.add_routes(edit router)
  queue.add_routes(edit router)
  maps.add_routes(edit router)
  review.add_routes(edit router)
  router.health("/healthz", () => true)
}

fn sign_in(request: http.SignInRequest) -> auth.SignIn<Text> {
  members.identify_caller(request, database.members())
}

// HOSTS lists the names that the server answers to, and DATA is the folder for its data.
fn main() {
  system.private_file_modes()  // so that this machine's other users can't read what it saves
  host = settings.host("HOST") else "127.0.0.1"
  port = settings.port("PORT") else 8080

  http_config = http.Config {
    max_body: 65_536,
    staff_role: editor_role,
    logged_params: ["id"],  // The log shows each write's :id, so it mustn't be a secret.
  }

  // Check the settings first, since opening the data may upgrade it, and that can't be undone.
  http_config.validate(host)
  with saved_state.Store = database.open() {
    members.add_admin_from_env("ADMIN_NAME", "ADMIN_PASSWORD", database, role: admin_role)

    // Up to four cores serve requests. They share what's provided above, and each has its own
    // copy of anything that's created inside this call.
    cores.each(config.core_count(port), _ => {
      http.serve(
        host,
        port,
        http_config,
        sign_in,
        http.coded_errors,
        add_routes,
        store: database.upkeep(),
      )
    })
  }
}
