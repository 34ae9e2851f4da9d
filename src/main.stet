// Beach water advisories: instruments post bacteria counts, staff make the morning's decisions, and
// the public sees where it's safe to swim. NOTES.md lists the rules that must always hold.

import cores
import settings
import system
import server/auth
import server/config
import server/http
import server/members
import server/saved_state
import ./aging
import ./beaches
import ./instruments
import ./posting
import ./public_page
import ./sample_list
import ./staff
import ./state { database }
import ./voiding

fn add_routes(edit router: http.Router<Text>) {
  staff.add_routes(edit router)
  beaches.add_routes(edit router)
  instruments.add_routes(edit router)
  posting.add_routes(edit router)
  sample_list.add_routes(edit router)
  voiding.add_routes(edit router)
  public_page.add_routes(edit router)
  aging.add_job(edit router)
  router.health("/healthz", () => true)
}

fn sign_in(request: http.SignInRequest) -> auth.SignIn<Text> {
  members.identify_caller(request, database.members())
}

fn main() {
  system.private_file_modes()  // so that this machine's other users can't read what it saves
  host = settings.host("HOST") else "127.0.0.1"
  port = settings.port("PORT") else 8080

  http_config = http.Config {
    max_body: 65_536,
    staff_role: staff.admin_role,
    logged_params: ["id"],  // The log shows each write's :id, so it mustn't be a secret.
  }

  // Voiding a span rewrites each of its samples in one change. Every other change is small.
  store_options = saved_state.Options { max_change_bytes: system.no_limit }

  // Check the settings first, since opening the data may upgrade it, and that can't be undone.
  http_config.validate(host)
  with saved_state.Store = database.open(store_options) {
    members.add_admin_from_env("ADMIN_NAME", "ADMIN_PASSWORD", database, role: staff.admin_role)
    cores.each(config.core_count(port), _ => {
      http.serve(
        host,
        port,
        http_config,
        sign_in,
        http.coded_errors,
        add_routes,
        store: database.upkeep(),
      )
    })
  }
}
