// A service that compares rival carriers' sealed maintenance plans. NOTES.md lists what must always
// hold, and README.md says what checks each of those rules.

import cores
import settings
import system
import server/auth
import server/config
import server/http
import server/members
import server/private_rows
import server/saved_state
import ./access
import ./accounts
import ./carriers
import ./center
import ./closing
import ./harms
import ./pairs
import ./privacy
import ./reports
import ./results
import ./sealing
import ./sites
import ./state { center_role, database }
import ./weeks

// These are the only ways into a private row.
claim never uses private_rows.read_as except [
  access.own_plan,
  access.own_decisions,
  access.decisions_of,
  access.unseal,
  state.State.rules,
]

fn add_routes(edit router: http.Router<Text>) {
  accounts.add_routes(edit router)
  carriers.add_routes(edit router)
  sites.add_routes(edit router)
  pairs.add_routes(edit router)
  weeks.add_routes(edit router)
  sealing.add_routes(edit router)
  closing.add_tasks(edit router)
  results.add_routes(edit router)
  reports.add_routes(edit router)
  router.health("/healthz", () => true)
}

fn sign_in(request: http.SignInRequest) -> auth.SignIn<Text> {
  members.identify_caller(request, database.members())
}

pub fn main() {
  system.private_file_modes()  // so that this machine's other users can't read what it saves
  host = settings.host("HOST") else "127.0.0.1"
  port = settings.port("PORT") else 8080
  http_config = http.Config { max_body: 65_536, staff_role: center_role }

  // Check the settings first, since opening the data may upgrade it, and that can't be undone.
  http_config.validate(host)
  with saved_state.Store = database.open() {
    center.set_up_account()
    cores.each(config.core_count(port), _ => {
      http.serve(
        host,
        port,
        http_config,
        sign_in,
        http.coded_errors,
        add_routes,
        store: database.upkeep(),
      )
    })
  }
}
