// A Majority by Friday: a parliamentary game for a class. NOTES.md lists what must always hold.

import cores
import settings
import system
import server/auth
import server/config
import server/http
import server/members
import server/private_rows
import server/saved_state
import ./access
import ./accounts
import ./chamber_routes
import ./deal_routes
import ./house_routes
import ./invitation_routes
import ./nights
import ./paper_routes
import ./record_routes
import ./retries
import ./secrecy
import ./state { database }
import ./teachers { Gate }
import ./whip_routes

// A chamber's rows can only be read for its own people, for someone who has its code, or to hold
// its sitting.
claim never uses private_rows.read_as except [
  access.viewer_for,
  access.writer_for,
  access.invited_to,
  access.clerk_for,
  state.State.rules,
]

fn add_routes(edit router: http.Router<Text>) {
  claim before http.Router.adds(_, route, _) { secrecy.coverage(route.text) is not :forgotten }

  accounts.add_routes(edit router)
  chamber_routes.add_routes(edit router)
  house_routes.add_routes(edit router)
  paper_routes.add_routes(edit router)
  whip_routes.add_routes(edit router)
  deal_routes.add_routes(edit router)
  invitation_routes.add_routes(edit router)
  record_routes.add_routes(edit router)
  nights.add_routes(edit router)
  router.health("/healthz", () => true)
}

fn sign_in(request: http.SignInRequest) -> auth.SignIn<Text> {
  members.identify_caller(request, database.members())
}

// HOSTS lists the names that the server answers to, DATA is the folder for its data, and
// TEACHER_KEY is what it takes to set up a chamber.
fn main() {
  system.private_file_modes()  // so that this machine's other users can't read what it saves
  host = settings.host("HOST") else "127.0.0.1"
  port = settings.port("PORT") else 8080

  http_config = http.Config { max_body: 65_536, logged_params: ["id"] }
  store_options = saved_state.Options { max_idempotency_keys_per_caller: retries.keys_per_account }

  // Check the settings first, since opening the data may upgrade it, and that can't be undone.
  gate = Gate.from_settings(host)
  http_config.validate(host)
  with settings.Given = settings.give(gate), saved_state.Store = database.open(store_options) {
    cores.each(config.core_count(port), _ => {
      http.serve(
        host,
        port,
        http_config,
        sign_in,
        http.coded_errors,
        add_routes,
        store: database.upkeep(),
      )
    })
  }
}
