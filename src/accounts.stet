// Signing up, logging in and leaving.
import server/account
import server/http { Anyone, NoLimit, Request, Response, SignedIn }
import server/members
import server/saved_state { Tx }
import server/verbs { Verbs }
import ./access
import ./state { database, State }

pub fn add_routes(edit router: http.Router<Text>) {
  router.write("POST /logout", log_out)

  // These hash a password, so they get a longer time limit.
  router.with(members.slow, group => {
    group.write("POST /join", join)
    group.write("POST /login", log_in)
    group.write("DELETE /me", leave)
  })

  members.on_removed(edit router, database, remove_rows)
}

// server/members limits these two itself. Give any other route that lets anyone write a rate limit
// (`stet doc http.Limit`).
fn join(_: Anyone<NoLimit>, request: Request) -> Response {
  members.sign_up_by_name(request, database)
}

fn log_in(_: Anyone<NoLimit>, request: Request) -> Response {
  members.log_in_by_name(request, database)
}

fn log_out(caller: SignedIn<Text>, request: Request) -> Response {
  members.log_out(request, caller, database)
}

// Ten minutes after logging in, a member has to send their password to do this.
fn leave(caller: SignedIn<Text>, request: Request) -> Response {
  password = account.password_if_sent(request)
  members.delete_account(request, caller, password, database, password_grace: 600s)
}

// The library calls this as the person whose account was deleted. A teacher's chambers go with
// them, but a leader's party stays, so that the others can finish their game.
fn remove_rows(edit state: State, edit tx: Tx, _account: Str) {
  for id in state.chambers.all_with_key(it => it.speaker, tx.user_id).keys() {
    state.remove_chamber(id)
  }

  for id in state.chambers.all_with_key(it => it.leader, tx.user_id).keys() {
    viewer = access.writer_for(state, tx, id)
    var left = copy viewer.chamber
    left.leaders[viewer.party()].account = none
    state.save_chamber(id, left)
  }
}
