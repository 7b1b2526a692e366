// Signing up, logging in and leaving.
import server/account
import server/http { Anyone, NoLimit, Request, Response, SignedIn }
import server/members
import server/saved_state { Tx }
import server/verbs { Verbs }
import ./access
import ./state { State, database }

pub fn add_routes(edit router: http.Router<Text>) {
  router.write("POST /logout", log_out)

  // These hash a password, so they get a longer time limit.
  router.with(members.slow, group => {
    group.write("POST /join", join)
    group.write("POST /login", log_in)
    group.write("DELETE /me", leave)
  })

  database.background(
    edit router,
    operator => members.clean_up_removed(operator, database, remove_rows),
  )
}

// server/members limits these two itself. Give any other route that lets anyone write a rate limit
// (`stet doc http.Limit`).
fn join(_: Anyone<NoLimit>, request: Request) -> Response {
  members.sign_up_by_name(request, database)
}

fn log_in(_: Anyone<NoLimit>, request: Request) -> Response {
  members.log_in_by_name(request, database)
}

fn log_out(caller: SignedIn<Text>, request: Request) -> Response {
  members.log_out(request, caller, database)
}

// Ten minutes after logging in, a member has to send their password to do this.
fn leave(caller: SignedIn<Text>, request: Request) -> Response {
  password = account.password_if_sent(request)
  members.delete_account(request, caller, password, database, password_grace: 600s)
}

// The library calls this as the person whose account was deleted, until it returns false. Each call
// is one change, for one chamber. A teacher's chambers go with them, but a leader's party stays, so
// that the others can finish their game.
fn remove_rows(edit state: State, edit tx: Tx, _account: Str) -> Bool {
  chaired = state.chambers.all_with_key(it => it.speaker, tx.user_id).limit(1).keys()
  led = state.chambers.all_with_key(it => it.leader, tx.user_id).limit(1).keys()
  id = chaired.first() else led.first() else return false

  viewer = access.writer_for(state, tx, id)
  if viewer.own_party() is some(party) {
    var left = copy viewer.chamber
    left.leaders[party].account = none
    state.save_chamber(id, left)
  } else {
    state.remove_chamber(id)
  }

  true
}
