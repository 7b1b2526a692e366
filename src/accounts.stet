// Signing up, logging in and leaving.
import server/account
import server/http { Anyone, NoLimit, Request, Response, SignedIn }
import server/members
import server/private_rows { Private }
import server/saved_state { Tx }
import server/verbs { Verbs }
import ./access
import ./chamber { Chamber }
import ./rights
import ./state { contents, database, State }

pub fn add_routes(edit router: http.Router<Text>) {
  router.write("POST /logout", log_out)

  // These hash a password, so they get a longer time limit.
  router.with(members.slow, group => {
    group.write("POST /join", join)
    group.write("POST /login", log_in)
    group.write("DELETE /me", leave)
  })

  members.on_removed(edit router, database, remove_rows)
}

// server/members limits these two itself. Give any other route that lets anyone write a rate limit
// (`stet doc http.Limit`).
fn join(_: Anyone<NoLimit>, request: Request) -> Response {
  members.sign_up_by_name(request, database)
}

fn log_in(_: Anyone<NoLimit>, request: Request) -> Response {
  members.log_in_by_name(request, database)
}

fn log_out(caller: SignedIn<Text>, request: Request) -> Response {
  members.log_out(request, caller, database)
}

// Ten minutes after logging in, a member has to send their password to do this.
fn leave(caller: SignedIn<Text>, request: Request) -> Response {
  password = account.password_if_sent(request)
  members.delete_account(request, caller, password, database, password_grace: 600s)
}

// The library calls this as the person whose account was deleted. A teacher's chambers go with
// them, but a leader's party stays, so that the others can finish their game.
fn remove_rows(edit state: State, edit tx: Tx, _account: Str) {
  delete_own_chambers(edit state, tx)
  step_down_everywhere(edit state, tx)
}

fn delete_own_chambers(edit state: State, tx: Tx) {
  claim has_only_deleted(old state, state, tx.user_id)

  for id in state.chambers.all_with_key(it => it.speaker, tx.user_id).keys() {
    invariant has_only_deleted(old state, state, tx.user_id)

    access.writer_for(state, tx, id).require_speaker()
    state.remove_chamber(id)
  }
}

// Each row is as it was, or has gone along with one of this speaker's chambers.
spec fn has_only_deleted(before: State, after: State, speaker: Text) -> Bool {
  every id: Text {
    is_deleted =
      after.chambers.row(id) is none and contents(before.chambers.row(id))?.speaker == speaker
    is_kept_unless(is_deleted, before.chambers.row(id), after.chambers.row(id))
      and is_kept_unless(is_deleted, before.houses.row(id), after.houses.row(id))
      and is_kept_unless(is_deleted, before.papers.row(id), after.papers.row(id))
      and (every party: Int, question: Int {
        is_kept_unless(
          is_deleted,
          before.whips.row((id, party, question)),
          after.whips.row((id, party, question)),
        )
      })
      and (every deal: Text {
        is_kept_unless(is_deleted, before.deals.row((id, deal)), after.deals.row((id, deal)))
      })
      and (every day: Int {
        is_kept_unless(is_deleted, before.sittings.row((id, day)), after.sittings.row((id, day)))
      })
  }
}

spec fn is_kept_unless<T: Exact>(is_deleted: Bool, was: T?, now: T?) -> Bool {
  identical(now, was) or (is_deleted and now is none)
}

fn step_down_everywhere(edit state: State, tx: Tx) {
  claim every id: Text {
    has_only_stepped_down((old state).chambers.row(id), state.chambers.row(id), id, tx.user_id)
  }

  for id in state.chambers.all_with_key(it => it.leader, tx.user_id).keys() {
    invariant every other: Text {
      has_only_stepped_down(
        (old state).chambers.row(other),
        state.chambers.row(other),
        other,
        tx.user_id,
      )
    }

    spec midway = state.chambers.row(id)
    step_down(edit state, tx, id)
    proof stepping_down_twice(
      (old state).chambers.row(id),
      midway,
      state.chambers.row(id),
      id,
      tx.user_id,
    )
  }
}

fn step_down(edit state: State, tx: Tx, id: Text) {
  claim if fails { identical(state.chambers, (old state).chambers) }
  claim state.chambers.differs_only_at((old state).chambers, id)
  claim has_only_stepped_down((old state).chambers.row(id), state.chambers.row(id), id, tx.user_id)

  viewer = access.writer_for(state, tx, id)
  var left = copy viewer.chamber
  left.leaders[viewer.party()].account = none
  state.save_chamber(id, left)
}

spec fn has_only_stepped_down(
  before: Private<Chamber>?,
  after: Private<Chamber>?,
  id: Text,
  leader: Text,
) -> Bool {
  if identical(before, after) { return true }
  was = contents(before) else return false
  now = contents(after) else return false
  after?.owner == id
    and now.speaker == was.speaker
    and now.stage == was.stage
    and rights.keeps_leaders(leader, was.leaders, now.leaders)
}

proof fn stepping_down_twice(
  first: Private<Chamber>?,
  second: Private<Chamber>?,
  third: Private<Chamber>?,
  id: Text,
  leader: Text,
) {
  require has_only_stepped_down(first, second, id, leader)
  require has_only_stepped_down(second, third, id, leader)

  claim has_only_stepped_down(first, third, id, leader)
}
