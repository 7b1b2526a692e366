// Holds each chamber's sitting when its time comes.
import server/http
import server/jobs
import server/private_rows { Private }
import server/saved_state { Tx }
import ./access
import ./chamber { Chamber, Stage }
import ./house { House }
import ./sitting
import ./state { State, database }
import ./timetable

pub fn add_routes(edit router: http.Router<Text>) {
  router.background(() => jobs.when_due(database, s => s.chambers.times(it => it.sits), sit))
}

// The votes, their record and the next morning are one change, so a crash can't split them.
fn sit(edit state: State, edit tx: Tx, id: Str) {
  clerk = access.clerk_for(state, id)
  scheduled = clerk.viewer.chamber.next_sitting() else panic("a chamber that sits is in session")
  tonight = clerk.viewer.paper(state)
  var elected: House = clerk.viewer.house(state)
  record = sitting.hold(edit elected, tonight, clerk.all_orders(state))
  state.sittings.insert((id, Int(tonight.day)), Private(id, record))
  state.clear_day(id)

  var stage: Stage = :dissolved
  if tonight.next() is some(tomorrow) {
    elected.receive_petitions(tomorrow.day)
    state.save_paper(id, tomorrow)
    stage = :in_session(timetable.following(scheduled, tx.now))
  }

  state.houses.put(id, Private(id, elected))
  state.save_chamber(id, Chamber { ..clerk.viewer.chamber, stage })
}
