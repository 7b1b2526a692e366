// Holds each chamber's sitting when its time comes, or when its speaker says.
import error
import json { Json }
import server/http { Created, Reply, Request, Response, SignedIn }
import server/jobs
import server/private_rows { Private }
import server/saved_state { Tx }
import server/verbs { Verbs }
import ./access
import ./chamber { Chamber, Stage }
import ./house { Day, House }
import ./record_routes
import ./sitting
import ./state { State, database }
import ./timetable

pub fn add_routes(edit router: http.Router<Text>) {
  router.background(() => jobs.when_due(database, s => s.chambers.times(it => it.sits), sit))
  router.write("POST /chambers/:id/sittings", sit_now)
  router.write("PUT /chambers/:id/next-sitting", reschedule)
}

// The votes, their record and the next morning are one change, so a crash can't split them.
fn sit(edit state: State, edit tx: Tx, id: Str) {
  clerk = access.clerk_for(state, id)
  scheduled = clerk.viewer.chamber.next_sitting() else panic("a chamber that sits is in session")
  tonight = clerk.viewer.paper(state)
  var elected: House = clerk.viewer.house(state)
  record = sitting.hold(edit elected, tonight, clerk.all_orders(state))
  state.sittings.insert((id, Int(tonight.day)), Private(id, record))
  state.clear_day(id)

  var stage: Stage = :dissolved
  if tonight.next() is some(tomorrow) {
    elected.receive_petitions(tomorrow.day)
    state.save_paper(id, tomorrow)
    stage = :in_session(timetable.following(scheduled, tx.now))
  }

  state.houses.put(id, Private(id, elected))
  state.save_chamber(id, Chamber { ..clerk.viewer.chamber, stage })
}

// The speaker names the day, so that a second click doesn't hold tomorrow's sitting too.
data Summons is Json { day: Day }

fn sit_now(caller: SignedIn<Text>, request: Request, id: Str, summons: Summons) -> Response {
  database.write(request, caller, (state, tx) => {
    viewer = access.writer_for(state, tx, id)
    viewer.require_speaker()
    today = viewer.paper(state).day
    if summons.day != today {
      fail error.conflict("It's {today} in the chamber.", code: "wrong_day")
    }

    sit(edit state, edit tx, id)
    Created(record_routes.sitting_view(viewer.sitting(state, today), viewer.chamber)).respond()
  })
}

data NextSitting is Json { at: Moment }

fn reschedule(caller: SignedIn<Text>, request: Request, id: Str, next: NextSitting) -> Response {
  database.write(request, caller, (state, tx) => {
    viewer = access.writer_for(state, tx, id)
    viewer.require_speaker()
    _ = viewer.paper(state)  // This fails unless the chamber is in session.
    timetable.require_in_reach(next.at, tx.now)
    state.save_chamber(id, Chamber { ..viewer.chamber, stage: :in_session(next.at) })
    http.empty(204)
  })
}
