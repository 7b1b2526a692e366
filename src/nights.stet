// Holds each chamber's sitting when its time comes, or when its speaker says.
import error
import json { Json }
import server/http { Created, Reply, Request, Response, SignedIn }
import server/jobs
import server/private_rows { Private }
import server/saved_state { Tx }
import server/verbs { Verbs }
import ./access
import ./audit
import ./chamber { Chamber, Stage }
import ./house { Day, House }
import ./orders { Orders }
import ./paper { Paper }
import ./record_routes
import ./sitting { Sitting }
import ./state { State, WhipKey, contents, database }
import ./timetable

pub fn add_routes(edit router: http.Router<Text>) {
  router.background(() => jobs.when_due(database, s => s.chambers.times(it => it.sits), sit))
  router.write("POST /chambers/:id/sittings", sit_now)
  router.write("PUT /chambers/:id/next-sitting", reschedule)
}

// The votes, their record and the next morning are one change, so a crash can't split them.
fn sit(edit state: State, edit tx: Tx, id: Str) {
  claim identical(tx, old tx)
  claim if succeeds { touches_only(old state, state, id) }
  claim if succeeds { changes_only_stage(old state, state, id) }
  claim if succeeds { moves_stage_on(old state, state, id) }
  claim if succeeds { publishes_today(old state, state, id) }

  clerk = access.clerk_for(state, id)
  scheduled = clerk.viewer.chamber.next_sitting() else panic("a chamber that sits is in session")
  tonight = clerk.viewer.paper(state)
  var elected: House = clerk.viewer.house(state)
  (record, tomorrow) = pass_night(edit elected, tonight, clerk.all_orders(state))
  state.sittings.insert((id, Int(tonight.day)), Private(id, record))
  state.clear_day(id)

  var stage: Stage = :dissolved
  if take tomorrow is some(next) {
    state.save_paper(id, next)
    stage = :in_session(timetable.following(scheduled, tx.now))
  }

  state.houses.put(id, Private(id, elected))
  state.save_chamber(id, Chamber { ..clerk.viewer.chamber, stage })
}

// Other chambers are left alone, and this one's orders can only have been removed.
spec fn touches_only(before: State, after: State, id: Text) -> Bool {
  after.chambers.differs_only_at(before.chambers, id)
    and after.houses.differs_only_at(before.houses, id)
    and after.papers.differs_only_at(before.papers, id)
    and after.chambers.row(id)?.owner == id
    and after.houses.row(id)?.owner == id
    and (after.papers.row(id) is none or after.papers.row(id)?.owner == id)
    and (every key: WhipKey {
      identical(after.whips.row(key), before.whips.row(key))
        or (key.0 == id and after.whips.row(key) is none)
    })
    and (every key: (Text, Text) {
      identical(after.deals.row(key), before.deals.row(key))
        or (key.0 == id and after.deals.row(key) is none)
    })
    and every key: (Text, Text) {
      identical(after.invitations.row(key), before.invitations.row(key))
        or (key.0 == id and after.invitations.row(key) is none)
    }
}

spec fn changes_only_stage(before: State, after: State, id: Text) -> Bool {
  was = contents(before.chambers.row(id)) else return false
  now = contents(after.chambers.row(id)) else return false
  now.name == was.name
    and now.code == was.code
    and now.speaker == was.speaker
    and now.leaders == was.leaders
}

// The chamber is dissolved if it has no paper for tomorrow. Otherwise it sits again, and no sooner
// than the time that had been set.
spec fn moves_stage_on(before: State, after: State, id: Text) -> Bool {
  was = contents(before.chambers.row(id)) else return false
  now = contents(after.chambers.row(id)) else return false
  was.stage is :in_session(was_set)
    and now.stage is not :gathering
    and (if now.stage is :in_session(next) { next >= was_set })
    and (now.stage is :dissolved) == (after.papers.row(id) is none)
}

spec fn publishes_today(before: State, after: State, id: Text) -> Bool {
  today = contents(before.papers.row(id)) else return false
  was = contents(before.houses.row(id)) else return false
  now = contents(after.houses.row(id)) else return false
  key = (id, Int(today.day))
  record = contents(after.sittings.row(key)) else return false
  before.sittings.row(key) is none
    and after.sittings.differs_only_at(before.sittings, key)
    and after.sittings.row(key)?.owner == id
    and audit.agrees_with_paper(record, today, contents(after.papers.row(id)))
    and audit.agrees_with_house(record, was, now)
    and before.would_decide(id, record)
}

// Holds the sitting, and brings in the next day's petitions. Returns the record and that day's
// paper.
fn pass_night(edit elected: House, tonight: Paper, orders: Orders) -> (Sitting, Paper?) {
  claim audit.agrees_with_paper(result.0, tonight, result.1)
  claim audit.agrees_with_house(result.0, old elected, elected)
  claim sitting.is_faithful(result.0, old elected, orders)

  record = sitting.hold(edit elected, tonight, orders)
  tomorrow = tonight.next()
  if tomorrow is some(next) { elected.receive_petitions(next.day) }
  (record, tomorrow)
}

// The speaker names the day, so that a second click doesn't hold tomorrow's sitting too.
data Summons is Json { day: Day }

fn sit_now(caller: SignedIn<Text>, request: Request, id: Str, summons: Summons) -> Response {
  database.write(request, caller, (state, tx) => {
    viewer = access.writer_for(state, tx, id)
    viewer.require_speaker()
    today = viewer.paper(state).day
    if summons.day != today {
      fail error.conflict("It's {today} in the chamber.", code: "wrong_day")
    }

    sit(edit state, edit tx, id)
    Created(record_routes.day_view(state, viewer, today)).respond()
  })
}

data NextSitting is Json { at: Moment }

fn reschedule(caller: SignedIn<Text>, request: Request, id: Str, next: NextSitting) -> Response {
  database.write(request, caller, (state, tx) => {
    viewer = access.writer_for(state, tx, id)
    viewer.require_speaker()
    if viewer.chamber.stage is not :in_session(_) { fail chamber.not_in_session() }
    timetable.require_in_reach(next.at, tx.now)
    state.save_chamber(id, Chamber { ..viewer.chamber, stage: :in_session(next.at) })
    http.empty(204)
  })
}
