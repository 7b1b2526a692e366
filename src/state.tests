// What the tests in rules/ share. They break each rule on purpose, which the routes never do.

import ./deal { Promise }
import ./orders { Orders }

// Returns the rule that refuses `user` this edit, or none if they may make it.
fn broken_rule(
  before: State,
  user: Str,
  make_edit: fn(edit State),
  now: Moment = Moment.epoch(),
) -> Text? {
  var after = copy before, tx = saved_state.fake_tx(user, now)
  make_edit(edit after)
  saved_state.run_rules(before, after, edit tx)
  tx.broken_rule.map(broken => "{broken.text()}")
}

fn is_allowed(user: Str, make_edit: fn(edit State)) -> Bool {
  broken_rule(in_session(), user, make_edit) is none
}

// Each chamber's id is its code.
pub fn with_chambers(classes: [Chamber]) -> State {
  var state = State {}
  for class in classes {
    state.chambers.insert(class.code, Private(class.code, class))
  }

  state
}

// Tess is the speaker of chamber "c", where Ann, Bo and Cy lead parties 0, 1 and 2.
fn gathering() -> State {
  var class = Chamber { name: "9B", speaker: "tess", code: "c" }
  for (account, party) in [("ann", "Amber"), ("bo", "Blue"), ("cy", "Coral")] {
    class.add_party(account, party)
  }

  with_chambers([class])
}

const tonight = Moment.epoch() + 21h

// Question 2 is Ann's bill, on which she has given a whip, and 3 is Bo's amendment. She has made
// him the offer "open", and he has accepted her offer "struck". She has sent Cy the invitation
// "open". Monday is published.
pub fn in_session() -> State {
  var state = gathering()
  change_chamber(edit state, class => class.stage = :in_session(tonight))
  state.houses.put("c", Private("c", house.elect(1, 3)))
  publish(edit state, 0, seed: 1)
  var business = Paper { ..Paper.first(), day: :tuesday }
  _ = business.table_bill(0, "Fresh Air", [:free_buses, :wind_farms])
  _ = business.table_amendment(1, 2, :strike(:free_buses))
  state.save_paper("c", business)
  state.whips.put(("c", 0, 2), Private("c", Whip.aye))
  put_deal(edit state, "open", ann_to_bo)
  put_deal(edit state, "struck", Deal { ..ann_to_bo, is_accepted: true })
  put_invitation(edit state, "open", ann_to_cy)
  state
}

// Dee has no place in the chamber, and "" is a job or a public route.
const everyone: List<Text> = ["ann", "bo", "cy", "tess", "dee", ""]

fn change_chamber(edit state: State, change: fn(edit Chamber)) {
  var class = look_inside(state.chambers.get("c")) else panic("there's a chamber")
  change(edit class)
  state.save_chamber("c", class)
}

fn begin_session(edit state: State, first: Paper) {
  change_chamber(edit state, class => class.stage = :in_session(tonight))
  state.save_paper("c", first)
}

fn change_paper<E>(edit state: State, change: fn(edit Paper) fails E) {
  var business = look_inside(state.papers.get("c")) else panic("it's in session")
  change(edit business)
  state.save_paper("c", business)
}

const ann_to_bo = Deal {
  offered: Promise { by: 0, to: 1, question: 3, vote: :aye },
  asked: Promise { by: 1, to: 0, question: 2, vote: :aye },
}

fn put_deal(edit state: State, id: Str, row: Deal) { state.deals.put(("c", id), Private("c", row)) }

const ann_to_cy = Invitation { from: 0, to: 2 }

fn put_invitation(edit state: State, id: Str, row: Invitation) {
  state.invitations.put(("c", id), Private("c", row))
}

fn publish(edit state: State, day: Int, seed: Int) {
  var elected = house.elect(seed, 2)
  state.sittings.put(("c", day), Private("c", sitting.hold(edit elected, Paper.first(), Orders {})))
}

// Holds tonight's sitting, and lets `tamper` change its record and the house before they're saved.
fn sit_and(edit state: State, tamper: fn(edit Sitting, edit House)) {
  today = look_inside(state.papers.get("c")) else panic("it's in session")
  var elected = look_inside(state.houses.get("c")) else panic("it's in session")
  var record = sitting.hold(edit elected, today, Orders {})
  tamper(edit record, edit elected)
  state.sittings.put(("c", Int(today.day)), Private("c", record))
  state.houses.put("c", Private("c", elected))
  state.clear_day("c")
  if today.next() is some(tomorrow) { state.save_paper("c", tomorrow) }
}

fn sit(edit state: State) {
  sit_and(edit state, (_, _) => {})
}
