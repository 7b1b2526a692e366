// These tests break each rule in `State.rules` on purpose, which the routes never do.

import ./deal { Promise }
import ./orders { Orders }

// Returns whether the rules let `user` make this edit, starting from a State in which Tess is the
// speaker of chamber "c", where Ann leads party 0 and Bo party 1. Monday is published.
// Ann has made Bo the offer "open", and he has accepted her offer "struck".
fn is_allowed(user: Str, make_edit: fn(edit State)) -> Bool {
  var before = State {}
  add_chamber(edit before, "c", "tess")
  before.houses.put("c", Private("c", house.elect(1, 2)))
  publish(edit before, 0, seed: 1)
  put_deal(edit before, "open", offer)
  put_deal(edit before, "struck", Deal { ..offer, is_accepted: true })
  var after = copy before, tx = saved_state.fake_tx(user, Moment.epoch())
  make_edit(edit after)
  saved_state.run_rules(before, after, edit tx)
  tx.broken_rule is none
}

fn add_chamber(edit state: State, id: Str, speaker: Str) {
  var added = Chamber { name: "9B", speaker, code: id }
  added.add_party("ann", "Amber")
  added.add_party("bo", "Blue")
  state.save_chamber(id, added)
}

const offer = Deal {
  offered: Promise { by: 0, to: 1, question: 1, vote: :aye },
  asked: Promise { by: 1, to: 0, question: 1, vote: :aye },
}

fn put_deal(edit state: State, id: Str, row: Deal) { state.deals.put(("c", id), Private("c", row)) }

fn publish(edit state: State, day: Int, seed: Int) {
  var elected = house.elect(seed, 2)
  state.sittings.put(("c", day), Private("c", sitting.hold(edit elected, Paper.first(), Orders {})))
}

test "a teacher has at most 20 chambers" {
  expect is_allowed("tess", state => for i in 1..20 { add_chamber(edit state, "{i}", "tess") })
  expect not is_allowed("tess", state => for i in 1..21 { add_chamber(edit state, "{i}", "tess") })
}

test "a row belongs to the chamber that it's filed under" {
  misfiled = Private("c", Chamber { name: "9C", speaker: "tess", code: "d" })
  expect not is_allowed("tess", state => state.chambers.put("d", misfiled))
}

test "only a party's leader gives it a whip" {
  user = each("ann", "bo", "tess", "")
  expect is_allowed(user, state => state.whips.put(("c", 0, 1), Private("c", Whip.no)))
    == (user == "ann")
}

test "a published sitting stands until its chamber is deleted" {
  expect is_allowed("", state => publish(edit state, 1, seed: 2))
  expect not is_allowed("tess", state => publish(edit state, 0, seed: 2))
  expect not is_allowed("tess", state => state.sittings.remove(("c", 0)))
  expect is_allowed("tess", state => state.remove_chamber("c"))
}

test "laws and governments change only with a published sitting" {
  by_decree = Private("c", House { ..house.elect(1, 2), laws: [:night_curfew] })
  is_published = each(true, false)
  expect is_published == is_allowed("tess", state => {
    state.houses.put("c", by_decree)
    if is_published { publish(edit state, 1, seed: 1) }
  })
}

test "only a leader gives their word, and they can't take it back" {
  user = each("ann", "bo", "tess", "")
  accepted = Deal { ..offer, is_accepted: true }
  expect is_allowed(user, state => put_deal(edit state, "new", offer)) == (user == "ann")
  expect is_allowed(user, state => put_deal(edit state, "open", accepted)) == (user == "bo")
  expect not is_allowed(user, state => put_deal(edit state, "new", accepted))
  expect not is_allowed(user, state => put_deal(edit state, "struck", offer))

  altered = Deal { ..accepted, offered: Promise { ..offer.offered, vote: :no } }
  expect not is_allowed(user, state => put_deal(edit state, "open", altered))
  expect is_allowed(user, state => state.deals.remove(("c", "struck"))) == (user is "tess" | "")
}
