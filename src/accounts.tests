import server/private_rows { Private }
import ./chamber { Chamber }
import ./division { Whip }

test "a teacher who leaves doesn't hold up other classes with one huge change" {
  var state = State {}, tx = saved_state.fake_tx("tess", Moment.epoch())
  for id in ["a", "b"] {
    state.save_chamber(id, Chamber { name: "9B", speaker: "tess", code: id })
    for party in 0..40 {
      for question in 1..=161 { state.whips.put((id, party, question), Private(id, Whip.no)) }
    }
  }

  whips = state.whips.size()
  _ = remove_rows(edit state, edit tx, "tess")
  expect 0 < whips - state.whips.size() <= 10_000  // That's the store's advice for one change.
}

test "a leader who leaves steps down in each chamber, and nobody else does" {
  var state = State {}, tx = saved_state.fake_tx("bo", Moment.epoch())
  for id in ["a", "b"] {
    var class = Chamber { name: "9B", speaker: "tess", code: id }
    class.add_party("ann", "Amber")
    class.add_party("bo", "Blue")
    state.save_chamber(id, class)
  }

  for has_work in [true, true, false] { expect remove_rows(edit state, edit tx, "bo") == has_work }
  expect state.chambers.count_by(it => it.leader, "bo") == 0
  expect state.chambers.count_by(it => it.leader, "ann") == 2
}
