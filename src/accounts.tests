import server/private_rows { Private }
import ./chamber { Chamber }
import ./division { Whip }
import ./state { with_chambers }

test "a teacher who leaves doesn't hold up other classes with one huge change" {
  classes = ["a", "b"].map(code => Chamber { name: "9B", speaker: "tess", code })
  var state = with_chambers(classes), tx = saved_state.fake_tx("tess", Moment.epoch())
  for id in ["a", "b"] {
    for party in 0..40 {
      for question in 1..=161 { state.whips.put((id, party, question), Private(id, Whip.no)) }
    }
  }

  whips = state.whips.size()
  _ = remove_rows(edit state, edit tx, "tess")
  expect 0 < whips - state.whips.size() <= 10_000  // That's the store's advice for one change.
}

test "a leader who leaves steps down in each chamber, and nobody else does" {
  classes = ["a", "b"].map(code => {
    var class = Chamber { name: "9B", speaker: "tess", code }
    class.add_party("ann", "Amber")
    class.add_party("bo", "Blue")
    class
  })

  var state = with_chambers(classes), tx = saved_state.fake_tx("bo", Moment.epoch())
  for has_work in [true, true, false] { expect remove_rows(edit state, edit tx, "bo") == has_work }
  expect state.chambers.count_by(it => it.leader, "bo") == 0
  expect state.chambers.count_by(it => it.leader, "ann") == 2
}
