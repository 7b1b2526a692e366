import ./division { Whip }

test "a teacher who leaves doesn't hold up other classes with one huge change" {
  var state = State {}, tx = saved_state.fake_tx("tess", Moment.epoch())
  for id in ["a", "b"] {
    state.save_chamber(id, Chamber { name: "9B", speaker: "tess", code: id })
    for party in 0..40 {
      for question in 1..=161 { state.whips.put((id, party, question), Private(id, Whip.no)) }
    }
  }

  whips = state.whips.size()
  _ = remove_rows(edit state, edit tx, "tess")
  expect 0 < whips - state.whips.size() <= 10_000  // That's the store's advice for one change.
}
