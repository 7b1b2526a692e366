import ./deal_routes
import ./division { Whip }
import ./state { in_session }

// Holds Tuesday's sitting in the chamber of `in_session`, and returns its record.
pub fn hold_sitting(edit saved: State) -> Sitting {
  var tx = saved_state.fake_tx("tess", Moment.epoch())
  sit(edit saved, edit tx, "c")
  access.writer_for(saved, tx, "c").sitting(saved, :tuesday)
}

test "copies of a deal that are already saved can be accepted, and each is judged" {
  before = in_session()  // Its two deals are the same.
  var saved = copy before, tx = saved_state.fake_tx("bo", Moment.epoch())
  bo = access.writer_for(before, tx, "c")
  _ = deal_routes.accept_offer(edit saved, bo, "open")
  saved.whips.put(("c", 1, 2), Private("c", Whip.no))
  saved_state.run_rules(before, saved, edit tx)
  expect tx.broken_rule is none

  expect hold_sitting(edit saved).promises.map(judged => judged.verdict)
    == [:kept, :broken, :kept, :broken]
}
