// The rule on who gives or lifts a whip.
part of state

fn check_who_whips(before: State, after: State, edit tx: Tx) {
  holds = after.whips.all_changes(before.whips, ((id, party, question), _, row) => {
    (row is none and after.has_closed(before, id, question))
      or before.is_led_by(id, party, tx.user_id)
  })

  kept = tx.keeps_rule("only a party's leader gives or lifts its whip", holds)
  proved require kept
}

// Whether the change from `before` left nothing to decide on this question: the sitting was held,
// the chamber was deleted, or it's off the paper. A sitting asks this for thousands of whips, so
// the test that copies a row comes last.
fn State.has_closed(self, before: State, id: Str, question: Number) -> Bool {
  @has_sat(before, id)
    or not @chambers.has(id)
    or (look_inside(@papers.get(id)) is some(left) and not left.has(question))
}
