// The rules on making and ending deals.
part of state

fn check_who_changes_deals(before: State, after: State, edit tx: Tx) {
  holds = after.deals.all_changes(before.deals, ((id, _), was, now) => {
    (now is none
        and look_inside(was) is some(ended)
        and after.has_ended(before, id, ended, tx.user_id))
      or (look_inside(before.chambers.get(id)) is some(class)
        and rights.may_change_deal(class, tx.user_id, look_inside(was), look_inside(now)))
      or after.only_breaks_by_withdrawal(before, id, tx.user_id, look_inside(was), look_inside(now))
  })

  kept = tx.keeps_rule("only a leader gives their word, and nobody takes it back", holds)
  proved require kept
}

// Whether the change from `before` ended this deal: the sitting was held, the chamber was deleted,
// or one of its questions left the paper. A mover's withdrawal can't end one that was accepted.
fn State.has_ended(self, before: State, id: Str, deal: Deal, account: Str) -> Bool {
  if @has_sat(before, id) or not @chambers.has(id) { return true }
  (not deal.is_accepted or before.is_chaired_by(id, account))
    and (@has_dropped(before, id, deal.offered.question)
      or @has_dropped(before, id, deal.asked.question))
}

// Whether the change from `before` took this question off the paper.
fn State.has_dropped(self, before: State, id: Str, question: Number) -> Bool {
  look_inside(@papers.get(id)) is some(left)
    and not left.has(question)
    and look_inside(before.papers.get(id)) is some(was)
    and was.has(question)
}

// A saved deal's terms never change, so only a new one can be a copy.
fn check_deals_differ(before: State, after: State, edit tx: Tx) {
  holds = after.deals.all_changes(before.deals, (key, was, _) => {
    was is not none or not after.has_copy_of_deal(key)
  })

  kept = tx.keeps_rule("two parties can't make the same deal twice", holds)
  proved require kept
}

fn State.has_copy_of_deal(self, key: (Text, Text)) -> Bool {
  claim result == not @is_only_copy(key)

  made = look_inside(@deals.get(key)) else return false
  @deals.keys_in(:under(key.0)).any(other => {
    other != key
      and look_inside(@deals.get(other)) is some(found)
      and has_both_promises(found, made)
  })
}

// No other deal in its chamber has both of this one's promises.
pub spec fn State.is_only_copy(self, key: (Text, Text)) -> Bool {
  made = contents(@deals.row(key)) else return true
  every other: Text {
    if other != key.1 and contents(@deals.row((key.0, other))) is some(found) {
      not has_both_promises(found, made)
    }
  }
}

fn has_both_promises(found: Deal, made: Deal) -> Bool {
  (made.offered == found.offered or made.offered == found.asked)
    and (made.asked == found.offered or made.asked == found.asked)
}
