// The rule that a withdrawal breaks its mover's promises, and the only way that one may be broken
// before the sitting. None of it calls withdrawal.stet, which it checks.
part of state

fn check_withdrawals_break_promises(before: State, after: State, edit tx: Tx) {
  holds = after.papers.all_changes(before.papers, (id, _, _) => {
    after.has_sat(before, id) or not after.leaves_own_promise_unbroken(before, id, tx.user_id)
  })

  kept = tx.keeps_rule("a withdrawal breaks its mover's promises about what goes", holds)
  proved require kept
}

// Whether the change from `before` took a question off the paper, and left one of this account's
// promises about it unbroken.
fn State.leaves_own_promise_unbroken(self, before: State, id: Str, account: Str) -> Bool {
  class = look_inside(before.chambers.get(id)) else return false
  some(:leader(party)) = class.role_of(account) else return false
  (some(was), some(now)) =
    (look_inside(before.papers.get(id)), look_inside(@papers.get(id))) else return false
  @has_unbroken_promise(id, party, was, now)
}

fn State.has_unbroken_promise(self, id: Str, party: PartyId, was: Paper, now: Paper) -> Bool {
  claim result == not @has_broken_by_withdrawal(id, party, was, now)
  claim if result {
    any question: Number { was.has(question) and not now.has(question) }
  }

  @deals.keys_in(:under(id)).any(key => {
    look_inside(@deals.get(key)) is some(left)
      and (is_left_unbroken(left.offered, party, was, now)
        or is_left_unbroken(left.asked, party, was, now))
  })
}

// Each of that party's promises about a question that left the paper is saved as broken.
pub spec fn State.has_broken_by_withdrawal(
  self,
  id: Text,
  party: PartyId,
  was: Paper,
  now: Paper,
) -> Bool {
  every deal: Text {
    if contents(@deals.row((id, deal))) is some(left) {
      not is_left_unbroken(left.offered, party, was, now)
        and not is_left_unbroken(left.asked, party, was, now)
    }
  }
}

fn is_left_unbroken(promise: Promise, party: PartyId, was: Paper, now: Paper) -> Bool {
  promise.by == party
    and was.has(promise.question)
    and not now.has(promise.question)
    and not promise.is_broken_by_withdrawal
}

// Whether the change from `before` left this accepted deal as it was, apart from breaking this
// account's promises about what it has just withdrawn.
fn State.only_breaks_by_withdrawal(
  self,
  before: State,
  id: Str,
  account: Str,
  was: Deal?,
  now: Deal?,
) -> Bool {
  (some(earlier), some(later)) = (was, now) else return false
  earlier.is_accepted
    and later.is_accepted
    and @may_break_by_withdrawal(before, id, account, earlier.offered, later.offered)
    and @may_break_by_withdrawal(before, id, account, earlier.asked, later.asked)
}

fn State.may_break_by_withdrawal(
  self,
  before: State,
  id: Str,
  account: Str,
  was: Promise,
  now: Promise,
) -> Bool {
  now == was
    or (now == Promise { ..was, is_broken_by_withdrawal: true }
      and before.is_led_by(id, was.by, account)
      and @has_dropped(before, id, was.question))
}
