// Who may make which change to a stored row, for `State.rules`. It calls none of the routes' own
// checks, so that a slip in one of those is caught here.
import ./audit
import ./chamber { Chamber, Leader }
import ./deal { Deal }
import ./invitation { Invitation }
import ./paper { Amendment, Bill, Number, Paper }
import ./sitting { Sitting }

pub fn may_change_chamber(account: Str, was: Chamber?, now: Chamber?) -> Bool {
  match (was, now) {
    (none, some(made)) =>
      made.speaker == account and made.leaders.is_empty() and made.stage is :gathering
    (some(earlier), some(later)) => later.speaker == earlier.speaker
      and if earlier.stage is :gathering {
        may_gather(account, earlier, later)
      } else {
        later.stage is not :gathering
          and (earlier.stage is :in_session(_) or later.stage is :dissolved)
          and keeps_leaders(account, earlier.leaders, later.leaders)
      }
    (some(deleted), none) => deleted.speaker == account
    (none, none) => true
  }
}

// Only the speaker's removal of a party changes the code.
pub fn keeps_name_and_code(account: Str, was: Chamber, now: Chamber) -> Bool {
  removes_party = was.speaker == account and now.leaders.size < was.leaders.size
  now.name == was.name and (now.code == was.code or removes_party)
}

// A visitor may found a party of their own, and the speaker may remove one or open the chamber.
fn may_gather(account: Str, was: Chamber, now: Chamber) -> Bool {
  adds_nobody =
    now.leaders.size <= was.leaders.size and now.leaders.all(leader => was.leaders.has(leader))
  if was.speaker == account and adds_nobody { return true }

  known = was.leaders.size
  now.stage is :gathering
    and now.leaders.size >= known
    and keeps_leaders(account, was.leaders, now.leaders[..known])
    and now.leaders[known..].all(founder => is_account_of(founder, account))
}

// Each party keeps its position, its name and its leader, who alone can step down.
pub fn keeps_leaders(account: Str, was: [Leader], now: [Leader]) -> Bool {
  now.size == was.size and every party, leader in was {
    now[party] == leader
      or (is_account_of(leader, account)
        and now[party].party == leader.party
        and now[party].account is none)
  }
}

fn is_account_of(leader: Leader, account: Str) -> Bool {
  leader.account is some(id) and id == account
}

pub fn is_leader(chamber: Chamber, party: Int, account: Str) -> Bool {
  chamber.leaders.get(party) is some(leader) and is_account_of(leader, account)
}

// A leader offers a deal and the other accepts it. Either may end it, but only before that.
pub fn may_change_deal(chamber: Chamber, account: Str, was: Deal?, now: Deal?) -> Bool {
  match (was, now) {
    (none, some(offer)) => {
      is_fresh = not (offer.is_accepted
        or offer.offered.is_broken_by_withdrawal
        or offer.asked.is_broken_by_withdrawal)
      is_fresh and is_leader(chamber, offer.offered.by, account)
    }
    (some(offer), some(struck)) => {
      struck == Deal { ..offer, is_accepted: true } and is_leader(chamber, offer.asked.by, account)
    }
    (some(ended), none) => {
      is_party =
        is_leader(chamber, ended.offered.by, account) or is_leader(chamber, ended.asked.by, account)
      is_party and not ended.is_accepted
    }
    (none, none) => true
  }
}

// The same, for an invitation.
pub fn may_change_invitation(
  chamber: Chamber,
  account: Str,
  was: Invitation?,
  now: Invitation?,
) -> Bool {
  match (was, now) {
    (none, some(sent)) => not sent.is_accepted and is_leader(chamber, sent.from, account)
    (some(sent), some(agreed)) => {
      agreed == Invitation { ..sent, is_accepted: true } and is_leader(chamber, sent.to, account)
    }
    (some(ended), none) => {
      is_party = is_leader(chamber, ended.from, account) or is_leader(chamber, ended.to, account)
      is_party and not ended.is_accepted
    }
    (none, none) => true
  }
}

// This is for a change within one day.
pub fn may_change_paper(chamber: Chamber, account: Str, was: Paper, now: Paper) -> Bool {
  now.day == was.day
    and now.confidence == was.confidence
    and now.last_number >= was.last_number
    and if chamber.speaker == account {
      only_removes(was, now)
    } else {
      any party in 0..chamber.leaders.size {
        is_leader(chamber, party, account)
          and (only_tables(party, was, now) or only_withdraws(party, was, now))
      }
    }
}

// No change that the rules allow, by day or overnight, brings back a question that has gone.
pub proof fn gone_for_good(
  chamber: Chamber,
  account: Str,
  was: Paper,
  now: Paper,
  record: Sitting,
) {
  require may_change_paper(chamber, account, was, now) or audit.agrees_with_paper(record, was, now)

  claim every question: Number {
    if question <= was.last_number and not was.has(question) {
      question <= now.last_number and not now.has(question)
    }
  }
}

// Every other party's bills and amendments stay, even an amendment to this party's own bill.
pub fn only_withdraws(party: Int, was: Paper, now: Paper) -> Bool {
  only_removes(was, now) and was.bills.all(bill => {
    (bill.mover == party or now.bills.any(left => is_same_bill(bill, left)))
      and bill.amendments.all(amendment => {
        amendment.mover == party
          or now.bills.any(left => left.number == bill.number and left.amendments.has(amendment))
      })
  })
}

// What's left keeps its turn. Questions are numbered as they're tabled, so that gives their order.
pub fn only_removes(was: Paper, now: Paper) -> Bool {
  (are_bills_in_order(now.bills) or not are_bills_in_order(was.bills))
    and now.bills.all(left => was.bills.any(bill => is_remainder_of(bill, left)))
}

pub fn is_remainder_of(bill: Bill, left: Bill) -> Bool {
  is_same_bill(bill, left)
    and left.amendments.all(amendment => bill.amendments.has(amendment))
    and (are_amendments_in_order(left.amendments) or not are_amendments_in_order(bill.amendments))
}

pub fn are_bills_in_order(bills: [Bill]) -> Bool {
  every later in 0..bills.size {
    every earlier in 0..later { bills[earlier].number < bills[later].number }
  }
}

fn are_amendments_in_order(amendments: [Amendment]) -> Bool {
  every later in 0..amendments.size {
    every earlier in 0..later { amendments[earlier].number < amendments[later].number }
  }
}

// New business goes last, in its own mover's name, and under a number that hasn't been used.
pub fn only_tables(party: Int, was: Paper, now: Paper) -> Bool {
  now.bills.size >= was.bills.size and every at, bill in now.bills {
    if was.bills.get(at) is some(earlier) {
      is_same_bill(earlier, bill)
        and bill.amendments.size >= earlier.amendments.size
        and every place, amendment in bill.amendments {
          if earlier.amendments.get(place) is some(tabled) {
            amendment == tabled
          } else {
            amendment.mover == party and is_new(amendment.number, was, now)
          }
        }
    } else {
      bill.mover == party and is_new(bill.number, was, now) and bill.amendments.is_empty()
    }
  }
}

fn is_same_bill(a: Bill, b: Bill) -> Bool {
  a.number == b.number and a.mover == b.mover and a.title == b.title and a.clauses == b.clauses
}

fn is_new(number: Number, was: Paper, now: Paper) -> Bool {
  was.last_number < number <= now.last_number
}
