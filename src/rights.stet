// Who may make which change to a stored row, for `State.rules`. It calls none of the routes' own
// checks, so that a slip in one of those is caught here.
import ./chamber { Chamber, Leader }

pub fn may_change_chamber(account: Str, was: Chamber?, now: Chamber?) -> Bool {
  match (was, now) {
    (none, some(made)) =>
      made.speaker == account and made.leaders.is_empty() and made.stage is :gathering
    (some(earlier), some(later)) => later.speaker == earlier.speaker
      and if earlier.stage is :gathering {
        may_gather(account, earlier, later)
      } else {
        later.stage is not :gathering and keeps_leaders(account, earlier.leaders, later.leaders)
      }
    (some(deleted), none) => deleted.speaker == account
    (none, none) => true
  }
}

// A visitor may found a party of their own, and the speaker may remove one or open the chamber.
fn may_gather(account: Str, was: Chamber, now: Chamber) -> Bool {
  adds_nobody =
    now.leaders.size <= was.leaders.size and now.leaders.all(leader => was.leaders.has(leader))
  if was.speaker == account and adds_nobody { return true }

  known = was.leaders.size
  now.stage is :gathering
    and now.leaders.size >= known
    and keeps_leaders(account, was.leaders, now.leaders[..known])
    and now.leaders[known..].all(founder => is_account_of(founder, account))
}

// Each party keeps its position, its name and its leader, who alone can step down.
pub fn keeps_leaders(account: Str, was: [Leader], now: [Leader]) -> Bool {
  now.size == was.size and every party, leader in was {
    now[party] == leader
      or (is_account_of(leader, account)
        and now[party].party == leader.party
        and now[party].account is none)
  }
}

fn is_account_of(leader: Leader, account: Str) -> Bool {
  leader.account is some(id) and id == account
}
