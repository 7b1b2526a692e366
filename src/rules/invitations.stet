// The rules on sending, accepting and ending invitations.
part of state

fn check_who_changes_invitations(before: State, after: State, edit tx: Tx) {
  holds = after.invitations.all_changes(before.invitations, ((id, _), was, now) => {
    (now is none and (after.has_sat(before, id) or not after.chambers.has(id)))
      or (look_inside(before.chambers.get(id)) is some(class)
        and rights.may_change_invitation(class, tx.user_id, look_inside(was), look_inside(now)))
  })

  kept = tx.keeps_rule("a coalition takes both leaders' word, and nobody takes it back", holds)
  proved require kept
}

fn check_one_coalition_each(before: State, after: State, edit tx: Tx) {
  holds = after.invitations.all_changes(before.invitations, (key, was, _) => {
    not after.has_clash(key, is_new: was is none)
  })

  kept = tx.keeps_rule("no party is committed to two coalitions", holds)
  proved require kept
}

// A saved invitation's parties never change, so only a new one can be from a committed party.
fn State.has_clash(self, key: (Text, Text), is_new: Bool) -> Bool {
  claim result == not @fits_with_others(key, is_new)

  changed = look_inside(@invitations.get(key)) else return false
  @invitations.keys_in(:under(key.0)).any(other => {
    other != key
      and look_inside(@invitations.get(other)) is some(found)
      and (excludes(changed, found) or (is_new and excludes(found, changed)))
  })
}

// This invitation and the others in its chamber can all stand.
pub spec fn State.fits_with_others(self, key: (Text, Text), is_new: Bool) -> Bool {
  changed = contents(@invitations.row(key)) else return true
  every other: Text {
    if other != key.1 and contents(@invitations.row((key.0, other))) is some(found) {
      not excludes(changed, found) and not (is_new and excludes(found, changed))
    }
  }
}

// A party that has accepted one invitation has sent none, and has accepted no other.
fn excludes(first: Invitation, second: Invitation) -> Bool {
  first.is_accepted and (second.from == first.to or (second.is_accepted and second.to == first.to))
}
