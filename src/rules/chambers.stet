// The rules on who has a chamber, and on what stays the same in one.
part of state

fn check_quota(after: State, edit tx: Tx) {
  within_quota = after.chambers.count_by(it => it.speaker, tx.user_id) <= 20
  tx.guard_rule(
    "a teacher has at most 20 chambers",
    within_quota,
    message: "You have 20 chambers. Delete one first.",
  )
}

fn check_filing(before: State, after: State, edit tx: Tx) {
  // A new table won't compile until it's listed here.
  State { chambers, houses, papers, whips, deals, invitations, sittings } = after

  holds = chambers.all_changes(before.chambers, (id, _, row) => is_owned_by(row, id))
    and houses.all_changes(before.houses, (id, _, row) => is_owned_by(row, id))
    and papers.all_changes(before.papers, (id, _, row) => is_owned_by(row, id))
    and whips.all_changes(before.whips, ((id, _, _), _, row) => is_owned_by(row, id))
    and deals.all_changes(before.deals, ((id, _), _, row) => is_owned_by(row, id))
    and invitations.all_changes(before.invitations, ((id, _), _, row) => is_owned_by(row, id))
    and sittings.all_changes(before.sittings, ((id, _), _, row) => is_owned_by(row, id))

  kept = tx.keeps_rule("a row belongs to the chamber that it's filed under", holds)
  proved require kept
}

fn is_owned_by<T>(row: Private<T>?, id: Str) -> Bool {
  if row is some(stored) { stored.owner == id } else { true }
}

fn check_places(before: State, after: State, edit tx: Tx) {
  holds = after.chambers.all_changes(before.chambers, (_, was, now) => {
    rights.may_change_chamber(tx.user_id, look_inside(was), look_inside(now))
  })

  kept = tx.keeps_rule("nobody takes another's place in a chamber", holds)
  proved require kept
}

fn check_name_and_code(before: State, after: State, edit tx: Tx) {
  holds = after.chambers.all_changes(before.chambers, (_, was, now) => {
    (some(earlier), some(later)) = (look_inside(was), look_inside(now)) else return true
    rights.keeps_name_and_code(tx.user_id, earlier, later)
  })

  kept = tx.keeps_rule("a chamber keeps its name and its code", holds)
  proved require kept
}
