// The rule on who changes the paper.
part of state

// A party is whipped for its own motions, and a whip or a promise names a question by number.
// So to forge or reword one would be to tell that party's members how to vote.
fn check_who_changes_paper(before: State, after: State, edit tx: Tx) {
  holds = after.papers.all_changes(before.papers, (id, was, now) => {
    if was is none { return look_inside(now)?.bills.is_empty() else true }
    if after.has_sat(before, id) or not after.chambers.has(id) { return true }
    look_inside(before.chambers.get(id)) is some(class)
      and look_inside(was) is some(earlier)
      and look_inside(now) is some(later)
      and rights.may_change_paper(class, tx.user_id, earlier, later)
  })

  kept =
    tx.keeps_rule("leaders table their own business, and only they or the speaker remove it", holds)
  proved require kept
}
