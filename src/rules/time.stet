// The rules on how the week passes: when a chamber sits, and what ends with a day or a chamber.
part of state

// The paper goes only with Friday's sitting, so the game can't end sooner, or run on.
fn check_session_has_paper(before: State, after: State, edit tx: Tx) {
  holds = after.chambers.all_changes(before.chambers, (id, _, _) => after.stays_in_step(before, id))
    and after.papers.all_changes(before.papers, (id, _, _) => after.stays_in_step(before, id))

  kept = tx.keeps_rule("a chamber is in session just while it has a paper", holds)
  proved require kept
}

fn State.stays_in_step(self, before: State, id: Str) -> Bool {
  @is_in_step(id) or not before.is_in_step(id)
}

fn State.is_in_step(self, id: Str) -> Bool {
  @papers.has(id) == (look_inside(@chambers.get(id))?.stage is some(:in_session(_)))
}

fn check_nothing_lingers(before: State, after: State, edit tx: Tx) {
  holds = after.sittings.all_changes(before.sittings, ((id, _), _, _) => after.has_no_orders(id))
    and after.chambers.all_changes(before.chambers, (id, _, now) => {
      now is not none or after.has_no_trace(id)
    })

  kept = tx.keeps_rule("no order outlasts its day, and no row outlasts its chamber", holds)
  proved require kept
}

fn State.has_no_orders(self, id: Str) -> Bool {
  @whips.count_under(id) == 0 and @deals.count_under(id) == 0 and @invitations.count_under(id) == 0
}

fn State.has_no_trace(self, id: Str) -> Bool {
  not @houses.has(id)
    and not @papers.has(id)
    and @sittings.count_under(id) == 0
    and @has_no_orders(id)
}

fn check_who_moves_sittings(before: State, after: State, edit tx: Tx) {
  holds = after.chambers.all_changes(before.chambers, (id, was, now) => {
    was is none
      or look_inside(now)?.stage == look_inside(was)?.stage
      or before.is_chaired_by(id, tx.user_id)
      or after.has_sat(before, id)
  })

  kept = tx.keeps_rule("only the speaker moves a sitting", holds)
  proved require kept
}

fn check_next_sitting(before: State, after: State, edit tx: Tx) {
  holds = after.chambers.all_changes(before.chambers, (id, was, now) => {
    some(:in_session(was_set)) = look_inside(was)?.stage else return true
    some(:in_session(next)) = look_inside(now)?.stage else return true
    next >= was_set or not after.has_sat(before, id)
  })

  kept = tx.keeps_rule("a sitting never brings the next one forward", holds)
  proved require kept
}

fn check_who_sits_early(before: State, after: State, edit tx: Tx) {
  holds = after.sittings.all_changes(before.sittings, ((id, _), _, now) => {
    now is none or before.is_chaired_by(id, tx.user_id) or before.is_due(id, tx.now)
  })

  // A proof doesn't know that the library waits for a job's time.
  tx.guard_rule("only the speaker holds a sitting early", holds)
}

fn State.is_due(self, id: Str, now: Moment) -> Bool {
  look_inside(@chambers.get(id))?.stage is some(:in_session(next_sitting)) and next_sitting <= now
}
