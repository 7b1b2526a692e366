// The stored data, and the rules that every change to it follows.
part rules/whips, rules/deals, rules/withdrawals, rules/invitations

import server/private_rows { Private }
import server/saved_state { Tx }
import server/store
import ./audit
import ./chamber { Chamber }
import ./deal { Deal, Promise }
import ./division { Division, Whip }
import ./house { House, PartyId }
import ./invitation { Invitation }
import ./orders { Orders }
import ./paper { Number, Paper }
import ./procedure
import ./rights
import ./sitting { Sitting }
import ./teachers { Teacher }

pub type WhipKey = (Text, Int, Number)

// Each row is owned by its chamber's id, and only access.stet and the rules can look inside one.
pub type State {
  // Other modules can only add to this by `add_chamber`, which takes a Teacher.
  pub readonly chambers: store.Table<Text, Private<Chamber>, store.InMemory, ChamberIndexes> =
    store.Table(),
  pub houses: store.Table<Text, Private<House>> = store.Table(),
  pub papers: store.Table<Text, Private<Paper>> = store.Table(),  // while it's in session

  // Today's whips, by chamber, party and question.
  pub whips: store.Table<(Text, Int, Number), Private<Whip>> = store.Table(),

  // Today's deals, by chamber and then in the order that they were offered.
  pub deals: store.Table<(Text, Text), Private<Deal>> = store.Table(),

  // Today's invitations, by chamber and then in the order that they were sent.
  pub invitations: store.Table<(Text, Text), Private<Invitation>> = store.Table(),

  // What was published, by chamber and day of the week, from 0.
  pub sittings: store.Table<(Text, Int), Private<Sitting>> = store.Table(),
}

pub State is store.Tables

pub data ChamberIndexes {
  speaker: store.Index<Text>,
  leader: store.Index<Text>,
  code: store.Index<Text>,
  sits: store.Due,
}

pub ChamberIndexes is store.Indexes<Text, Private<Chamber>> {
  fn add_keys(edit self, _id: Text, stored: Private<Chamber>) {
    @speaker.add(stored.read_for_index(@speaker).speaker)
    @code.add_unique(stored.read_for_index(@code).code)
    @sits.add(stored.read_for_index(@sits).next_sitting())
    for leader in stored.read_for_index(@leader).leaders {
      if leader.account is some(account) { @leader.add(account) }
    }
  }
}

pub const database = saved_state.Database<State>.new()

pub fn State.add_chamber(edit self, _: Teacher, id: Str, take row: Chamber) {
  @chambers.insert(id, Private(id, row))
}

pub fn State.save_chamber(edit self, id: Str, take row: Chamber) {
  proved require @chambers.has(id)

  @chambers.put(id, Private(id, row))
}

pub fn State.save_paper(edit self, id: Str, take row: Paper) { @papers.put(id, Private(id, row)) }

// Removes the whips on questions that aren't on `paper`.
pub fn State.lift_void_whips(edit self, id: Str, paper: Paper) {
  claim every key: WhipKey {
    if key.0 == id and not paper.has(key.2) {
      @whips.row(key) is none
    } else {
      identical(@whips.row(key), (old @whips).row(key))
    }
  }

  keys = @whips.keys_in(:under(id))
  for done, key in keys {
    invariant every other: WhipKey {
      identical(@whips.row(other), (old @whips).row(other))
        or (@whips.row(other) is none and other.0 == id and not paper.has(other.2))
    }

    invariant every at in 0..done { paper.has(keys[at].2) or @whips.row(keys[at]) is none }

    if not paper.has(key.2) { @whips.remove(key) }
  }
}

// Removes what only matters until the sitting.
pub fn State.clear_day(edit self, id: Str) {
  @papers.remove(id)
  _ = @whips.remove_range(:under(id))
  _ = @deals.remove_range(:under(id))
  _ = @invitations.remove_range(:under(id))
}

// Deletes a chamber, with all that happened in it.
pub fn State.remove_chamber(edit self, id: Str) {
  // A new table won't compile until it's listed here.
  State { chambers: _, houses: _, papers: _, whips: _, deals: _, invitations: _, sittings: _ } =
    self
  @chambers.remove(id)
  @houses.remove(id)
  _ = @sittings.remove_range(:under(id))
  @clear_day(id)
}

pub State is saved_state.Stored {
  keeps_members = true

  fn rules(before: State, after: State, edit tx: Tx) {
    // A new table won't compile until it's listed here.
    State { chambers, houses, papers, whips, deals, invitations, sittings } = after

    within_quota = chambers.count_by(it => it.speaker, tx.user_id) <= 20
    tx.guard_rule(
      "a teacher has at most 20 chambers",
      within_quota,
      message: "You have 20 chambers. Delete one first.",
    )

    is_filed_right = chambers.all_changes(before.chambers, (id, _, row) => is_owned_by(row, id))
      and houses.all_changes(before.houses, (id, _, row) => is_owned_by(row, id))
      and papers.all_changes(before.papers, (id, _, row) => is_owned_by(row, id))
      and whips.all_changes(before.whips, ((id, _, _), _, row) => is_owned_by(row, id))
      and deals.all_changes(before.deals, ((id, _), _, row) => is_owned_by(row, id))
      and invitations.all_changes(before.invitations, ((id, _), _, row) => is_owned_by(row, id))
      and sittings.all_changes(before.sittings, ((id, _), _, row) => is_owned_by(row, id))
    kept_is_filed_right =
      tx.keeps_rule("a row belongs to the chamber that it's filed under", is_filed_right)
    proved require kept_is_filed_right

    places_stand = chambers.all_changes(before.chambers, (_, was, now) => {
      rights.may_change_chamber(tx.user_id, look_inside(was), look_inside(now))
    })

    kept_places_stand = tx.keeps_rule("nobody takes another's place in a chamber", places_stand)
    proved require kept_places_stand

    name_stands = chambers.all_changes(before.chambers, (_, was, now) => {
      (some(earlier), some(later)) = (look_inside(was), look_inside(now)) else return true
      rights.keeps_name_and_code(tx.user_id, earlier, later)
    })

    kept_name_stands = tx.keeps_rule("a chamber keeps its name and its code", name_stands)
    proved require kept_name_stands

    check_who_whips(before, after, edit tx)
    check_who_changes_deals(before, after, edit tx)
    check_withdrawals_break_promises(before, after, edit tx)
    check_deals_differ(before, after, edit tx)
    check_who_changes_invitations(before, after, edit tx)
    check_one_coalition_each(before, after, edit tx)

    // A party is whipped for its own motions, and a whip or a promise names a question by number.
    // So to forge or reword one would be to tell that party's members how to vote.
    own_business = papers.all_changes(before.papers, (id, was, now) => {
      if was is none { return look_inside(now)?.bills.is_empty() else true }
      if after.has_sat(before, id) or not chambers.has(id) { return true }
      look_inside(before.chambers.get(id)) is some(class)
        and look_inside(was) is some(earlier)
        and look_inside(now) is some(later)
        and rights.may_change_paper(class, tx.user_id, earlier, later)
    })

    kept_own_business = tx.keeps_rule(
      "leaders table their own business, and only they or the speaker remove it",
      own_business,
    )
    proved require kept_own_business

    record_stands = sittings.all_changes(before.sittings, ((id, _), published, _) => {
      published is none or not chambers.has(id)
    })

    kept_record_stands =
      tx.keeps_rule("a published sitting stands until its chamber is deleted", record_stands)
    proved require kept_record_stands

    in_the_open = houses.all_changes(before.houses, (id, was, now) => {
      if now is none { return not chambers.has(id) }
      if was is none { after.has_opened(before, id) } else { after.has_sat(before, id) }
    })

    kept_in_the_open =
      tx.keeps_rule("a house is elected once, and changes only with a sitting", in_the_open)
    proved require kept_in_the_open

    record_agrees = sittings.all_changes(before.sittings, ((id, day), _, now) => {
      if look_inside(now) is some(record) {
        day == Int(record.day) and after.agrees_with(record, before, id)
      } else {
        true
      }
    })

    kept_record_agrees =
      tx.keeps_rule("a sitting's record agrees with the paper and the house", record_agrees)
    proved require kept_record_agrees

    // The paper goes only with Friday's sitting, so the game can't end sooner, or run on.
    in_step = chambers.all_changes(before.chambers, (id, _, _) => after.stays_in_step(before, id))
      and papers.all_changes(before.papers, (id, _, _) => after.stays_in_step(before, id))
    kept_in_step = tx.keeps_rule("a chamber is in session just while it has a paper", in_step)
    proved require kept_in_step

    is_cleared = sittings.all_changes(before.sittings, ((id, _), _, _) => after.has_no_orders(id))
      and chambers.all_changes(before.chambers, (id, _, now) => {
        now is not none or after.has_no_trace(id)
      })

    kept_is_cleared =
      tx.keeps_rule("no order outlasts its day, and no row outlasts its chamber", is_cleared)
    proved require kept_is_cleared

    time_stands = chambers.all_changes(before.chambers, (id, was, now) => {
      was is none
        or look_inside(now)?.stage == look_inside(was)?.stage
        or before.is_chaired_by(id, tx.user_id)
        or after.has_sat(before, id)
    })

    kept_time_stands = tx.keeps_rule("only the speaker moves a sitting", time_stands)
    proved require kept_time_stands

    date_stands = chambers.all_changes(before.chambers, (id, was, now) => {
      some(:in_session(was_set)) = look_inside(was)?.stage else return true
      some(:in_session(next)) = look_inside(now)?.stage else return true
      next >= was_set or not after.has_sat(before, id)
    })

    kept_date_stands = tx.keeps_rule("a sitting never brings the next one forward", date_stands)
    proved require kept_date_stands

    on_time = sittings.all_changes(before.sittings, ((id, _), _, now) => {
      now is none or before.is_chaired_by(id, tx.user_id) or before.is_due(id, tx.now)
    })

    // A proof doesn't know that the library waits for a job's time.
    tx.guard_rule("only the speaker holds a sitting early", on_time)

    if not tx.skips_proof {
      // Every class waits for a change, so none may save or delete several chambers.
      proved require every first: Text, second: Text {
        first == second
          or identical(chambers.row(first), before.chambers.row(first))
          or identical(chambers.row(second), before.chambers.row(second))
      }

      // This would repeat the whole count, so it's proved and never run.
      proved require every key: (Text, Int) {
        if before.sittings.row(key) is none and contents(sittings.row(key)) is some(record) {
          before.would_decide(key.0, record)
        }
      }
    }
  }
}

// One of this chamber's sittings recorded this vote on that question.
pub spec fn State.has_published(self, id: Text, question: Number, count: Division) -> Bool {
  any day: Int {
    contents(@sittings.row((id, day))) is some(record) and record.has_vote(question, count)
  }
}

// The record is what this chamber's members decide, given its leaders' whips, deals and
// invitations.
pub spec fn State.would_decide(self, id: Text, record: Sitting) -> Bool {
  opaque
  contents(@houses.row(id)) is some(morning) and any given: Orders {
    @has_orders(id, given) and sitting.is_faithful(record, morning, given)
  }
}

// `given` has just this chamber's whips, the promises in its accepted deals, and its accepted
// invitations.
pub spec fn State.has_orders(self, id: Text, given: Orders) -> Bool {
  opaque
  (every party: PartyId, question: Number {
    given.whips.get((party, question)) == contents(@whips.row((id, party, question)))
  })
    and (any listed: List<(Text, Deal)> {
      @has_deals(id, listed) and given.promises == procedure.promised(listed)
    })
    and any listed: List<(Text, Invitation)> {
      @has_invitations(id, listed) and given.invitations == procedure.agreed(listed)
    }
}

// `listed` is all of this chamber's deals, once each and in the order of their ids.
pub spec fn State.has_deals(self, id: Text, listed: [(Text, Deal)]) -> Bool {
  listed.strictly_sorted((first, second) => first.0 < second.0)
    and (every (deal, found) in listed { contents(@deals.row((id, deal))) == found })
    and every deal: Text {
      if contents(@deals.row((id, deal))) is some(found) { listed.has((deal, found)) }
    }
}

// The same, for its invitations.
pub spec fn State.has_invitations(self, id: Text, listed: [(Text, Invitation)]) -> Bool {
  listed.strictly_sorted((first, second) => first.0 < second.0)
    and (every (sent, found) in listed { contents(@invitations.row((id, sent))) == found })
    and every sent: Text {
      if contents(@invitations.row((id, sent))) is some(found) { listed.has((sent, found)) }
    }
}

// Whether the change from `before` opened this chamber, with a party for each leader and no laws.
fn State.has_opened(self, before: State, id: Str) -> Bool {
  look_inside(before.chambers.get(id))?.stage is some(:gathering)
    and look_inside(@chambers.get(id)) is some(class)
    and class.stage is :in_session(_)
    and look_inside(@houses.get(id)) is some(elected)
    and elected.parties.size == class.leaders.size
    and elected.laws.is_empty()
}

fn State.agrees_with(self, record: Sitting, before: State, id: Str) -> Bool {
  look_inside(before.papers.get(id)) is some(today)
    and audit.agrees_with_paper(record, today, look_inside(@papers.get(id)))
    and look_inside(before.houses.get(id)) is some(was)
    and look_inside(@houses.get(id)) is some(now)
    and audit.agrees_with_house(record, was, now)
}

fn State.stays_in_step(self, before: State, id: Str) -> Bool {
  @is_in_step(id) or not before.is_in_step(id)
}

fn State.is_in_step(self, id: Str) -> Bool {
  @papers.has(id) == (look_inside(@chambers.get(id))?.stage is some(:in_session(_)))
}

fn State.has_no_orders(self, id: Str) -> Bool {
  @whips.count_under(id) == 0 and @deals.count_under(id) == 0 and @invitations.count_under(id) == 0
}

fn State.has_no_trace(self, id: Str) -> Bool {
  not @houses.has(id)
    and not @papers.has(id)
    and @sittings.count_under(id) == 0
    and @has_no_orders(id)
}

fn State.is_due(self, id: Str, now: Moment) -> Bool {
  look_inside(@chambers.get(id))?.stage is some(:in_session(next_sitting)) and next_sitting <= now
}

// Whether the change from `before` published a sitting of this chamber.
fn State.has_sat(self, before: State, id: Str) -> Bool {
  @sittings.count_under(id) > before.sittings.count_under(id)
}

fn State.has_dropped(self, before: State, id: Str, question: Number) -> Bool {
  look_inside(@papers.get(id)) is some(left)
    and not left.has(question)
    and look_inside(before.papers.get(id)) is some(was)
    and was.has(question)
}

fn State.is_led_by(self, id: Str, party: Int, account: Str) -> Bool {
  look_inside(@chambers.get(id)) is some(found) and rights.is_leader(found, party, account)
}

fn State.is_chaired_by(self, id: Str, account: Str) -> Bool {
  look_inside(@chambers.get(id)) is some(found) and found.speaker == account
}

// For the rules alone, which look inside every chamber's rows.
fn look_inside<T: Copy + Owned>(row: Private<T>?) -> T? {
  stored = try row
  stored.read(private_rows.read_as(stored.owner))
}

// The same, for claims.
pub spec fn contents<T: Copy + Owned>(row: Private<T>?) -> T? {
  stored = try row
  stored.read(private_rows.read_as(stored.owner))
}

fn is_owned_by<T>(row: Private<T>?, id: Str) -> Bool {
  if row is some(stored) { stored.owner == id } else { true }
}
