// The stored data, and the list of rules that every change to it follows. Those are in rules/.
part rules/chambers, rules/whips, rules/deals, rules/withdrawals
part rules/invitations, rules/papers, rules/sittings, rules/time

import server/private_rows { Private }
import server/saved_state { Tx }
import server/store
import ./audit
import ./chamber { Chamber }
import ./deal { Deal, Promise }
import ./division { Division, Whip }
import ./house { House, PartyId }
import ./invitation { Invitation }
import ./orders { Orders }
import ./paper { Number, Paper }
import ./procedure
import ./rights
import ./sitting { Sitting }
import ./teachers { Teacher }

pub type WhipKey = (Text, Int, Number)

// Each row is owned by its chamber's id, and only access.stet and the rules can look inside one.
pub type State {
  // Other modules can only add to this by `add_chamber`, which takes a Teacher.
  pub readonly chambers: store.Table<Text, Private<Chamber>, store.InMemory, ChamberIndexes> =
    store.Table(),
  pub houses: store.Table<Text, Private<House>> = store.Table(),
  pub papers: store.Table<Text, Private<Paper>> = store.Table(),  // while it's in session

  // Today's whips, by chamber, party and question.
  pub whips: store.Table<(Text, Int, Number), Private<Whip>> = store.Table(),

  // Today's deals, by chamber and then in the order that they were offered.
  pub deals: store.Table<(Text, Text), Private<Deal>> = store.Table(),

  // Today's invitations, by chamber and then in the order that they were sent.
  pub invitations: store.Table<(Text, Text), Private<Invitation>> = store.Table(),

  // What was published, by chamber and day of the week, from 0.
  pub sittings: store.Table<(Text, Int), Private<Sitting>> = store.Table(),
}

pub State is store.Tables

pub data ChamberIndexes {
  speaker: store.Index<Text>,
  leader: store.Index<Text>,
  code: store.Index<Text>,
  sits: store.Due,
}

pub ChamberIndexes is store.Indexes<Text, Private<Chamber>> {
  fn add_keys(edit self, _id: Text, stored: Private<Chamber>) {
    @speaker.add(stored.read_for_index(@speaker).speaker)
    @code.add_unique(stored.read_for_index(@code).code)
    @sits.add(stored.read_for_index(@sits).next_sitting())
    for leader in stored.read_for_index(@leader).leaders {
      if leader.account is some(account) { @leader.add(account) }
    }
  }
}

pub const database = saved_state.Database<State>.new()

pub fn State.add_chamber(edit self, _: Teacher, id: Str, take row: Chamber) {
  @chambers.insert(id, Private(id, row))
}

pub fn State.save_chamber(edit self, id: Str, take row: Chamber) {
  proved require @chambers.has(id)

  @chambers.put(id, Private(id, row))
}

pub fn State.save_paper(edit self, id: Str, take row: Paper) { @papers.put(id, Private(id, row)) }

// Removes the whips on questions that aren't on `paper`.
pub fn State.lift_void_whips(edit self, id: Str, paper: Paper) {
  claim every key: WhipKey {
    if key.0 == id and not paper.has(key.2) {
      @whips.row(key) is none
    } else {
      identical(@whips.row(key), (old @whips).row(key))
    }
  }

  keys = @whips.keys_in(:under(id))
  for done, key in keys {
    invariant every other: WhipKey {
      identical(@whips.row(other), (old @whips).row(other))
        or (@whips.row(other) is none and other.0 == id and not paper.has(other.2))
    }

    invariant every at in 0..done { paper.has(keys[at].2) or @whips.row(keys[at]) is none }

    if not paper.has(key.2) { @whips.remove(key) }
  }
}

// Removes what only matters until the sitting.
pub fn State.clear_day(edit self, id: Str) {
  @papers.remove(id)
  _ = @whips.remove_range(:under(id))
  _ = @deals.remove_range(:under(id))
  _ = @invitations.remove_range(:under(id))
}

// Deletes a chamber, with all that happened in it.
pub fn State.remove_chamber(edit self, id: Str) {
  // A new table won't compile until it's listed here.
  State { chambers: _, houses: _, papers: _, whips: _, deals: _, invitations: _, sittings: _ } =
    self
  @chambers.remove(id)
  @houses.remove(id)
  _ = @sittings.remove_range(:under(id))
  @clear_day(id)
}

// Most rules end with a pair of lines, and need both. `kept = tx.keeps_rule(…)` runs at every save,
// and refuses a change that breaks the rule. `proved require kept` never runs, but has `stet prove`
// show that no route or job makes such a change. A rule that ends with `tx.guard_rule` is checked
// at every save, and isn't proved.
pub State is saved_state.Stored {
  keeps_members = true

  fn rules(before: State, after: State, edit tx: Tx) {
    // rules/chambers.stet
    check_quota(after, edit tx)
    check_filing(before, after, edit tx)
    check_places(before, after, edit tx)
    check_name_and_code(before, after, edit tx)

    // rules/whips.stet
    check_who_whips(before, after, edit tx)

    // rules/deals.stet and rules/withdrawals.stet
    check_who_changes_deals(before, after, edit tx)
    check_withdrawals_break_promises(before, after, edit tx)
    check_deals_differ(before, after, edit tx)

    // rules/invitations.stet
    check_who_changes_invitations(before, after, edit tx)
    check_one_coalition_each(before, after, edit tx)

    // rules/papers.stet
    check_who_changes_paper(before, after, edit tx)

    // rules/sittings.stet
    check_record_stands(before, after, edit tx)
    check_house_changes(before, after, edit tx)
    check_record_agrees(before, after, edit tx)

    // rules/time.stet
    check_session_has_paper(before, after, edit tx)
    check_nothing_lingers(before, after, edit tx)
    check_who_moves_sittings(before, after, edit tx)
    check_next_sitting(before, after, edit tx)
    check_who_sits_early(before, after, edit tx)

    if not tx.skips_proof {
      // Every class waits for a change, so none may save or delete several chambers.
      proved require every first: Text, second: Text {
        first == second
          or identical(after.chambers.row(first), before.chambers.row(first))
          or identical(after.chambers.row(second), before.chambers.row(second))
      }

      // This would repeat the whole count, so it's proved and never run.
      proved require every key: (Text, Int) {
        if before.sittings.row(key) is none and contents(after.sittings.row(key)) is some(record) {
          before.would_decide(key.0, record)
        }
      }
    }
  }
}

// Whether the change from `before` published a sitting of this chamber.
fn State.has_sat(self, before: State, id: Str) -> Bool {
  @sittings.count_under(id) > before.sittings.count_under(id)
}

fn State.is_led_by(self, id: Str, party: Int, account: Str) -> Bool {
  look_inside(@chambers.get(id)) is some(found) and rights.is_leader(found, party, account)
}

fn State.is_chaired_by(self, id: Str, account: Str) -> Bool {
  look_inside(@chambers.get(id)) is some(found) and found.speaker == account
}

// For the rules alone, which look inside every chamber's rows.
fn look_inside<T: Copy + Owned>(row: Private<T>?) -> T? {
  stored = try row
  stored.read(private_rows.read_as(stored.owner))
}

// The same, for claims.
pub spec fn contents<T: Copy + Owned>(row: Private<T>?) -> T? {
  stored = try row
  stored.read(private_rows.read_as(stored.owner))
}
