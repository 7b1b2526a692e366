// The stored data, and the rules that every change to it follows.
import server/private_rows { Private }
import server/saved_state { Tx }
import server/store
import ./chamber { Chamber }
import ./house { House }
import ./paper { Paper }

// Each row is owned by its chamber's id, and only access.stet can look inside one.
pub type State {
  pub chambers: store.Table<Text, Private<Chamber>, store.InMemory, ChamberIndexes> = store.Table(),
  pub houses: store.Table<Text, Private<House>> = store.Table(),
  pub papers: store.Table<Text, Private<Paper>> = store.Table(),  // while it's in session
}

pub State is store.Tables

pub data ChamberIndexes {
  speaker: store.Index<Text>,
  leader: store.Index<Text>,
  code: store.Index<Text>,
}

pub ChamberIndexes is store.Indexes<Text, Private<Chamber>> {
  fn add_keys(edit self, _id: Text, stored: Private<Chamber>) {
    @speaker.add(stored.read_for_index(@speaker).speaker)
    @code.add_unique(stored.read_for_index(@code).code)
    for leader in stored.read_for_index(@leader).leaders {
      if leader.account is some(account) { @leader.add(account) }
    }
  }
}

pub const database = saved_state.Database<State>.new()

pub fn State.save_chamber(edit self, id: Str, take row: Chamber) {
  @chambers.put(id, Private(id, row))
}

pub fn State.save_paper(edit self, id: Str, take row: Paper) { @papers.put(id, Private(id, row)) }

// Deletes a chamber, with all that happened in it.
pub fn State.remove_chamber(edit self, id: Str) {
  // A new table won't compile until it's listed here.
  State { chambers: _, houses: _, papers: _ } = self
  @chambers.remove(id)
  @houses.remove(id)
  @papers.remove(id)
}

pub State is saved_state.Stored {
  keeps_members = true

  fn rules(before: State, after: State, edit tx: Tx) {
    State { chambers, houses, papers } = after  // A new table won't compile until it's listed here.

    within_quota = chambers.count_by(it => it.speaker, tx.user_id) <= 20
    tx.guard_rule(
      "a teacher has at most 20 chambers",
      within_quota,
      message: "You have 20 chambers. Delete one first.",
    )

    is_filed_right = chambers.all_changes(before.chambers, (id, _, row) => is_owned_by(row, id))
      and houses.all_changes(before.houses, (id, _, row) => is_owned_by(row, id))
      and papers.all_changes(before.papers, (id, _, row) => is_owned_by(row, id))
    tx.guard_rule("a row belongs to the chamber that it's filed under", is_filed_right)
  }
}

fn is_owned_by<T>(row: Private<T>?, id: Str) -> Bool {
  if row is some(stored) { stored.owner == id } else { true }
}
