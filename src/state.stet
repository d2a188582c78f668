// The stored data, and the rules that every change to it has to follow.
import server/private_rows { Private }
import server/saved_state { Tx }
import server/store

pub type LabName = Text where not it.is_blank() and it.char_count() <= 80

pub data Lab { name: LabName, founder: Text }

pub data LabIndexes { founder: store.Index<Text> }

pub LabIndexes is store.Indexes<Text, Private<Lab>> {
  fn add_keys(edit self, _id: Text, lab: Private<Lab>) {
    @founder.add(lab.read_for_index(@founder).founder)
  }
}

// A `Private` row's owner is its lab.
pub type State {
  pub labs: store.Table<Text, Private<Lab>, store.InMemory, LabIndexes> = store.Table(),
}

pub State is store.Tables

pub const database = saved_state.Database<State>.new()

pub State is saved_state.Stored {
  keeps_members = true

  fn rules(before: State, after: State, edit tx: Tx) {
    // A new table won't compile until it's listed here.
    State { labs } = after

    tx.guard_rule("a lab is never changed or removed", labs.all_old_rows(before.labs, _ => false))
  }
}
