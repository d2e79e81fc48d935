// The stored data. Its tables are private, so routes reach rows only through State's methods.
import error
import server/saved_state { Tx }
import server/store

pub type Title = Text where not it.is_blank() and it.char_count() <= 120

pub data Hunt { name: Title, founder: Text }

data HuntIndexes { founder: store.Index<Text> }

HuntIndexes is store.Indexes<Text, Hunt> {
  fn add_keys(edit self, _id: Text, hunt: Hunt) { @founder.add(hunt.founder) }
}

pub type State { hunts: store.Table<Text, Hunt, store.InMemory, HuntIndexes> = store.Table() }

pub State is store.Tables

pub const database = saved_state.Database<State>.new()

pub State is saved_state.Stored {
  keeps_members = true

  fn rules(before: State, after: State, edit tx: Tx) {
    State { hunts } = after
    tx.guard_rule("a hunt is never replaced", hunts.all_old_rows(before.hunts, _ => false))
  }
}

const max_hunts_founded = 20

// Returns the new hunt's id.
pub fn State.found_hunt(edit self, edit tx: Tx, take name: Title) -> Text {
  if @hunts.count_by(it => it.founder, tx.user_id) >= max_hunts_founded {
    fail error.conflict("you have founded too many hunts", code: "quota")
  }

  id = tx.new_id()
  @hunts.insert(id, Hunt { name, founder: tx.user_id })
  id
}
