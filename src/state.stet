// The stored data, and the rules that every change to it has to follow.
import server/saved_state { Tx }
import server/store
import ./address { Address }
import ./page { Page }

// The role of the index's keeper, and of her crawler and her index.
pub const keeper_role = 1

pub type State { pub pages: store.Table<Address, Page> = store.Table() }
pub State is store.Tables

pub const database = saved_state.Database<State>.new()

pub State is saved_state.Stored {
  fn rules(before: State, after: State, edit tx: Tx) {
    State { pages } = after  // A new table won't compile until it's listed here.

    only_keeper = tx.role >= keeper_role or pages.all_changes(before.pages, (_, _, _) => false)
    tx.guard_rule("only the keeper changes pages", only_keeper)
  }
}
