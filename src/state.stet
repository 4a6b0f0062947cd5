// The stored data, and the rules that every change to it follows.
import server/saved_state { Tx }
import server/store
import ./language { Language }

pub const admin_role = 1

pub type State {
  pub languages: store.Table<Text, Language> = store.Table(),  // by tag
}

pub State is store.Tables

pub const database = saved_state.Database<State>.new()

pub State is saved_state.Stored {
  keeps_members = true

  // This runs after every change, whichever route made it. If a rule is broken, nothing is saved.
  fn rules(before: State, after: State, edit tx: Tx) {
    State { languages } = after  // A new table won't compile until it's listed here.

    is_admin = tx.role >= admin_role
    set_by_admin = languages.all_changes(before.languages, (_, _, _) => is_admin)
    tx.guard_rule("only an admin configures the service", set_by_admin)
  }
}
