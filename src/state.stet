// What the server saves, and the rules that every change has to follow.
part access

import calls
import server/backend { User }
import server/members
import server/saved_state { Tx }
import server/store
import ./entries { Name }
import ./page { Page }
import ./roles { Role }

pub type State {
  pub names: store.Table<Text, Name> = store.Table(),  // by account id
  pub pages: store.Table<Text, Page> = store.Table(),  // by berth id
}

pub State is store.Tables

pub const database = saved_state.Database<State>.new()

// Users sign in with an email address that they've shown is theirs. Their session is in a cookie.
pub const store_options: saved_state.Options = saved_state.Options {
  members: members.Options {
    token_transport: :cookie,
    names: :confirmed_emails,
    top_role: Role.manager.rank(),  // This lets one manager remove another who has left.
  },
}

pub State is saved_state.Stored {
  keeps_members = true
  keeps_jobs = true
  staff_role = Role.manager.rank()  // An export that takes `Staff` is only for the manager.

  // This runs after every change, whichever mutation made it. If a rule is broken, nothing is
  // saved.
  fn rules(before: State, after: State, edit tx: Tx) {
    State { names, pages } = after
    is_manager = tx.role >= Role.manager.rank()

    same_names = names.all_changes(before.names, (_, _, _) => false)
    tx.guard_rule("only the manager names people", is_manager or same_names)

    same_pages = pages.all_changes(before.pages, (_, _, _) => false)
    tx.guard_rule("only the manager sets up berths", is_manager or same_pages)
  }
}
