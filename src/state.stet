// What the server saves. rules.stet has the rules that every change to it has to follow.
part access
part earlier_days
part naming
part rules
part writing

import calls
import time
import zone { Zone }
import extra/text_order
import server/backend { User }
import server/members
import server/private_rows { Private }
import server/saved_state { Tx }
import server/store
import ../share/nights { Day }
import ./credit
import ./entries { BerthName, Change, Name, Note, Remark, Signature, Tenure, Visitor }
import ./harbor_time { day_of }
import ./history { Step }
import ./meaning
import ./objections
import ./page { Page, opened_by, replay }
import ./roles { Role }
import ./spelling { is_same_name }

// The notes are the record. A page is only what they add up to, kept so that it's quick to read.
pub type State {
  pub names: store.Table<Text, Name> = store.Table(),     // by account id
  pages: store.Table<Text, Page> = store.Table(),         // by berth id
  notes: store.Table<(Text, Int), Note> = store.Table(),  // by berth id, and number from 1

  // Only the staff can look inside these. A remark is here since it may name a visitor.
  visitors: store.Table<Text, Private<Visitor>> = store.Table(),
  remarks: store.Table<(Text, Int), Private<Remark>> = store.Table(),  // by its note's key

  // by account id, and number from 1
  former_names: store.Table<(Text, Int), FormerName> = store.Table(),
}

pub State is store.Tables

pub const database = saved_state.Database<State>.new()

// Users sign in with an email address that they've shown is theirs. Their session is in a cookie.
pub const store_options: saved_state.Options = saved_state.Options {
  members: members.Options {
    token_transport: :cookie,
    names: :confirmed_emails,
    top_role: Role.manager.rank(),  // This lets one manager remove another who has left.
  },
}

// One of the berths that an account holds now, if there are any.
pub fn State.berth_held_by(self, account_id: Str) -> BerthName? {
  for row in @pages.all() {
    berth = row.value().berth
    if berth.holder.account_id == account_id { return berth.name }
  }

  none
}

fn State.notes_of(self, berth_id: Str) -> List<Note> { @notes.all().under(berth_id).values() }

// ## For the claims

// A berth's whole page as it's saved, whoever may see it.
pub spec fn State.saved_page(self, berth_id: Str) -> Page? { @pages.row(berth_id) }

pub spec fn State.saved_notes(self, berth_id: Str) -> List<Note> { @notes_of(berth_id) }

// Whether the page took each of its notes in turn, which `write` sees to, and is what they add up
// to, which `invariants` checks.
pub spec fn State.is_in_order(self, berth_id: Str) -> Bool {
  history.page_after(@saved_notes(berth_id)) is some(page) and @saved_page(berth_id) == page
}
