// A book that was saved before paying came into it.
import test_tabs
import server/rules
import server/saved_state
import server/scenarios
import server/store
import ./entries { Absence, Berth, EarlyReturn, Holder, Note, Stay }
import ./main { settings_in }
import ./page { replay }
import ./state
import ./testing/accounts { signed_in }
import ./testing/calendar { february, february_nights, march, nights_between }
import ./testing/pages { away, notes_for, visit }
import ./testing/screens { rows }

data OlderPage {
  berth: Berth,
  former_holders: List<Holder> = [],
  absences: Map<Int, Absence> = Map(),
  stays: Map<Int, Stay> = Map(),
  early_returns: Map<Int, EarlyReturn> = Map(),
}

type OlderState {
  pages: store.Table<Text, OlderPage> = store.Table(),
  notes: store.Table<(Text, Int), Note> = store.Table(),
}

OlderState is store.Tables

OlderState is saved_state.Stored {
  keeps_members = true
  keeps_jobs = true

  fn rules(_before: OlderState, _after: OlderState, edit _tx: saved_state.Tx) {}
}

const older_database = saved_state.Database<OlderState>.new()

// Ann lent two nights in February.
fn save_older_book() {
  notes =
    notes_for([away(2, nights_between(february(19), march(1))), visit(3, february_nights(19, 21))])
  lent = replay(notes) else never
  with saved_state.Store = older_database.open(state.store_options) {
    older_database.change(rules.no_caller(), (db, _) => {
      db.pages.put("a1", OlderPage {
        berth: lent.berth,
        absences: lent.absences,
        stays: lent.stays,
      })

      for index, note in notes { db.notes.put(("a1", index + 1), note) }
    })
  }
}

fn start_on_older_book() -> u8 {
  {
    save_older_book()
    main.main()
  } catch e {
    panic("the server didn't start: {e}")
  }
}

test "an older book opens with nothing paid, and takes a payment" with scenarios, test_tabs {
  scenarios.run(start_on_older_book, settings: settings_in("UTC0"), () => {
    office = signed_in("manager").open_tab("/credit")
    expect rows(office, ".holders")
      == ["Ann | A1 | 2 | €24.00 | €0.00 | €24.00 | €0.00 | €0.00 | Statement Pay"]
    office.click("Pay Ann, berth A1")
    office.click("Sign the book")
    expect rows(office, ".holders")
      == ["Ann | A1 | 2 | €24.00 | €24.00 | €0.00 | €0.00 | €0.00 | Statement"]
  })
}
