// A book that was saved before the manager could choose a payment's day.
import test_tabs { css }
import server/rules
import server/saved_state
import server/scenarios
import server/store
import ../share/money { Amount }
import ./entries { Absence, Berth, Direction, Signature, Stay }
import ./main { settings_in }
import ./page { replay }
import ./state
import ./testing/accounts { signed_in }
import ./testing/calendar { june_nights, october }
import ./testing/marina { set_clock_to }
import ./testing/pages { away, notes_for, visit }
import ./testing/screens { correct_by_form, rows }

data UndatedTransfer { tenure: Int, year: Int, direction: Direction, amount: Amount, day: Int }
data UndatedRecorded { id: Int, transfer: UndatedTransfer, is_struck_out: Bool = false }

type UndatedChange =
  | berth(Berth)
  | absence(id: Int, entry: Absence?)
  | stay(id: Int, entry: Stay?)
  | transfer(id: Int, transfer: UndatedTransfer)

data UndatedNote { signature: Signature, change: UndatedChange }

data UndatedPage {
  berth: Berth,
  absences: Map<Int, Absence>,
  stays: Map<Int, Stay>,
  transfers: List<UndatedRecorded>,
}

type UndatedState {
  pages: store.Table<Text, UndatedPage> = store.Table(),
  notes: store.Table<(Text, Int), UndatedNote> = store.Table(),
}

UndatedState is store.Tables

UndatedState is saved_state.Stored {
  keeps_members = true
  keeps_jobs = true

  fn rules(_before: UndatedState, _after: UndatedState, edit _tx: saved_state.Tx) {}
}

const undated_database = saved_state.Database<UndatedState>.new()

// Ann earned €120 in June, and €50 of it was written down as paid on 2 October.
fn save_undated_book() {
  lent = replay(notes_for([away(2, june_nights(1, 20)), visit(3, june_nights(1, 11))])) else never
  day = october(2).day_number()
  transfer = UndatedTransfer { tenure: 0, year: 2027, direction: :payment, amount: 50, day }
  at = october(2).start_of_day() + 9h
  signature = Signature { account_id: "max", name: "Max", role: :manager, at }
  changes: List<UndatedChange> = [
    :berth(lent.berth),
    :absence(2, lent.absences[2]),
    :stay(3, lent.stays[3]),
    :transfer(4, transfer),
  ]

  with saved_state.Store = undated_database.open(state.store_options) {
    undated_database.change(rules.no_caller(), (db, _) => {
      db.pages.put("a1", UndatedPage {
        berth: lent.berth,
        absences: lent.absences,
        stays: lent.stays,
        transfers: [UndatedRecorded { id: 4, transfer }],
      })

      for index, change in changes {
        db.notes.put(("a1", index + 1), UndatedNote { signature, change })
      }
    })
  }
}

fn start_on_undated_book() -> u8 {
  {
    save_undated_book()
    main.main()
  } catch e {
    panic("the server didn't start: {e}")
  }
}

test "an older payment is dated the day that it was written, until that's corrected"
    with scenarios, test_tabs {
  scenarios.run(start_on_undated_book, settings: settings_in("UTC0"), () => {
    set_clock_to(october(6))
    office = signed_in("manager").open_tab("/credit")
    expect rows(office, ".holders")
      == ["Ann | A1 | 10 | €120.00 | €50.00 | €70.00 | €0.00 | €0.00 | Statement Pay"]
    office.click("Pay Ann, berth A1")
    office.type("Paid on", "2027-10-01")
    office.click("Sign the book")
    office.click("Statement for Ann, berth A1")
    expect rows(office, ".transfers") == [
      "1 Oct 2027 | Payment, note 5 | Harbor Manager | €70.00",
      "2 Oct 2027 | Payment, note 4 | Max | €50.00",
    ]

    office.click("The berth's page")
    expect office.texts(css(".margin p")).filter(it => it.starts_with("Paid on"))
      == ["Paid on 1 Oct 2027", "Paid on 2 Oct 2027"]

    correct_by_form(office, 4, "2027-09-28")
    office.click("Statement")
    expect rows(office, ".transfers")[0] == "28 Sep 2027 | Payment, note 4 | Max | €50.00"
  })
}
