// Books that earlier releases saved, oldest first. Each is written straight into a store, and then
// today's server starts on it. saved/ has each change of layout.
import calls { Seen }
import test_tabs { css }
import server/members
import server/rules
import server/saved_state { Database, Tx }
import server/scenarios
import server/store
import ../share/money { Amount }
import ../share/nights { Span }
import ./absences
import ./entries {
  Absence, Berth, Change, Direction, EarlyReturn, Holder, Name, Note, Signature, Stay,
}
import ./ledger
import ./main { settings_in }
import ./page { Page, replay }
import ./returns
import ./roles { Role }
import ./state
import ./stays
import ./testing/accounts { id_of, name_is_taken, rename_as, signed_in }
import ./testing/calendar {
  february, february_nights, june_nights, march, march_dates, march_nights, nights_between, october,
}
import ./testing/marina { set_clock_to, visit_of, wait_days }
import ./testing/pages { away, berth_for, notes_for, visit }
import ./testing/screens { correct_by_form, newest_note, rows }

with scenarios

// The stricter rules are those on names, on staff holders and on a waiting return's wanted dates.
type OlderBook = before_set_replies | before_payments | before_paid_on | before_stricter_rules

fn play_on(book: OlderBook, scene: fn()) {
  scenarios.run(() => start_on(book), settings: settings_in("UTC0"), scene)
}

fn start_on(book: OlderBook) -> u8 {
  {
    match book {
      :before_set_replies => save_book_before_set_replies()
      :before_payments => save_book_before_payments()
      :before_paid_on => save_book_before_paid_on()
      :before_stricter_rules => save_book_before_stricter_rules()
    }

    main.main()
  } catch e {
    panic("the server didn't start: {e}")
  }
}

// ## The old store, which has no rules

// This is the layout from before payments, which suits every book here that has none in it.
data OldPage {
  berth: Berth,
  former_holders: List<Holder> = [],
  absences: Map<Int, Absence> = Map(),
  stays: Map<Int, Stay> = Map(),
  early_returns: Map<Int, EarlyReturn> = Map(),
}

type OldState {
  names: store.Table<Text, Name> = store.Table(),
  pages: store.Table<Text, OldPage> = store.Table(),
  notes: store.Table<(Text, Int), Note> = store.Table(),
}

OldState is store.Tables

OldState is saved_state.Stored {
  keeps_members = true
  keeps_jobs = true

  fn rules(_before: OldState, _after: OldState, edit _tx: Tx) {}
}

const old_database = Database<OldState>.new()

// They sign in as `login`. Returns their signature.
fn add_account(login: Str, name: Name, role: Role) -> Signature {
  (email, password) = ("{login}@example.com", members.hash_password("a-password", old_database))
  old_database.change(rules.no_caller(), (db, tx) => {
    id = members.add_account(edit tx, email, password, old_database).id
    members.confirm_address(edit tx, id, email, members.allowed_by_app(), old_database)
    members.set_role(edit tx, id, role.rank(), members.allowed_by_app(), old_database)
    db.names.put(id, name)
    Signature { account_id: id, name, role, at: tx.now }
  })
}

fn add_page(berth_id: Str, signature: Signature, changes: [Change]) {
  notes = changes.map(change => Note { signature, change })
  Page { berth, former_holders, absences, stays, early_returns, .. } = replay(notes) else never
  page = OldPage { berth, former_holders, absences, stays, early_returns }
  old_database.change(rules.no_caller(), (db, _) => {
    db.pages.put(berth_id, page)
    for index, note in notes { db.notes.put((berth_id, index + 1), note) }
  })
}

fn wants(id: Int, wanted: Span) -> Change { :early_return(id, EarlyReturn { wanted }) }

// ## 1. Before set replies, when the manager typed one into the note itself

fn save_book_before_set_replies() {
  with saved_state.Store = old_database.open(state.store_options) {
    _ = add_account("dee", "dee", :dockhand)
    ann = add_account("ann", "ann", :holder)
    add_page("a1", add_account("edith", "edith", :manager), [
      :berth(berth_for("A1", "Ann", ann.account_id)),
      away(2, march_nights(1, 20)),
      visit(3, march_nights(2, 9)),
      wants(2, march_nights(1, 3)),
      :answer(2, :declined("Fullmar won't move")),
    ])
  }
}

test "a reply that was typed before there were set ones is now only for the staff" with test_tabs {
  play_on(:before_set_replies, () => {
    wait_days(2)
    told: List<Text> = ["Early return declined", "Away 1–20 Mar 2027"]
    signed: Text = "edith, manager, 1 Mar 2027, 09:00"
    for tab in [
      signed_in("dee").open_tab("/berths/a1"),
      signed_in("manager").open_tab("/berths/a1"),
      signed_in("manager").open_tab("/berths/a1?as_of=2027-03-01"),
    ] {
      expect newest_note(tab) == told + ["“Fullmar won't move”", signed]
    }

    home = signed_in("ann").open_tab("/berths/a1")
    expect newest_note(home) == told + [signed]
    expect home.texts(css(".pinned")) == [
      "Early return declined. The holder asked to be back on Wed 3 Mar instead of Sat 20 Mar. The old dates stand.",
    ]
    expect not home.received_text().contains("Fullmar")
  })
}

// ## 2. Before payments

// Ann lent two nights in February.
fn save_book_before_payments() {
  with saved_state.Store = old_database.open(state.store_options) {
    add_page("a1", add_account("edith", "edith", :manager), [
      :berth(berth_for("A1", "Ann", none)),
      away(2, nights_between(february(19), march(1))),
      visit(3, february_nights(19, 21)),
    ])
  }
}

test "a book from before payments opens with nothing paid, and takes a payment" with test_tabs {
  play_on(:before_payments, () => {
    office = signed_in("manager").open_tab("/credit")
    expect rows(office, ".holders")
      == ["Ann | A1 | 2 | €24.00 | €0.00 | €24.00 | €0.00 | €0.00 | Statement Pay"]
    office.click("Pay Ann, berth A1")
    office.click("Sign the book")
    expect rows(office, ".holders")
      == ["Ann | A1 | 2 | €24.00 | €24.00 | €0.00 | €0.00 | €0.00 | Statement"]
  })
}

// ## 3. Before "Paid on", when a payment had only the day that it was written

data UndatedTransfer { tenure: Int, year: Int, direction: Direction, amount: Amount, day: Int }
data UndatedRecorded { id: Int, transfer: UndatedTransfer, is_struck_out: Bool = false }

type UndatedChange =
  | berth(Berth)
  | absence(id: Int, entry: Absence?)
  | stay(id: Int, entry: Stay?)
  | transfer(id: Int, transfer: UndatedTransfer)

data UndatedNote { signature: Signature, change: UndatedChange }

data UndatedPage {
  berth: Berth,
  absences: Map<Int, Absence>,
  stays: Map<Int, Stay>,
  transfers: List<UndatedRecorded>,
}

// A store's State can't have type parameters, so this layout needs one of its own.
type UndatedState {
  pages: store.Table<Text, UndatedPage> = store.Table(),
  notes: store.Table<(Text, Int), UndatedNote> = store.Table(),
}

UndatedState is store.Tables

UndatedState is saved_state.Stored {
  keeps_members = true
  keeps_jobs = true

  fn rules(_before: UndatedState, _after: UndatedState, edit _tx: Tx) {}
}

const undated_database = Database<UndatedState>.new()

// Ann earned €120 in June, and €50 of it was written down as paid on 2 October.
fn save_book_before_paid_on() {
  lent = replay(notes_for([away(2, june_nights(1, 20)), visit(3, june_nights(1, 11))])) else never
  day = october(2).day_number()
  transfer = UndatedTransfer { tenure: 0, year: 2027, direction: :payment, amount: 50, day }
  at = october(2).start_of_day() + 9h
  signature = Signature { account_id: "max", name: "Max", role: :manager, at }
  changes: List<UndatedChange> = [
    :berth(lent.berth),
    :absence(2, lent.absences[2]),
    :stay(3, lent.stays[3]),
    :transfer(4, transfer),
  ]

  page = UndatedPage {
    berth: lent.berth,
    absences: lent.absences,
    stays: lent.stays,
    transfers: [UndatedRecorded { id: 4, transfer }],
  }

  with saved_state.Store = undated_database.open(state.store_options) {
    undated_database.change(rules.no_caller(), (db, _) => {
      db.pages.put("a1", page)
      for index, change in changes {
        db.notes.put(("a1", index + 1), UndatedNote { signature, change })
      }
    })
  }
}

test "a payment from before its day was chosen is dated by its writing, until that's corrected"
    with test_tabs {
  play_on(:before_paid_on, () => {
    set_clock_to(october(6))
    office = signed_in("manager").open_tab("/credit")
    expect rows(office, ".holders")
      == ["Ann | A1 | 10 | €120.00 | €50.00 | €70.00 | €0.00 | €0.00 | Statement Pay"]
    office.click("Pay Ann, berth A1")
    office.type("Paid on", "2027-10-01")
    office.click("Sign the book")
    office.click("Statement for Ann, berth A1")
    expect rows(office, ".transfers") == [
      "1 Oct 2027 | Payment, note 5 | Harbor Manager | €70.00",
      "2 Oct 2027 | Payment, note 4 | Max | €50.00",
    ]

    office.click("The berth's page")
    expect office.texts(css(".margin p")).filter(it => it.starts_with("Paid on"))
      == ["Paid on 1 Oct 2027", "Paid on 2 Oct 2027"]

    correct_by_form(office, 4, "2027-09-28")
    office.click("Statement")
    expect rows(office, ".transfers")[0] == "28 Sep 2027 | Payment, note 4 | Max | €50.00"
  })
}

// ## 4. Before the stricter rules, with things in it that are now refused

// Two accounts are called edith, and one has signed as "Mrs Roe", a name that wasn't kept. Dee is a
// dockhand, and holds B1.
//
// In both of Ann's berths, a trip of 10–20 March is waiting to be 5–12. In A1 another trip has some
// of those nights, and in A2 another wants some.
fn save_book_before_stricter_rules() {
  with saved_state.Store = old_database.open(state.store_options) {
    edith = add_account("edith", "edith", :manager)
    _ = add_account("namesake", "edith", :manager)
    dee = add_account("dee", "dee", :dockhand)
    add_page("b1", edith, [
      :berth(berth_for("B1", "Dee", dee.account_id)),
      away(2, nights_between(february(19), march(1))),
      visit(3, february_nights(19, 24)),
    ])
    ann = add_account("ann", "ann", :holder)
    add_page("a1", edith, [
      :berth(berth_for("A1", "Ann", ann.account_id)),
      away(2, march_nights(10, 20)),
      wants(2, march_nights(5, 12)),
      away(4, march_nights(5, 10)),
    ])
    add_page("a2", Signature { ..edith, name: "Mrs Roe" }, [
      :berth(berth_for("A2", "Ann", ann.account_id)),
      away(2, march_nights(10, 20)),
      wants(2, march_nights(5, 12)),
      away(4, march_nights(2, 4)),
      wants(4, march_nights(3, 7)),
    ])
  }
}

test "a trip that overlaps a waiting return can keep its nights, or give them up for the grant" {
  play_on(:before_stricter_rules, () => {
    (ann, manager, trips) = (signed_in("ann"), signed_in("manager"), Server.absences.list("a1"))
    manager.send(Server.stays.enter("a1", visit_of("Auk", march_dates(5, 6))))
    expect ann.send(Server.absences.change(Seen.of(ann.send(trips)[1]), march_dates(3, 8)))
      == :written
    second = Seen.of(ann.send(trips)[1])
    expect ann.send(Server.absences.change(second, march_dates(3, 9))) fails e
      and e.message.contains("waiting for the manager")
    expect ann.send(Server.absences.change(second, march_dates(3, 5))) == :waits_for_manager

    for id in [4, 2] { grant("a1", id) }
    expect ann.send(trips).map(it => it.nights) == [march_nights(5, 12), march_nights(3, 5)]
  })
}

test "of two returns that want one night, either can be granted" {
  (id, other_id) = each((2, 4), (4, 2))
  play_on(:before_stricter_rules, () => {
    grant("a2", id)
    expect grant("a2", other_id) fails e and e.message.contains("overlaps other dates away")
  })
}

test "namesakes go on signing, and can be told apart by a new name" {
  play_on(:before_stricter_rules, () => {
    manager = signed_in("manager")
    (edith_id, namesake_id) = (id_of(manager, "edith"), id_of(manager, "namesake"))
    signed_in("namesake").send(Server.absences.give("a1", march_dates(22, 25)))
    rename_as(manager, namesake_id, "edith")
    rename_as(manager, namesake_id, "Edith Roe")
    for name in ["edith", "Mrs Roe"] {
      expect rename_as(manager, namesake_id, name) fails e and e.message == name_is_taken
    }

    rename_as(manager, edith_id, "Mrs Roe")
    margin = manager.send(Server.ledger.sheet("a1", none, none))?.margin else never
    expect margin.size == 5 and margin.all(it => it.signed.starts_with("edith, manager"))
  })
}

test "a berth with a staff holder reads as it did, takes a new rate, and can go to a holder"
    with test_tabs {
  play_on(:before_stricter_rules, () => {
    office = signed_in("manager").open_tab("/berths/b1")
    office.click("Every note")
    expect office.texts(css(".margin strong"))
      == ["Visitor entered", "Dates away given", "Page opened"]
    expect office.texts(css(".stats dd"))[..3] == ["€60.00", "€0.00", "€60.00"]
    for (field, typed, told) in [
      ("Fee a night (€)", "35", "€35.00 a night, 40% to the holder"),
      ("Signs in as", "ann (ann@example.com)", "Held by Dee for Dee's boat, signing in as ann"),
    ] {
      office.click("Particulars")
      office.click("Edit the particulars")
      expect office.value("Signs in as") == "dee (dee@example.com)"
      office.type(field, typed)
      office.click("Sign the book")
      expect newest_note(office)[3] == told
    }
  })
}

fn grant(berth_id: Str, id: Int) {
  manager = signed_in("manager")
  waiting = manager.send(Server.returns.waiting()).map(it => copy it.dispute)
  open = waiting.first_where(it => it.berth_id == berth_id and it.id == id) else never
  manager.send(Server.returns.grant(Seen.of(open), open.clashes.map(_ => none)))
}
