// A book with things in it that an earlier release allowed, and that are now refused.
import calls { Seen }
import test_tabs { css }
import server/members
import server/rules
import server/saved_state { Tx }
import server/scenarios
import server/store
import ./absences
import ./entries { Change, EarlyReturn, Name, Note, Signature }
import ./ledger
import ./main { settings_in }
import ./page { Page, replay }
import ./returns
import ./roles { Role }
import ./state
import ./stays
import ./testing/accounts { id_of, name_is_taken, rename_as, signed_in }
import ./testing/calendar {
  february, february_nights, march, march_dates, march_nights, nights_between,
}
import ./testing/marina { visit_of }
import ./testing/pages { away, berth_for, visit }
import ./testing/screens { newest_note }

with scenarios

type LaxState {
  names: store.Table<Text, Name> = store.Table(),
  pages: store.Table<Text, Page> = store.Table(),
  notes: store.Table<(Text, Int), Note> = store.Table(),
}

LaxState is store.Tables

LaxState is saved_state.Stored {
  keeps_members = true
  keeps_jobs = true

  fn rules(_before: LaxState, _after: LaxState, edit _tx: Tx) {}
}

const lax_database = saved_state.Database<LaxState>.new()

// They sign in as `login`. Returns their signature.
fn add_account(login: Str, name: Name, role: Role) -> Signature {
  (email, password) = ("{login}@example.com", members.hash_password("a-password", lax_database))
  lax_database.change(rules.no_caller(), (db, tx) => {
    id = members.add_account(edit tx, email, password, lax_database).id
    members.confirm_address(edit tx, id, email, members.allowed_by_app(), lax_database)
    members.set_role(edit tx, id, role.rank(), members.allowed_by_app(), lax_database)
    db.names.put(id, name)
    Signature { account_id: id, name, role, at: tx.now }
  })
}

fn add_page(berth_id: Str, signature: Signature, changes: [Change]) {
  notes = changes.map(change => Note { signature, change })
  lax_database.change(rules.no_caller(), (db, _) => {
    db.pages.put(berth_id, replay(notes) else never)
    for index, note in notes { db.notes.put((berth_id, index + 1), note) }
  })
}

fn asks(id: Int, from: Int, to: Int) -> Change {
  :early_return(id, EarlyReturn { wanted: march_nights(from, to) })
}

// Two accounts are called edith, and one has signed as "Mrs Roe", a name that wasn't kept. Dee is a
// dockhand, and holds B1.
//
// In both of Ann's berths, a trip of 10–20 March is waiting to be 5–12. In A1 another trip has some
// of those nights, and in A2 another asks for some.
fn save_lax_book() {
  edith = add_account("edith", "edith", :manager)
  _ = add_account("namesake", "edith", :manager)
  dee = add_account("dee", "dee", :dockhand)
  add_page("b1", edith, [
    :berth(berth_for("B1", "Dee", dee.account_id)),
    away(2, nights_between(february(19), march(1))),
    visit(3, february_nights(19, 24)),
  ])
  ann = add_account("ann", "ann", :holder)
  add_page("a1", edith, [
    :berth(berth_for("A1", "Ann", ann.account_id)),
    away(2, march_nights(10, 20)),
    asks(2, 5, 12),
    away(4, march_nights(5, 10)),
  ])
  add_page("a2", Signature { ..edith, name: "Mrs Roe" }, [
    :berth(berth_for("A2", "Ann", ann.account_id)),
    away(2, march_nights(10, 20)),
    asks(2, 5, 12),
    away(4, march_nights(2, 4)),
    asks(4, 3, 7),
  ])
}

fn start_on_lax_book() -> u8 {
  {
    with saved_state.Store = lax_database.open(state.store_options) { save_lax_book() }
    main.main()
  } catch e {
    panic("the server didn't start: {e}")
  }
}

fn play(scene: fn()) {
  scenarios.run(start_on_lax_book, settings: settings_in("UTC0"), scene)
}

test "a trip that overlaps a waiting return can keep its nights, or give them up for the grant" {
  play(() => {
    (ann, manager, trips) = (signed_in("ann"), signed_in("manager"), Server.absences.list("a1"))
    manager.send(Server.stays.enter("a1", visit_of("Auk", march_dates(5, 6))))
    expect ann.send(Server.absences.change(Seen.of(ann.send(trips)[1]), march_dates(3, 8)))
      == :written
    second = Seen.of(ann.send(trips)[1])
    expect ann.send(Server.absences.change(second, march_dates(3, 9))) fails e
      and e.message.contains("waiting for the manager")
    expect ann.send(Server.absences.change(second, march_dates(3, 5))) == :waits_for_manager

    for id in [4, 2] { grant("a1", id) }
    expect ann.send(trips).map(it => it.nights) == [march_nights(5, 12), march_nights(3, 5)]
  })
}

test "of two returns that ask for one night, either can be granted" {
  (id, other_id) = each((2, 4), (4, 2))
  play(() => {
    grant("a2", id)
    expect grant("a2", other_id) fails e and e.message.contains("overlaps other dates away")
  })
}

test "namesakes go on signing, and can be told apart by a new name" {
  play(() => {
    manager = signed_in("manager")
    (edith_id, namesake_id) = (id_of(manager, "edith"), id_of(manager, "namesake"))
    signed_in("namesake").send(Server.absences.give("a1", march_dates(22, 25)))
    rename_as(manager, namesake_id, "edith")
    rename_as(manager, namesake_id, "Edith Roe")
    for name in ["edith", "Mrs Roe"] {
      expect rename_as(manager, namesake_id, name) fails e and e.message == name_is_taken
    }

    rename_as(manager, edith_id, "Mrs Roe")
    margin = manager.send(Server.ledger.sheet("a1", none, none))?.margin else never
    expect margin.size == 5 and margin.all(it => it.signed.starts_with("edith, manager"))
  })
}

test "a berth with a staff holder reads as it did, takes a new rate, and can go to a holder"
    with test_tabs {
  play(() => {
    office = signed_in("manager").open_tab("/berths/b1")
    office.click("Every note")
    expect office.texts(css(".margin strong"))
      == ["Visitor entered", "Dates away given", "Page opened"]
    expect office.texts(css(".stats dd"))[..3] == ["€60.00", "€0.00", "€60.00"]
    for (field, typed, told) in [
      ("Fee a night (€)", "35", "€35.00 a night, 40% to the holder"),
      ("Signs in as", "ann (ann@example.com)", "Held by Dee for Dee's boat, signing in as ann"),
    ] {
      office.click("Particulars")
      office.click("Edit the particulars")
      expect office.value("Signs in as") == "dee (dee@example.com)"
      office.type(field, typed)
      office.click("Sign the book")
      expect newest_note(office)[3] == told
    }
  })
}

fn grant(berth_id: Str, id: Int) {
  manager = signed_in("manager")
  waiting = manager.send(Server.returns.waiting()).map(it => copy it.dispute)
  open = waiting.first_where(it => it.berth_id == berth_id and it.id == id) else never
  manager.send(Server.returns.grant(Seen.of(open), open.clashes.map(_ => none)))
}
