import tasks
import test_tabs { css }
import server/scenarios
import ../share/money { Rate }
import ./account
import ./main { play }
import ./people
import ./roles { Role }
import ./testing/accounts { id_of, invited, signed_in }
import ./testing/marina { Marina }
import ./testing/pages { berth_for }
import ./testing/screens { newest_note }

test "the manager adds a berth, which only its holder then finds" with scenarios, test_tabs {
  play(() => {
    ((ann, _), (bo, _)) = (invited("ann"), invited("bo"))
    office = signed_in("manager").open_tab("/")
    office.click("Add a berth")
    office.type("Berth name", "A1")
    office.type("Length (m)", "12")
    office.type("Beam (m)", "4")
    office.type("Draft (m)", "2.1")
    office.type("Fee a night (€)", "30")
    office.type("Holder's name", "Ann Marsh")
    office.type("Holder's boat", "Curlew")
    office.type("Signs in as", "ann (ann@example.com)")
    office.click("Add the berth")
    expect office.has_text(css("main"), "A1")
    expect ann.send(Server.berths.list()).map(berth => berth.boat) == ["Curlew"]
    expect bo.send(Server.berths.list()).is_empty()
  })
}

test "two berths can't share a name, and a holder's account has to exist" with scenarios {
  play(() => {
    manager = signed_in("manager")
    _ = manager.send(Server.berths.add(berth_for("A1", "Ann", none)))
    expect manager.send(Server.berths.add(berth_for(" a1", "Bo", none))) fails e
      and e.message == "There's already a berth called A1."
    expect manager.send(Server.berths.add(berth_for("A2", "Bo", "nobody"))) fails e
      and e.message.contains("no longer exists")
  })
}

test "berths' names can differ by punctuation, but not just by case" with scenarios {
  play(() => {
    manager = Marina().manager
    expect manager.send(Server.berths.add(berth_for("a1", "Cy", none))) fails e
      and e.message == "There's already a berth called A1."
    _ = manager.send(Server.berths.add(berth_for("A-1", "Cy", none)))
  })
}

test "an edit from a screen that's out of date doesn't undo another" with scenarios {
  play(() => {
    (manager, berth) = (signed_in("manager"), berth_for("A1", "Ann", none))
    id = manager.send(Server.berths.add(berth))
    dearer = Berth { ..berth, rate: Rate { fee: 35, share: 40 } }
    _ = manager.send(Server.berths.update(id, Edit.of(berth, dearer)))
    renaming = Server.berths.update(id, Edit.of(berth, Berth { ..berth, name: "A2" }))
    expect manager.send(renaming) fails e and e.code == "changed_elsewhere"
    expect manager.send(Server.berths.particulars(id)) == dearer
  })
}

test "a berth that's handed over passes out of one holder's book and into the other's"
    with scenarios {
  play(() => {
    (manager, (ann, ann_id), (bo, bo_id)) = (signed_in("manager"), invited("ann"), invited("bo"))
    berth = berth_for("A1", "Ann", ann_id)
    id = manager.send(Server.berths.add(berth))
    next = Holder { name: "Bo", boat: "Tern", account_id: bo_id }
    handing_over = Server.berths.hand_over(id, Seen.of(berth.holder), next)
    expect ann.send(handing_over) fails e and e.message == "Only the manager can do that."
    manager.send(handing_over)
    expect ann.send(Server.berths.list()).is_empty()
    expect bo.send(Server.berths.list()).size == 1
  })
}

test "the manager edits a berth and hands it over, and the margin has both"
    with scenarios, test_tabs {
  play(() => {
    marina = Marina()
    office = marina.manager.open_tab("/berths/{marina.a1}")
    office.click("Particulars")
    office.click("Edit the particulars")
    expect office.value("Signs in as") == "ann (ann@example.com)"
    office.type("Fee a night (€)", "34.50")
    office.click("Sign the book")
    expect newest_note(office)[2..4]
      == ["€30.00 a night, 40% to the holder", "€34.50 a night, 40% to the holder"]

    office.click("Particulars")
    office.click("Hand the berth to a new holder")
    office.type("Holder's name", "Cy")
    office.type("Holder's boat", "Tern")
    office.click("Hand it over")
    expect newest_note(office)[..3] == [
      "Berth handed over",
      "Held by Ann for Ann's boat, signing in as ann",
      "Held by Cy for Tern",
    ]
  })
}

// ## Holders and staff

const not_a_holders = "That's a staff account. Choose one with the holder's role."

test "a staff account can't be chosen for a new berth, in the particulars or in a handover"
    with scenarios {
  play(() => {
    Marina { manager, a1, .. } = Marina()
    staffs = berth_for("A1", "Dee", id_of(manager, each("dee", "manager")))
    was = manager.send(Server.berths.particulars(a1))
    expect manager.send(Server.berths.add(Berth { ..staffs, name: "C1" })) fails e
      and e.message == not_a_holders
    expect manager.send(Server.berths.update(a1, Edit.of(was, staffs))) fails e
      and e.message == not_a_holders
    expect manager.send(Server.berths.hand_over(a1, Seen.of(was.holder), staffs.holder)) fails e
      and e.message == not_a_holders
  })
}

test "a holder can't be made staff until their berth has been handed over" with scenarios {
  role: Role = each(:dockhand, :manager)
  play(() => {
    marina = Marina()
    promoting = Server.people.set_role(id_of(marina.manager, "ann"), role)
    expect marina.manager.send(promoting) fails e
      and e.message == "That account holds berth A1, so it can't be made a {role.name}."
    marina.hand_a1_to("Cy", account_id: invited("cy").1)
    marina.manager.send(promoting)
    expect marina.ann.send(Server.account.me()).role == role
  })
}

test "the forms offer only holders' accounts, and say why one can't be made staff"
    with scenarios, test_tabs {
  play(() => {
    office = Marina().manager.open_tab("/people")
    office.click("Change ann@example.com")
    office.click("Make dockhand")
    expect office.has_text(
      css("body"),
      "That account holds berth A1, so it can't be made a dockhand.",
    )

    office.visit("/harbor")
    office.click("Add a berth")
    office.click("Signs in as")
    office.press("arrowdown")
    expect office.texts(css("[role=option]")) == ["ann (ann@example.com)", "bo (bo@example.com)"]
  })
}

test "if an account is given a berth and made staff at once, one of the two is refused"
    with scenarios {
  play(() => {
    (manager, (max, _), (_, cy_id)) =
      (signed_in("manager"), invited("max", :manager), invited("cy"))
    simulate(only: [], () => {
      statuses = tasks.map_index(2, i => {
        if i == 0 {
          manager.post_call(Server.berths.add(berth_for("C1", "Cy", cy_id))).status()
        } else {
          max.post_call(Server.people.set_role(cy_id, :dockhand)).status()
        }
      })

      expect statuses.sorted() == [200, 400]
    })
  })
}
