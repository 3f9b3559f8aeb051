import calls { Edit }
import tasks
import test_tabs { css }
import server/scenarios { anonymous, checkpoint }
import ./absences
import ./account
import ./main { play }
import ./people
import ./reset
import ./testing/accounts { id_of, invited, mailed_code, name_is_taken, rename_as, signed_in }
import ./testing/calendar { march_dates }
import ./testing/marina { Marina }

test "the manager invites a dockhand, changes their role, and disables them"
    with scenarios, test_tabs {
  play(() => {
    (office, since) = (signed_in("manager").open_tab("/"), checkpoint())
    office.click("People")
    office.type("Their name", "ann")
    office.type("Their email", "ann@example.com")
    office.type("Their role", "dockhand")
    office.click("Invite")
    anonymous().send(Server.reset.set_password(mailed_code("ann", since), "a-password"))

    ann = signed_in("ann")
    expect ann.send(Server.account.me()).role == :dockhand
    office.click("Change ann@example.com")
    office.click("Make holder")
    expect ann.send(Server.account.me()).role == :holder
    office.click("Change ann@example.com")
    office.click("Disable")
    expect ann.send(Server.account.me()) fails e and e.kind is :signed_out
  })
}

test "nobody but a manager can list, invite, promote or disable people" with scenarios {
  play(() => {
    ((ann, _), (_, bo_id)) = (invited("ann", each(:holder, :dockhand)), invited("bo"))
    inviting = Server.people.invite("cy", "cy@example.com", :holder)
    expect ann.send(inviting) fails e and e.kind is :forbidden
    expect ann.send(Server.people.list()) fails e and e.kind is :forbidden
    expect ann.send(Server.people.set_role(bo_id, :dockhand)) fails e and e.kind is :forbidden
    expect ann.send(Server.people.set_disabled(bo_id, true)) fails e and e.kind is :forbidden
  })
}

test "a manager can disable another, even the first, but not themselves" with scenarios {
  play(() => {
    ((ann, ann_id), first) = (invited("ann", :manager), signed_in("manager"))
    ann.send(Server.people.set_disabled(id_of(ann, "manager"), true))
    expect first.send(Server.people.list()) fails e and e.kind is :signed_out
    expect ann.send(Server.people.set_disabled(ann_id, true)) fails e and e.kind is :forbidden
  })
}

test "a new name signs new notes, and leaves the old ones as they were" with scenarios, test_tabs {
  play(() => {
    marina = Marina()
    office = marina.manager.open_tab("/people")
    office.click("Change manager@example.com")
    office.click("Rename")
    office.type("Signs the book as", "Edith")
    office.click("Save")
    marina.manager.send(Server.absences.give(marina.a1, march_dates(5, 8)))
    office.visit("/berths/{marina.a1}")
    expect office.texts(css(".margin small"))
      == ["Edith, manager, 1 Mar 2027, 09:00", "Harbor Manager, manager, 1 Mar 2027, 09:00"]
  })
}

// ## Names

test "a name that one account has had goes to no other, however it's spelled" with scenarios {
  play(() => {
    ((_, edith_id), first) = (invited("edith", :manager), signed_in("manager"))
    for edith_is in ["edith", "Edith Roe"] {
      rename_as(first, edith_id, edith_is)
      for name in ["edith", "Edith.", "EDITH", " Édith"] {
        expect rename_as(first, id_of(first, "manager"), name) fails e
          and e.message == name_is_taken
        expect first.send(Server.people.invite(name, "other@example.com", :holder)) fails e
          and e.message == name_is_taken
      }
    }

    rename_as(first, edith_id, "edith")
    expect first.send(Server.people.list()).map(it => copy it.name) == ["Harbor Manager", "edith"]
  })
}

test "an account that's disabled keeps its name" with scenarios {
  play(() => {
    ((_, dee_id), manager) = (invited("dee", :dockhand), signed_in("manager"))
    manager.send(Server.people.set_disabled(dee_id, true))
    expect manager.send(Server.people.invite("DEE", "other@example.com", :dockhand)) fails e
      and e.message == name_is_taken
  })
}

test "the forms say that a name is taken, and a withdrawn invitation frees it"
    with scenarios, test_tabs {
  play(() => {
    manager = signed_in("manager")
    manager.send(Server.people.invite("Zed", "zed@example.com", :holder))
    office = manager.open_tab("/people")
    office.click("Change manager@example.com")
    office.click("Rename")
    office.type("Signs the book as", "Zed")
    office.click("Save")
    expect office.has_text(css("dialog[open]"), name_is_taken)
    office.click("Cancel")

    office.type("Their name", "Zed")
    office.type("Their email", "other@example.com")
    office.click("Invite")
    expect office.is_visible(name_is_taken)
    manager.send(Server.people.withdraw(id_of(manager, "zed")))
    office.click("Invite")
    expect office.texts(css(".list small")) == ["manager@example.com", "other@example.com"]
  })
}

test "each new ADMIN_EMAIL adds a manager under a name that nobody has had" with scenarios {
  play(() => {
    first = signed_in("manager")
    rename_as(first, id_of(first, "manager"), "Max")
    _ = invited("harbor-manager-2")
    for (login, name) in [("second", "Harbor Manager 3"), ("third", "Harbor Manager 4")] {
      scenarios.start(["ADMIN_EMAIL={login}@example.com"])
      me = signed_in(login).send(Server.account.me())
      expect me.name == name and me.role == :manager
    }
  })
}

test "of two managers who take one name at once, one is refused" with scenarios {
  play(() => {
    managers = [invited("ann", :manager), invited("bo", :manager)]
    simulate(only: [], () => {
      statuses = tasks.map_index(2, i => {
        (manager, id) = managers[i]
        manager.post_call(Server.people.rename(id, Edit.of(["ann", "bo"][i], "Edith"))).status()
      })

      expect statuses.sorted() == [200, 400]
    })
  })
}

type Who = manager | ann | bo

// Those that stand for one name share a number.
table Spelling | words: Str       | number: Int {
  plain        | "edith"          | 1
  dotted       | "Edith."         | 1
  accented     | "É DITH"         | 1
  longer       | "Edith Roe"      | 2
  joined       | "edith-roe"      | 2
  first        | "harbor manager" | 3
}

type Naming = invites(Who, Spelling) | renames(Who, Spelling) | withdraws(Who)
type Namings = List<Naming> where it.size <= 12

test "a name is given just when no other account that's left has ever had it" (namings: Namings)
    with scenarios {
  set_time_limit(5m)
  play(() => {
    manager = signed_in("manager")
    var had: List<(Who, Int)> = [(:manager, 3)]
    for naming in namings {
      everyone = manager.send(Server.people.list())
      (who, spelling, reply) = match naming {
        :invites(:manager, _) | :withdraws(:manager) => continue
        :invites(who, spelling) => (
          who,
          spelling,
          manager.post_call(
            Server.people.invite(spelling.words, "{who.name}@example.com", :holder)
          ),
        )
        :renames(who, spelling) => {
          person = everyone.first_where(it => it.email.starts_with(who.name)) else continue
          (
            who,
            spelling,
            manager.post_call(
              Server.people.rename(person.id, Edit.of(person.name, spelling.words))
            ),
          )
        }
        :withdraws(who) => {
          person = everyone.first_where(it => it.email.starts_with(who.name)) else continue
          manager.send(Server.people.withdraw(person.id))
          had.retain(it => it.0 != who)
          continue
        }
      }

      if had.any(it => it.0 != who and it.1 == spelling.number) {
        expect reply.status() == 400 and manager.send(Server.people.list()) == everyone
      } else {
        expect reply.status() == 200
        had.push((who, spelling.number))
      }
    }
  })
}
