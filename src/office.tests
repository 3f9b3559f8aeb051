// What the manager does to accounts and berths, which the generated seasons mostly leave alone.
import calls { CallError, Edit, Seen }
import time
import server/scenarios { TestClient }
import ./berths
import ./entries { Berth }
import ./harbor { Chart }
import ./ledger { Sheet }
import ./main { play }
import ./people
import ./roles { Role }
import ./testing/accounts { id_of, listed, signed_in }
import ./testing/calendar { march }
import ./testing/pages { berth_for }

// These are few, so that the chores often meet.
type Who = ann | bo
type Label = auk | gull | tern

type Chore =
  | invites(Who, Label)
  | renames(Who, Label)
  | withdraws(Who)
  | disables(Who)
  | gives_role(Who, Role)
  | renames_berth(Label)
  | changes_holder(Who, Label)
  | hands_over(Who, Label)

fn carry_out(manager: TestClient, berth_id: Text, chore: Chore) {
  berth = manager.send(Server.berths.particulars(berth_id))

  // A chore may be about someone whose invitation has been withdrawn.
  ids = Map.of(Who.all, who => (who, listed(manager, who.name)?.id else "nobody"))
  match chore {
    :invites(who, label) =>
      manager.send(Server.people.invite(label.name, "{who.name}@example.com", :holder))
    :renames(who, label) => {
      was = listed(manager, who.name)?.name else return
      _ = manager.send(Server.people.rename(ids[who], Edit.of(was, label.name)))
    }
    :withdraws(who) => manager.send(Server.people.withdraw(ids[who]))
    :disables(who) => manager.send(Server.people.set_disabled(ids[who], true))
    :gives_role(who, role) => manager.send(Server.people.set_role(ids[who], role))
    :renames_berth(label) => {
      change = Edit.of(berth, Berth { ..berth, name: label.name })
      _ = manager.send(Server.berths.update(berth_id, change))
    }
    :changes_holder(who, label) => {
      change = Edit.of(berth, berth_for(berth.name, label.name, ids[who]))
      _ = manager.send(Server.berths.update(berth_id, change))
    }
    :hands_over(who, label) => {
      next = berth_for(berth.name, label.name, ids[who]).holder
      manager.send(Server.berths.hand_over(berth_id, Seen.of(berth.holder), next))
    }
  }
}

fn reading(manager: TestClient, berth_id: Text, as_of: time.Date?) -> (Sheet, Chart) {
  sheet = manager.send(Server.ledger.sheet(berth_id, none, as_of)) else never
  chart = manager.send(Server.harbor.chart(none, as_of))
  (Sheet { ..sheet, is_earlier: false }, Chart { ..chart, is_earlier: false })
}

type Chores = List<Chore> where it.size <= 8

test "nothing that's done in the office changes how an earlier day reads" (chores: Chores)
    with scenarios {
  set_time_limit(5m)
  play(() => {
    manager = signed_in("manager")
    for who in Who.all {
      manager.send(Server.people.invite(who.name, "{who.name}@example.com", :holder))
    }

    _ = manager.send(Server.berths.add(berth_for("Middle", "Cy", none)))
    berth_id = manager.send(Server.berths.add(berth_for("A1", "Ann", id_of(manager, "ann"))))
    var closings = List<(Sheet, Chart)>()
    for chore in chores {
      closings.push(reading(manager, berth_id, none))
      scenarios.wait(24h, jumps: 2)
      carry_out(manager, berth_id, chore) catch CallError(refusal) {
        expect refusal.kind is :invalid | :not_found
      }
    }

    for index, (sheet, chart) in closings {
      (sheet_then, chart_then) = reading(manager, berth_id, march(index + 1))
      expect sheet_then == sheet
      expect chart_then == chart
    }
  })
}

type Posting =
  | invites_again(Who, Role)
  | gives_role(Who, Role)
  | adds_berth(Who)
  | changes_holder(Who)
  | hands_over(Who)

type Postings = List<Posting> where it.size <= 10

test "a change is refused just when it would make a berth's holder one of the staff" (
  postings: Postings,
) with scenarios {
  set_time_limit(5m)
  play(() => {
    manager = signed_in("manager")
    for who in Who.all {
      manager.send(Server.people.invite(who.name, "{who.name}@example.com", :holder))
    }

    a1 = manager.send(Server.berths.add(berth_for("A1", "Ann", id_of(manager, "ann"))))
    var staff = Set<Who>(), holders: List<Who> = [:ann]  // A1's holder is the first.
    for index, posting in postings {
      berth = manager.send(Server.berths.particulars(a1))
      reply = match posting {
        :invites_again(who, role) =>
          manager.post_call(Server.people.invite(who.name, "{who.name}@example.com", role))
        :gives_role(who, role) =>
          manager.post_call(Server.people.set_role(id_of(manager, who.name), role))
        :adds_berth(who) => manager.post_call(
          Server.berths.add(berth_for("B{index}", who.name, id_of(manager, who.name)))
        )
        :changes_holder(who) => manager.post_call(
          Server.berths.update(
            a1,
            Edit.of(berth, berth_for("A1", who.name, id_of(manager, who.name))),
          )
        )
        :hands_over(who) => {
          next = berth_for("A1", who.name, id_of(manager, who.name)).holder
          manager.post_call(Server.berths.hand_over(a1, Seen.of(berth.holder), next))
        }
      }

      var new_staff = copy staff, new_holders = copy holders
      match posting {
        :invites_again(who, :holder) | :gives_role(who, :holder) => _ = new_staff.swap_remove(who)
        :invites_again(who, _) | :gives_role(who, _) => _ = new_staff.add(who)
        :adds_berth(who) => new_holders.push(who)
        :changes_holder(who) | :hands_over(who) => new_holders[0] = who
      }

      is_harmless = not new_holders.any(who => new_staff.has(who))
      expect reply.status() == if is_harmless { 200 } else { 400 }
      if is_harmless { (staff, holders) = (new_staff, new_holders) }
    }
  })
}
