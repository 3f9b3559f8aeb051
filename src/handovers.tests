// Whose nights are whose, when news of dates away arrives after a berth has changed hands.
import server/scenarios
import ./absences
import ./ledger { marina_in_season }
import ./main { play }
import ./margin { hand_a1_to_bo }
import ./marina { march_dates, wait_days }

with scenarios

test "a former holder can't be given nights from after the handover" {
  play(() => {
    marina = marina_in_season()
    hand_a1_to_bo(marina)
    wait_days(6)
    giving = Server.absences.give_for_former_holder(marina.a1, 0, march_dates(6, 9))
    expect marina.manager.send(giving) fails e
      and e.message
        == "A former holder's dates away have to be over by the handover, on 4 Mar 2027."
  })
}

test "a new holder can't be given nights from before the last one's trip" {
  play(() => {
    marina = marina_in_season()
    hand_a1_to_bo(marina)
    expect marina.manager.send(Server.absences.give(marina.a1, march_dates(-8, -3))) fails e
      and e.message == "The berth was another holder's then. Check whose dates these are."
  })
}
