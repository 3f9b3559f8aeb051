// What a holder reads when their return is declined.
import test_tabs { css }
import server/scenarios
import ./main { play }
import ./marina { visit_of }
import ./returns { dispute, marina_with_clash }
import ./stays

with scenarios

test "a holder isn't sent a misspelled name, or one that's yet to be entered" with test_tabs {
  play(() => {
    marina = marina_with_clash()
    typed = "Pufin won't move, and Razorbill comes next"
    marina.manager.send(Server.returns.decline(dispute(marina), typed))
    home = marina.ann.open_tab("/")
    expect home.texts(css(".margin strong"))[0] == "Early return declined"
    expect not home.received_text().contains(each("Pufin", "Razorbill"))
  })
}

test "what the manager types isn't refused for having a boat's name in it" {
  play(() => {
    marina = marina_with_clash()
    marina.dee.send(Server.stays.enter(marina.b1, visit_of("Patience", 2, 9)))
    marina.manager.send(Server.returns.decline(dispute(marina), "Thank you for your patience"))
    expect marina.trip().waiting is none
  })
}
