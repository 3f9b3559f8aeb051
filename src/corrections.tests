import test_tabs
import server/scenarios
import ./main { play }
import ./testing/calendar { march, march_dates }
import ./testing/marina { Marina }
import ./testing/screens { rows }

with scenarios

fn move_to(marina: Marina, boat: Str, day: Int, berth_id: Str) {
  seen = Seen.of(marina.booking(boat))
  marina.dee.send(Server.corrections.move(seen, march(day), berth_id, "Swell"))
}

test "a stay can be lengthened only into nights that are free" {
  play(() => {
    marina = Marina.with_holders_away()
    marina.enter("Puffin", march_dates(5, 8))
    marina.enter("Skua", march_dates(10, 12))
    expect marina.correct("Puffin", march_dates(5, 11)) fails e and e.message.contains("Wed 10 Mar")
    marina.correct("Puffin", march_dates(4, 10))
    expect marina.stays() == ["Puffin A1 4–10", "Skua A1 10–12"]
  })
}

test "a move takes the rest of a stay to another berth, or all of it" {
  play(() => {
    marina = Marina.with_holders_away()
    marina.enter("Puffin", march_dates(5, 9))
    marina.enter("Skua", march_dates(10, 12))
    move_to(marina, "Puffin", 7, marina.b1)
    move_to(marina, "Skua", 10, marina.b1)
    expect marina.stays() == ["Puffin A1 5–7", "Puffin B1 7–9", "Skua B1 10–12"]
  })
}

test "a move that's refused leaves the stay whole" {
  play(() => {
    marina = Marina.with_holders_away()
    marina.enter("Puffin", march_dates(5, 9))
    marina.enter("Skua", march_dates(8, 10), berth_id: marina.b1)
    expect move_to(marina, "Puffin", 7, marina.b1) fails e and e.message.contains("B1 already has")
    expect move_to(marina, "Puffin", 7, marina.a1) fails e and e.message.contains("already in that")
    expect move_to(marina, "Puffin", 9, marina.b1) fails e and e.message.contains("Choose one of")
    expect marina.stays() == ["Puffin A1 5–9", "Skua B1 8–10"]
  })
}

test "a stay isn't struck out from a screen that's out of date, or by a holder" {
  play(() => {
    marina = Marina.with_holders_away()
    marina.enter("Puffin", march_dates(5, 8))
    out_of_date = Server.corrections.strike_out(Seen.of(marina.booking("Puffin")), "Never came")
    marina.correct("Puffin", march_dates(6, 9))
    expect marina.dee.send(out_of_date) fails e and e.code == "changed_elsewhere"

    striking = Server.corrections.strike_out(Seen.of(marina.booking("Puffin")), "Never came")
    expect marina.ann.send(striking) fails e and e.kind is :forbidden
    marina.dee.send(striking)
    expect marina.stays().is_empty()
    expect marina.dee.send(striking) fails e
      and e.message == "That stay has been struck out or moved."
  })
}

test "only the manager changes a stay's rate" {
  play(() => {
    marina = Marina.with_holders_away()
    marina.enter("Puffin", march_dates(5, 8))
    seen = Seen.of(marina.manager.send(Server.stays.list(2027)).rows[0].booking)
    repricing = Server.corrections.reprice(seen, Rate { fee: 20, share: 50 }, "Club rate")
    expect marina.dee.send(repricing) fails e and e.kind is :forbidden
    marina.manager.send(repricing)
    expect marina.booking("Puffin").nightly_fee == 20
  })
}

// ## Through the page

test "a dockhand corrects, moves and strikes out stays from the register" with test_tabs {
  play(() => {
    marina = Marina.with_holders_away()
    marina.enter("Puffin", march_dates(5, 8))
    marina.enter("Skua", march_dates(10, 12))
    tab = marina.dee.open_tab("/visitors")
    tab.click("Amend Puffin")
    expect not tab.is_visible("Change the rate")
    tab.type("Leaves", "2027-03-09")
    expect tab.attribute("Why", "placeholder") == "Only the staff will read this"
    tab.type("Why", "Weatherbound")
    tab.click("Sign the book")

    tab.click("Amend Skua")
    tab.click("Strike out")
    tab.type("Why", "Not coming")
    tab.click("Strike it out")
    expect rows(tab, ".visitors")
      == ["Puffin | Sam Roe | A1 | Fri 5 Mar | Tue 9 Mar | 4 | €120.00 | Amend"]

    tab.click("Amend Puffin")
    tab.click("Move")
    tab.type("From the night of", "2027-03-06")
    tab.type("To", "Berth B1")
    tab.type("Why", "Swell")
    tab.click("Move the boat")
    expect rows(tab, ".visitors") == [
      "Puffin | Sam Roe | B1 | Sat 6 Mar | Tue 9 Mar | 3 | €90.00 | Amend",
      "Puffin | Sam Roe | A1 | Fri 5 Mar | Sat 6 Mar | 1 | €30.00 | Amend",
    ]
    tab.click("Later year")
    expect tab.is_visible("No visitors have been entered for 2028.")
  })
}

test "the manager changes a stay's rate from the berth's page, and its credit follows"
    with test_tabs {
  play(() => {
    marina = Marina.with_holders_away()
    marina.enter("Puffin", march_dates(5, 8))
    marina.enter("Skua", march_dates(8, 10), berth_id: marina.b1)
    tab = marina.manager.open_tab("/berths/{marina.a1}")
    tab.click(test_tabs.role(:tab, name: "Visitors"))
    tab.click("Amend Puffin")
    tab.click("Change the rate")
    tab.type("Fee a night (€)", "25")
    tab.type("Why", "Club rate")
    tab.click("Sign the book")
    expect rows(tab, ".visitors")
      == ["Puffin | Sam Roe | A1 | Fri 5 Mar | Mon 8 Mar | 3 | €75.00 | Amend"]
    expect tab.texts(test_tabs.css(".stats dd")) == ["€0.00", "€0.00", "€0.00", "0", "€30.00"]
  })
}

test "moving a boat that's already here leaves its past nights where they were" with test_tabs {
  play(() => {
    marina = Marina.in_season()
    tab = marina.dee.open_tab("/")
    tab.click("Puffin")
    tab.click("Move")
    tab.type("To", "Berth B1")
    tab.type("Why", "Swell")
    tab.click("Move the boat")
    expect marina.stays()[..2] == ["Puffin A1 2–4", "Puffin B1 4–5"]
  })
}

test "a correction is still there after a look at where the boat could move" with test_tabs {
  play(() => {
    marina = Marina.in_season()
    tab = marina.dee.open_tab("/visitors")
    tab.click("Amend Puffin")
    tab.type("Leaves", "2027-03-09")
    tab.click("Move")
    tab.click("Correct")
    tab.type("Why", "Weatherbound")
    tab.click("Sign the book")
    expect marina.stays()[0] == "Puffin A1 2–9"
  })
}

test "each way to amend a stay keeps its own typing while the others are open" with test_tabs {
  typing: List<(Text, Text, Text)> = [
    ("Correct", "Skipper", "Al Doe"),
    ("Move", "From the night of", "2027-03-03"),
    ("Change the rate", "Holder's share (%)", "55"),
    ("Strike out", "Why", "Never came"),
    ("Correct", "Why", "Misheard"),
    ("Change the rate", "Why", "Agreed"),
    ("Move", "Why", "Swell"),
  ]

  play(() => {
    tab = Marina.in_season().manager.open_tab("/visitors")
    tab.click("Amend Puffin")
    for (amendment, field, text) in typing {
      tab.click(amendment)
      tab.type(field, text)
    }

    for (amendment, field, text) in typing {
      tab.click(amendment)
      expect tab.value(field) == text
    }
  })
}
