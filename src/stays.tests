import calls { Edit }
import tasks
import test_tabs { BrowserTab, css }
import unicode
import server/scenarios
import ./berths
import ./entries { Berth }
import ./main { play }
import ./testing/accounts { invited }
import ./testing/calendar { march_dates }
import ./testing/marina { Marina, visit_of, wait_days }
import ./testing/pages { small_boat }
import ./testing/screens { describe_boat }

with scenarios

test "a visitor is entered only where the boat fits and the berth is free every night" {
  play(() => {
    marina = Marina.with_holders_away()
    marina.enter("Puffin", march_dates(5, 8))
    expect marina.enter("Skua", march_dates(7, 9)) fails e
      and e.message == "A1 already has a visitor on the night of Sun 7 Mar."
    expect marina.enter("Skua", march_dates(18, 21)) fails e
      and e.message == "The holder of A1 isn't away on the night of Sat 20 Mar."

    wide = Visit {
      ..visit_of("Skua", march_dates(8, 9)),
      size: Dimensions { ..small_boat, beam: 4.5 },
    }

    expect marina.dee.send(Server.stays.enter(marina.a1, wide)) fails e
      and e.message == "The boat is too wide for A1, which takes up to 12.0 × 4.0 × 2.0 m."
    marina.enter("Skua", march_dates(8, 20))
    expect marina.stays() == ["Puffin A1 5–8", "Skua A1 8–20"]
  })
}

test "one boat can't be entered in two berths for the same night" {
  play(() => {
    marina = Marina.with_holders_away()
    marina.enter("Puffin", march_dates(5, 8))
    expect marina.manager.send(
      Server.stays.enter(marina.b1, visit_of("puffin", march_dates(7, 9)))
    ) fails e and e.message == "Puffin is already entered in A1 for 5–8 Mar 2027."
    marina.manager.send(Server.stays.enter(marina.b1, visit_of("Puffin", march_dates(8, 9))))
  })
}

test "it's the same boat though a phone curls the apostrophe in its name" {
  play(() => {
    marina = Marina.with_holders_away()
    marina.enter("Fiddler's Green", march_dates(5, 8))
    again = Server.stays.enter(marina.b1, visit_of("Fiddler’s Green", march_dates(5, 8)))
    expect marina.manager.send(again) fails e
      and e.message == "Fiddler's Green is already entered in A1 for 5–8 Mar 2027."
  })
}

type Word = sean | brien | belle | ile

table Gap    | text: Str {
  space      | " "
  spaces     | "  "
  unbroken   | "\u{a0}"
  hyphen     | "-"
  apostrophe | "'"
  curled     | "’"
  stop       | ". "
  nothing    | ""
}

// How one person types a word, and what they put after it.
data Hand { is_upper: Bool, has_accents: Bool, gap: Gap }

fn typed(words: [Word], hands: [Hand]) -> Text {
  var name = ""
  for i, word in words {
    letters = word.name.replace("e", if hands[i].has_accents { "é" } else { "e" })
    name.add(if hands[i].is_upper { unicode.upper(letters) } else { letters })
    name.add(hands[i].gap.text)
  }

  name
}

test "two names are the same exactly when they have the same words, whoever types them" (
  words: [Word; 3],
  other_word: Word,
  first: [Hand; 3],
  second: [Hand; 3],
) {
  var others = copy words
  others[each(0..3)] = other_word
  expect is_same_name(typed(words, first), typed(others, second)) == (words == others)
}

test "four dockhands race for one gap, and exactly one gets it" {
  play(() => {
    marina = Marina.with_holders_away()
    hands = ["ed", "flo", "gil", "hal"].map(name => invited(name, :dockhand).0)
    simulate(only: [], () => {
      replies = tasks.map_index(hands.size, i => {
        hands[i].post_call(
          Server.stays.enter(marina.a1, visit_of("Boat {i}", march_dates(5 + i, 10)))
        )
      })

      expect replies.count(reply => reply.status() == 200) == 1
      expect marina.stays().size == 1
    })
  })
}

test "a visitor is entered once, even if the server crashes or its disk fails" {
  play(() => {
    marina = Marina.with_holders_away()
    same_call = marina.dee.with_header("idempotency-key", "puffin")
    entering = Server.stays.enter(marina.a1, visit_of("Puffin", march_dates(5, 8)))
    _ = simulate(() => same_call.post_call(entering))
    same_call.send(entering)
    expect marina.stays() == ["Puffin A1 5–8"]
  })
}

test "a holder can't enter, list or look for room for visitors, even in their own berth" {
  play(() => {
    Marina { ann, a1, .. } = Marina.with_holders_away()
    expect ann.send(Server.stays.enter(a1, visit_of("Puffin", march_dates(5, 8)))) fails e
      and e.kind is :forbidden
    expect ann.send(Server.stays.list(2027)) fails e and e.kind is :forbidden
    expect ann.send(Server.stays.openings(small_boat, [march_dates(5, 8)])) fails e
      and e.kind is :forbidden
  })
}

test "a berth can't be made too small for a visitor who has yet to leave" {
  play(() => {
    marina = Marina.with_holders_away()
    marina.enter("Puffin", march_dates(1, 2))
    berth = marina.manager.send(Server.berths.particulars(marina.a1))
    silted = Berth { ..berth, room: Dimensions { ..berth.room, draft: 1.5 } }
    silting_up = Server.berths.update(marina.a1, Edit.of(berth, silted))
    expect marina.manager.send(silting_up) fails e and e.message.contains("wouldn't fit")
    wait_days(1)
    expect marina.manager.send(silting_up) == silted
  })
}

test "the shortest berth is offered first" {
  play(() => {
    Marina { manager, a1, .. } = Marina.with_holders_away()
    berth = manager.send(Server.berths.particulars(a1))
    longer = Berth { ..berth, room: Dimensions { ..berth.room, length: 15 } }
    _ = manager.send(Server.berths.update(a1, Edit.of(berth, longer)))
    offered = manager.send(Server.stays.openings(small_boat, [march_dates(5, 8)]))
    expect offered.map(it => it.name) == ["B1", "A1"]
  })
}

test "a berth is looked for with one run of nights or two" {
  play(() => {
    runs = List.filled(each(0, 3), march_dates(5, 8))
    expect Marina().dee.send(Server.stays.openings(small_boat, runs)) fails e and e.kind is :invalid
  })
}

// ## Through the page

fn arrival_form(marina: Marina) -> BrowserTab {
  tab = marina.dee.open_tab("/visitors/new")
  describe_boat(tab, "Skua")
  tab.type("Arrives", "2027-03-07")
  tab.type("Leaves", "2027-03-10")
  tab
}

test "the form offers just the berths that can take the boat, and says why not the rest"
    with test_tabs {
  play(() => {
    marina = Marina.with_holders_away()
    marina.enter("Puffin", march_dates(5, 8))
    tab = arrival_form(marina)
    expect tab.texts(css(".openings b, .openings .price")) == ["B1", "€90.00 for 3 nights"]
    tab.click("Why not the others?")
    expect tab.texts(css(".objections li"))
      == ["A1 already has a visitor on the night of Sun 7 Mar."]
    tab.click("Sign the book")
    expect tab.is_visible("Choose a berth for the boat.")

    tab.type("Draft (m)", "2.4")
    expect tab.is_visible("No berth fits this boat and is free every night.")
    tab.type("Draft (m)", "2")
    tab.click("Berth B1")
    tab.click("Sign the book")
    expect marina.stays() == ["Puffin A1 5–8", "Skua B1 7–10"]
  })
}

test "a dockhand who is beaten to a berth is told so, and keeps what they typed" with test_tabs {
  play(() => {
    marina = Marina.with_holders_away()
    tab = arrival_form(marina)
    tab.click("Berth A1")
    tab.set_network(:late_request(2s))
    tab.click("Sign the book")
    marina.enter("Puffin", march_dates(5, 8))
    scenarios.wait(10s)
    expect tab.has_text(
      test_tabs.role(:alert),
      "A1 already has a visitor on the night of Sun 7 Mar.",
    )
    expect tab.value("Boat") == "Skua" and marina.stays() == ["Puffin A1 5–8"]
  })
}
