import calls { Edit }
import test_tabs { BrowserTab, css }
import server/scenarios
import ../share/money { Rate }
import ./entries { Berth }
import ./main { play }
import ./marina { Marina, wait_days }
import ./berths

// Each row of the tables inside `within`, with bars between the cells that aren't empty.
pub fn rows(tab: BrowserTab, within: Str) -> List<Text> {
  cells = tab.texts(css("{within} tbody tr > *"))
  width = tab.count(css("{within} thead th"))
  List.filled_by(cells.size / width, row => {
    cells[row * width..(row + 1) * width].filter(text => not text.is_blank()).join(" | ")
  })
}

// It's the 4th. Puffin came on the 2nd at €30.00 and 40%, and Skua will come at €32.50 and 35%.
pub fn marina_in_season() -> Marina {
  marina = Marina.with_holders_away()
  marina.enter("Puffin", 2, 5)
  berth = marina.manager.send(Server.berths.particulars(marina.a1))
  dearer = Berth { ..berth, rate: Rate { fee: 32.50, share: 35 } }
  _ = marina.manager.send(Server.berths.update(marina.a1, Edit.of(berth, dearer)))
  marina.enter("Skua", 18, 20)
  wait_days(3)
  marina
}

test "a holder reads each night and its credit, without the visitors' names"
    with scenarios, test_tabs {
  play(() => {
    marina = marina_in_season()
    tab = marina.ann.open_tab("/berths/{marina.a1}")
    expect tab.texts(css(".stats dd")) == ["€24.00", "2", "€34.76"]
    lines = rows(tab, ".nights")
    expect lines.size == 31
    expect lines[0..5] == [
      "Mon 1 Mar | Away, not lent",
      "Tue 2 Mar | Lent to a visitor | €30.00 | €12.00 | 3",
      "Wed 3 Mar | Lent to a visitor | €30.00 | €12.00 | 3",
      "Thu 4 Mar | Lent to a visitor | €30.00 | (€12.00) | 3",
      "Fri 5 Mar | Away, not lent",
    ]
    expect lines[18..20]
      == ["Fri 19 Mar | Lent to a visitor | €32.50 | (€11.38) | 5", "Sat 20 Mar | Holder's own"]
    expect tab.count(css(".year .use-lent")) == 5 and tab.count(css(".year .use-free")) == 14
    expect not tab.received_text().contains("Puffin")

    tab.click("February 2027")
    expect rows(tab, ".nights").size == 28
    tab.click("Later year")
    expect tab.texts(css(".stats dd")) == ["€0.00", "0", "€0.00"]
      and rows(tab, ".nights").size == 29
  })
}

test "a dockhand reads the visitors' names, but no credit" with scenarios, test_tabs {
  play(() => {
    marina = marina_in_season()
    tab = marina.dee.open_tab("/berths/{marina.a1}")
    expect rows(tab, ".nights")[1] == "Tue 2 Mar | Lent to Puffin | €30.00"
    sent = marina.dee.send(Server.ledger.sheet(marina.a1, none))
    expect sent.summary is none and sent.nights.all(it => it.credit is none)
  })
}

test "a holder can't open another's page" with scenarios, test_tabs {
  play(() => {
    marina = Marina()
    expect marina.bo.open_tab("/berths/{marina.a1}")
      .is_visible("There's no such berth in your book.")
  })
}
