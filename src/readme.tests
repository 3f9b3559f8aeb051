// The example in README.md, step by step.
import test_tabs { css, open_tab }
import server/scenarios
import ./main { play }
import ./testing/calendar { date }
import ./testing/marina { set_clock_to }
import ./testing/screens { describe_boat, newest_note, rows, sign_in_by_form }

test "the example in README.md gives its figures on any day" with scenarios, test_tabs {
  (today, written) = each(
    ("2027-03-01", "1 Mar 2027"),
    ("2027-12-31", "31 Dec 2027"),
    ("2028-01-01", "1 Jan 2028"),
    ("2032-02-29", "29 Feb 2032"),
  )
  play(() => {
    set_clock_to(date(today))
    tab = open_tab("/")
    sign_in_by_form(tab, "manager", "a-password")

    tab.click("Add a berth")
    tab.type("Berth name", "A1")
    tab.type("Length (m)", "12")
    tab.type("Beam (m)", "4")
    tab.type("Draft (m)", "2")
    tab.type("Fee a night (€)", "30")
    expect tab.value("Holder's share (%)") == "40"
    tab.type("Holder's name", "Ann")
    tab.type("Holder's boat", "Curlew")
    tab.click("Add the berth")

    tab.click("Berth A1")
    tab.click("Give dates away")
    tab.type("Leaving on", "2025-06-01")
    tab.type("Back on", "2025-06-20")
    tab.click("Sign the book")

    tab.click("Harbor")
    tab.click("Enter a visitor")
    describe_boat(tab, "Puffin")
    tab.type("Arrives", "2025-06-01")
    tab.type("Leaves", "2025-06-11")
    expect tab.texts(css(".openings .price")) == ["€300.00 for 10 nights"]
    tab.click("Berth A1")
    tab.click("Sign the book")

    tab.visit("/credit?year=2025")
    expect tab.texts(css(".stats dd"))[0] == "€120.00"

    tab.click("A1")
    tab.click(test_tabs.role(:tab, name: "Visitors"))
    tab.click("Amend Puffin")
    tab.type("Leaves", "2025-06-09")
    tab.type("Why", "It left early")
    tab.click("Sign the book")
    expect tab.texts(css(".stats dd"))[0] == "€96.00"
    tab.click(test_tabs.role(:tab, name: "Nights"))
    tab.click("June 2025")
    expect tab.texts(css(".margin del")) == ["1–11 Jun 2025, 10 nights"]
    expect newest_note(tab).last() == "−€24.00"

    tab.visit("/credit?year=2025")
    tab.click("Pay Ann, berth A1")
    expect tab.value("Amount (€)") == "96.00" and tab.value("Paid on") == today
    tab.type("Amount (€)", "60")
    tab.click("Sign the book")
    expect tab.texts(css(".stats dd"))[2] == "€36.00"

    tab.click("Statement for Ann, berth A1")
    expect rows(tab, ".runs") == ["1–9 Jun 2025 | 8 | €30.00 | 40% | €96.00"]
    expect rows(tab, ".transfers") == ["{written} | Payment, note 5 | Harbor Manager | €60.00"]
    expect tab.texts(css(".stats dd")) == ["€96.00", "€60.00", "€36.00"]
  })
}
