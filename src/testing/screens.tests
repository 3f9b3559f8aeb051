// Reading what a screen shows, and filling in its forms.
import test_tabs { BrowserTab, css }
import server/scenarios { TestClient, checkpoint }
import ../../share/joining { anyone_may_join }
import ./accounts { invited, mailed_code }
import ./marina { Marina }

// ## Readers

// Each row of the tables inside `within`, with bars between the cells that aren't empty.
pub fn rows(tab: BrowserTab, within: Str) -> List<Text> {
  cells = tab.texts(css("{within} tbody tr > *"))
  width = tab.count(css("{within} thead th"))
  List.filled_by(cells.size / width, row => {
    cells[row * width..(row + 1) * width].filter(text => not text.is_blank()).join(" | ")
  })
}

// The parts of the newest note that's showing.
pub fn newest_note(tab: BrowserTab) -> List<Text> {
  tab.texts(css(".margin li:first-child .note > *, .margin li:first-child .moved"))
}

// Each note about money in one month of A1's margin, newest first and without its signature.
pub fn money_notes(marina: Marina, reader: TestClient, month: Str) -> List<Text> {
  tab = reader.open_tab("/berths/{marina.a1}?month={month}")
  List
    .filled_by(tab.count(css(".margin li")), i => {
      tab.texts(css(".margin li:nth-child({i + 1}) .note > :not(small)")).join(" | ")
    })
    .filter(it => it.contains("€") and it.contains(", for "))
}

// The payments and refunds on the statement for 2027 of a berth's first holder.
pub fn statement_rows(reader: TestClient, berth_id: Str) -> List<Text> {
  rows(reader.open_tab("/berths/{berth_id}/holders/0/statements/2027"), ".transfers")
}

// ## Forms

pub fn sign_in_by_form(tab: BrowserTab, name: Str, password: Str) {
  tab.type("Email", "{name}@example.com")
  tab.type("Password", password)
  tab.click("Sign in")
}

pub fn join_by_form(tab: BrowserTab, name: Str) {
  if not anyone_may_join {
    _ = invited(name)
    return sign_in_by_form(tab, name, "a-password")
  }

  tab.click("Create an account")
  tab.type("Email", "{name}@example.com")
  tab.type("Name", name)
  tab.type("Password", "a-password")
  since = checkpoint()
  tab.click("Join")
  tab.type("Code", mailed_code(name, since))
  tab.click("Join")
}

pub fn describe_boat(tab: BrowserTab, boat: Str) {
  tab.type("Boat", boat)
  tab.type("Skipper", "Sam Roe")
  tab.type("Length (m)", "10")
  tab.type("Beam (m)", "3.5")
  tab.type("Draft (m)", "1.8")
}

pub fn correct_by_form(office: BrowserTab, number: Int, day: Str) {
  office.click("Correct the day of note {number}")
  office.type("Paid on", day)
  office.type("Why", "Bank slip")
  office.click("Sign the book")
}

pub const wrong_day = "Choose a day from 1 Jan 2027 up to today."
