// A berth's page in the book.
import time
import ../../share/money
import ../../share/nights { Day }
import ../../src/ledger { Sheet, Summary }
import ./layout { Book }
import ./margin_notes { Margin }
import ./nights_table { NightsTable }
import ./year_strip { YearStrip }

view BerthScreen(id: Text, edit month: time.YearMonth? = none) at "/berths/{id}" in Book {
  live sheet = await Server.ledger.sheet(id, @month)
  var picked: Day? = none

  <title>"Berth {@sheet.name}"</title>
  <header>
    <Heading sheet={@sheet}/>
  </header>
  if @sheet.summary is some(summary) { <Totals summary={summary} year={@sheet.month.year}/> }
  <YearStrip sheet={@sheet} on.turn={(@month, @picked) = (value, none)}/>
  <div class="spread">
    <NightsTable sheet={@sheet} picked={edit @picked}/>
    <Margin sheet={@sheet} picked={edit @picked}/>
  </div>
}

view Heading(sheet: Sheet) {
  <hgroup>
    <h1>"Berth {sheet.name}"</h1>
    <p>"Held by {sheet.holder} for " <i>{sheet.boat}</i></p>
    <p>
      "Takes up to {sheet.room.text()}. Visitors pay {money.text(sheet.nightly_fee)} a night"
      if sheet.summary is some(summary) { ", and the holder is credited {summary.share}%" }
      "."
    </p>
  </hgroup>
}

view Totals(summary: Summary, year: Int) {
  <dl class="stats">
    <div><dt>"Credit owed for {year}"</dt><dd>{money.text(summary.balance.owed)}</dd></div>
    <div><dt>"Nights lent"</dt><dd>"{summary.nights_lent}"</dd></div>
    <div><dt>"Credit still to come"</dt><dd>{money.text(summary.balance.to_come)}</dd></div>
  </dl>
}
