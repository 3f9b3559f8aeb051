// A berth's page in the book.
import time
import widgets/menus
import widgets/tabs
import ../../share/money
import ../../share/nights { Day }
import ../../src/absences
import ../../src/account { Me }
import ../../src/ledger { Sheet, Summary }
import ./berth_forms { HandoverDialog, ParticularsDialog }
import ./layout { Book }
import ./margin_notes { Margin }
import ./nights_table { NightsTable }
import ./trip_forms { GiveDatesDialog }
import ./trips { Trips, WaitingNotice }
import ./visitors_screen { BerthVisitors }
import ./year_strip { YearStrip }

table Part | label: Str {
  nights   | "Nights"
  away     | "Dates away"
  visitors | "Visitors"
}

view BerthScreen(id: Text, edit month: time.YearMonth? = none) at "/berths/{id}" in Book {
  live me = await Server.account.me()
  live sheet = await Server.ledger.sheet(id, @month)
  live all_trips = await Server.absences.list(id)
  live may_give_dates = @me.rights.has(:give_dates)
  var open_part = Part.nights

  <title>"Berth {@sheet.name}"</title>
  <header>
    <Heading sheet={@sheet}/>
    <Buttons id={id} me={@me}/>
  </header>
  for trip in @all_trips {
    <WaitingNotice trip={trip} may_change={@may_give_dates}/>
  }
  if @sheet.summary is some(summary) { <Totals summary={summary} year={@sheet.month.year}/> }
  <tabs.Tabs
    id="parts"
    class="no-print"
    aria-label="Parts of the page"
    items={Part.all.filter(it => it != :visitors or @me.rights.has(:see_harbor))}
    selected={@open_part}
    on.select={@open_part = value}
  >
    view label(item) { {item.label} }
  </tabs.Tabs>
  <tabs.Panel id="parts" class="stack">
    match @open_part {
      :nights => {
        <YearStrip sheet={@sheet} on.turn={@month = value}/>
        <Spread sheet={@sheet} key="{@sheet.month}"/>
      }
      :visitors => <BerthVisitors berth_id={id} year={@sheet.month.year}/>
      :away => <Trips trips={@all_trips} today={@sheet.today} may_change={@may_give_dates}/>
    }
  </tabs.Panel>
}

view Spread(sheet: Sheet) {
  var picked: Day? = none

  <div class="spread">
    <NightsTable sheet={sheet} picked={edit @picked}/>
    <Margin sheet={sheet} picked={edit @picked}/>
  </div>
}

type Form = dates_away | particulars | handover

view Buttons(id: Text, me: Me) {
  var open_form: Form? = none

  <div class="row no-print">
    <button class="ghost wide-only" on.click={Window.print()}>"Print"</button>
    if me.rights.has(:manage) {
      <menus.Menu class="ghost">
        view label() { "Change the berth" }
        <menus.MenuItem on.click={@open_form = :particulars}>"Edit its particulars"</menus.MenuItem>
        <menus.MenuItem on.click={@open_form = :handover}>"Hand it to a new holder"</menus.MenuItem>
      </menus.Menu>
    }
    if me.rights.has(:give_dates) {
      <button class="primary" on.click={@open_form = :dates_away}>"Give dates away"</button>
    }
  </div>
  if @open_form is some(which) {
    match which {
      :dates_away => <GiveDatesDialog berth_id={id} on.close={@open_form = none}/>
      :particulars => <ParticularsDialog id={id} on.close={@open_form = none}/>
      :handover => <HandoverDialog id={id} on.close={@open_form = none}/>
    }
  }
}

view Heading(sheet: Sheet) {
  <hgroup>
    <h1>"Berth {sheet.name}"</h1>
    <p>"Held by {sheet.holder} for " <i>{sheet.boat}</i></p>
    <p>
      "Takes up to {sheet.room.text()}. Visitors pay {money.text(sheet.nightly_fee)} a night"
      if sheet.summary is some(summary) { ", and the holder is credited {summary.share}%" }
      "."
    </p>
  </hgroup>
}

view Totals(summary: Summary, year: Int) {
  <dl class="stats">
    <div><dt>"Credit owed for {year}"</dt><dd>{money.text(summary.balance.owed)}</dd></div>
    <div><dt>"Nights lent"</dt><dd>"{summary.nights_lent}"</dd></div>
    <div><dt>"Credit still to come"</dt><dd>{money.text(summary.balance.to_come)}</dd></div>
  </dl>
}
