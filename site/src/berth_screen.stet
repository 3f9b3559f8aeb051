// A berth's page in the book.
import time
import widgets/menus
import widgets/tabs
import ../../share/money { Settlement }
import ../../share/nights { Day }
import ../../src/absences { Trip }
import ../../src/account { Me }
import ../../src/credit_rows
import ../../src/ledger { Sheet }
import ./berth_forms { HandoverDialog, ParticularsDialog }
import ./figures { SettlementFigures }
import ./layout { Book }
import ./margin_notes { Margin }
import ./nights_table { NightsTable }
import ./ribbon { Ribbon, TurnBack }
import ./since_then { SinceThen }
import ./statement_screen { statement_link }
import ./trip_forms { GiveDatesDialog }
import ./trips { DeclinedNotice, Trips, WaitingNotice }
import ./visitors_screen { BerthVisitors }
import ./year_strip { YearStrip }

table Part | label: Str {
  nights   | "Nights"
  away     | "Dates away"
  visitors | "Visitors"
}

view BerthScreen(
  id: Text,
  edit month: time.YearMonth? = none,
  edit as_of: time.Date? = none,
) at "/berths/{id}" in Book {
  live me = await Server.account.me()
  live found = await Server.ledger.sheet(id, @month, @as_of)
  live all_trips = await Server.absences.list(id)

  if @found is some(sheet) {
    <title>"Berth {sheet.name}"</title>
    <header>
      <Heading sheet={sheet}/>
      <div class="row no-print">
        <button class="ghost wide-only" on.click={Window.print()}>"Print"</button>
        if @me.rights.has(:manage) { <TurnBack as_of={edit @as_of}/> }
        if not sheet.is_earlier { <Buttons id={id} me={@me} sheet={sheet}/> }
      </div>
    </header>
    if sheet.is_earlier {
      <Ribbon day={sheet.today} as_of={edit @as_of}/>
      <Totals sheet={sheet}/>
      <LaterNotes id={id} sheet={sheet}/>
      <Nights id={id} sheet={sheet} on.turn={@month = value}/>
    } else {
      <PresentPage id={id} me={@me} sheet={sheet} all_trips={@all_trips} on.turn={@month = value}/>
    }
  } else if @as_of is some(day) {
    <Ribbon day={day.day_number()} as_of={edit @as_of}/>
    <p class="empty">"This berth's page hadn't been opened yet."</p>
  }
}

view PresentPage(id: Text, me: Me, sheet: Sheet, all_trips: List<Trip>, on.turn: time.YearMonth) {
  live may_give_dates = me.rights.has(:give_dates)
  live parts = Part.all.filter(it => it != :visitors or me.rights.has(:see_harbor))
  var open_part = Part.nights

  for trip in all_trips {
    <WaitingNotice trip={trip} may_change={@may_give_dates}/>
  }
  for declined in sheet.declined {
    <DeclinedNotice declined={declined}/>
  }
  <Totals sheet={sheet}/>
  <tabs.Tabs
    id="parts"
    class="no-print"
    aria-label="Parts of the page"
    items={@parts}
    selected={@open_part}
    on.select={@open_part = value}
  >
    view label(item) { {item.label} }
  </tabs.Tabs>
  <tabs.Panel id="parts" class="stack">
    match @open_part {
      :nights => <Nights id={id} sheet={sheet} on.turn={on.turn(value)}/>
      :away => <Trips trips={all_trips} today={sheet.today} may_change={@may_give_dates}/>
      :visitors => <BerthVisitors berth_id={id} year={sheet.month.year}/>
    }
  </tabs.Panel>
}

view LaterNotes(id: Text, sheet: Sheet) {
  live reckoning = Server.credit_rows.reckoning(sheet.month.year, nights.date(sheet.today), id)

  if @reckoning is some(reckoning) { <SinceThen reckoning={reckoning}/> }
}

view Nights(id: Text, sheet: Sheet, on.turn: time.YearMonth) {
  <YearStrip sheet={sheet} on.turn={on.turn(value)}/>
  <Spread id={id} sheet={sheet} key="{sheet.month}"/>
}

view Spread(id: Text, sheet: Sheet) {
  var picked: Day? = none

  <div class="spread">
    <NightsTable sheet={sheet} picked={edit @picked}/>
    <Margin berth_id={id} sheet={sheet} picked={edit @picked}/>
  </div>
}

type Form = dates_away | particulars | handover

view Buttons(id: Text, me: Me, sheet: Sheet) {
  var open_form: Form? = none

  if sheet.summary is some(summary) {
    <a class="button ghost" href={statement_link(id, summary.tenure, sheet.month.year)}>
      "Statement"
    </a>
  }
  if me.rights.has(:manage) {
    <menus.Menu class="ghost">
      view label() { "Particulars" }
      <menus.MenuItem on.click={@open_form = :particulars}>"Edit the particulars"</menus.MenuItem>
      <menus.MenuItem on.click={@open_form = :handover}>
        "Hand the berth to a new holder"
      </menus.MenuItem>
    </menus.Menu>
  }
  if me.rights.has(:give_dates) {
    <button class="primary" on.click={@open_form = :dates_away}>"Give dates away"</button>
  }
  if @open_form is some(which) {
    match which {
      :dates_away => <GiveDatesDialog berth_id={id} sheet={sheet} on.close={@open_form = none}/>
      :particulars => <ParticularsDialog id={id} on.close={@open_form = none}/>
      :handover => <HandoverDialog id={id} on.close={@open_form = none}/>
    }
  }
}

view Heading(sheet: Sheet) {
  <hgroup>
    <h1>"Berth {sheet.name}"</h1>
    <p>"Held by {sheet.holder} for " <i>{sheet.boat}</i></p>
    <p>
      "Takes up to {sheet.room.text()}. Visitors pay {money.text(sheet.nightly_fee)} a night"
      if sheet.summary is some(summary) { ", and the holder is credited {summary.share}%" }
      "."
    </p>
  </hgroup>
}

view Totals(sheet: Sheet) {
  summary = sheet.summary else return

  <dl class="stats">
    <SettlementFigures
      year={sheet.month.year}
      standing={Settlement { earned: summary.balance.earned, paid: summary.paid }}
    />
    <div><dt>"Nights lent"</dt><dd>"{summary.nights_lent}"</dd></div>
    <div><dt>"Credit to come"</dt><dd>{money.text(summary.balance.to_come)}</dd></div>
  </dl>
}
