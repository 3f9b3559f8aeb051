// The manager's reckoning of what each holder has earned and been paid.
import browser
import csv
import fields
import time
import extra/data_table
import ../../share/money { Money, Settlement }
import ../../share/nights { Year }
import ../../src/credit_rows { CreditRow, Reckoning }
import ./figures { SignedAmount }
import ./layout { Book }
import ./payment_forms { Due, TransferDialog }
import ./ribbon { Ribbon, TurnBack, berth_link }
import ./since_then { SinceThen }
import ./statement_screen { statement_link }
import ./year_strip { YearTurner }

view CreditScreen(edit year: Int? = none, edit as_of: time.Date? = none) at "/credit" in Book {
  live reckoning = await Server.credit_rows.reckoning(@year, @as_of, none)
  live lines = @reckoning.rows.map(row => Line(row))

  <title>"Credit"</title>
  <header>
    <h1>"Credit for {@reckoning.year}"</h1>
    <div class="row no-print">
      <YearTurner year={@reckoning.year} on.turn={@year = value}/>
      <TurnBack as_of={edit @as_of}/>
      if not @reckoning.is_earlier {
        <button on.click={download(@reckoning.year, @lines)}>"Download"</button>
        <a class="button primary" href="/credit/{@reckoning.year}/pay">"Pay everyone"</a>
      }
    </div>
  </header>
  if @reckoning.is_earlier { <Ribbon day={@reckoning.day} as_of={edit @as_of}/> }
  <dl class="stats">
    if @reckoning.is_earlier {
      <div><dt>"Earned then"</dt><dd>{money.text(@lines.sum(it => it.earned_then))}</dd></div>
      <div><dt>"Paid then"</dt><dd>{money.text(@lines.sum(it => it.paid_then))}</dd></div>
      <div>
        <dt>"Nights since"</dt><dd>{money.signed_text(@lines.sum(it => it.since_passed))}</dd>
      </div>
      <div>
        <dt>"Later changes"</dt><dd>{money.signed_text(@lines.sum(it => it.corrected))}</dd>
      </div>
      <div><dt>"Earned today"</dt><dd>{money.text(@lines.sum(it => it.earned))}</dd></div>
    } else {
      <div><dt>"Earned"</dt><dd>{money.text(@lines.sum(it => it.earned))}</dd></div>
      <div><dt>"Paid"</dt><dd>{money.text(@lines.sum(it => it.paid))}</dd></div>
      <div><dt>"Left to pay"</dt><dd>{money.text(@lines.sum(it => it.left))}</dd></div>
      <div><dt>"Overpaid"</dt><dd>{money.text(@lines.sum(it => it.overpaid))}</dd></div>
      <div><dt>"Nights lent"</dt><dd>"{@lines.sum(it => it.nights_lent)}"</dd></div>
      <div><dt>"Still to come"</dt><dd>{money.text(@lines.sum(it => it.to_come))}</dd></div>
    }
  </dl>
  <HoldersTable reckoning={@reckoning} lines={@lines} key={@reckoning.is_earlier}/>
  if @reckoning.is_earlier { <SinceThen reckoning={@reckoning}/> }
}

data Line {
  id: Text,
  berth_id: Text,
  tenure: Int,
  berth: Text,
  holder: Text,
  nights_lent: Int,
  earned_then: Money,
  paid_then: Money,
  since_passed: Money,
  corrected: Money,
  earned: Money,
  paid: Money,
  left: Money,
  overpaid: Money,
  to_come: Money,
}

pub Line is fields.Fields

fn Line.new(row: CreditRow) -> Line {
  standing = Settlement { earned: row.now.earned, paid: row.paid }
  Line {
    id: "{row.berth_id}/{row.tenure}",
    berth_id: row.berth_id,
    tenure: row.tenure,
    berth: row.berth,
    holder: row.holder,
    nights_lent: row.nights_lent,
    earned_then: row.then.earned,
    paid_then: row.paid_then,
    since_passed: row.since_passed,
    corrected: row.corrections.sum(it => it.moved.earned),
    earned: row.now.earned,
    paid: row.paid,
    left: standing.left(),
    overpaid: standing.overpaid(),
    to_come: row.now.to_come,
  }
}

// Returns none if the holder is settled.
fn Line.due(self, year: Year) -> Due? {
  if @paid == @earned { return none }
  Due {
    berth_id: @berth_id,
    tenure: @tenure,
    year,
    berth: @berth,
    holder: @holder,
    direction: if @left > 0 { :payment } else { :refund },
    amount: (@earned - @paid).abs(),
  }
}

fn columns(is_earlier: Bool) -> List<data_table.Column> {
  [
    data_table.column("holder", "Holder"),
    data_table.column("berth", "Berth"),
    data_table.column("nights_lent", "Nights lent", hidden: is_earlier),
    data_table.column("earned_then", "Earned then", hidden: not is_earlier),
    data_table.column("paid_then", "Paid then", hidden: not is_earlier),
    data_table.column("since_passed", "Nights since", hidden: not is_earlier),
    data_table.column("corrected", "Later changes", hidden: not is_earlier),
    data_table.column("earned", if is_earlier { "Earned today" } else { "Earned" }),
    data_table.column("paid", "Paid", hidden: is_earlier),
    data_table.column("left", "Left to pay", hidden: is_earlier),
    data_table.column("overpaid", "Overpaid", hidden: is_earlier),
    data_table.column("to_come", "Still to come", hidden: is_earlier),
    data_table.Column {
      ..data_table.actions_column("Settling up", width: 190),
      hidden: is_earlier,
    },
  ]
}

view HoldersTable(reckoning: Reckoning, lines: List<Line>) {
  live table = data_table.table(lines, line => line.id, columns(reckoning.is_earlier))
  live day = nights.date(reckoning.day)
  live as_of: time.Date? = if reckoning.is_earlier { @day } else { none }
  live month = time.YearMonth { year: reckoning.year, month: @day.month }
  var open_due: Due? = none

  <data_table.Search table={@table} label="Find a holder"/>
  <data_table.Table
    table={@table}
    label="Holders"
    empty="There are no berths in the book."
    class="ruled holders"
  >
    view cell(line, field) {
      match field {
        "berth" => <a href={berth_link(line.berth_id, @as_of, @month)}>{line.berth}</a>
        "earned_then" => "{money.text(line.earned_then)}"
        "since_passed" => <SignedAmount amount={line.since_passed}/>
        "corrected" => <SignedAmount amount={line.corrected}/>
        "earned" => <b>{money.text(line.earned)}</b>
        "paid_then" => "{money.text(line.paid_then)}"
        "paid" => "{money.text(line.paid)}"
        "left" => "{money.text(line.left)}"
        "overpaid" => <span class.red-ink={line.overpaid > 0}>{money.text(line.overpaid)}</span>
        "to_come" => "{money.text(line.to_come)}"
        "actions" => <Actions line={line} year={reckoning.year} on.settle={@open_due = value}/>
        else => "{@table.cell_text(line, field)}"
      }
    }
  </data_table.Table>
  if lines.size > 25 { <data_table.Footer table={@table}/> }
  if @open_due is some(due) { <TransferDialog due={due} on.close={@open_due = none}/> }
}

view Actions(line: Line, year: Year, on.settle: Due) {
  <div class="row no-print">
    <a
      href={statement_link(line.berth_id, line.tenure, year)}
      aria-label="Statement for {line.holder}, berth {line.berth}"
    >
      "Statement"
    </a>
    if line.due(year) is some(due) {
      verb = if due.direction is :payment { "Pay" } else { "Refund" }
      whom: Text = "{if due.direction is :refund { "from " } else { "" }}{line.holder}"
      <button
        class="small"
        aria-label="{verb} {whom}, berth {line.berth}"
        on.click={on.settle(due)}
      >
        {verb}
      </button>
    }
  </div>
}

fn download(year: Int, lines: [Line]) {
  var sheet = csv.Writer.for_people(',', [:words, :words])
  sheet.write_row([
    "Holder", "Berth", "Nights lent", "Earned", "Paid", "Left to pay", "Overpaid", "Still to come",
  ])
  for line in lines {
    sheet.write_row([
      line.holder,
      line.berth,
      "{line.nights_lent}",
      "{line.earned}",
      "{line.paid}",
      "{line.left}",
      "{line.overpaid}",
      "{line.to_come}",
    ])
  }

  // Without this mark at the start, Excel garbles accents.
  Files.download(File(["\u{feff}{sheet.take_text()}"], "credit-{year}.csv"))
}
