// The manager's reckoning of what each holder has earned.
import browser
import csv
import fields
import time
import extra/data_table
import ../../share/money { Money }
import ../../share/nights
import ../../src/statements { Reckoning, Statement }
import ./layout { Book }
import ./ribbon { Ribbon, TurnBack, berth_link }
import ./since_then { Change, SinceThen }
import ./year_strip { YearTurner }

view CreditScreen(edit year: Int? = none, edit as_of: time.Date? = none) at "/credit" in Book {
  live reckoning = await Server.statements.reckoning(@year, @as_of, none)
  live lines = @reckoning.statements.map(statement => Line(statement))

  <title>"Credit"</title>
  <header>
    <h1>"Credit for {@reckoning.year}"</h1>
    <div class="row no-print">
      <YearTurner year={@reckoning.year} on.turn={@year = value}/>
      <TurnBack as_of={edit @as_of}/>
      if not @reckoning.is_earlier {
        <button on.click={download(@reckoning.year, @lines)}>"Download"</button>
      }
    </div>
  </header>
  if @reckoning.is_earlier { <Ribbon day={@reckoning.day} as_of={edit @as_of}/> }
  <dl class="stats">
    if @reckoning.is_earlier {
      <div><dt>"Earned then"</dt><dd>{money.text(@lines.sum(it => it.earned_then))}</dd></div>
      <div>
        <dt>"Nights since"</dt><dd>{money.signed_text(@lines.sum(it => it.since_passed))}</dd>
      </div>
      <div>
        <dt>"Later changes"</dt><dd>{money.signed_text(@lines.sum(it => it.corrected))}</dd>
      </div>
      <div><dt>"Earned today"</dt><dd>{money.text(@lines.sum(it => it.earned))}</dd></div>
    } else {
      <div><dt>"Earned"</dt><dd>{money.text(@lines.sum(it => it.earned))}</dd></div>
      <div><dt>"Nights lent"</dt><dd>"{@lines.sum(it => it.nights_lent)}"</dd></div>
      <div><dt>"Still to come"</dt><dd>{money.text(@lines.sum(it => it.to_come))}</dd></div>
    }
  </dl>
  <HoldersTable reckoning={@reckoning} lines={@lines} key={@reckoning.is_earlier}/>
  if @reckoning.is_earlier { <SinceThen reckoning={@reckoning}/> }
}

data Line {
  id: Text,
  berth_id: Text,
  berth: Text,
  holder: Text,
  nights_lent: Int,
  earned_then: Money,
  since_passed: Money,
  corrected: Money,
  earned: Money,
  to_come: Money,
}

pub Line is fields.Fields

fn Line.new(statement: Statement) -> Line {
  Line {
    id: "{statement.berth_id}/{statement.tenure}",
    berth_id: statement.berth_id,
    berth: statement.berth,
    holder: statement.holder,
    nights_lent: statement.nights_lent,
    earned_then: statement.then.earned,
    since_passed: statement.since_passed,
    corrected: statement.corrections.sum(it => it.moved.earned),
    earned: statement.now.earned,
    to_come: statement.now.to_come,
  }
}

fn columns(is_earlier: Bool) -> List<data_table.Column> {
  [
    data_table.column("holder", "Holder"),
    data_table.column("berth", "Berth"),
    data_table.column("nights_lent", "Nights lent", hidden: is_earlier),
    data_table.column("earned_then", "Earned then", hidden: not is_earlier),
    data_table.column("since_passed", "Nights since", hidden: not is_earlier),
    data_table.column("corrected", "Later changes", hidden: not is_earlier),
    data_table.column("earned", if is_earlier { "Earned today" } else { "Earned" }),
    data_table.column("to_come", "Still to come", hidden: is_earlier),
  ]
}

view HoldersTable(reckoning: Reckoning, lines: List<Line>) {
  live table = data_table.table(lines, line => line.id, columns(reckoning.is_earlier))
  live day = nights.date(reckoning.day)
  live as_of: time.Date? = if reckoning.is_earlier { @day } else { none }
  live month = time.YearMonth { year: reckoning.year, month: @day.month }

  <data_table.Search table={@table} label="Find a holder"/>
  <data_table.Table
    table={@table}
    label="Holders"
    empty="There are no berths in the book."
    class="ruled holders"
  >
    view cell(line, field) {
      match field {
        "berth" => <a href={berth_link(line.berth_id, @as_of, @month)}>{line.berth}</a>
        "earned_then" => "{money.text(line.earned_then)}"
        "since_passed" => <Change amount={line.since_passed}/>
        "corrected" => <Change amount={line.corrected}/>
        "earned" => <b>{money.text(line.earned)}</b>
        "to_come" => "{money.text(line.to_come)}"
        else => "{@table.cell_text(line, field)}"
      }
    }
  </data_table.Table>
  if lines.size > 25 { <data_table.Footer table={@table}/> }
}

fn download(year: Int, lines: [Line]) {
  var sheet = csv.Writer.for_people(',', [:words, :words])
  sheet.write_row(["Holder", "Berth", "Nights lent", "Earned", "Still to come"])
  for line in lines {
    sheet.write_row([
      line.holder,
      line.berth,
      "{line.nights_lent}",
      "{line.earned}",
      "{line.to_come}",
    ])
  }

  // Without this mark at the start, Excel garbles accents.
  Files.download(File(["\u{feff}{sheet.take_text()}"], "credit-{year}.csv"))
}
