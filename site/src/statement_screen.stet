// One holder's statement for a year, to print. The manager's copy has nothing more on it.
import extra/data_table
import ../../share/dates
import ../../share/money { Money }
import ../../share/nights { Year }
import ../../src/holder_statements { Run, Since, TransferLine }
import ./bridge { Bridge, Line }
import ./figures { SettlementFigures, whole }
import ./layout { Book }

pub fn statement_link(berth_id: Str, tenure: Int, year: Int) -> Href {
  "/berths/{berth_id}/holders/{tenure}/statements/{year}"
}

view StatementScreen(
  berth_id: Text,
  tenure: Int,
  year: Year,
) at "/berths/{berth_id}/holders/{tenure}/statements/{year}" in Book {
  live statement = await Server.holder_statements.open(berth_id, tenure, year)

  <title>"Statement for {year}, berth {@statement.berth}"</title>
  <header>
    <hgroup>
      <h1>"Statement for {year}"</h1>
      <p>"{@statement.holder} of " <i>{@statement.boat}</i> ", berth {@statement.berth}"</p>
      <p>"As the book reads on {dates.long(@statement.today)}"</p>
    </hgroup>
    <div class="row no-print">
      <a class="button ghost" href="/berths/{berth_id}">"The berth's page"</a>
      <button on.click={Window.print()}>"Print"</button>
    </div>
  </header>
  <dl class="stats"><SettlementFigures year={year} standing={@statement.standing}/></dl>
  <section class="stack runs">
    <h2>"Nights earned"</h2>
    <Runs runs={@statement.runs}/>
    <p>
      "Credit still to come, for nights that aren't over: " <b>{money.text(@statement.to_come)}</b>
    </p>
  </section>
  <section class="stack transfers">
    <h2>"Payments and refunds"</h2>
    <Transfers lines={@statement.transfers}/>
  </section>
  if @statement.since is some(since) {
    <section class="stack since-paid">
      TransferLine { direction, paid_on, written_on, .. } = since.latest
      <h2>"Since the {direction.name} of {dates.with_year(paid_on)}"</h2>
      if written_on != paid_on {
        <p>
          "It was written in the book on {dates.with_year(written_on)}, so this counts from then."
        </p>
      }
      lines = since_lines(since, @statement.standing.difference())
      <Bridge
        label="What has happened since"
        title="What happened"
        headings={["Left to pay"]}
        lines={lines}
        query={whole(lines.size)}
      />
    </section>
  }
}

view Runs(runs: List<Run>) {
  live columns = [
    data_table.column("dates", "Dates", cell_class: "wrap", has_data: false),
    data_table.column("count", "Nights", numeric: true, has_data: false),
    data_table.column("fee", "Fee", numeric: true, has_data: false),
    data_table.column("share", "Share", numeric: true, has_data: false),
    data_table.column("credit", "Credit", sortable: false),
  ]
  live table = data_table.table(runs, run => "{run.nights.from}", @columns, whole(runs.size))

  <data_table.Table
    table={@table}
    label="Nights earned"
    empty="No nights have been earned."
    cards={false}
    class="ruled"
  >
    view cell(run, field) {
      match field {
        "dates" => "{dates.range(run.nights)}"
        "count" => "{run.nights.count()}"
        "fee" => "{money.text(run.rate.fee)}"
        "share" => "{run.rate.share}%"
        else => <b>{money.text(run.credit)}</b>
      }
    }
  </data_table.Table>
}

view Transfers(lines: List<TransferLine>) {
  live columns = [
    data_table.column("date", "Date", cell_class: "wrap", has_data: false),
    data_table.column("entry", "Entry", cell_class: "wrap", has_data: false),
    data_table.column("signer", "Signed by", sortable: false, cell_class: "wrap"),
    data_table.column("amount", "Amount", sortable: false),
  ]
  live table = data_table.table(lines, line => "{line.number}", @columns, whole(lines.size))

  <data_table.Table
    table={@table}
    label="Payments and refunds"
    empty="Nothing has been paid."
    cards={false}
    class="ruled"
  >
    view cell(line, field) {
      amount = money.text(if line.direction is :payment { line.amount } else { -line.amount })
      match field {
        "date" => "{dates.with_year(line.paid_on)}"
        "entry" => {
          "{line.direction.label}, note {line.number}"
          if line.is_struck_out { <i class="red-ink">" · struck out"</i> }
        }
        "signer" => "{line.signer}"
        else => if line.is_struck_out { <del>{amount}</del> } else { <b>{amount}</b> }
      }
    }
  </data_table.Table>
}

fn since_lines(since: Since, difference: Money) -> List<Line> {
  var found = List<Line>()
  found.push(total_line("just after note {since.latest.number}", since.just_after))
  found.push(bridge.passing_nights([since.from_nights]))
  for later in since.notes { found.push(bridge.later_note(later.note, [later.moved])) }
  found.push(total_line("today", difference))
  found
}

// An overpayment keeps its minus sign, so that the column adds up.
fn total_line(when: Str, difference: Money) -> Line {
  bridge.total("{if difference < 0 { "Overpaid" } else { "Left to pay" }} {when}", [difference])
}
