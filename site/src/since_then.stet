// How each holder's credit got from an earlier day's figure to today's.
import extra/data_table { Query }
import ../../share/dates
import ../../share/nights { Day }
import ../../src/credit_rows { CreditRow, Reckoning }
import ./bridge { Bridge, Line }

pub view SinceThen(reckoning: Reckoning) {
  live moved = reckoning.rows.filter(it => not it.corrections.is_empty())

  <section class="stack since">
    <h2>"Written since {dates.with_year(reckoning.day)}"</h2>
    if @moved.is_empty() {
      <p class="hint">"Nothing written since then has moved the credit for {reckoning.year}."</p>
    }
    for row in @moved key "{row.berth_id}/{row.tenure}" {
      title: Text = "{row.holder}, berth {row.berth}"
      <Bridge
        label={title}
        title={title}
        headings={["Earned", "To come"]}
        lines={lines(row, reckoning.day)}
        query={Query { page_size: 1000 }}
        class="bridge"
      />
    }
  </section>
}

fn lines(row: CreditRow, day: Day) -> List<Line> {
  CreditRow { then, since_passed, corrections, now, .. } = row
  var found = List<Line>()
  found.push(bridge.total("As it read on {dates.short(day)}", [then.earned, then.to_come]))
  if since_passed != 0 {
    found.push(bridge.passing_nights([since_passed, -since_passed]))
  }

  for it in corrections {
    found.push(bridge.later_note(it.note, [it.moved.earned, it.moved.to_come]))
  }

  found.push(bridge.total("As it reads today", [now.earned, now.to_come]))
  found
}
