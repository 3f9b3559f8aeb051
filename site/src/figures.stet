// Amounts and tables, as several screens show them.
import extra/data_table { Query }
import ../../share/money { Money, Settlement }

// These go inside a list of stats.
pub view SettlementFigures(year: Int, standing: Settlement) {
  <div><dt>"Earned in {year}"</dt><dd>{money.text(standing.earned)}</dd></div>
  <div><dt>"Paid"</dt><dd>{money.text(standing.paid)}</dd></div>
  if standing.overpaid() > 0 {
    <div><dt>"Overpaid"</dt><dd class="red-ink">{money.text(standing.overpaid())}</dd></div>
  } else {
    <div><dt>"Left to pay"</dt><dd>{money.text(standing.left())}</dd></div>
  }
}

// How far something moved a total.
pub view SignedAmount(amount: Money) {
  if amount == 0 {
    <span class="muted">"–"</span>
  } else {
    <span class.red-ink={amount < 0}>{money.signed_text(amount)}</span>
  }
}

// For a table that has all of its rows on one page.
pub fn whole(row_count: Size) -> Query { Query { page_size: max(row_count, 1) } }
