// The list of everyone who has something left for a year, which the manager signs once.
import calls
import router
import time
import extra/data_table
import widgets/toasts
import ../../share/money
import ../../share/nights { Year }
import ../../src/payments { Payee }
import ./figures { whole }
import ./layout { Book, Field }

view PayEveryoneScreen(year: Year) at "/credit/{year}/pay" in Book {
  live list = await Server.payments.list(year)
  live today = await Server.payments.starting_day()
  live decision = calls.deciding_on(@list)
  live total = @list.payees.sum(it => it.amount)

  fn sign(paid_on: time.Date) {
    count = @list.payees.size
    await Server.payments.pay_everyone(@decision.seen, paid_on)
    toasts.show("{count.with_noun("payment", "payments")} recorded.", kind: :success)
    router.push("/credit?year={year}")
  }

  <title>"Pay everyone"</title>
  <header>
    <hgroup>
      <h1>"Pay everyone for {year}"</h1>
      <p>"Signing records a payment to each of these holders, of the amount shown."</p>
    </hgroup>
    <a class="no-print" href="/credit?year={year}">"Back to the credit"</a>
  </header>
  if @list.payees.is_empty() {
    <p class="empty">"Nobody has anything left to pay for {year}."</p>
  } else {
    <PayeesTable payees={@list.payees}/>
    <div class="row">
      <dl class="stats"><div><dt>"In all"</dt><dd>{money.text(@total)}</dd></div></dl>
      // A day that was typed and never signed for mustn't come back in place of today.
      <form
        class="end no-print"
        data-never-store=""
        on.submit={
          // allow(unchecked-edit): The day is only a suggestion, and replaces nothing.
          await sign(form)
        }
      >
        <Field label="Paid on" name="paid_on" type="date" value={@today} required/>
        <button class="primary">"Sign the book"</button>
      </form>
    </div>
  }
}

// It has no pages, since the manager signs for every row.
view PayeesTable(payees: List<Payee>) {
  live columns = [
    data_table.column("holder", "Holder", cell_class: "wrap"),
    data_table.column("berth", "Berth"),
    data_table.column("amount", "Left to pay"),
  ]
  live table =
    data_table.table(payees, it => "{it.berth_id}/{it.tenure}", @columns, whole(payees.size))

  <data_table.Table table={@table} label="Payments" cards={false} class="ruled payees">
    view cell(payee, field) {
      if field == "amount" {
        <b>{money.text(payee.amount)}</b>
      } else {
        "{@table.cell_text(payee, field)}"
      }
    }
  </data_table.Table>
}
