// The marina that most scenes begin with. A scene starts at 09:00 on Monday 1 March 2027.
import calls { Edit, ExportCall, Seen }
import time
import server/scenarios { TestClient, wait }
import ../../share/money { Amount, Rate, Settlement }
import ../absences { Trip }
import ../berths
import ../corrections { Reason }
import ../entries { Berth, Remark }
import ../harbor_time { Dates }
import ../ledger
import ../payments
import ../returns { Dispute }
import ../stays { Booking, Visit }
import ./accounts { id_of, invited, signed_in }
import ./calendar { june_dates, march_dates, may, october }
import ./pages { berth_for, small_boat }

// Ann holds berth A1 and Bo holds B1. Dee is a dockhand.
pub data Marina {
  manager: TestClient,
  dee: TestClient,
  ann: TestClient,
  bo: TestClient,
  a1: Text,
  b1: Text,
}

// ## Where a scene begins

pub fn Marina.new() -> Marina {
  (manager, (ann, ann_id), (bo, bo_id)) = (signed_in("manager"), invited("ann"), invited("bo"))
  a1 = manager.send(Server.berths.add(berth_for("A1", "Ann", ann_id)))
  b1 = manager.send(Server.berths.add(berth_for("B1", "Bo", bo_id)))
  Marina { manager, dee: invited("dee", :dockhand).0, ann, bo, a1, b1 }
}

// Ann and Bo are both away from the 1st to the 20th.
pub fn Marina.with_holders_away() -> Marina {
  marina = Marina()
  marina.ann.send(Server.absences.give(marina.a1, march_dates(1, 20)))
  marina.bo.send(Server.absences.give(marina.b1, march_dates(1, 20)))
  marina
}

// Puffin has Ann's berth from the 2nd to the 9th, and Ann wants it back on the 3rd.
pub fn Marina.with_clash() -> Marina {
  marina = Marina.with_holders_away()
  marina.enter("Puffin", march_dates(2, 9))
  marina.want_dates(march_dates(1, 3))
  marina
}

// It's 4 March. Puffin came on the 2nd at €30.00 and 40%, and Skua will come at €32.50 and 35%.
pub fn Marina.in_season() -> Marina {
  marina = Marina.with_holders_away()
  marina.enter("Puffin", march_dates(2, 5))
  marina.set_rate(marina.a1, Rate { fee: 32.50, share: 35 })
  marina.enter("Skua", march_dates(18, 20))
  wait_days(3)
  marina
}

// As `in_season`, but A1 has just gone to Bo. Ann is left with the two nights that she has lent.
pub fn Marina.handed_to_bo() -> Marina {
  marina = Marina.in_season()
  marina.correct("Puffin", march_dates(2, 4))
  marina.dee.send(Server.corrections.strike_out(Seen.of(marina.booking("Skua")), "Not coming"))
  _ = marina.ann.send(Server.absences.change(Seen.of(marina.trip()), march_dates(1, 4)))
  marina.hand_a1_to("Bo", account_id: id_of(marina.manager, "bo"))
  marina
}

// It's 20 May. A1 is €30 a night at 40%, and B1 is €50 at 50%.
pub fn Marina.in_may() -> Marina {
  set_clock_to(may(20))
  marina = Marina()
  marina.set_rate(marina.b1, Rate { fee: 50, share: 50 })
  marina
}

// It's 1 October. Ann has earned €120 from Puffin in June, and Bo €100 from Tern.
pub fn Marina.in_october() -> Marina {
  set_clock_to(october(1))
  marina = Marina()
  marina.set_rate(marina.b1, Rate { fee: 50, share: 50 })
  for berth_id in [copy marina.a1, copy marina.b1] {
    marina.manager.send(Server.absences.give(berth_id, june_dates(1, 20)))
  }

  marina.enter("Puffin", june_dates(1, 11))
  marina.enter("Tern", june_dates(4, 8), berth_id: marina.b1)
  marina
}

// As `in_october`, but it's the 6th.
pub fn Marina.on_6_october() -> Marina {
  marina = Marina.in_october()
  wait_days(5)
  marina
}

// Ann is paid €50 on the 2nd and €70 on the 3rd, and the €50 is struck out on the 4th. It's the
// 6th.
pub fn Marina.with_a_mistake() -> Marina {
  marina = Marina.in_october()
  wait_days(1)
  marina.pay_ann(50)
  wait_days(1)
  marina.pay_ann(70)
  wait_days(1)
  marina.strike_out_note(4)
  wait_days(2)
  marina
}

// ## What happens

pub fn wait_days(count: Int) { wait(24h * count) }

// For the start of a scene. No time passes.
pub fn set_clock_to(day: time.Date) { scenarios.move_clock(time_until(day)) }

// A session ends after a month, so after a longer wait people have to sign in again.
pub fn wait_until(day: time.Date) { wait(time_until(day), jumps: 2) }

fn time_until(day: time.Date) -> Duration {
  now = Moment.checked_from_ms(scenarios.checkpoint().at) else never
  24h * time.days_between(time.date(now), day)
}

pub fn Marina.set_rate(self, berth_id: Str, rate: Rate) {
  berth = @manager.send(Server.berths.particulars(berth_id))
  _ = @manager.send(Server.berths.update(berth_id, Edit.of(berth, Berth { ..berth, rate })))
}

pub fn Marina.hand_a1_to(self, name: Str, account_id: Text? = none) {
  from = Seen.of(@manager.send(Server.berths.particulars(@a1)).holder)
  @manager.send(Server.berths.hand_over(@a1, from, berth_for("A1", name, account_id).holder))
}

pub fn visit_of(boat: Str, dates: Dates) -> Visit {
  Visit { boat, skipper: "Sam Roe", size: small_boat, dates }
}

// Has Dee enter a visitor, in A1 unless another berth is given.
pub fn Marina.enter(self, boat: Str, dates: Dates, berth_id: Text? = none) {
  @dee.send(Server.stays.enter(berth_id else @a1, visit_of(boat, dates)))
}

// Ann gives dates away, and Puffin is entered for some of them.
pub fn Marina.lend_a1(self, away: Dates, visit: Dates) {
  @ann.send(Server.absences.give(@a1, away))
  @enter("Puffin", visit)
}

// Has Dee correct a visitor's dates. The usual reason names the boat, so that a leak of it shows.
pub fn Marina.correct(self, boat: Str, dates: Dates, reason: Reason? = none) {
  Booking { berth_id, id, visit, .. } = @booking(boat)
  change = Edit.of(visit, Visit { ..visit, dates })
  _ = @dee.send(Server.corrections.correct(berth_id, id, change, reason else "Late news of {boat}"))
}

// Ann changes her first trip to these dates, which takes back a lent night and so has to wait.
pub fn Marina.want_dates(self, wanted: Dates?) {
  first = @ann.send(Server.absences.list(@a1)).last() else never
  expect @ann.send(Server.absences.change(Seen.of(first), wanted)) == :waits_for_manager
}

// Without a day, these use the one that the form starts with.
pub fn Marina.pay_ann(self, amount: Amount, remark: Remark = "", paid_on: time.Date? = none) {
  day = paid_on else @manager.send(Server.payments.starting_day())
  @manager.send(Server.payments.record(@a1, 0, 2027, :payment, amount, day, remark))
}

pub fn Marina.refund_from_ann(self, amount: Amount, paid_on: time.Date? = none) {
  day = paid_on else @manager.send(Server.payments.starting_day())
  @manager.send(Server.payments.record(@a1, 0, 2027, :refund, amount, day, ""))
}

pub fn Marina.redating(self, number: Int, was: time.Date, day: time.Date) -> ExportCall<time.Date> {
  Server.payments.correct_day(@a1, number, Edit.of(was, day), "Bank slip")
}

// The notes that `in_october` writes on A1's page are 1 to 3.
pub fn Marina.strike_out_note(self, number: Int) {
  @manager.send(Server.payments.strike_out(@a1, number, "Wrong cheque"))
}

// ## What the server says

// Ann's latest dates away.
pub fn Marina.trip(self) -> Trip { copy @ann.send(Server.absences.list(@a1))[0] }

pub fn Marina.booking(self, boat: Str) -> Booking {
  rows = @dee.send(Server.stays.list(2027)).rows
  copy (rows.first_where(row => row.booking.visit.boat == boat) else panic("not listed")).booking
}

// Every stay, as in "Puffin A1 5–8".
pub fn Marina.stays(self) -> List<Text> {
  @dee.send(Server.stays.list(2027)).rows.map(row => {
    Visit { boat, dates, .. } = row.booking.visit
    "{boat} {row.berth} {dates.from.day}–{dates.to.day}"
  })
}

// The most pressing of the returns that wait.
pub fn Marina.dispute(self) -> Seen<Dispute> {
  Seen.of(@manager.send(Server.returns.waiting())[0].dispute)
}

// What A1's page says of its present holder.
pub fn Marina.standing(self, reader: TestClient) -> Settlement {
  summary = reader.send(Server.ledger.sheet(@a1, none, none))?.summary else never
  Settlement { earned: summary.balance.earned, paid: summary.paid }
}
