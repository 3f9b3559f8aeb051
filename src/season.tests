// Plays a generated fortnight against the real server, with everyone making mistakes, and compares
// the book with a tally that's kept by hand.
import calls { CallError, Edit, Seen }
import time
import server/scenarios { TestClient }
import ../share/money { Amount, Money, Rate, Settlement }
import ../share/nights { Day }
import ./absences
import ./corrections
import ./credit { Balance }
import ./entries { Direction }
import ./holder_statements
import ./ledger { Sheet }
import ./main { play_in }
import ./payments
import ./returns
import ./credit_rows
import ./stays { Booking, Visit }
import ./testing/accounts { id_of }
import ./testing/calendar { date, february, march, march_dates }
import ./testing/marina { Marina }

// Alaska's clocks go forward early on the 3rd here, so that one day is an hour short.
table Place  | setting: Str               | hours_ahead: Int | from_the_3rd: Int {
  greenwich  | "UTC0"                     | 0                | 0
  kiritimati | "LINT-14"                  | 14               | 14
  alaska     | "AKST9AKDT,M3.1.3,M11.1.0" | -9               | -8
}

type When = Int where 1 <= it <= 12
type Nights = Int where 1 <= it <= 4

type Happening =
  | arrives(When, Nights)
  | arrived_yesterday(Nights)
  | corrected(When, Nights)
  | moved(Nights)
  | struck_out
  | repriced(Rate)
  | new_berth_rate(Rate)
  | comes_back(When)
  | comes_back_today
  | goes_only_for(When, Nights)
  | granted(is_moved: Bool)
  | declined
  | handed_over
  | last_hour_comes
  | day_ends
  | settled(Dealing)

type Portion = one_cent | half | all | one_cent_too_much

// These are all about A1. A u8 picks one of its holders, or one of its payments and refunds.
type Dealing =
  | paid(u8, Portion, DaysAgo)
  | refunded(u8, Portion, DaysAgo)
  | struck_out(u8)
  | redated(u8, DaysAgo)
  | everyone_paid(DaysAgo)

// When the money moved. From 1 March, the most goes back to New Year's Day.
type DaysAgo = Int where 0 <= it <= 59

// ## The tally, which calls none of the book's code. A day is its number in March.

// A payment may be dated before March. Its number is then 0 for 28 February, and so on down.
fn day_at(number: Int) -> Day { february(28).day_number() + number }
fn date_at(number: Int) -> time.Date { nights.date(day_at(number)) }
fn number_of(day: Day) -> Int { day - day_at(0) }

// A payment, or a refund if it's negative, with the holder's credit as it stood then.
data Slip {
  berth_id: Text,
  tenure: Int,
  amount: Money,
  counts: Bool = true,
  day: Int,
  paid_on: Int,
  first_paid_on: Int,
  is_corrected: Bool = false,
  difference_after: Money,
  credit_by_night: List<Money>,
}

data Tally {
  today: Int = 1,
  a1_rate: Rate = Rate { fee: 30, share: 40 },
  lent: Map<(Text, Int), Rate> = Map(),  // by berth id and night
  handover_days: List<Int> = [],         // A1 goes back and forth between Ann and Bo.
  slips: List<Slip> = [],
}

fn Tally.lend(edit self, berth_id: Text, from: Int, to: Int, rate: Rate) {
  for night in from..to {
    expect not @lent.has((berth_id, night))
    @lent[(berth_id, night)] = rate
  }
}

// Strikes out a stay's nights from `from` on, and returns the rate that they had.
fn Tally.end(edit self, stay: Booking, from: Int) -> Rate {
  rate = @lent[(stay.berth_id, from)]
  for night in from..stay.visit.dates.to.day {
    expect @lent.swap_remove((stay.berth_id, night)) == rate
  }

  rate
}

fn Tally.move(edit self, stay: Booking, from: Int, b1: Text) {
  fee = @end(stay, from).fee
  @lend(b1, from, stay.visit.dates.to.day, Rate { fee, share: 40 })
}

fn Tally.take_back(edit self, a1: Text, night: Int, b1: Text?) {
  fee = (@lent.swap_remove((a1, night)) else return).fee
  if b1 is some(id) { @lend(id, night, night + 1, Rate { fee, share: 40 }) }
}

fn Tally.credit(self, berth_id: Text, night: Int) -> Money? {
  rate = try @lent.get((berth_id, night))
  hundredths = rate.fee.units * rate.share
  Money.units(hundredths / 100 + if hundredths % 100 >= 50 { 1 } else { 0 })
}

fn Tally.balance(self, marina: Marina, berth_id: Text, tenure: Int) -> Balance {
  var balance = Balance {}
  for night, amount in @credit_by_night(marina, berth_id, tenure) {
    if night < @today { balance.earned += amount } else { balance.to_come += amount }
  }

  balance
}

fn Tally.credit_by_night(self, marina: Marina, berth_id: Text, tenure: Int) -> List<Money> {
  List.filled_by(32, night => {
    holder = if berth_id == marina.a1 { @handover_days.count(day => day <= night) } else { 0 }
    if holder == tenure { @credit(berth_id, night) else 0 } else { 0 }
  })
}

fn Tally.slips_of(self, berth_id: Text, tenure: Int) -> List<Slip> {
  @slips.filter(it => it.berth_id == berth_id and it.tenure == tenure)
}

fn Tally.paid(self, berth_id: Text, tenure: Int) -> Money {
  @slips_of(berth_id, tenure).filter(it => it.counts).sum(it => it.amount)
}

fn Tally.difference(self, marina: Marina, berth_id: Text, tenure: Int) -> Money {
  @balance(marina, berth_id, tenure).earned - @paid(berth_id, tenure)
}

fn Tally.add_slip(
  edit self,
  marina: Marina,
  berth_id: Text,
  tenure: Int,
  amount: Money,
  days_ago: Int,
) {
  @slips.push(Slip {
    berth_id,
    tenure,
    amount,
    day: @today,
    paid_on: @today - days_ago,
    first_paid_on: @today - days_ago,
    difference_after: @difference(marina, berth_id, tenure) - amount,
    credit_by_night: @credit_by_night(marina, berth_id, tenure),
  })
}

fn Tally.date(self, days_ago: Int) -> time.Date { date_at(@today - days_ago) }

// Tomorrow, and last New Year's Eve.
fn Tally.wrong_dates(self) -> List<time.Date> { [@date(-1), date("2026-12-31")] }

// Each berth's id, with each of its holders.
fn Tally.accounts(self, marina: Marina) -> List<(Text, Int)> {
  List.filled_by(@handover_days.size + 1, tenure => (copy marina.a1, tenure))
    + [(copy marina.b1, 0)]
}

fn Tally.holder(self, marina: Marina) -> TestClient {
  if @handover_days.size % 2 == 0 { marina.ann } else { marina.bo }
}

// ## Playing a season

// The tally changes only after the book has taken the change.
fn happen(marina: Marina, edit tally: Tally, index: Int, happening: Happening) {
  Marina { dee, manager, a1, b1, .. } = marina
  today = tally.today
  latest = dee.send(Server.stays.list(none)).rows.last()?.booking
  dispute = manager.send(Server.returns.waiting()).first()?.dispute
  match (happening, latest, dispute) {
    (:arrives(from, count), _, _) => {
      marina.enter("Boat {index}", march_dates(from, from + count))
      tally.lend(a1, from, from + count, tally.a1_rate)
    }
    (:arrived_yesterday(count), _, _) =>
      happen(marina, edit tally, index, :arrives(When.of(today - 1) else return, count))
    (:corrected(from, count), some(stay), _) => {
      change = Edit.of(stay.visit, Visit { ..stay.visit, dates: march_dates(from, from + count) })
      _ = dee.send(Server.corrections.correct(stay.berth_id, stay.id, change, "Late news"))
      rate = tally.end(stay, stay.visit.dates.from.day)
      tally.lend(stay.berth_id, from, from + count, rate)
    }
    (:moved(night), some(stay), _) => {
      day = stay.visit.dates.from.plus_days(night - 1) else never
      dee.send(Server.corrections.move(Seen.of(stay), day, b1, "Swell"))
      tally.move(stay, day.day, b1)
    }
    (:struck_out, some(stay), _) => {
      dee.send(Server.corrections.strike_out(Seen.of(stay), "Never came"))
      _ = tally.end(stay, stay.visit.dates.from.day)
    }
    (:repriced(rate), some(stay), _) => {
      with_share = manager.send(Server.stays.list(none)).rows.last()?.booking else never
      manager.send(Server.corrections.reprice(Seen.of(with_share), rate, "Agreed"))
      _ = tally.end(stay, stay.visit.dates.from.day)
      tally.lend(stay.berth_id, stay.visit.dates.from.day, stay.visit.dates.to.day, rate)
    }
    (:new_berth_rate(rate), _, _) => {
      marina.set_rate(a1, rate)
      tally.a1_rate = rate
    }
    (:comes_back(day), _, _) => come_back(marina, tally, day + 1)
    (:comes_back_today, _, _) => come_back(marina, tally, today)
    (:goes_only_for(from, count), _, _) => want_dates(marina, tally, from, from + count)
    (:granted(is_moved), _, some(open)) => {
      new_berth = if is_moved { some(copy b1) } else { none }
      manager.send(Server.returns.grant(Seen.of(open), open.clashes.map(_ => copy new_berth)))
      for night in open.nights.from..open.nights.to {
        if open.wanted?.has(night) != true { tally.take_back(a1, number_of(night), new_berth) }
      }
    }
    (:declined, _, some(open)) =>
      manager.send(Server.returns.decline(Seen.of(open), :call_office, ""))
    (:handed_over, _, _) => hand_over(marina, edit tally)
    (:settled(dealing), _, _) => settle(marina, edit tally, dealing)
    else => {}
  }
}

// The book has to take just what the tally says that it should.
fn settle(marina: Marina, edit tally: Tally, dealing: Dealing) {
  Marina { manager, a1, .. } = marina
  match dealing {
    :paid(pick, portion, ago) => transfer(marina, edit tally, pick, :payment, portion, ago)
    :refunded(pick, portion, ago) => transfer(marina, edit tally, pick, :refund, portion, ago)
    :struck_out(pick) => {
      (place, number) = pick_slip(marina, tally, pick) else return
      slip = copy tally.slips[place]
      reply = manager.post_call(Server.payments.strike_out(a1, number, "A slip"))
      is_taken = slip.counts and tally.paid(a1, slip.tenure) - slip.amount >= 0
      expect reply.status() == if is_taken { 200 } else { 400 }
      if is_taken { tally.slips[place].counts = false }
    }
    :redated(pick, ago) => {
      (place, number) = pick_slip(marina, tally, pick) else return
      slip = copy tally.slips[place]
      was = date_at(slip.paid_on)
      for wrong in tally.wrong_dates() {
        expect manager.post_call(marina.redating(number, was, wrong)).status() == 400
      }

      reply = manager.post_call(marina.redating(number, was, tally.date(ago)))
      expect reply.status() == if slip.counts { 200 } else { 400 }
      if slip.counts and tally.date(ago) != was {
        tally.slips[place] = Slip { ..slip, paid_on: tally.today - ago, is_corrected: true }
      }
    }
    :everyone_paid(ago) => {
      due = tally.accounts(marina)
        .map(((id, tenure)) => (copy id, tenure, tally.difference(marina, id, tenure)))
        .filter(it => it.2 > 0)
      list = manager.send(Server.payments.list(2027))
      expect list.payees.map(it => (copy it.berth_id, it.tenure, it.amount.units))
        == due.map(it => (copy it.0, it.1, it.2.units))
      for wrong in tally.wrong_dates() {
        expect manager.post_call(Server.payments.pay_everyone(Seen.of(list), wrong)).status() == 400
      }

      signing = Server.payments.pay_everyone(Seen.of(list), tally.date(ago))
      expect manager.post_call(signing).status() == 200
      for (id, tenure, amount) in due { tally.add_slip(marina, id, tenure, amount, ago) }
    }
  }
}

// One of A1's payments and refunds, by its place in the tally and its note's number.
fn pick_slip(marina: Marina, tally: Tally, pick: u8) -> (Int, Int)? {
  numbers = sheet_of_a1(marina, marina.manager).margin
    .filter(it => it.heading.ends_with("recorded"))
    .map(it => it.number)
  places =
    List.filled_by(tally.slips.size, i => i).filter(i => tally.slips[i].berth_id == marina.a1)
  expect numbers.size == places.size
  if places.is_empty() { return none }

  which = Int(pick) % places.size
  (places[which], numbers[which])
}

fn transfer(
  marina: Marina,
  edit tally: Tally,
  pick: u8,
  direction: Direction,
  portion: Portion,
  days_ago: Int,
) {
  tenure = Int(pick) % (tally.handover_days.size + 1)
  sign = if direction is :payment { 1 } else { -1 }
  most = tally.difference(marina, marina.a1, tenure).units * sign
  cents = match portion {
    :one_cent => 1
    :half => most / 2
    :all => most
    :one_cent_too_much => most + 1
  }

  amount = Amount.of(Money.units(max(cents, 1))) else never
  for wrong in tally.wrong_dates() {
    misdated = Server.payments.record(marina.a1, tenure, 2027, direction, amount, wrong, "")
    expect marina.manager.post_call(misdated).status() == 400
  }

  call =
    Server.payments.record(marina.a1, tenure, 2027, direction, amount, tally.date(days_ago), "")
  is_taken = amount.units <= most
  expect marina.manager.post_call(call).status() == if is_taken { 200 } else { 400 }
  if is_taken {
    tally.add_slip(marina, marina.a1, tenure, Money.units(amount.units * sign), days_ago)
  }
}

fn come_back(marina: Marina, tally: Tally, day: Int) { want_dates(marina, tally, none, day) }

// `leaving` is none to keep that day as it is.
fn want_dates(marina: Marina, tally: Tally, leaving: Int?, back: Int) {
  holder = tally.holder(marina)
  trip = copy holder.send(Server.absences.list(marina.a1))[0]
  (from, to) = (number_of(trip.nights.from), number_of(trip.nights.to))
  first = leaving else from
  outcome = holder.send(Server.absences.change(Seen.of(trip), march_dates(first, back)))
  clashes = any night in from..to {
    (night < first or back <= night) and tally.lent.has((marina.a1, night))
  }

  expect (outcome is :waits_for_manager) == clashes
}

// The new holder leaves at once.
fn hand_over(marina: Marina, edit tally: Tally) {
  name = if tally.handover_days.size % 2 == 0 { "bo" } else { "ann" }
  marina.hand_a1_to(name, account_id: id_of(marina.manager, name))
  tally.handover_days.push(tally.today)
  tally.holder(marina).send(Server.absences.give(marina.a1, march_dates(tally.today, 20)))
}

// Returns the last day's tally.
fn play_season(place: Place, happenings: [Happening]) -> Tally {
  marina = Marina.with_holders_away()
  var tally = Tally {}, closings = List<(Sheet, Tally)>()
  var hours_gone = 9  // since March began in Greenwich
  for index, happening in happenings {
    before = sheet_of_a1(marina, marina.manager)
    if happening is :last_hour_comes | :day_ends {
      ahead = if tally.today < 3 { place.hours_ahead } else { place.from_the_3rd }
      until = 24 * tally.today - ahead - if happening is :day_ends { 0 } else { 1 }
      scenarios.wait(1h * (until - hours_gone), jumps: 2)
      hours_gone = until
    }

    if happening is :day_ends {
      closings.push((before, tally))
      tally.today += 1
    }

    happen(marina, edit tally, index, happening) catch CallError(refusal) {
      expect refusal.kind is :invalid and sheet_of_a1(marina, marina.manager) == before
    }

    if happening is :comes_back(_) | :comes_back_today | :goes_only_for(_, _) | :declined {
      expect sheet_of_a1(marina, marina.manager).summary == before.summary
    }

    if happening is :settled(_) {
      expect sheet_of_a1(marina, marina.manager).nights == before.nights
    }
  }

  for (closing, then) in closings {
    expect sheet_of_a1(marina, marina.manager, day: then.today)
      == Sheet { ..closing, is_earlier: true }
    check_credit_rows(marina, then, tally)
  }

  check_nights(marina, tally, marina.manager, first_shown: 0)
  check_nights(marina, tally, tally.holder(marina), first_shown: tally.handover_days.last() else 0)
  for (berth_id, tenure) in tally.accounts(marina) {
    check_statement(marina, tally, berth_id, tenure)
  }

  tally
}

// ## Reading it back

fn sheet_of_a1(marina: Marina, reader: TestClient, day: Int? = none) -> Sheet {
  as_of = day.map(number => march(number))
  reader.send(Server.ledger.sheet(marina.a1, none, as_of)) else panic("it opened on the 1st")
}

fn check_nights(marina: Marina, tally: Tally, reader: TestClient, first_shown: Int) {
  sheet = sheet_of_a1(marina, reader)
  expect sheet.summary?.balance == tally.balance(marina, marina.a1, tally.handover_days.size)
  expect sheet.summary?.paid == tally.paid(marina.a1, tally.handover_days.size)
  expect sheet.margin.all(note => note.nights.all(run => run.from >= day_at(first_shown)))
  shown = tally.slips.filter(it => {
    it.berth_id == marina.a1 and (reader == marina.manager or it.tenure == tally.handover_days.size)
  })

  expect sheet.margin
      .filter(it => it.heading.ends_with("recorded"))
      .map(it => (it.filed_under, it.marks.is_struck_out, it.marks.is_corrected))
    == shown.map(it => (day_at(it.first_paid_on), not it.counts, it.is_corrected))
  shifts = sheet.margin.flat_map(note => copy note.shifts)
  for night in sheet.nights {
    day = number_of(night.day)
    expect night.credit == if day >= first_shown { tally.credit(marina.a1, day) } else { none }
    expect shifts.filter(it => it.night == night.day).sum(it => it.amount) == (night.credit else 0)
  }
}

fn check_credit_rows(marina: Marina, then: Tally, now: Tally) {
  as_of = march(then.today)
  found = marina.manager.send(Server.credit_rows.reckoning(none, as_of, none)).rows
  for row in found {
    expect row.then == then.balance(marina, row.berth_id, row.tenure)
    expect row.paid_then == then.paid(row.berth_id, row.tenure)
    expect row.paid == now.paid(row.berth_id, row.tenure)
    passed = Balance { earned: row.since_passed, to_come: -row.since_passed }
    var sum = plus(row.then, passed)
    for correction in row.corrections { sum = plus(sum, correction.moved) }
    expect sum == row.now and sum == now.balance(marina, row.berth_id, row.tenure)
  }

  // Nobody's credit or payment is left out.
  expect now.slips.all(
    slip => found.any(it => it.berth_id == slip.berth_id and it.tenure == slip.tenure)
  )
  expect found.sum(it => it.now.earned + it.now.to_come)
    == now.lent.keys().sum(((berth_id, night)) => now.credit(berth_id, night) else never)
}

fn check_statement(marina: Marina, tally: Tally, berth_id: Text, tenure: Int) {
  call = Server.holder_statements.open(berth_id, tenure, 2027)
  statement = marina.manager.send(call)
  if berth_id == marina.a1 and tenure == tally.handover_days.size {
    expect tally.holder(marina).send(call) == statement
  }

  (balance, slips) = (tally.balance(marina, berth_id, tenure), tally.slips_of(berth_id, tenure))
  expect statement.standing
    == Settlement { earned: balance.earned, paid: tally.paid(berth_id, tenure) }
  expect statement.to_come == balance.to_come
    and statement.runs.sum(it => it.credit) == balance.earned
  for run in statement.runs {
    expect run.credit == run.rate.credit() * run.nights.count()
    for night in run.nights.from..run.nights.to {
      expect tally.lent.get((berth_id, number_of(night))) == run.rate
    }
  }

  by_day = List
    .filled_by(tally.today + 59, i => i - 58)
    .flat_map(day => slips.filter(it => it.paid_on == day))
  expect statement.transfers.map(
    it => (it.amount.units, it.direction is :refund, it.paid_on, it.is_struck_out)
  ) == by_day.map(it => (it.amount.units.abs(), it.amount < 0, day_at(it.paid_on), not it.counts))

  latest = slips.last_where(it => it.counts)
  expect (statement.since is none) == (latest is none)
  (some(since), some(slip)) = (statement.since, latest) else return
  expect since.just_after == slip.difference_after
  expect since.from_nights == slip.credit_by_night[slip.day..tally.today].sum(it => it)
  expect since.just_after + since.from_nights + since.notes.sum(it => it.moved)
    == tally.difference(marina, berth_id, tenure)
}

fn plus(a: Balance, b: Balance) -> Balance {
  Balance { earned: a.earned + b.earned, to_come: a.to_come + b.to_come }
}

const opening: List<Happening> = [:arrives(2, 4), :arrives(8, 3), :day_ends]

// Chance would seldom bring these together. The last is a stay that runs over the handover.
const handover: List<Happening> = [
  :comes_back_today, :granted(true), :handed_over, :arrived_yesterday(3),
]

type Fortnight = List<Happening> where it.size <= 14

test "every earlier day reads as it did then, and the notes since lead to the nights really lent" (
  place: Place,
  happenings: Fortnight,
  handover_after: u8?,
) with scenarios {
  set_time_limit(10m)
  season = match handover_after.map(it => it % (happenings.size + 1)) {
    some(count) => opening + happenings[..count] + handover + happenings[count..]
    none => opening + happenings
  }

  play_in(place.setting, () => { _ = play_season(place, season) })
}

test "the book agrees with the tally through two handovers, new prices and a short day"
    with scenarios {
  place = each(Place.greenwich, :kiritimati, :alaska)
  dearer: List<Happening> = [:last_hour_comes, :new_berth_rate(Rate { fee: 32.50, share: 35 })]
  bos_time: List<Happening> = [
    :day_ends,
    :repriced(Rate { fee: 0.01, share: 50 }),
    :last_hour_comes,
    :arrives(5, 2),
    :day_ends,
    :corrected(11, 2),
    :comes_back_today,
    :granted(false),
    :handed_over,
    :arrives(4, 3),
    :day_ends,
  ]

  play_in(place.setting, () => {
    tally = play_season(place, opening + dearer + handover + bos_time)
    expect tally.handover_days == [2, 4] and tally.lent.size == 12
  })
}

type Autumn = List<(Dealing, Happening)> where it.size <= 8

// Two nights have been earned as it starts.
test "payments, refunds and statements agree with the tally, whatever news comes between them" (
  turns: Autumn,
  is_handed_over: Bool,
) with scenarios {
  set_time_limit(10m)
  var season: List<Happening> = [
    :arrives(1, 2), :arrives(5, 3), :day_ends, :day_ends, :day_ends, :settled(:paid(0, :half, 1)),
  ]
  if is_handed_over { season += handover }
  for (dealing, happening) in turns { season += [:settled(dealing), happening] }
  play_in("UTC0", () => { _ = play_season(:greenwich, season) })
}

test "the book agrees with the tally through an overpayment, a refund, mistakes and a handover"
    with scenarios {
  place = each(Place.greenwich, :kiritimati, :alaska)
  anns_time: List<Happening> = [
    :arrives(1, 2),
    :day_ends,
    :day_ends,
    :last_hour_comes,
    :settled(:paid(0, :all, 0)),
    :day_ends,
    :repriced(Rate { fee: 10, share: 35 }),
    :settled(:refunded(0, :one_cent_too_much, 3)),
    :settled(:refunded(0, :all, 3)),
    :settled(:struck_out(0)),
    :arrives(5, 3),
  ]
  bos_time: List<Happening> = [
    :day_ends, :settled(:everyone_paid(2)), :settled(:struck_out(1)), :day_ends, :corrected(3, 4),
    :settled(:refunded(0, :half, 59)), :settled(:redated(0, 0)), :settled(:redated(1, 9)),
    :settled(:redated(3, 59)),
  ]

  play_in(place.setting, () => {
    tally = play_season(place, anns_time + handover + bos_time)
    expect tally.slips.map(it => (it.tenure, it.amount.units, it.counts))
      == [(0, 2400, true), (0, -1700, false), (0, 1200, true), (1, 1200, true), (0, -850, true)]
  })
}
