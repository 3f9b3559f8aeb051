import calls { Edit, ExportCall, Seen }
import time
import server/access_test { Customer }
import server/scenarios { Reply, TestClient, anonymous }
import server/two_worlds
import ../share/money { Amount, Fee, Rate }
import ../share/nights { Span }
import ./absences { Trip }
import ./berths
import ./corrections
import ./entries { EarlyReturn, Remark }
import ./harbor
import ./holder_statements
import ./ledger
import ./main { play }
import ./payments { PayList }
import ./people
import ./returns { Clash, Dispute }
import ./sample
import ./stays { Booking, Visit }
import ./testing/accounts { id_of, invited, signed_in }
import ./testing/calendar {
  dates_between, february, february_dates, march, march_dates, march_nights,
}
import ./testing/marina { Marina, visit_of }
import ./testing/pages { berth_for }

// This finds each export by itself, and fails if one holder can see or change what's another's, or
// if anyone can use what their role may not.
test "each route keeps holders apart, and keeps to its roles" with scenarios {
  set_time_limit(5m)
  access_test.run(play, set_up_holder, [
    :shared("/_calls/account/join"),
    :shared("/_calls/reset/*"),
  ])
}

// This plays a scene twice, changing only a secret, and fails if any route then sends an outsider
// something different.
test "only the manager can tell what someone's email address is" with scenarios {
  set_time_limit(10m)
  two_worlds.run(play, worlds => {
    (manager, (bo, bo_id)) = (signed_in("manager"), invited("bo"))
    _ = worlds.secretly_either(
      owner: manager,
      outsiders: [copy bo, anonymous()],
      () => manager.post_call(Server.people.invite("Ann", "ann@example.com", :holder)),
      () => manager.post_call(Server.people.invite("Ann", "amy@example.com", :holder)),
    )

    // Bo's margin now says that the berth's holder used to sign in as Ann.
    ann_id = manager.send(Server.people.list()).first_where(it => it.name == "Ann")?.id
    berth = berth_for("B1", "Bo", ann_id)
    b1 = manager.send(Server.berths.add(berth))
    _ = manager.send(Server.berths.update(b1, Edit.of(berth, berth_for("B1", "Bo", bo_id))))
    for outsider in [bo, anonymous()] {
      _ = outsider.post_call(Server.ledger.sheet(b1, none, none))
      _ = outsider.post_call(Server.stays.enter(b1, visit_of("Puffin", march_dates(8, 12))))
      try_staff_routes(outsider, puffin_in(b1), march_nights(5, 20), b1)
    }
  })
}

test "nothing tells a holder their visitor's names, or what the staff remarked" with scenarios {
  set_time_limit(10m)
  two_worlds.run(play, worlds => {
    marina = Marina.with_holders_away()
    marina.enter("Puffin", march_dates(5, 12))
    booking = marina.booking("Puffin")
    _ = worlds.secretly_either(
      owner: marina.dee,
      outsiders: [copy marina.ann],
      () => marina.dee.post_call(renaming(booking, "Auk")),
      () => marina.dee.post_call(renaming(booking, "Guillemot")),
    )

    ask_to_return(marina.ann, marina.a1)

    // A right guess at the name gets the same answer as a wrong one.
    guess = Booking { ..booking, visit: Visit { ..booking.visit, boat: "Auk", skipper: "Auk" } }
    _ = marina.ann.post_call(Server.corrections.strike_out(Seen.of(guess), "A guess"))
    _ = marina.ann.post_call(Server.stays.enter(marina.a1, guess.visit))
    try_staff_routes(marina.ann, Booking { ..guess, share: 40 }, march_nights(1, 20), marina.b1)

    marina.ann.send(Server.absences.withdraw_return(seen_trip(marina.ann, marina.a1)))
    _ = marina.ann.send(Server.ledger.sheet(marina.a1, none, none))
  })
}

test "nothing tells a holder what was typed when their return was declined" with scenarios {
  set_time_limit(10m)
  two_worlds.run(play, worlds => {
    marina = Marina.with_holders_away()
    Marina { manager, ann, a1, b1, .. } = marina
    marina.enter("Puffin", march_dates(8, 12))
    ask_to_return(ann, a1)
    seen = marina.dispute()
    _ = worlds.secretly_either(
      owner: manager,
      outsiders: [copy ann],
      () => manager.post_call(Server.returns.decline(seen, :call_office, "Pufin won't move")),
      () => manager.post_call(Server.returns.decline(seen, :call_office, "")),
    )

    _ = ann.send(Server.ledger.sheet(a1, none, none))
    ask_to_return(ann, a1)
    try_staff_routes(ann, puffin_in(a1), march_nights(1, 20), b1)
    ann.send(Server.absences.withdraw_return(seen_trip(ann, a1)))
  })
}

fn renaming(booking: Booking, secret: Str) -> ExportCall<Visit> {
  change = Edit.of(booking.visit, Visit { ..booking.visit, boat: secret, skipper: secret })
  Server.corrections.correct(booking.berth_id, booking.id, change, secret)
}

test "nothing tells a holder or a stranger what happens in another's berth" with scenarios {
  set_time_limit(10m)
  two_worlds.run(play, worlds => {
    Marina { ann, bo, dee, a1, b1, .. } = Marina()
    _ = worlds.secretly(owner: ann, outsiders: [copy bo, anonymous()], () => {
      ann.send(Server.absences.give(a1, march_dates(5, 20)))
      entered = dee.post_call(Server.stays.enter(a1, visit_of("Puffin", march_dates(8, 12))))
      ask_to_return(ann, a1)
      entered
    })

    guess = Seen.of(Trip {
      berth_id: a1,
      id: 2,
      nights: march_nights(5, 20),
      waiting: EarlyReturn { wanted: march_nights(5, 10) },
    })

    for outsider in [bo, anonymous()] {
      _ = outsider.post_call(Server.absences.change(guess, none))
      _ = outsider.post_call(Server.absences.return_early(guess, march(9)))
      _ = outsider.post_call(Server.absences.withdraw_return(guess))
      _ = outsider.post_call(Server.absences.give(a1, march_dates(6, 7)))
      _ = outsider.post_call(Server.ledger.sheet(a1, none, none))
      try_staff_routes(outsider, puffin_in(a1), march_nights(5, 20), b1)
    }
  })
}

fn puffin_in(berth_id: Str) -> Booking {
  Booking {
    berth_id,
    id: 3,
    visit: visit_of("Puffin", march_dates(8, 12)),
    nightly_fee: 30,
    share: 40,
  }
}

// two_worlds can't make up these calls. They answer the return that `ask_to_return` makes, and move
// its visitor.
fn try_staff_routes(outsider: TestClient, booking: Booking, away: Span, other_berth_id: Text) {
  dispute = Seen.of(Dispute {
    berth_id: booking.berth_id,
    id: 2,
    nights: away,
    wanted: march_nights(5, 10),
    clashes: [
      Clash {
        booking,
        lost: [march_nights(10, 12)],
        kept: [march_nights(booking.visit.dates.from.day, 10)],
      },
    ],
  })

  _ = outsider.post_call(Server.returns.grant(dispute, [other_berth_id]))
  _ = outsider.post_call(Server.returns.decline(dispute, :call_office, booking.visit.boat))
  _ = outsider.post_call(Server.sample.load())
  for tenure in 0..2 {
    _ = outsider.post_call(Server.holder_statements.open(booking.berth_id, tenure, 2027))
  }

  _ = outsider.post_call(Server.payments.list(2027))
  (nobody, today) = (Seen.of(PayList { year: 2027, payees: [] }), march(1))
  _ = outsider.post_call(Server.payments.pay_everyone(nobody, today))
  _ = outsider.post_call(Server.payments.strike_out(booking.berth_id, 4, "A guess"))
  _ = outsider.post_call(
    Server.payments.correct_day(booking.berth_id, 4, Edit.of(today, february(28)), "A guess")
  )
  _ = outsider.post_call(Server.payments.record(booking.berth_id, 0, 2027, :payment, 12, today, ""))
  _ = outsider.post_call(
    Server.corrections.move(Seen.of(booking), march(10), other_berth_id, "A guess")
  )
}

test "nothing tells a new holder which nights the last one lent, or for how much" with scenarios {
  set_time_limit(10m)
  two_worlds.run(play, worlds => {
    marina = Marina()
    Marina { manager, bo, a1, b1, .. } = marina
    manager.send(Server.absences.give(a1, dates_between(february(19), march(1))))
    marina.enter("Auk", february_dates(19, 21))
    marina.hand_a1_to("Bo", account_id: id_of(manager, "bo"))
    bo.send(Server.absences.give(a1, march_dates(1, 20)))
    _ = worlds.secretly_either(
      owner: manager,
      outsiders: [copy bo],
      () => enter_late_news(marina, arrival: february(25), fee: 50),
      () => enter_late_news(marina, arrival: march(1), fee: 60),
    )

    _ = bo.send(Server.ledger.sheet(a1, none, none))
    ask_to_return(bo, a1)
    try_staff_routes(bo, puffin_in(a1), march_nights(1, 20), b1)
    bo.send(Server.absences.withdraw_return(seen_trip(bo, a1)))
  })
}

// Puffin's stay may run over the handover on 1 March, and Auk's was wholly before it.
fn enter_late_news(marina: Marina, arrival: time.Date, fee: Fee) -> Reply {
  marina.enter("Puffin", dates_between(arrival, march(12)))
  auk = Seen.of(marina.manager.send(Server.stays.list(none)).rows[0].booking)
  marina.manager.post_call(Server.corrections.reprice(auk, Rate { fee }, "Agreed"))
}

test "nothing tells a dockhand a holder's share" with scenarios {
  set_time_limit(10m)
  two_worlds.run(play, worlds => {
    marina = Marina.with_holders_away()
    marina.enter("Puffin", march_dates(5, 12))
    Marina { manager, dee, a1, .. } = marina
    seen = Seen.of(manager.send(Server.stays.list(none)).rows[0].booking)
    _ = worlds.secretly_either(
      owner: manager,
      outsiders: [copy dee],
      () => manager.post_call(
        Server.corrections.reprice(seen, Rate { fee: 30, share: 50 }, "Agreed")
      ),
      () => manager.post_call(
        Server.corrections.reprice(seen, Rate { fee: 30, share: 60 }, "Agreed")
      ),
    )

    _ = dee.send(Server.ledger.sheet(a1, none, none))
    _ = dee.send(Server.harbor.chart(none, none))

    // Dee guesses at the share, and then moves the boat in earnest.
    ask_to_return(marina.ann, a1)
    for booking in [Booking { ..seen.value, share: 50 }, marina.booking("Puffin")] {
      try_staff_routes(dee, booking, march_nights(1, 20), marina.b1)
    }

    expect marina.stays() == ["Puffin A1 5–10", "Puffin B1 10–12"]
    _ = dee.post_call(Server.absences.withdraw_return(seen_trip(dee, a1)))
  })
}

test "nothing tells a dockhand or a new holder what the last one was paid" with scenarios {
  set_time_limit(20m)
  two_worlds.run(play, worlds => {
    marina = marina_with_credit()
    Marina { manager, dee, a1, .. } = marina
    (cy, cy_id) = invited("cy")
    marina.hand_a1_to("Cy", account_id: cy_id)
    _ = worlds.secretly_either(
      owner: manager,
      outsiders: [copy cy, copy dee],
      () => pay_and_strike_out(marina, 24, "Cheque 41, for Auk"),
      () => pay_and_strike_out(marina, 0.01, ""),
    )

    cy.send(Server.absences.give(a1, march_dates(1, 20)))
    try_reading_payments(marina, [cy, dee])
  })
}

test "nothing tells a holder what was typed about their payment" with scenarios {
  set_time_limit(10m)
  two_worlds.run(play, worlds => {
    marina = marina_with_credit()
    _ = worlds.secretly_either(
      owner: marina.manager,
      outsiders: [copy marina.ann],
      () => pay_and_strike_out(marina, 12, "Cheque 41, for Auk"),
      () => pay_and_strike_out(marina, 12, ""),
    )

    marina.ann.send(Server.absences.give(marina.a1, march_dates(1, 20)))
    try_reading_payments(marina, [marina.ann])
  })
}

// Ann has earned €48 from Auk.
fn marina_with_credit() -> Marina {
  marina = Marina()
  marina.manager.send(Server.absences.give(marina.a1, dates_between(february(19), march(1))))
  marina.enter("Auk", february_dates(19, 23))
  marina
}

// Pays Ann twice, corrects the day of the first payment, and strikes out the second.
fn pay_and_strike_out(marina: Marina, amount: Amount, typed: Remark) -> Reply {
  for _ in 0..2 { marina.pay_ann(amount, remark: typed) }
  sheet = marina.manager.send(Server.ledger.sheet(marina.a1, none, none)) else never
  ids = sheet.margin.filter_map(note => note.marks.amendable?.id)
  yesterday = Edit.of(march(1), february(28))
  _ = marina.manager.send(
    Server.payments.correct_day(marina.a1, ids[0], yesterday, "Late. {typed}")
  )
  marina.manager.post_call(Server.payments.strike_out(marina.a1, ids[1], "Twice. {typed}"))
}

fn try_reading_payments(marina: Marina, outsiders: [TestClient]) {
  Marina { a1, b1, .. } = marina
  marina.enter("Puffin", march_dates(8, 12))
  for outsider in outsiders {
    _ = outsider.send(Server.ledger.sheet(a1, none, none))
    _ = outsider.post_call(Server.absences.change(seen_trip(outsider, a1), march_dates(5, 10)))
    try_staff_routes(outsider, puffin_in(a1), march_nights(1, 20), b1)
    _ = outsider.post_call(Server.absences.withdraw_return(seen_trip(outsider, a1)))
  }
}

// What a dockhand may use comes after `except`, so a route that's added later is refused too.
const not_for_dockhands = """
  /_calls/* except /_calls/account/* /_calls/reset/* /_calls/session /_calls/sign_out
  /_calls/berths/list /_calls/absences/list /_calls/stays/* /_calls/ledger/sheet
  /_calls/harbor/chart
  /_calls/corrections/correct /_calls/corrections/strike_out /_calls/corrections/move
  """

// This is called for each of two holders, on one server.
fn set_up_holder(name: Str) -> Customer {
  ((holder, holder_id), (signed_out, _)) = (invited(name), invited("old-{name}"))
  expect signed_out.post("/_calls/sign_out", "").status() == 204
  manager = signed_in("manager")
  ((dockhand, dockhand_id), (leaver, leaver_id)) =
    (invited("hand-{name}", :dockhand), invited("left-{name}", :manager))
  manager.send(Server.people.set_role(dockhand_id, :dockhand))
  manager.send(Server.people.set_role(leaver_id, :manager))
  berth_id = manager.send(Server.berths.add(berth_for(name, name, holder_id)))
  holder.send(Server.absences.give(berth_id, march_dates(5, 20)))
  dockhand.send(Server.stays.enter(berth_id, visit_of("guest-of-{name}", march_dates(8, 12))))
  ask_to_return(holder, berth_id)
  holder.send(Server.absences.withdraw_return(seen_trip(holder, berth_id)))
  _ = holder.send(Server.absences.return_early(seen_trip(holder, berth_id), march(10)))
  _ = holder.send(Server.holder_statements.open(berth_id, 0, 2027))
  Customer {
    people: [holder],
    staff: [copy manager, copy dockhand],
    staff_only: [
      "/_calls/people/*",
      "/_calls/stays/*",
      "/_calls/harbor/*",
      "/_calls/absences/give_for_holder",
      "/_calls/credit_rows/*",
      "/_calls/payments/*",
      "/_calls/sample/*",
      "/_calls/returns/*",
      "/_calls/corrections/*",
      "/_calls/berths/* except /_calls/berths/list",
    ],
    refused: [(signed_out, "/_calls/account/me"), (dockhand, not_for_dockhands)],
    leavers: [(leaver, manager.new_call(Server.people.set_disabled(leaver_id, true)))],
  }
}

fn seen_trip(holder: TestClient, berth_id: Str) -> Seen<Trip> {
  Seen.of(holder.send(Server.absences.list(berth_id))[0])
}

fn ask_to_return(holder: TestClient, berth_id: Str) {
  _ = holder.send(Server.absences.change(seen_trip(holder, berth_id), march_dates(5, 10)))
}
