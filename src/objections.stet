// Which changes a page can take, whoever makes them. trip_rules.stet has the other rules on dates
// away, and says why they aren't here.
import ../share/dates
import ../share/money { Money }
import ../share/nights { Day, Span }
import ../share/sizes { Dimensions }
import ./entries { Absence, Berth, Change, Stay, Transfer }
import ./meaning { covers }
import ./page { Page }
import ./paid

// Each Day is the first night that stands in the way.
pub type Objection =
  | too_big(Dimensions)
  | holder_is_home(Day)
  | already_lent(Day)
  | asked_back(Day)
  | already_away(Span)
  | visitor_in_the_way
  | another_holders
  | cannot_split
  | more_than_left(Money)
  | more_than_overpaid(Money)
  | not_counting
  | paid_below_zero

// No sentence names a visitor, since a holder may be reading it.
pub fn Objection.sentence(self, berth: Berth) -> Text {
  match self {
    :too_big(size) =>
      "The boat {excess(size, berth.room)} for {berth.name}, which takes up to {berth.room.text()}."
    :holder_is_home(night) =>
      "The holder of {berth.name} isn't away on the night of {dates.short(night)}."
    :already_lent(night) =>
      "{berth.name} already has a visitor on the night of {dates.short(night)}."
    :asked_back(night) =>
      "The holder of {berth.name} has asked to be back for the night of {dates.short(night)}."
    :already_away(span) => "That overlaps other dates away, {dates.range(span)}."
    :visitor_in_the_way => "A visitor has {berth.name} on one of those nights."
    :another_holders => "Dates away can't pass from one holder to another."
    :cannot_split => "The stay can't be split around those nights."
    :more_than_left(left) if left == 0 => "Nothing is left to pay."
    :more_than_left(left) => "Only {money.text(left)} is left to pay."
    :more_than_overpaid(over) if over == 0 => "Nothing has been overpaid."
    :more_than_overpaid(over) => "Only {money.text(over)} has been overpaid."
    :not_counting => "That isn't a payment or a refund that still counts."
    :paid_below_zero => "That would leave more refunded than paid. Strike out the refund first."
  }
}

fn excess(size: Dimensions, room: Dimensions) -> Text {
  if size.length > room.length { return "is too long" }
  if size.beam > room.beam { "is too wide" } else { "draws too much" }
}

pub fn to_change(page: Page, change: Change) -> Objection? {
  match change {
    :stay(id, some(stay)) => to_stay(page, id, stay.size, stay.nights)
    :absence(id, some(absence))
      if page.absences.get(id) is some(standing) and standing.tenure != absence.tenure =>
        :another_holders
    :absence(id, absence) => to_dates_away(page, id, absence?.nights)
    :early_return(id, early_return) => to_overlap(page, id, try early_return.wanted)
    :split(id, gap, later_id)
      if page.stays.get(id)?.nights.around(gap) is none or page.stays.has(later_id) => :cannot_split
    :transfer(_, transfer) => to_transfer(page, transfer)
    :struck_transfer(id) => to_striking_out(page, id)
    :redated_transfer(id, _, _) if page.counting(id) is none => :not_counting
    else => none
  }
}

// A change that meets no objection never puts two boats in one berth.
pub proof fn keeps_pages_sound(page: Page, change: Change) {
  claim if meaning.is_sound(page) and to_change(page, change) is none {
    meaning.is_sound(changed(page, change))
  }

  // No other kind of change touches the nights.
  if change is :absence(id, absence) { absences_keep_pages_sound(page, id, absence) }
  if change is :stay(id, stay) { stays_keep_pages_sound(page, id, stay) }
  if change is :split(id, gap, later_id) { splits_keep_pages_sound(page, id, gap, later_id) }
}

proof fn stays_keep_pages_sound(page: Page, id: Int, stay: Stay?) {
  claim if meaning.is_sound(page) and to_change(page, :stay(id, stay)) is none {
    meaning.is_sound(changed(page, :stay(id, stay)))
  }
}

proof fn splits_keep_pages_sound(page: Page, id: Int, gap: Span, later_id: Int) {
  claim if meaning.is_sound(page) and to_change(page, :split(id, gap, later_id)) is none {
    meaning.is_sound(changed(page, :split(id, gap, later_id)))
  }
}

proof fn absences_keep_pages_sound(page: Page, id: Int, absence: Absence?) {
  claim if meaning.is_sound(page) and to_change(page, :absence(id, absence)) is none {
    meaning.is_sound(changed(page, :absence(id, absence)))
  }
}

// For claims: the page with the change made, or none if there's an objection.
pub fn taken(page: Page, change: Change) -> Page? {
  claim if meaning.is_sound(page) and result is some(after) { meaning.is_sound(after) }

  proof keeps_pages_sound(page, change)
  if to_change(page, change) is none { changed(page, change) } else { none }
}

fn changed(take page: Page, change: Change) -> Page {
  page.apply(change)
  page
}

// `id` is none for a new stay. One that's being corrected isn't in its own way.
pub fn to_stay(page: Page, id: Int?, size: Dimensions, nights: Span) -> Objection? {
  // A new visitor is taken exactly when the boat fits and the berth is free every night.
  claim if id is none {
    (result is none)
      == (meaning.fits(size, page.berth.room) and every night in nights.from..nights.to {
        meaning.is_away(page, night)
          and not meaning.is_asked_back(page, night)
          and not meaning.is_lent(page, night)
      })
  }

  // A stay that's corrected has a free berth every night too.
  claim if result is none {
    every night in nights.from..nights.to {
      meaning.is_away(page, night) and every other_id, other in page.stays {
        id == other_id or not covers(other.nights, night)
      }
    }
  }

  // A correction gains no night that's asked back, or that the boat is too big for.
  claim if result is none and id is some(known) {
    every night in nights.from..nights.to {
      covers(page.stays.get(known)?.nights, night)
        or (not meaning.is_asked_back(page, night) and meaning.fits(size, page.berth.room))
    }
  }

  // A stay can always be shortened, even if the berth has silted up since it was entered.
  standing = if id is some(known) { page.stays.get(known) } else { none }
  asks_no_more = standing is some(stay) and stay.size == size and nights.is_within(stay.nights)
  if not asks_no_more and not size.fits(page.berth.room) { return :too_big(size) }

  for night in nights.from..nights.to {
    if not page.is_away(night) { return :holder_is_home(night) }
    if page.stays.any((other_id, other) => id != other_id and other.nights.has(night)) {
      return :already_lent(night)
    }

    has_it_already = standing is some(stay) and stay.nights.has(night)
    if page.is_asked_back(night) and not has_it_already { return :asked_back(night) }
  }

  none
}

fn to_dates_away(page: Page, id: Int, wanted: Span?) -> Objection? {
  claim match result {
    none => not meaning.clashes(page, id, wanted) and not meaning.overlaps_others(page, id, wanted)
    some(:visitor_in_the_way) =>
      meaning.clashes(page, id, wanted) and not meaning.overlaps_others(page, id, wanted)
    some(_) => meaning.overlaps_others(page, id, wanted)
  }

  if wanted is some(nights) and to_overlap(page, id, nights) is some(objection) { return objection }
  if page.stays.any((_, stay) => first_clash(page, id, wanted, stay.nights) is not none) {
    return :visitor_in_the_way
  }

  none
}

fn to_overlap(page: Page, id: Int, nights: Span) -> Objection? {
  for other_id, other in page.absences {
    if other_id != id and other.nights.overlaps(nights) { return :already_away(other.nights) }
  }

  none
}

// The first night of a stay that the holder would take back, if their absence became `wanted`.
fn first_clash(page: Page, absence_id: Int, wanted: Span?, stay: Span) -> Day? {
  absence = try page.absences.get(absence_id)
  for night in stay.from..stay.to {
    if absence.nights.has(night) and not (wanted is some(kept) and kept.has(night)) { return night }
  }

  none
}

fn to_transfer(page: Page, transfer: Transfer) -> Objection? {
  // A payment is taken exactly when that much is left, and a refund when that much is overpaid.
  spec left = paid.cents_left(page, transfer.tenure, transfer.year, transfer.written_on)
  claim (result is none)
    == (transfer.amount.units <= if transfer.direction is :payment { left } else { -left })

  Transfer { tenure, year, direction, amount, written_on, .. } = transfer
  standing = paid.settlement(page, tenure, year, written_on)
  match direction {
    :payment if amount > standing.left() => :more_than_left(standing.left())
    :refund if amount > standing.overpaid() => :more_than_overpaid(standing.overpaid())
    else => none
  }
}

fn to_striking_out(page: Page, id: Int) -> Objection? {
  transfer = page.counting(id) else return :not_counting
  so_far = paid.total(page, transfer.tenure, transfer.year)
  if so_far < paid.added_by(transfer) { :paid_below_zero } else { none }
}

// A payment or a refund moves Paid by its amount, for its own holder and year, and striking it out
// undoes that. No other change moves Paid, and none takes it below zero.
pub proof fn moves_paid_rightly(page: Page, change: Change, tenure: Int, year: Int) {
  claim is_paid_moved_rightly(page, change, tenure, year)
}

pub spec fn is_paid_moved_rightly(page: Page, change: Change, tenure: Int, year: Int) -> Bool {
  if taken(page, change) is some(after) {
    (was, now) = (meaning.cents_paid(page, tenure, year), meaning.cents_paid(after, tenure, year))
    (was < 0 or now >= 0) and match change {
      :transfer(_, transfer) => now == was + meaning.cents_to(transfer, tenure, year)
      :struck_transfer(id) => page.counting(id) is some(transfer)
        and now == was - meaning.cents_to(transfer, tenure, year)
      else => now == was
    }
  } else {
    true
  }
}

// A page takes a new day for any payment or refund that still counts, whatever is left to pay.
pub proof fn takes_any_new_day(page: Page, id: Int, paid_on: Day, written_on: Day) {
  spec after = taken(page, :redated_transfer(id, paid_on, written_on))
  claim (after is not none) == page.transfers.any(it => it.id == id and not it.is_struck_out)
}

// What has been paid makes no difference to whether a page takes any other kind of change.
pub proof fn payments_block_nothing(page: Page, change: Change) {
  claim if not meaning.is_about_money(change) {
    (to_change(page, change) is none) == (to_change(Page { ..page, transfers: [] }, change) is none)
  }
}
