// The things that are written in the book. A form shows the message that follows each `where`.
import server/store
import ../share/money { Amount, Rate }
import ../share/nights { Day, Span, Year }
import ../share/replies { Reply }
import ../share/sizes { Dimensions }
import ./meaning
import ./roles { Role }

pub type Name = Text
  where not it.is_blank() and it.char_count() <= 100, "Enter a name of up to 100 characters."

pub type BerthName = Text
  where not it.is_blank() and it.char_count() <= 12, "Enter a name of up to 12 characters."

// A holder needn't have an account, since the manager can write for them.
pub data Holder { name: Name, boat: Name, account_id: Text? = none }

pub data Berth { name: BerthName, room: Dimensions, rate: Rate, holder: Holder }

// A berth's holders are numbered from 0, in the order that they held it.
pub type Tenure = Int

// A holder's dates away. It keeps its `tenure`, so that its credit doesn't pass to the next holder.
pub data Absence { tenure: Tenure, nights: Span }

pub data Visitor { boat: Name, skipper: Name }

// A visitor's stay. Their names are kept apart, under `visitor_id`, since holders mustn't see them.
// It keeps the rate at which it was entered, whatever the berth's becomes.
pub data Stay { visitor_id: Text, size: Dimensions, nights: Span, rate: Rate }

// New dates away that wait for the manager, since they take back a night that a visitor has.
// - Its *wanted* nights are those that the holder would be away. They're none if the trip is off.
// - The trip's other nights are *asked back*, and the holder would be home on those.
pub data EarlyReturn { wanted: Span? }

pub type Remark = Text where it.char_count() <= 300, "Keep it to 300 characters."

// Only a book from before set replies has `declined`. Its typed reply counts as a remark, which
// only the staff read.
pub type Answer = granted | declined(reply: Remark) | withdrawn | declined_with(reply: Reply)

pub table Direction | label: Str {
  payment           | "Payment"
  refund            | "Refund"
}

// Money that has gone to a holder for one year's credit, or come back. Its amount is judged as of
// `written_on`. `paid_on` is the day that the manager chose, and is none only in a book from before
// "Paid on".
pub data Transfer {
  tenure: Tenure,
  year: Year,
  direction: Direction,
  amount: Amount,
  written_on: Day,
  paid_on: Day? = none,
}

pub Transfer is store.Row { written_on as "day" }

// The day that the money moved.
pub fn Transfer.date(self) -> Day { @paid_on else @written_on }

// One change to a page. An absence or a stay that's none is struck out. An early return has the id
// of its absence. A split takes `gap` out of the middle of a stay, and makes the nights after it a
// stay of their own. Redating corrects just the day on which a payment or a refund was paid.
pub type Change =
  | berth(Berth)
  | handover(Holder)
  | absence(id: Int, entry: Absence?)
  | stay(id: Int, entry: Stay?)
  // `request` is only the name that it's saved under.
  | early_return(id: Int, request: EarlyReturn)
  | answer(id: Int, answer: Answer)
  | split(id: Int, gap: Span, later_id: Int)
  | transfer(id: Int, transfer: Transfer)
  | struck_transfer(id: Int)
  | redated_transfer(id: Int, paid_on: Day, written_on: Day)

// These are the notes that a dockhand isn't shown, and whose remarks only the manager reads.
pub fn Change.is_about_money(self) -> Bool {
  claim result == meaning.is_about_money(self)

  match self {
    :transfer(_, _) | :struck_transfer(_) | :redated_transfer(_, _, _) => true
    :berth(_) | :handover(_) | :stay(_, _) | :split(_, _, _) => false
    :absence(_, _) | :early_return(_, _) | :answer(_, _) => false
  }
}

// The name and the role are the writer's at the time, whatever they become later. A sample
// signature has a made-up name and time, and the margin says so.
pub data Signature { account_id: Text, name: Text, role: Role, at: Moment, is_sample: Bool = false }

pub data Note { signature: Signature, change: Change }
