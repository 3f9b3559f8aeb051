// The things that are written in the book. A form shows the message that follows each `where`.
import ../share/money { Rate }
import ../share/sizes { Dimensions }

pub type Name = Text
  where not it.is_blank() and it.char_count() <= 100, "Enter a name of up to 100 characters."

pub type BerthName = Text
  where not it.is_blank() and it.char_count() <= 12, "Enter a name of up to 12 characters."

// A holder needn't have an account, since the manager can write for them.
pub data Holder { name: Name, boat: Name, account_id: Text? = none }

pub data Berth { name: BerthName, room: Dimensions, rate: Rate, holder: Holder }
