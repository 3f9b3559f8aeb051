// The book's days are the marina's, in the time zone that the setting TZ names.
import zone { Zone }
import ../share/nights { Day }

pub fn day_of(moment: Moment, local: Zone) -> Day { local.to_local(moment).date.day_number() }
