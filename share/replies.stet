// All that a holder can be told when their return is declined, since typed words could name a
// visitor. A note keeps only the case, so rewording one would change earlier days.
pub table Reply | words: Str {
  visitor_stays | "The visitor keeps the berth on those nights."
  another_berth | "The office will find you another berth for those nights."
  call_office   | "Please call the office."
}
