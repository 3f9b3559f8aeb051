// The one way to change a page. State's tables are private, so no other module can go around it.
part of state

// Changes a page, and signs a note of that in its margin. A berth's particulars open a new page.
pub fn State.write(edit self, tx: Tx, berth_id: Str, change: Change, remark: Remark = "") {
  @write_signed(tx, @signature_of(tx), berth_id, change, remark)
}

// The sample season brings its own signatures, which `State.rules` allows only in a blank book.
pub fn State.write_signed(
  edit self,
  tx: Tx,
  signature: Signature,
  berth_id: Str,
  change: Change,
  remark: Remark,
) {
  // A page takes only a change that it has no objection to, which history.stet's claims rest on.
  claim if succeeds and (old self).saved_page(berth_id) is some(was) {
    identical(@saved_page(berth_id), objections.taken(was, change))
  }

  // Only a note about a stay can move credit.
  claim if succeeds
      and change is not (:stay(_, _) | :split(_, _, _))
      and (old self).saved_page(berth_id) is some(was) {
    @saved_page(berth_id) is some(now) and credit.is_untouched(was, now)
  }

  claim every id: Text {
    id == berth_id or identical(@saved_page(id), (old self).saved_page(id))
  }

  var page = @pages.get(berth_id) else opened_by(change) else fail no_such_berth()
  permit_change(tx, page, change)
  if objections.to_change(page, change) is some(objection) {
    fail calls.invalid(objection.sentence(page.berth))
  }

  page.apply(change)
  @pages.put(berth_id, page)
  number = @next_number(berth_id)
  @notes.insert((berth_id, number), Note { signature, change })
  if not remark.is_blank() { @remarks.insert((berth_id, number), Private(staff, remark)) }
}

// Returns the id for a stay to keep. A corrected name gets a new one, so that the old name stays.
pub fn State.add_visitor(edit self, edit tx: Tx, visitor: Visitor) -> Text {
  id = tx.new_id()
  @visitors.insert(id, Private(staff, visitor))
  id
}

// The number that the page's next note will have. A new entry takes that as its id.
pub fn State.next_number(self, berth_id: Str) -> Int { @notes.count_under(berth_id) + 1 }

pub fn State.is_blank(self) -> Bool { @notes.size() == 0 }

fn State.signature_of(self, tx: Tx) -> Signature {
  Signature {
    account_id: tx.user_id,
    name: @names.get(tx.user_id) else panic("every account is made with a name"),
    role: roles.with_rank(tx.role),
    at: tx.now,
  }
}

// For the proof of a loop that writes: nothing is lost, and each new note is the caller's.
pub spec fn State.only_adds_to(self, earlier: State, tx: Tx) -> Bool {
  identical(@names, earlier.names)
    and identical(@former_names, earlier.former_names)
    and identical(@visitors, earlier.visitors)
    and every key: (Text, Int) {
      (earlier.remarks.row(key) is none or identical(@remarks.row(key), earlier.remarks.row(key)))
        and (identical(@notes.row(key), earlier.notes.row(key))
          or (earlier.notes.row(key) is none
            and @notes.row(key) is some(note)
            and earlier.is_genuine(note.signature, tx)))
    }
}
