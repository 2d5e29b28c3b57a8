// What a change has to do if it gives a standing offer another copy. This uses none of the code
// in arrivals.stet.
part of state

// Only a librarian switches an offer, and never to a copy that someone else's offer still holds.
fn is_allowed_switch(before: State, after: State, visitor_id: Str, tx: saved_state.Tx) -> Bool {
  copy_id = after.offers.get(visitor_id)?.copy_id else return false
  is_librarian(tx)
    and is_switch(before, after, visitor_id, calendar.today(tx.now))
    and (not before.is_on_offer(copy_id) or is_freed_by_lapse(before, after, copy_id))
}

fn is_switch(before: State, after: State, visitor_id: Str, today: Date) -> Bool {
  offer = before.offers.get(visitor_id) else return false
  switched = after.offers.get(visitor_id) else return false
  arrived = after.copies.get(switched.copy_id) else return false
  reader = private_rows.read_as(visitor_id)

  was_standing = offer.is_open() and before.suits_reader(offer, reader, today)
  is_still_out = before.is_out(offer.copy_id) and after.is_out(offer.copy_id)
  has_come_in = arrived.book_id == offer.book_id
    and arrived.loan is none
    and (before.is_out(switched.copy_id) or not before.copies.has(switched.copy_id))

  // So it neither takes the book nor declines it.
  is_all_else_kept = switched == Offer { ..offer, copy_id: switched.copy_id }
    and opened(after.profiles.get(visitor_id), reader)
      == opened(before.profiles.get(visitor_id), reader)

  was_standing and is_still_out and has_come_in and is_all_else_kept
}

fn State.is_out(self, copy_id: Str) -> Bool { @copies.get(copy_id)?.loan is not none }

// Midnight may have spoiled the offer that held this copy, which then lapses in the same change.
fn is_freed_by_lapse(before: State, after: State, copy_id: Str) -> Bool {
  claim result == every id: Text {
    if held_copy(before.offers.row(id)) == copy_id { after.offers.row(id)?.status == :lapsed }
  }

  offeree_ids = before.offers.all_with_key(it => it.held_copy, copy_id).keys()
  offeree_ids.all(id => after.offers.get(id)?.status == :lapsed)
}
