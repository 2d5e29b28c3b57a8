// Who gets a copy that has just been checked in or added.
// Someone who is waiting for a book doesn't care which copy.
import time { Date }
import server/backend { Staff, Tx }
import ./access
import ./calendar
import ./desk_cards { visitor_name }
import ./offer_mail
import ./state { Card, Offer, State }

// `kept_for` names whom to put the copy aside for. If their offer has switched, `freed_copy_id` is
// the copy that they were waiting for.
pub data Arrival { kept_for: Text?, freed_copy_id: Text? }

// Call this once the copy is saved as being on the shelf.
pub fn receive(edit db: State, staff: Staff, edit tx: Tx, copy_id: Str) -> Arrival {
  proved require db.copies.row(copy_id) is some(arrived) and arrived.loan is none

  freed_copy_id = switch_offer(edit db, staff, copy_id, calendar.today(tx.now))
  offer_mail.announce_return(db, edit tx, copy_id)
  kept_for = db.offers.find(it => it.held_copy, copy_id).map(((id, _)) => visitor_name(db, id))
  Arrival { kept_for, freed_copy_id }
}

// Returns the copy that the offer was for, or none if no offer has switched.
fn switch_offer(edit db: State, staff: Staff, copy_id: Str, today: Date) -> Text? {
  if holder_of(db, staff, copy_id, today) is not none { return none }

  // If the change at midnight is late, an offer that it would have ended still has the copy.
  if db.offers.find(it => it.held_copy, copy_id) is some((visitor_id, spoiled)) {
    db.offers.put(visitor_id, Offer { ..spoiled, status: :lapsed })
  }

  arrived = db.copies.get(copy_id) else panic("it has just come in")
  first = try first_waiting(db, staff, arrived.book_id, today)
  db.offers.put(first.visitor_id, Offer { ..first.offer, copy_id })
  first.offer.copy_id
}

// A visitor whose offer stands.
data Holder { visitor_id: Text, card: Card, offer: Offer }

fn holder_of(db: State, staff: Staff, copy_id: Str, today: Date) -> Holder? {
  (visitor_id, _) = try db.offers.find(it => it.held_copy, copy_id)
  card = try access.card_for_librarian(db, staff, visitor_id)
  Holder { visitor_id, card, offer: try db.standing_offer(visitor_id, card, today) }
}

// Chooses among those whose copy of this book is still out.
fn first_waiting(db: State, staff: Staff, book_id: Str, today: Date) -> Holder? {
  db.copies
    .all_with_key(it => it.book, book_id)
    .keys()
    .filter(id => db.copies.get(id)?.loan is not none)
    .filter_map(id => holder_of(db, staff, id, today))
    .min_by(
      it => (
        it.offer.status is not :taken,
        it.card.wishes.leaves.day_number(),
        it.card.asked_at.ms(),
      )
    )
}
