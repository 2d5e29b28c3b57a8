// What a librarian enters for the holder of a desk card. Each export begins by finding that card,
// so none of them works on an account.
import calls { Edit, Seen }
import server/backend { Now, Staff }
import ../share/reading { Wishes }
import ./access
import ./answers
import ./answers { ShownOffer }
import ./calendar
import ./offers
import ./offers { offer_has_ended }
import ./requests
import ./state { State }

export mutation ask(staff: Staff, edit db: State, now: Now, visitor_id: Text, wishes: Wishes) {
  (_, card) = access.desk_card(db, staff, visitor_id)
  if requests.book_in_hand(db, visitor_id) is some(in_hand) {
    fail calls.invalid("They still have “{in_hand.book.title}”. Check it in first.")
  }

  if card.is_asking(calendar.today(now)) {
    fail calls.invalid("They've already asked for a book. You can change that request.")
  }

  requests.open_request(edit db, visitor_id, card, wishes, now)
}

export mutation change(
  staff: Staff,
  edit db: State,
  now: Now,
  visitor_id: Text,
  change: Edit<Wishes>,
) -> Wishes {
  (_, card) = access.desk_card(db, staff, visitor_id)
  if not card.is_asking(calendar.today(now)) { fail calls.invalid("They have no open request.") }
  requests.change_wishes(edit db, visitor_id, card, change, now)
}

export mutation accept(
  staff: Staff,
  edit db: State,
  now: Now,
  visitor_id: Text,
  seen: Seen<ShownOffer>,
) {
  (_, card) = access.desk_card(db, staff, visitor_id)
  offer = db.standing_offer(visitor_id, card, calendar.today(now))
    else fail calls.invalid(offer_has_ended)
  if offer.id != seen.value.id { fail calls.invalid(offer_has_ended) }
  answers.take_offer(edit db, visitor_id, offer, seen)
}

// Takes the offer and hands the copy over. If the copy is out, neither is saved.
export mutation lend(
  staff: Staff,
  edit db: State,
  now: Now,
  visitor_id: Text,
  seen: Seen<ShownOffer>,
) {
  accept(staff, edit db, now, visitor_id, seen)
  offers.hand_over(staff, edit db, now, visitor_id, seen.value.id)
}

// Like a visitor's own decline, this counts even if the offer has just lapsed or been withdrawn.
export mutation decline(staff: Staff, edit db: State, visitor_id: Text, offer_id: Text) {
  (_, card) = access.desk_card(db, staff, visitor_id)
  offer = db.offers.get(visitor_id) else fail calls.invalid(offer_has_ended)
  if offer.id != offer_id { fail calls.invalid(offer_has_ended) }
  answers.decline_offer(edit db, visitor_id, card, offer)
}
