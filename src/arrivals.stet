// Who gets a copy that has just been checked in or added.
// Someone who awaits a book's return doesn't care which copy comes back.
import time { Date }
import server/backend { Staff, Tx }
import ./access
import ./calendar
import ./desk_cards { visitor_name }
import ./offer_mail
import ./state { BookCopy, Offer, Profile, State }

// Whether this visitor's offer stands, and is for a copy of this book that's out.
spec fn awaits_return(db: State, visitor_id: Str, book_id: Str, today: Date) -> Bool {
  db.standing_offer_to(visitor_id, today) is some(offer)
    and offer.book_id == book_id
    and db.copies.row(offer.copy_id)?.loan is not none
}

// A taken offer goes first, then the earlier departure, and then whoever asked first.
spec fn may_precede(db: State, first_id: Str, second_id: Str) -> Bool {
  first = db.profile_of(first_id) else return false
  second = db.profile_of(second_id) else return false
  has_taken = db.offers.row(first_id)?.status == :taken
  if has_taken != (db.offers.row(second_id)?.status == :taken) { return has_taken }
  (leaves, other_leaves) = (first.wishes.leaves.day_number(), second.wishes.leaves.day_number())
  if leaves != other_leaves { return leaves < other_leaves }
  first.asked_at.ms() <= second.asked_at.ms()
}

spec fn is_next_to_switch(db: State, visitor_id: Str, book_id: Str, today: Date) -> Bool {
  awaits_return(db, visitor_id, book_id, today) and every id: Text {
    if awaits_return(db, id, book_id, today) { may_precede(db, visitor_id, id) }
  }
}

spec fn is_spoken_for(db: State, copy_id: Str, today: Date) -> Bool {
  any id: Text { db.standing_offer_to(id, today)?.copy_id == copy_id }
}

// What has to become of the offers when this copy comes in.
pub spec fn is_given_out(before: State, after: State, copy_id: Str, today: Date) -> Bool {
  book_id = after.copies.row(copy_id)?.book_id else return false
  is_wanted = any id: Text { awaits_return(before, id, book_id, today) }
  if is_spoken_for(before, copy_id, today) or not is_wanted {
    return identical(after.offers, before.offers)
  }

  any id: Text {
    is_next_to_switch(before, id, book_id, today) and only_switches(before, after, id, copy_id)
  }
}

// Whether this visitor's offer has switched, and no other has changed unless it had that copy.
spec fn only_switches(before: State, after: State, visitor_id: Str, copy_id: Str) -> Bool {
  every id: Text {
    after.offers.row(id) == match before.offers.row(id) {
      some(offer) if id == visitor_id => some(Offer { ..offer, copy_id })
      some(offer) if offer.is_open() and offer.copy_id == copy_id =>
        some(Offer { ..offer, status: :lapsed })
      else => before.offers.row(id)
    }
  }
}

// Nobody loses an offer that stood, or their answer to it.
pub spec fn costs_nobody(before: State, after: State, today: Date) -> Bool {
  every id: Text {
    if before.standing_offer_to(id, today) is some(offer) {
      after.standing_offer_to(id, today) is some(kept)
        and kept == Offer { ..offer, copy_id: kept.copy_id }
    }
  }
}

// `kept_for` names whom to put the copy aside for. If their offer has switched, `freed_copy_id` is
// the copy that it was for.
pub data Arrival { kept_for: Text?, freed_copy_id: Text? }

// Saves a copy as being on the shelf, and keeps it for whoever should have it.
pub fn receive(
  edit db: State,
  staff: Staff,
  edit tx: Tx,
  copy_id: Str,
  arrived: BookCopy,
) -> Arrival {
  proved require arrived.loan is none

  claim identical(db, State { ..old db, copies: db.copies, offers: db.offers })
  claim db.copies.row(copy_id) == arrived and db.copies.differs_only_at(old db.copies, copy_id)
  claim is_given_out(old db, db, copy_id, calendar.today(old tx.now))

  // The desk is told who has the copy, and is only told to shelve one that's nobody's.
  claim (result.kept_for is not none) == is_spoken_for(db, copy_id, calendar.today(old tx.now))
  claim every id: Text {
    if db.standing_offer_to(id, calendar.today(old tx.now))?.copy_id == copy_id {
      result.kept_for == visitor_name(db, id)
    }
  }

  today = calendar.today(tx.now)
  first = next_to_switch(db, staff, copy_id, arrived.book_id, today)
  db.copies.put(copy_id, arrived)
  if first is some(offeree) {
    switch_offer(edit db, offeree, copy_id)
    prove is_next_to_switch(old db, offeree.visitor_id, arrived.book_id, today)
      and only_switches(old db, db, offeree.visitor_id, copy_id)
  }

  offer_mail.announce_return(db, edit tx, copy_id)
  Arrival {
    kept_for: offeree_of(db, staff, copy_id, today).map(it => visitor_name(db, it.visitor_id)),
    freed_copy_id: first?.offer.copy_id,
  }
}

fn switch_offer(edit db: State, offeree: Offeree, copy_id: Str) {
  proved require db.offers.row(offeree.visitor_id) == offeree.offer

  claim identical(db, State { ..old db, offers: db.offers })
  claim only_switches(old db, db, offeree.visitor_id, copy_id)

  // If the change at midnight is late, an offer that it would have ended still has the copy.
  if db.offers.find(it => it.held_copy, copy_id) is some((visitor_id, spoiled)) {
    db.offers.put(visitor_id, Offer { ..spoiled, status: :lapsed })
  }

  db.offers.put(offeree.visitor_id, Offer { ..offeree.offer, copy_id })
}

// A visitor whose offer stands.
data Offeree { visitor_id: Text, profile: Profile, offer: Offer }

spec fn Offeree.is_saved_in(self, db: State, today: Date) -> Bool {
  identical(db.profile_of(@visitor_id), some(@profile))
    and db.standing_offer_to(@visitor_id, today) == @offer
}

fn offeree_of(db: State, staff: Staff, copy_id: Str, today: Date) -> Offeree? {
  claim every id: Text {
    (result?.visitor_id == id) == (db.standing_offer_to(id, today)?.copy_id == copy_id)
  }

  claim if result is some(offeree) {
    offeree.is_saved_in(db, today) and offeree.offer.copy_id == copy_id
  }

  (visitor_id, _) = try db.offers.find(it => it.held_copy, copy_id)
  profile = try access.profile_for_librarian(db, staff, visitor_id)
  Offeree { visitor_id, profile, offer: try db.standing_offer(visitor_id, profile, today) }
}

// Returns the visitor whose offer should switch to this copy, if there's one.
fn next_to_switch(db: State, staff: Staff, copy_id: Str, book_id: Str, today: Date) -> Offeree? {
  claim if result is some(first) {
    first.is_saved_in(db, today)
      and is_next_to_switch(db, first.visitor_id, book_id, today)
      and not is_spoken_for(db, copy_id, today)
  } else {
    is_spoken_for(db, copy_id, today)
      or every id: Text { not awaits_return(db, id, book_id, today) }
  }

  if offeree_of(db, staff, copy_id, today) is not none { return none }
  offerees_awaiting_return(db, staff, book_id, today).min_by(
    it => (
      it.offer.status is not :taken,
      it.profile.wishes.leaves.day_number(),
      it.profile.asked_at.ms(),
    )
  )
}

fn offerees_awaiting_return(db: State, staff: Staff, book_id: Str, today: Date) -> List<Offeree> {
  claim every it in result {
    it.is_saved_in(db, today) and awaits_return(db, it.visitor_id, book_id, today)
  }

  claim every id: Text {
    if awaits_return(db, id, book_id, today) { result.any(it => it.visitor_id == id) }
  }

  copy_ids = db.copies.all_with_key(it => it.book, book_id).keys()
  prove every id: Text { copy_ids.has(id) == (db.copies.row(id)?.book_id == book_id) }

  var found = List<Offeree>()
  for done, copy_id in copy_ids {
    invariant every it in found {
      it.is_saved_in(db, today) and awaits_return(db, it.visitor_id, book_id, today)
    }

    invariant every id: Text {
      if awaits_return(db, id, book_id, today)
          and db.offers.row(id) is some(offer)
          and copy_ids[..done].has(offer.copy_id) {
        found.any(it => it.visitor_id == id)
      }
    }

    if db.copies.get(copy_id)?.loan is none { continue }
    if offeree_of(db, staff, copy_id, today) is some(offeree) { found.push(offeree) }
  }

  found
}
