// What a librarian enters for the holder of a desk card. Each export begins by finding that card,
// so none of them works on an account.
import calls { Edit, Seen }
import server/backend { Now, Staff }
import ../share/reading { Wishes }
import ./access
import ./answers
import ./answers { ShownOffer }
import ./calendar
import ./offers
import ./offers { offer_has_ended }
import ./requests
import ./state { Offer, Profile, State }

export mutation ask(staff: Staff, edit db: State, now: Now, visitor_id: Text, wishes: Wishes) {
  spec day = calendar.today(now)
  claim succeeds
    == (old db.desk_cards.has(visitor_id)
      and not (old db).has_lent_to(visitor_id)
      and not (old db.profile_of(visitor_id) is some(asking) and asking.is_asking(day))
      and 1 <= wishes.leaves.day_number() - day.day_number() <= 366)
  claim if succeeds {
    old db.profile_of(visitor_id) is some(earlier)
      and db.profile_of(visitor_id) == Profile { ..earlier, wishes, status: :open, asked_at: now }
  }

  (_, profile) = access.desk_card(db, staff, visitor_id)
  if requests.book_in_hand(db, visitor_id) is some(in_hand) {
    fail calls.invalid("They still have “{in_hand.book.title}”. Check it in first.")
  }

  if profile.is_asking(calendar.today(now)) {
    fail calls.invalid("They've already asked for a book. You can change that request.")
  }

  requests.open_request(edit db, visitor_id, profile, wishes, now)
}

export mutation change(
  staff: Staff,
  edit db: State,
  now: Now,
  visitor_id: Text,
  change: Edit<Wishes>,
) -> Wishes {
  // Only the wishes change, so the card keeps its place in the queue.
  claim if succeeds {
    old db.desk_cards.has(visitor_id)
      and old db.profile_of(visitor_id) is some(earlier)
      and db.profile_of(visitor_id) == Profile { ..earlier, wishes: result }
      and 1 <= result.leaves.day_number() - calendar.today(now).day_number() <= 366
  }

  (_, profile) = access.desk_card(db, staff, visitor_id)
  if not profile.is_asking(calendar.today(now)) { fail calls.invalid("They have no open request.") }
  requests.change_wishes(edit db, visitor_id, profile, change, now)
}

fn offer_with_id(
  db: State,
  visitor_id: Str,
  profile: Profile,
  offer_id: Str,
  now: Moment,
) -> Offer {
  if db.standing_offer(visitor_id, profile, calendar.today(now)) is some(offer)
      and offer.id == offer_id {
    return offer
  }

  fail calls.invalid(offer_has_ended)
}

// A card's standing offer can be taken, provided that the librarian has seen it as it is now.
spec fn may_take(db: State, visitor_id: Str, standing: Offer?, seen: Seen<ShownOffer>) -> Bool {
  db.desk_cards.has(visitor_id)
    and standing is some(made)
    and made.id == seen.value.id
    and (made.status is :taken or seen.value == answers.shown(db, made))
}

export mutation accept(
  staff: Staff,
  edit db: State,
  now: Now,
  visitor_id: Text,
  seen: Seen<ShownOffer>,
) {
  spec standing = (old db).standing_offer_to(visitor_id, calendar.today(now))
  claim succeeds == may_take(old db, visitor_id, standing, seen)
  claim if succeeds and standing is some(made) {
    db.standing_offer_to(visitor_id, calendar.today(now)) == Offer { ..made, status: :taken }
  }

  claim identical(db, State { ..old db, offers: db.offers })
  claim db.offers.differs_only_at(old db.offers, visitor_id)

  (_, profile) = access.desk_card(db, staff, visitor_id)
  offer = offer_with_id(db, visitor_id, profile, seen.value.id, now)
  answers.take_offer(edit db, visitor_id, offer, seen)
}

// Takes the offer and hands the copy over. If the copy is out, it does neither.
export mutation lend(
  staff: Staff,
  edit db: State,
  now: Now,
  visitor_id: Text,
  seen: Seen<ShownOffer>,
) {
  spec standing = (old db).standing_offer_to(visitor_id, calendar.today(now))
  claim succeeds
    == (may_take(old db, visitor_id, standing, seen)
      and standing is some(made)
      and old db.copies.row(made.copy_id)?.loan is none)
  claim if succeeds and standing is some(made) {
    db.copies.row(made.copy_id)?.loan?.borrower_id == visitor_id
  }

  claim if succeeds { offers.only_lends(old db, db, visitor_id) }

  (_, profile) = access.desk_card(db, staff, visitor_id)
  offer = offer_with_id(db, visitor_id, profile, seen.value.id, now)
  if offer.status is not :taken { seen.check_unchanged(answers.shown(db, offer)) }
  offers.lend_offered_copy(edit db, visitor_id, profile, offer, now)
}

// Like a visitor's own decline, this counts even if the offer has just ended or been edited.
export mutation decline(staff: Staff, edit db: State, visitor_id: Text, asked: ShownOffer) {
  claim succeeds
    == (old db.desk_cards.has(visitor_id) and old db.offers.row(visitor_id)?.id == asked.id)
  claim if succeeds { answers.is_declined(old db, db, visitor_id, asked.book) }
  claim if succeeds { answers.is_ruled_out(db, visitor_id, asked.book) }

  (_, profile) = access.desk_card(db, staff, visitor_id)
  offer = db.offers.get(visitor_id) else fail calls.invalid(offer_has_ended)
  if offer.id != asked.id { fail calls.invalid(offer_has_ended) }
  answers.decline_offer(edit db, visitor_id, profile, offer, asked.book)
}
