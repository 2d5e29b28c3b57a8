// A visitor's side of an offer. on_behalf.stet makes the same calls for a desk card, through
// `accept_for` and `decline_for`.
import calls { Seen }
import time { Date }
import server/backend { Now, User }
import ../share/books { Details }
import ./access
import ./account
import ./calendar
import ./refusals { Caller, refusal_to }
import ./shelves
import ./state { Offer, Profile, State }

// The page passes this back to take a book, so that nobody agrees to a wait that they weren't
// shown. `due` is none for a copy that's on the shelf.
pub data ShownOffer { key id: Text, book: Details, due: Date?, librarian: Text, is_taken: Bool }

pub fn shown(db: State, offer: Offer) -> ShownOffer {
  ShownOffer {
    id: offer.id,
    book: db.details_of(offer.book_id),
    due: db.copies.get(offer.copy_id)?.loan?.due,
    librarian: account.name_of(db, offer.librarian_id),
    is_taken: offer.status is :taken,
  }
}

// ## Taking an offer

// A standing offer can be taken, provided that the caller has seen it as it is now.
pub spec fn may_take(db: State, visitor_id: Str, seen: Seen<ShownOffer>, today: Date) -> Bool {
  db.standing_offer_to(visitor_id, today) is some(made)
    and made.id == seen.value.id
    and (made.status is :taken or seen.value == shown(db, made))
}

// The offer that stood still stands, and is taken.
pub spec fn is_taken(before: State, after: State, visitor_id: Str, today: Date) -> Bool {
  before.standing_offer_to(visitor_id, today) is some(made)
    and after.standing_offer_to(visitor_id, today) == Offer { ..made, status: :taken }
}

pub spec fn only_changes_offer(before: State, after: State, visitor_id: Str) -> Bool {
  identical(after, State { ..before, offers: after.offers })
    and after.offers.differs_only_at(before.offers, visitor_id)
}

export mutation accept(user: User, edit db: State, now: Now, seen: Seen<ShownOffer>) {
  claim succeeds == may_take(old db, user.id, seen, calendar.today(now))
  claim if succeeds { is_taken(old db, db, user.id, calendar.today(now)) }
  claim only_changes_offer(old db, db, user.id)

  profile = access.own_profile(db, user) else fail refusal_to(:visitor, :offer_has_ended)
  accept_for(edit db, :visitor, user.id, profile, seen, now)
}

pub fn accept_for(
  edit db: State,
  caller: Caller,
  visitor_id: Str,
  profile: Profile,
  seen: Seen<ShownOffer>,
  now: Moment,
) {
  offer = offer_with_id(db, caller, visitor_id, profile, seen.value.id, calendar.today(now))
  check_as_seen(db, offer, seen)
  if offer.status is not :taken { db.offers.put(visitor_id, Offer { ..offer, status: :taken }) }
}

// Returns the visitor's standing offer, provided that it's the one that the caller means.
pub fn offer_with_id(
  db: State,
  caller: Caller,
  visitor_id: Str,
  profile: Profile,
  offer_id: Str,
  today: Date,
) -> Offer {
  if db.standing_offer(visitor_id, profile, today) is some(offer) and offer.id == offer_id {
    return offer
  }

  fail refusal_to(caller, :offer_has_ended)
}

// Once an offer is taken, there's nothing left to agree to.
pub fn check_as_seen(db: State, offer: Offer, seen: Seen<ShownOffer>) {
  if offer.status is not :taken { seen.check_unchanged(shown(db, offer)) }
}

// ## Declining an offer

// The offer has ended, and they keep their place in the queue. The decline covers its entry, the
// book that the entry now is, the book that they were asked about, and nothing else.
pub spec fn is_declined(
  before: State,
  after: State,
  visitor_id: Str,
  asked_about: Details,
) -> Bool {
  refused = before.offers.row(visitor_id) else return false
  entry = before.books.row(refused.book_id) else return false
  earlier = before.profile_of(visitor_id) else return false
  later = after.profile_of(visitor_id) else return false
  (saved, asked) = (state.identity(entry.details), state.identity(asked_about))
  later.declined == earlier.declined + [refused.book_id]
    and later.declined_as
      == if asked == saved {
        earlier.declined_as + [saved]
      } else {
        earlier.declined_as + [saved] + [asked]
      }
    and later == Profile { ..earlier, declined: later.declined, declined_as: later.declined_as }
    and after.offers.row(visitor_id) is none
}

// No entry for this book could be suggested to them.
pub spec fn is_ruled_out(db: State, visitor_id: Str, book: Details) -> Bool {
  profile = db.profile_of(visitor_id) else return false
  every book_id: Text, today: Date {
    if db.books.row(book_id) is some(entry)
        and state.identity(entry.details) == state.identity(book) {
      not shelves.is_choice(db, profile, book_id, today)
    }
  }
}

// The request goes back in the queue. A decline counts even if the offer has just lapsed or been
// withdrawn, or its entry has been edited, since the visitor has still said no to that book. So
// `asked` is the offer as it was in the question, and isn't a `Seen` that has to be unchanged.
export mutation decline(user: User, edit db: State, asked: ShownOffer) {
  claim succeeds
    == (old db.profile_of(user.id) is not none and old db.offers.row(user.id)?.id == asked.id)
  claim if succeeds { is_declined(old db, db, user.id, asked.book) }
  claim if succeeds { is_ruled_out(db, user.id, asked.book) }

  profile = access.own_profile(db, user) else fail refusal_to(:visitor, :offer_has_ended)
  decline_for(edit db, :visitor, user.id, profile, asked)
}

pub fn decline_for(
  edit db: State,
  caller: Caller,
  visitor_id: Str,
  profile: Profile,
  asked: ShownOffer,
) {
  offer = db.offers.get(visitor_id) else fail refusal_to(caller, :offer_has_ended)
  if offer.id != asked.id { fail refusal_to(caller, :offer_has_ended) }

  (saved, asked_about) = (state.identity(db.details_of(offer.book_id)), state.identity(asked.book))
  var declining = copy profile
  declining.declined.push(offer.book_id)
  declining.declined_as.push(saved)
  if asked_about != saved { declining.declined_as.push(asked_about) }
  db.put_profile(visitor_id, declining)
  db.offers.remove(visitor_id)
}
