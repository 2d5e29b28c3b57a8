// A visitor's side of an offer.
import calls { Seen }
import time { Date }
import server/backend { Now, User }
import ../share/books { Details }
import ./access
import ./account
import ./calendar
import ./shelves
import ./state { Offer, Profile, State }

// The page passes this back to take a book, so that nobody agrees to a wait that they weren't
// shown. `due` is none for a copy that's on the shelf.
pub data ShownOffer { key id: Text, book: Details, due: Date?, librarian: Text, is_taken: Bool }

pub fn shown(db: State, offer: Offer) -> ShownOffer {
  ShownOffer {
    id: offer.id,
    book: db.details_of(offer.book_id),
    due: db.copies.get(offer.copy_id)?.loan?.due,
    librarian: account.name_of(db, offer.librarian_id),
    is_taken: offer.status is :taken,
  }
}

const offer_has_ended = "That book is no longer on offer to you."

export mutation accept(user: User, edit db: State, now: Now, seen: Seen<ShownOffer>) {
  // A visitor can take a standing offer, provided that they've seen it as it is now.
  spec standing = (old db).standing_offer_to(user.id, calendar.today(now))
  claim succeeds
    == (standing is some(made)
      and made.id == seen.value.id
      and (made.status is :taken or seen.value == shown(old db, made)))
  claim if succeeds and standing is some(made) {
    db.standing_offer_to(user.id, calendar.today(now)) == Offer { ..made, status: :taken }
  }

  claim identical(db, State { ..old db, offers: db.offers })
  claim db.offers.differs_only_at(old db.offers, user.id)

  profile = access.own_profile(db, user) else fail calls.invalid(offer_has_ended)
  offer = db.standing_offer(user.id, profile, calendar.today(now))
    else fail calls.invalid(offer_has_ended)
  if offer.id != seen.value.id { fail calls.invalid(offer_has_ended) }
  take_offer(edit db, user.id, offer, seen)
}

pub fn take_offer(edit db: State, visitor_id: Str, offer: Offer, seen: Seen<ShownOffer>) {
  if offer.status is :taken { return }

  seen.check_unchanged(shown(db, offer))
  db.offers.put(visitor_id, Offer { ..offer, status: :taken })
}

// The offer has ended, and they keep their place in the queue. The decline covers its entry, the
// book that the entry now is, the book that they were asked about, and nothing else.
pub spec fn is_declined(
  before: State,
  after: State,
  visitor_id: Str,
  asked_about: Details,
) -> Bool {
  refused = before.offers.row(visitor_id) else return false
  entry = before.books.row(refused.book_id) else return false
  earlier = before.profile_of(visitor_id) else return false
  later = after.profile_of(visitor_id) else return false
  (saved, asked) = (state.identity(entry.details), state.identity(asked_about))
  later.declined == earlier.declined + [refused.book_id]
    and later.declined_as
      == if asked == saved {
        earlier.declined_as + [saved]
      } else {
        earlier.declined_as + [saved] + [asked]
      }
    and later == Profile { ..earlier, declined: later.declined, declined_as: later.declined_as }
    and after.offers.row(visitor_id) is none
}

// No entry for this book could be suggested to them.
pub spec fn is_ruled_out(db: State, visitor_id: Str, book: Details) -> Bool {
  profile = db.profile_of(visitor_id) else return false
  every book_id: Text, today: Date {
    if db.books.row(book_id) is some(entry)
        and state.identity(entry.details) == state.identity(book) {
      not shelves.is_choice(db, profile, book_id, today)
    }
  }
}

// The request goes back in the queue. A decline counts even if the offer has just lapsed or been
// withdrawn, or its entry has been edited, since the visitor has still said no to that book. So
// `asked` is the offer as it was in the question, and isn't a `Seen` that has to be unchanged.
export mutation decline(user: User, edit db: State, asked: ShownOffer) {
  claim succeeds
    == (old db.profile_of(user.id) is not none and old db.offers.row(user.id)?.id == asked.id)
  claim if succeeds { is_declined(old db, db, user.id, asked.book) }
  claim if succeeds { is_ruled_out(db, user.id, asked.book) }

  profile = access.own_profile(db, user) else fail calls.invalid(offer_has_ended)
  offer = db.offers.get(user.id) else fail calls.invalid(offer_has_ended)
  if offer.id != asked.id { fail calls.invalid(offer_has_ended) }
  decline_offer(edit db, user.id, profile, offer, asked.book)
}

pub fn decline_offer(
  edit db: State,
  visitor_id: Str,
  profile: Profile,
  offer: Offer,
  asked_about: Details,
) {
  (saved, asked) = (state.identity(db.details_of(offer.book_id)), state.identity(asked_about))
  var declining = copy profile
  declining.declined.push(offer.book_id)
  declining.declined_as.push(saved)
  if asked != saved { declining.declined_as.push(asked) }
  db.put_profile(visitor_id, declining)
  db.offers.remove(visitor_id)
}
