// A librarian's side of an offer.
import calls { Seen }
import server/backend { Now, Staff, Tx }
import ../share/reading
import ./access
import ./answers { ShownOffer }
import ./calendar
import ./matching { Obstacle, Stock }
import ./offer_mail
import ./refusals { refusal_to }
import ./shelves
import ./state { BookCopy, Loan, Offer, Profile, State }

table why_not(obstacle: Obstacle) -> Str {
  :other_language => "That book isn't in one of their languages."
  :declined       => "They have declined that book."
  :borrowed       => "They have borrowed that book before."
  :too_long       => "They can't finish that book before they leave."
  :on_offer       => "That copy is on offer to another visitor."
  :overdue        => "That copy is overdue. Check it in or give it a new date first."
  :back_too_late  => "That copy won't be back in time for them to finish it."
}

// The librarian's screen may be out of date, so everything is tested again here.
export mutation make(staff: Staff, edit db: State, edit tx: Tx, visitor_id: Text, copy_id: Text) {
  spec day = calendar.today(old tx.now)

  // Any of a waiting visitor's choices can be offered to them, and nothing else can.
  claim succeeds
    == (old db.profile_of(visitor_id) is some(asking)
      and asking.is_asking(day)
      and (old db).standing_offer(visitor_id, asking, day) is none
      and old db.copies.row(copy_id) is some(chosen)
      and shelves.could_have(old db, asking, chosen.book_id, copy_id, day))

  // The offer stands, so it won't lapse as the change ends.
  claim if succeeds {
    db.profile_of(visitor_id) is some(asking)
      and db.standing_offer(visitor_id, asking, day) is some(made)
      and made.copy_id == copy_id
      and made.status is :offered
  }

  claim answers.only_changes_offer(old db, db, visitor_id)

  today = calendar.today(tx.now)
  profile = access.asking_profile_for_librarian(db, staff, visitor_id, today)
  if db.standing_offer(visitor_id, profile, today) is not none {
    fail calls.invalid("They already have an offer.")
  }

  saved = db.copies.get(copy_id) else fail calls.not_found("That copy has been removed.")
  (book_id, book) = (saved.book_id, db.details_of(saved.book_id))
  stock = Stock {
    book_id,
    book,
    identity: state.identity(book),
    copies: [shelves.stock_copy(db, copy_id, saved)],
  }

  if matching.obstacle(profile, stock, today) is some(obstacle) {
    fail calls.invalid(why_not(obstacle))
  }

  offer = Offer { id: tx.new_id(), book_id, copy_id, librarian_id: staff.id, status: :offered }
  db.offers.put(visitor_id, offer)
  if not db.desk_cards.has(visitor_id) { offer_mail.announce_offer(edit tx, visitor_id, offer.id) }
}

// This puts the request back in the queue, and doesn't count as a decline.
export mutation withdraw(_: Staff, edit db: State, visitor_id: Text, seen: Seen<ShownOffer>) {
  offer = db.offers.get(visitor_id) else fail refusal_to(:librarian, :offer_has_ended)
  if not offer.is_open() { fail refusal_to(:librarian, :offer_has_ended) }

  seen.check_unchanged(answers.shown(db, offer))
  db.offers.put(visitor_id, Offer { ..offer, status: :withdrawn })
}

// All that a hand-over changes, which the proofs of the rules go by.
pub spec fn only_lends(before: State, after: State, visitor_id: Str) -> Bool {
  offer = before.offers.row(visitor_id) else return false
  saved = before.copies.row(offer.copy_id) else return false
  profile = before.profile_of(visitor_id) else return false
  loan = after.copies.row(offer.copy_id)?.loan else return false
  closed = after.profile_of(visitor_id) else return false
  identical(after, State {
    ..before,
    copies: after.copies,
    profiles: after.profiles,
    offers: after.offers,
  })
    and after.copies.differs_only_at(before.copies, offer.copy_id)
    and after.profiles.differs_only_at(before.profiles, visitor_id)
    and after.offers.differs_only_at(before.offers, visitor_id)
    and after.copies.row(offer.copy_id) == BookCopy { ..saved, loan }
    and loan.borrower_id == visitor_id
    and closed == Profile { ..profile, status: :closed, borrowed: closed.borrowed }
    and closed.borrowed == profile.borrowed + [offer.book_id]
    and after.offers.row(visitor_id) is none
}

// Lends a visitor the copy that they've taken. It's due on the morning after they should finish it.
export mutation hand_over(
  staff: Staff,
  edit db: State,
  now: Now,
  visitor_id: Text,
  offer_id: Text,
) {
  spec standing = (old db).standing_offer_to(visitor_id, calendar.today(now))
  claim succeeds
    == (standing is some(taken)
      and taken.id == offer_id
      and taken.status is :taken
      and old db.copies.row(taken.copy_id)?.loan is none)

  claim if succeeds { only_lends(old db, db, visitor_id) }

  // It's lent to them, is due no later than they leave, and won't be suggested to them again.
  claim if succeeds and standing is some(taken) {
    db.copies.row(taken.copy_id)?.loan is some(loan)
      and loan.borrower_id == visitor_id
      and db.profile_of(visitor_id) is some(closed)
      and loan.due.day_number() <= closed.wishes.leaves.day_number()
      and closed.borrowed.has(taken.book_id)
  }

  // It isn't expected back before they could finish it, so nobody else is promised it too soon.
  claim if succeeds and standing is some(taken) {
    db.copies.row(taken.copy_id)?.loan is some(loan)
      and db.books.row(taken.book_id) is some(book)
      and old db.profile_of(visitor_id) is some(asking)
      and reading.days_to_read(book.details.pages, asking.wishes.pace)
        == loan.due.day_number() - calendar.today(now).day_number()
  }

  today = calendar.today(now)
  profile = access.asking_profile_for_librarian(db, staff, visitor_id, today)
  offer = answers.offer_with_id(db, :librarian, visitor_id, profile, offer_id, today)
  if offer.status is not :taken {
    fail calls.invalid("They haven't said that they'll take it yet.")
  }

  lend_offered_copy(edit db, visitor_id, profile, offer, now)
}

pub fn lend_offered_copy(
  edit db: State,
  visitor_id: Str,
  profile: Profile,
  offer: Offer,
  now: Moment,
) {
  saved = db.copies.get(offer.copy_id) else panic("a standing offer has a copy")
  if saved.loan is not none {
    fail calls.invalid("That copy is still out. Check it in first.")
  }

  days = reading.days_to_read(db.details_of(offer.book_id).pages, profile.wishes.pace)
  due = calendar.today(now).plus_days(days) else panic("that's no later than they leave")
  db.copies.put(offer.copy_id, BookCopy {
    ..saved,
    loan: Loan { borrower_id: visitor_id, since: now, due },
  })

  db.close_request(
    visitor_id,
    Profile { ..profile, borrowed: profile.borrowed + [offer.book_id] },
    :closed,
  )
}
