// A visitor moves a desk card to their own account, by entering its code.
import calls
import time { Date }
import server/backend { Now, User }
import ./access
import ./calendar
import ./codes
import ./requests
import ./state { BookCopy, Identity, Loan, Profile, State }

// Nobody has more than one of these, so a card and an account can't both have one.
type Business = request | book

fn business_of(db: State, visitor_id: Str, profile: Profile?, today: Date) -> Business? {
  claim result
    == if db.has_lent_to(visitor_id) {
      some(Business.book)
    } else if profile is some(saved) and saved.is_asking(today) {
      some(Business.request)
    } else {
      none
    }

  if requests.book_in_hand(db, visitor_id) is not none { return :book }
  if profile is some(saved) and saved.is_asking(today) { :request } else { none }
}

table clash(of_card: Business, of_account: Business) -> Str {
  :request | :request => "Your card has an open request, and so do you. Cancel yours, and enter the code again."
  :book    | :request => "Your card has a book out, and you have an open request. Cancel it, and enter the code again."
  :request | :book    => "Your card has an open request, and you have a book out. Bring it back, and enter the code again."
  :book    | :book    => "Your card has a book out, and so do you. Bring one back, and enter the code again."
}

spec fn is_served(db: State, visitor_id: Str, today: Date) -> Bool {
  db.has_lent_to(visitor_id)
    or (db.profile_of(visitor_id) is some(profile) and profile.is_asking(today))
}

const bad_code = "That code doesn't work. Check it, or ask at the desk for a new one."

export mutation enter_code(user: User, edit db: State, now: Now, code: Text) {
  spec hash = codes.hash(code)
  spec day = calendar.today(now)

  // A code works just when it's a card's, is in time, and only one of the two is being served.
  claim succeeds == any id: Text {
    (old db).has_live_code(id, hash, now)
      and not (is_served(old db, id, day) and is_served(old db, user.id, day))
  }

  claim succeeds or identical(db, old db)

  // It moves that card, and no other.
  claim if succeeds {
    every id: Text {
      db.desk_cards.row(id)
        == if (old db).has_live_code(id, hash, now) { none } else { (old db).desk_cards.row(id) }
    }
  }

  // No book that either of them has declined can be suggested afterward.
  claim if succeeds {
    every id: Text, book_id: Text, book: Identity {
      if (id == user.id or (old db).has_live_code(id, hash, now))
          and (old db).profile_of(id) is some(earlier)
          and earlier.has_declined(book_id, book) {
        db.profile_of(user.id) is some(later) and later.has_declined(book_id, book)
      }
    }
  }

  (card_id, card_profile) = access.card_with_code(db, codes.hash(code), now)
    else fail calls.invalid(bad_code, field: "code")
  if user.id == "" or db.desk_cards.has(user.id) { panic("the caller has an account") }

  (own, today) = (access.own_profile(db, user), calendar.today(now))
  of_card = business_of(db, card_id, card_profile, today)
  of_account = business_of(db, user.id, own, today)
  if of_card is some(brought) and of_account is some(had) {
    fail calls.invalid(clash(brought, had))
  }

  if own is none and of_account is not none { panic("a borrower has asked for a book") }

  latest = if own is some(kept) and of_card is none { kept } else { card_profile }
  db.put_profile(user.id, Profile {
    ..latest,
    declined: (own?.declined else []) + card_profile.declined,
    declined_as: (own?.declined_as else []) + card_profile.declined_as,
    borrowed: (own?.borrowed else []) + card_profile.borrowed,
  })

  // An offer that either of them has declined lapses as the change ends.
  offer = db.offers.get(card_id)
  db.offers.remove(card_id)
  if card_profile.is_asking(today) {
    if offer is some(made) { db.offers.put(user.id, made) } else { db.offers.remove(user.id) }
  }

  move_loan(edit db, card_id, user.id)
  db.profiles.remove(card_id)
  db.desk_cards.remove(card_id)
  db.to_tell.remove(card_id)
}

fn move_loan(edit db: State, card_id: Str, account_id: Str) {
  claim every id: Text {
    if (old db).copies.row(id) is some(lent)
        and lent.loan is some(loan)
        and loan.borrower_id == card_id {
      db.copies.row(id) == BookCopy { ..lent, loan: Loan { ..loan, borrower_id: account_id } }
    } else {
      db.copies.row(id) == (old db).copies.row(id)
    }
  }

  copy_ids = db.copies.all_with_key(it => it.borrower, card_id).keys()
  if copy_ids.size > 1 { panic("a visitor has one book at a time") }
  copy_id = copy_ids.first() else return
  lent = db.copies.get(copy_id) else panic("the index has it")
  loan = lent.loan else panic("it has a borrower")
  db.copies.put(copy_id, BookCopy { ..lent, loan: Loan { ..loan, borrower_id: account_id } })
}
