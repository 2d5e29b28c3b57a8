// Proves that what a visitor is sent doesn't depend on another visitor's name, request, offer or
// loan. Each function makes one call on two stores that look alike, and compares the replies,
// refusals or mails. After a write they still look alike, so nothing was copied for a later reply
// to show. Nothing calls this code. Add a function for each new export that a visitor can call.
import calls { CallError, Edit, Seen }
import server/backend { Now, User }
import ../share/reading { Wishes }
import ./access
import ./account
import ./account { Me }
import ./answers
import ./answers { ShownOffer }
import ./calendar
import ./offer_mail
import ./offer_mail { Letter }
import ./requests
import ./requests { MyBook, Request }
import ./shelves
import ./state { State }

// Two stores look alike to a visitor if they agree on the catalog, on when each copy is due and
// whether it's on offer, and on that visitor's own rows. All else may differ.
pub spec fn look_alike(one: State, other: State, user: User) -> Bool {
  same_loan = every id: Text {
    (one.copies.row(id)?.loan?.borrower_id == user.id)
      == (other.copies.row(id)?.loan?.borrower_id == user.id)
  }

  same_librarian = if one.offers.row(user.id) is some(offer) {
    one.names.row(offer.librarian_id) == other.names.row(offer.librarian_id)
  } else {
    true
  }

  identical(one.books, other.books)
    and shelves.have_same_copies(one, other)
    and one.names.row(user.id) == other.names.row(user.id)
    and identical(one.card_of(user.id), other.card_of(user.id))
    and one.offers.row(user.id) == other.offers.row(user.id)
    and same_loan
    and same_librarian
}

type Outcome<T, E> = replied(T) | refused(E)

fn outcome<T, E>(call: fn() -> T fails E) -> Outcome<T, E> {
  :replied(call() catch failure { return :refused(failure) })
}

pub fn me_tells_nothing(one: State, other: State, user: User) -> ProofOnly<Bool> fails nothing {
  proved require one.is_valid() and other.is_valid() and look_alike(one, other, user)
  claim result

  here = outcome(() => account.me(user, one))
  there = outcome(() => account.me(user, other))
  proof_only(identical(here, there))
}

pub fn my_book_tells_nothing(one: State, other: State, user: User, now: Now) -> ProofOnly<Bool>
    fails nothing {
  proved require one.is_valid() and other.is_valid() and look_alike(one, other, user)
  claim result

  // Each part of the reply agrees. It takes real calls to show that, since a proof doesn't know
  // that code which builds a list returns.
  (stock_here, stock_there) = (shelves.stock(one), shelves.stock(other))
  proof shelves.catalogs_agree(one, other, stock_here, stock_there)
  (held_here, held_there) =
    (requests.book_in_hand(one, user.id), requests.book_in_hand(other, user.id))
  prove identical(held_here, held_there)
  if access.own_card(one, user) is some(card) {
    today = calendar.today(now)
    listed_here = requests.possibilities(one, card, today)
    listed_there = requests.possibilities(other, card, today)
    prove identical(listed_here, listed_there)
  }

  here = outcome(() => requests.mine(user, one, now))
  there = outcome(() => requests.mine(user, other, now))
  proof_only(identical(here, there))
}

pub fn asking_tells_nothing(
  edit one: State,
  edit other: State,
  user: User,
  now: Now,
  wishes: Wishes,
) -> ProofOnly<Bool> fails nothing {
  proved require one.is_valid() and other.is_valid() and look_alike(one, other, user)
  claim result
  claim look_alike(one, other, user)

  here = outcome(() => requests.ask(user, edit one, now, wishes))
  there = outcome(() => requests.ask(user, edit other, now, wishes))
  proof_only(identical(here, there))
}

pub fn changing_tells_nothing(
  edit one: State,
  edit other: State,
  user: User,
  now: Now,
  change: Edit<Wishes>,
) -> ProofOnly<Bool> fails nothing {
  proved require one.is_valid() and other.is_valid() and look_alike(one, other, user)
  claim result
  claim look_alike(one, other, user)

  here = outcome(() => requests.change(user, edit one, now, change))
  there = outcome(() => requests.change(user, edit other, now, change))
  proof_only(identical(here, there))
}

pub fn canceling_tells_nothing(
  edit one: State,
  edit other: State,
  user: User,
  now: Now,
  seen: Seen<Request>,
) -> ProofOnly<Bool> fails nothing {
  proved require one.is_valid() and other.is_valid() and look_alike(one, other, user)
  claim result
  claim look_alike(one, other, user)

  here = outcome(() => requests.cancel(user, edit one, now, seen))
  there = outcome(() => requests.cancel(user, edit other, now, seen))
  proof_only(identical(here, there))
}

pub fn taking_tells_nothing(
  edit one: State,
  edit other: State,
  user: User,
  now: Now,
  seen: Seen<ShownOffer>,
) -> ProofOnly<Bool> fails nothing {
  proved require one.is_valid() and other.is_valid() and look_alike(one, other, user)
  claim result
  claim look_alike(one, other, user)

  here = outcome(() => answers.accept(user, edit one, now, seen))
  there = outcome(() => answers.accept(user, edit other, now, seen))
  proof_only(identical(here, there))
}

pub fn declining_tells_nothing(
  edit one: State,
  edit other: State,
  user: User,
  offer_id: Text,
) -> ProofOnly<Bool> fails nothing {
  proved require one.is_valid() and other.is_valid() and look_alike(one, other, user)
  claim result
  claim look_alike(one, other, user)

  here = outcome(() => answers.decline(user, edit one, offer_id))
  there = outcome(() => answers.decline(user, edit other, offer_id))
  proof_only(identical(here, there))
}

pub fn mail_tells_nothing(one: State, other: State, user: User, letter: Letter) -> ProofOnly<Bool>
    fails nothing {
  proved require letter.visitor_id == user.id and look_alike(one, other, user)
  claim result

  here = offer_mail.words_for(one, letter)
  there = offer_mail.words_for(other, letter)
  proof_only(identical(here, there))
}
