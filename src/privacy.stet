// Proves that what a visitor is sent doesn't depend on another visitor's name, request, offer or
// loan. Each function makes one call on two stores that look alike, and compares the replies,
// refusals or mails. After a write they still look alike, so nothing was copied for a later reply
// to show. Nothing calls this code. Add a function for each new export that a visitor can call.
import calls { CallError, Edit, Seen }
import server/backend { Now, User }
import ../share/reading { Wishes }
import ./access
import ./account
import ./account { Me }
import ./answers
import ./answers { ShownOffer }
import ./calendar
import ./codes
import ./moves
import ./offer_mail
import ./offer_mail { Letter }
import ./requests
import ./requests { MyBook, Request }
import ./shelves
import ./state { State }

// Two stores look alike to a visitor if they agree on the catalog, on when each copy is due and
// whether it's on offer, and on that visitor's own rows. All else may differ.
spec fn look_alike_to(one: State, other: State, visitor_id: Str) -> Bool {
  same_loan = every id: Text {
    (one.copies.row(id)?.loan?.borrower_id == visitor_id)
      == (other.copies.row(id)?.loan?.borrower_id == visitor_id)
  }

  same_librarian = if one.offers.row(visitor_id) is some(offer) {
    one.names.row(offer.librarian_id) == other.names.row(offer.librarian_id)
  } else {
    true
  }

  identical(one.books, other.books)
    and shelves.have_same_copies(one, other)
    and one.names.row(visitor_id) == other.names.row(visitor_id)
    and identical(one.profile_of(visitor_id), other.profile_of(visitor_id))
    and one.offers.row(visitor_id) == other.offers.row(visitor_id)
    and same_loan
    and same_librarian
}

pub spec fn look_alike(one: State, other: State, user: User) -> Bool {
  look_alike_to(one, other, user.id)
}

type Outcome<T, E> = replied(T) | refused(E)

fn outcome<T, E>(call: fn() -> T fails E) -> Outcome<T, E> {
  :replied(call() catch failure { return :refused(failure) })
}

pub fn me_tells_nothing(one: State, other: State, user: User) -> ProofOnly<Bool> fails nothing {
  proved require one.is_valid() and other.is_valid() and look_alike(one, other, user)
  claim result

  here = outcome(() => account.me(user, one))
  there = outcome(() => account.me(user, other))
  proof_only(identical(here, there))
}

pub fn my_book_tells_nothing(one: State, other: State, user: User, now: Now) -> ProofOnly<Bool>
    fails nothing {
  proved require one.is_valid() and other.is_valid() and look_alike(one, other, user)
  claim result

  // Each part of the reply agrees. It takes real calls to show that, since a proof doesn't know
  // that code which builds a list returns.
  (stock_here, stock_there) = (shelves.stock(one), shelves.stock(other))
  proof shelves.catalogs_agree(one, other, stock_here, stock_there)
  (held_here, held_there) =
    (requests.book_in_hand(one, user.id), requests.book_in_hand(other, user.id))
  prove identical(held_here, held_there)
  if access.own_profile(one, user) is some(profile) {
    today = calendar.today(now)
    listed_here = requests.possibilities(one, profile, today)
    listed_there = requests.possibilities(other, profile, today)
    prove identical(listed_here, listed_there)
  }

  here = outcome(() => requests.mine(user, one, now))
  there = outcome(() => requests.mine(user, other, now))
  proof_only(identical(here, there))
}

pub fn asking_tells_nothing(
  edit one: State,
  edit other: State,
  user: User,
  now: Now,
  wishes: Wishes,
) -> ProofOnly<Bool> fails nothing {
  proved require one.is_valid() and other.is_valid() and look_alike(one, other, user)
  claim result
  claim look_alike(one, other, user)

  here = outcome(() => requests.ask(user, edit one, now, wishes))
  there = outcome(() => requests.ask(user, edit other, now, wishes))
  proof_only(identical(here, there))
}

pub fn changing_tells_nothing(
  edit one: State,
  edit other: State,
  user: User,
  now: Now,
  change: Edit<Wishes>,
) -> ProofOnly<Bool> fails nothing {
  proved require one.is_valid() and other.is_valid() and look_alike(one, other, user)
  claim result
  claim look_alike(one, other, user)

  here = outcome(() => requests.change(user, edit one, now, change))
  there = outcome(() => requests.change(user, edit other, now, change))
  proof_only(identical(here, there))
}

pub fn canceling_tells_nothing(
  edit one: State,
  edit other: State,
  user: User,
  now: Now,
  seen: Seen<Request>,
) -> ProofOnly<Bool> fails nothing {
  proved require one.is_valid() and other.is_valid() and look_alike(one, other, user)
  claim result
  claim look_alike(one, other, user)

  here = outcome(() => requests.cancel(user, edit one, now, seen))
  there = outcome(() => requests.cancel(user, edit other, now, seen))
  proof_only(identical(here, there))
}

pub fn taking_tells_nothing(
  edit one: State,
  edit other: State,
  user: User,
  now: Now,
  seen: Seen<ShownOffer>,
) -> ProofOnly<Bool> fails nothing {
  proved require one.is_valid() and other.is_valid() and look_alike(one, other, user)
  claim result
  claim look_alike(one, other, user)

  here = outcome(() => answers.accept(user, edit one, now, seen))
  there = outcome(() => answers.accept(user, edit other, now, seen))

  // Taking an offer leaves the same copies on offer.
  prove every id: Text { one.has_offer_of(id) == (old one).has_offer_of(id) }
  prove every id: Text { other.has_offer_of(id) == (old other).has_offer_of(id) }

  proof_only(identical(here, there))
}

pub fn declining_tells_nothing(
  edit one: State,
  edit other: State,
  user: User,
  asked: ShownOffer,
) -> ProofOnly<Bool> fails nothing {
  proved require one.is_valid() and other.is_valid() and look_alike(one, other, user)
  claim result
  claim look_alike(one, other, user)

  here = outcome(() => answers.decline(user, edit one, asked))
  there = outcome(() => answers.decline(user, edit other, asked))
  proof_only(identical(here, there))
}

// The stores agree on the card that this code would move, if there's one. So a code that's used,
// replaced or expired in one gets the same refusal as a code that the other has never known.
pub fn entering_a_code_tells_nothing(
  edit one: State,
  edit other: State,
  user: User,
  now: Now,
  code: Text,
) -> ProofOnly<Bool> fails nothing {
  proved require one.is_valid() and other.is_valid() and look_alike(one, other, user)
  proved require every id: Text {
    if one.has_live_code(id, codes.hash(code), now) {
      other.has_live_code(id, codes.hash(code), now) and look_alike_to(one, other, id)
    } else {
      not other.has_live_code(id, codes.hash(code), now)
    }
  }

  claim result
  claim look_alike(one, other, user)

  found_here = access.card_with_code(one, codes.hash(code), now)
  found_there = access.card_with_code(other, codes.hash(code), now)
  prove identical(found_here, found_there)
  prove one.has_lent_to(user.id) == other.has_lent_to(user.id)
  prove if found_here is some((id, _)) { one.has_lent_to(id) == other.has_lent_to(id) }

  here = outcome(() => moves.enter_code(user, edit one, now, code))
  there = outcome(() => moves.enter_code(user, edit other, now, code))

  if here is :replied(_) and found_here is some((card_id, profile)) {
    is_asking = profile.is_asking(calendar.today(now))
    proof frees_one_copy(old one, one, card_id, user.id, is_asking)
    proof frees_one_copy(old other, other, card_id, user.id, is_asking)
  }

  proof_only(identical(here, there))
}

// A move leaves the same copies on offer, apart from that of the one offer that it drops.
proof fn frees_one_copy(
  before: State,
  after: State,
  card_id: Text,
  account_id: Text,
  is_asking: Bool,
) {
  require before.is_valid() and card_id != account_id
  require after.offers.row(card_id) is none
  require after.offers.row(account_id)
    == before.offers.row(if is_asking { card_id } else { account_id })
  require every id: Text {
    id == card_id or id == account_id or after.offers.row(id) == before.offers.row(id)
  }

  claim every copy_id: Text {
    dropped = before.offers.row(if is_asking { account_id } else { card_id })
    is_freed = dropped is some(offer) and offer.is_open() and offer.copy_id == copy_id
    after.has_offer_of(copy_id) == (before.has_offer_of(copy_id) and not is_freed)
  }
}

pub fn mail_tells_nothing(one: State, other: State, user: User, letter: Letter) -> ProofOnly<Bool>
    fails nothing {
  proved require letter.visitor_id == user.id and look_alike(one, other, user)
  claim result

  here = offer_mail.words_for(one, letter)
  there = offer_mail.words_for(other, letter)
  proof_only(identical(here, there))
}
