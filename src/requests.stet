// A visitor's own request. on_behalf.stet makes the same calls for a desk card, through `ask_for`
// and `change_for`.
import calls { Edit, Seen }
import time { Date }
import server/backend { Now, User }
import ../share/books { Details }
import ../share/reading { Wishes }
import ./access
import ./answers { ShownOffer }
import ./calendar
import ./matching
import ./refusals { Caller, refusal_to }
import ./shelves
import ./state { Offer, Profile, State }

// The page passes this back to cancel, so that a late call can't cancel a newer request.
pub data Request { asked_at: Moment, wishes: Wishes }

// A book that the visitor could still finish. `due` is none for one that's on the shelf.
pub data Possibility { key id: Text, book: Details, due: Date? }

// An offer that ended before the visitor had the book.
pub data Setback { title: Text, was_withdrawn: Bool }

// `last_wishes` saves them typing it all again.
pub data Idle { last_wishes: Wishes? = none, was_closed_by_desk: Bool = false }

pub data Queued { request: Request, possibilities: List<Possibility>, setback: Setback? }
pub data Offered { request: Request, offer: ShownOffer }
pub data Reading { book: Details, due: Date }

// What a visitor's page shows of their position.
pub type Stage = not_asking(Idle) | queued(Queued) | offered(Offered) | reading(Reading)

pub data MyBook { today: Date, stage: Stage }

export query mine(user: User, db: State, now: Now) -> MyBook {
  claim succeeds

  // The book that they're shown is the one that their answer will be about.
  claim if succeeds and result.stage is :offered(offered) {
    db.standing_offer_to(user.id, calendar.today(now)) is some(offer)
      and offered.offer.id == offer.id
      and db.books.row(offer.book_id)?.details == offered.offer.book
      and db.copies.row(offer.copy_id)?.loan?.due == offered.offer.due
  }

  // Someone who is asking is shown their offer, or else their choices.
  claim if succeeds
      and db.profile_of(user.id) is some(profile)
      and profile.is_asking(calendar.today(now))
      and not db.has_lent_to(user.id) {
    if db.standing_offer_to(user.id, calendar.today(now)) is none {
      result.stage is :queued(_)
    } else {
      result.stage is :offered(_)
    }
  }

  claim if succeeds and result.stage is :queued(in_queue) {
    db.profile_of(user.id) is some(profile)
      and are_the_choices(in_queue.possibilities, db, profile, calendar.today(now))
  }

  today = calendar.today(now)
  MyBook { today, stage: stage_of(db, user, today) }
}

fn stage_of(db: State, user: User, today: Date) -> Stage {
  profile = access.own_profile(db, user) else return :not_asking(Idle {})
  match take position_of(db, user.id, profile, today) {
    :reading(in_hand) => :reading(in_hand)
    :not_asking => :not_asking(Idle {
      last_wishes: profile.wishes,
      was_closed_by_desk: profile.status is :closed_by_desk,
    })
    :offered(offer) =>
      :offered(Offered { request: request_on(profile), offer: answers.shown(db, offer) })
    :waiting => :queued(Queued {
      request: request_on(profile),
      possibilities: possibilities(db, profile, today),
      setback: setback_of(db, user.id),
    })
  }
}

fn setback_of(db: State, visitor_id: Str) -> Setback? {
  ended = try db.offers.get(visitor_id)
  Setback { title: db.details_of(ended.book_id).title, was_withdrawn: ended.status is :withdrawn }
}

// Where a visitor stands, whether they have an account or a desk card.
pub type Position = not_asking | waiting | offered(Offer) | reading(Reading)

pub fn position_of(db: State, visitor_id: Str, profile: Profile, today: Date) -> Position {
  if book_in_hand(db, visitor_id) is some(in_hand) { return :reading(in_hand) }
  if not profile.is_asking(today) { return :not_asking }
  :offered(db.standing_offer(visitor_id, profile, today) else return :waiting)
}

pub fn book_in_hand(db: State, visitor_id: Str) -> Reading? {
  claim (result is not none) == db.has_lent_to(visitor_id)
  claim if result is some(in_hand) {
    any copy_id: Text {
      db.copies.row(copy_id) is some(saved)
        and saved.loan is some(loan)
        and loan.borrower_id == visitor_id
        and loan.due == in_hand.due
        and db.books.row(saved.book_id)?.details == in_hand.book
    }
  }

  lent = db.copies.all_with_key(it => it.borrower, visitor_id).values()
  held = try lent.first()
  Reading { book: db.details_of(held.book_id), due: try held.loan?.due }
}

// Whether this list has each book that the visitor could have, once, and no other.
spec fn are_the_choices(listed: [Possibility], db: State, profile: Profile, today: Date) -> Bool {
  are_true = every it in listed {
    db.books.row(it.id)?.details == it.book and any copy_id: Text {
      shelves.could_have(db, profile, it.id, copy_id, today)
        and db.copies.row(copy_id)?.loan?.due == it.due
    }
  }

  are_true
    and listed.all_distinct(it => it.id)
    and listed.size == shelves.choice_count(db, profile, today)
}

pub fn possibilities(db: State, profile: Profile, today: Date) -> List<Possibility> {
  claim are_the_choices(result, db, profile, today)

  found =
    matching.best_first(shelves.choices(db, shelves.stock(db), profile, today), profile, today)
  found.map(choice => Possibility { id: choice.book_id, book: choice.book, due: choice.best.due })
}

fn request_on(profile: Profile) -> Request {
  Request { asked_at: profile.asked_at, wishes: profile.wishes }
}

// ## Asking, changing and canceling

// A departure is from tomorrow to a year away.
pub spec fn may_leave_on(leaves: Date, today: Date) -> Bool {
  1 <= leaves.day_number() - today.day_number() <= 366
}

fn check_departure(leaves: Date, now: Moment) {
  if leaves <= calendar.today(now) {
    fail calls.invalid("Choose a day after today, so that there's time to read.", field: "leaves")
  }

  calendar.check_within_a_year(leaves, now, "leaves")
}

pub spec fn may_ask(db: State, visitor_id: Str, wishes: Wishes, today: Date) -> Bool {
  not db.has_lent_to(visitor_id)
    and not (db.profile_of(visitor_id) is some(profile) and profile.is_asking(today))
    and may_leave_on(wishes.leaves, today)
}

// They have a new request, and keep any declines and borrowed books.
pub spec fn has_asked(earlier: Profile?, later: Profile?, wishes: Wishes, now: Moment) -> Bool {
  later == match earlier {
    some(profile) => Profile { ..profile, wishes, status: :open, asked_at: now }
    none => Profile { wishes, status: :open, asked_at: now }
  }
}

export mutation ask(user: User, edit db: State, now: Now, wishes: Wishes) {
  claim succeeds == may_ask(old db, user.id, wishes, calendar.today(now))
  claim if succeeds {
    has_asked(old db.profile_of(user.id), db.profile_of(user.id), wishes, now)
  }

  ask_for(edit db, :visitor, user.id, access.own_profile(db, user), wishes, now)
}

pub fn ask_for(
  edit db: State,
  caller: Caller,
  visitor_id: Str,
  earlier: Profile?,
  wishes: Wishes,
  now: Moment,
) {
  if book_in_hand(db, visitor_id) is some(in_hand) {
    fail refusal_to(caller, :has_book(in_hand.book.title))
  }

  if earlier is some(profile) and profile.is_asking(calendar.today(now)) {
    fail refusal_to(caller, :has_request)
  }

  open_request(edit db, visitor_id, earlier, wishes, now)
}

// `earlier` is their saved profile, whose declines and borrowed books they keep.
pub fn open_request(
  edit db: State,
  visitor_id: Str,
  earlier: Profile?,
  wishes: Wishes,
  now: Moment,
) {
  check_departure(wishes.leaves, now)
  db.put_profile(visitor_id, match earlier {
    some(profile) => Profile { ..profile, wishes, status: :open, asked_at: now }
    none => Profile { wishes, status: :open, asked_at: now }
  })

  db.offers.remove(visitor_id)
}

// Only the wishes have changed, so nobody loses their place in the queue or gains an earlier one.
pub spec fn has_new_wishes(
  earlier: Profile?,
  later: Profile?,
  wishes: Wishes,
  today: Date,
) -> Bool {
  earlier is some(profile)
    and later == Profile { ..profile, wishes }
    and may_leave_on(wishes.leaves, today)
}

export mutation change(user: User, edit db: State, now: Now, change: Edit<Wishes>) -> Wishes {
  claim if succeeds {
    has_new_wishes(old db.profile_of(user.id), db.profile_of(user.id), result, calendar.today(now))
  }

  profile = access.own_profile(db, user) else fail refusal_to(:visitor, :has_no_request)
  change_for(edit db, :visitor, user.id, profile, change, now)
}

pub fn change_for(
  edit db: State,
  caller: Caller,
  visitor_id: Str,
  profile: Profile,
  change: Edit<Wishes>,
  now: Moment,
) -> Wishes {
  if not profile.is_asking(calendar.today(now)) { fail refusal_to(caller, :has_no_request) }
  wishes = change.over(profile.wishes)
  check_departure(wishes.leaves, now)
  db.put_profile(visitor_id, Profile { ..profile, wishes })
  wishes
}

// A desk card's request can't be canceled, only closed by the desk.
export mutation cancel(user: User, edit db: State, now: Now, seen: Seen<Request>) {
  profile = access.own_profile(db, user) else fail refusal_to(:visitor, :has_no_request)
  if not profile.is_asking(calendar.today(now)) { fail refusal_to(:visitor, :has_no_request) }
  seen.check_unchanged(request_on(profile))
  db.close_request(user.id, profile, :closed)
}
