// A visitor's own request.
import calls { Edit, Seen }
import time { Date }
import server/backend { Now, User }
import ../share/reading { Wishes }
import ./access
import ./calendar
import ./state { Card, State }

// The page passes this back to cancel, so that a late call can't cancel a newer request.
pub data Request { asked_at: Moment, wishes: Wishes }

// Where a visitor stands. `last_wishes` saves them typing it all again.
pub type Stage = not_asking(last_wishes: Wishes?) | waiting(Request)

pub data MyBook { today: Date, stage: Stage }

export query mine(user: User, db: State, now: Now) -> MyBook {
  today = calendar.today(now)
  MyBook { today, stage: stage_of(db, user, today) }
}

fn stage_of(db: State, user: User, today: Date) -> Stage {
  card = access.own_card(db, user) else return :not_asking(none)
  if not card.is_asking(today) { return :not_asking(card.wishes) }
  :waiting(request_on(card))
}

fn request_on(card: Card) -> Request { Request { asked_at: card.asked_at, wishes: card.wishes } }

fn open_card(db: State, user: User, now: Moment) -> Card {
  if access.own_card(db, user) is some(card) and card.is_asking(calendar.today(now)) { return card }
  fail calls.invalid("You have no open request.")
}

fn check_departure(leaves: Date, now: Moment) {
  if leaves <= calendar.today(now) {
    fail calls.invalid("Choose a day after today, so that there's time to read.", field: "leaves")
  }

  calendar.check_within_a_year(leaves, now, "leaves")
}

export mutation ask(user: User, edit db: State, now: Now, wishes: Wishes) {
  earlier = access.own_card(db, user)
  if earlier is some(card) and card.is_asking(calendar.today(now)) {
    fail calls.invalid("You've already asked for a book. You can change that request.")
  }

  check_departure(wishes.leaves, now)
  (declined, borrowed) = (earlier?.declined else [], earlier?.borrowed else [])
  db.put_card(user.id, Card { wishes, status: :open, asked_at: now, declined, borrowed })
  db.offers.remove(user.id)
}

export mutation change(user: User, edit db: State, now: Now, change: Edit<Wishes>) -> Wishes {
  card = open_card(db, user, now)
  wishes = change.over(card.wishes)
  check_departure(wishes.leaves, now)
  db.put_card(user.id, Card { ..card, wishes })
  wishes
}

export mutation cancel(user: User, edit db: State, now: Now, seen: Seen<Request>) {
  card = open_card(db, user, now)
  seen.check_unchanged(request_on(card))
  db.put_card(user.id, Card { ..card, status: :closed })
  db.offers.remove(user.id)
}
