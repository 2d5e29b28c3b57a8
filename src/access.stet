// Who may see a visitor's card. Queries and mutations get cards from here, and main.stet claims
// that they have no other way. What only librarians may do is in the exports that take `Staff`.
import calls
import time { Date }
import server/backend { Staff, User }
import server/private_rows
import ./state { Card, DeskCard, State }

// Returns none if they have never asked for a book.
pub fn own_card(db: State, user: User) -> Card? {
  claim if result is not none { db.cards.row(user.id)?.owner == user.id }
  claim identical(result, db.card_of(user.id))

  stored = try db.cards.get(user.id)
  stored.read(private_rows.read_as(user.id))
}

// Only the server library can make a `Staff`, and only for a librarian.
pub fn card_for_librarian(db: State, _: Staff, visitor_id: Str) -> Card? {
  claim identical(result, db.card_of(visitor_id))

  stored = try db.cards.get(visitor_id)
  stored.read(private_rows.read_as(visitor_id))
}

pub fn open_card_for_librarian(db: State, staff: Staff, visitor_id: Str, today: Date) -> Card {
  if card_for_librarian(db, staff, visitor_id) is some(card) and card.is_asking(today) {
    return card
  }

  fail calls.not_found("That request is no longer open.")
}

// The only visitors for whom a librarian may speak are those that this finds.
pub fn desk_card(db: State, staff: Staff, visitor_id: Str) -> (DeskCard, Card) {
  claim succeeds == db.desk_cards.has(visitor_id)

  holder = db.desk_cards.get(visitor_id)
    else fail calls.not_found("There's no such desk card. It may have moved to an account.")
  (holder, card_for_librarian(db, staff, visitor_id) else panic("a desk card has asked for a book"))
}

// A visitor can open the desk card whose code they've entered. Returns its visitor's id too.
pub fn card_with_code(db: State, hash: Str, now: Moment) -> (Text, Card)? {
  claim if result is some((id, card)) {
    db.has_live_code(id, hash, now) and identical(db.card_of(id), some(card))
  } else {
    every id: Text { not db.has_live_code(id, hash, now) }
  }

  (visitor_id, holder) = try db.desk_cards.find(it => it.code, hash)
  if now >= try holder.code?.expires { return none }
  stored = db.cards.get(visitor_id) else panic("a desk card has asked for a book")
  card = stored.read(private_rows.read_as(visitor_id)) else panic("a card is its visitor's")
  (visitor_id, card)
}

// The cards of everyone who is asking for a book, by their ids.
pub fn open_cards(db: State, staff: Staff, today: Date) -> Map<Text, Card> {
  claim every id: Text {
    identical(
      result.get(id),
      if db.card_of(id) is some(card) and card.is_asking(today) { some(card) } else { none },
    )
  }

  var cards = Map<Text, Card>()
  for visitor_id in db.cards.all().keys() {
    card = card_for_librarian(db, staff, visitor_id) else continue
    if card.is_asking(today) { cards[visitor_id] = card }
  }

  cards
}
