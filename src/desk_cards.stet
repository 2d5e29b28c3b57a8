// Making and finding the desk cards of visitors who have no account. Only librarians see them.
import calls { Edit }
import text_search
import time { Date }
import unicode
import server/backend { Now, Staff, Tx }
import ../share/reading { Wishes }
import ./access
import ./account
import ./calendar
import ./requests
import ./requests { Reading }
import ./state { DeskCard, Profile, State, UserName }

// What the desk calls a visitor, whether they have an account or a card.
pub fn visitor_name(db: State, visitor_id: Str) -> Text {
  card = db.desk_cards.get(visitor_id) else return account.name_of(db, visitor_id)
  "{card.name} (card {card.number})"
}

// Makes a card along with its first request, and returns its visitor's id.
export mutation make(
  _: Staff,
  edit db: State,
  edit tx: Tx,
  wishes: Wishes,
  name: UserName,
) -> Text {
  claim succeeds == requests.may_leave_on(wishes.leaves, calendar.today(old tx.now))
  claim if succeeds {
    db.desk_cards.row(result) == DeskCard { number: old db.last_card_number + 1, name }
      and db.profile_of(result) == Profile { wishes, status: :open, asked_at: old tx.now }
  }

  number = db.last_card_number + 1
  id = state.desk_card_id(number)
  if tx.members.get(id) is not none
      or db.profiles.has(id)
      or requests.book_in_hand(db, id) is not none {
    panic("nobody has a new card's id")
  }

  db.last_card_number = number
  db.desk_cards.insert(id, DeskCard { number, name })
  requests.open_request(edit db, id, none, wishes, tx.now)
  id
}

export mutation rename(
  staff: Staff,
  edit db: State,
  visitor_id: Text,
  change: Edit<UserName>,
) -> UserName {
  (card, _) = access.desk_card(db, staff, visitor_id)
  name = change.over(card.name)
  db.desk_cards.put(visitor_id, DeskCard { ..card, name })
  name
}

// What the desk is shown of a card's position.
pub type Standing = not_asking | waiting | offered(title: Text) | reading(Reading)

// `label` has both the name and the number. `wishes` are those of their latest request.
pub data ShownCard { key id: Text, name: UserName, label: Text, wishes: Wishes, standing: Standing }

fn shown(db: State, staff: Staff, id: Str, today: Date) -> ShownCard {
  (card, profile) = access.desk_card(db, staff, id)
  standing: Standing = match take requests.position_of(db, id, profile, today) {
    :not_asking => :not_asking
    :waiting => :waiting
    :offered(offer) => :offered(db.details_of(offer.book_id).title)
    :reading(in_hand) => :reading(in_hand)
  }

  ShownCard { id, name: card.name, label: visitor_name(db, id), wishes: profile.wishes, standing }
}

// Returns none for a visitor who has an account.
export query one(staff: Staff, db: State, now: Now, visitor_id: Text) -> ShownCard? {
  if not db.desk_cards.has(visitor_id) { return none }
  shown(db, staff, visitor_id, calendar.today(now))
}

// Finds the card that has this number, and then those whose names have this text.
export query find(staff: Staff, db: State, now: Now, typed: Text) -> List<ShownCard> {
  search = unicode.trim(typed)
  if search.is_empty() { return [] }

  (folded, today) = (text_search.fold(search), calendar.today(now))
  numbered_id = search.to_int().map(state.desk_card_id)
  var found = List<ShownCard>()
  for row in db.desk_cards.all() {
    if row.key() == numbered_id or text_search.fold(row.value().name).contains(folded) {
      found.push(shown(db, staff, row.key(), today))
    }
  }

  found.sorted_by(it => (it.id != numbered_id, -Int(it.wishes.leaves.day_number())))
}
