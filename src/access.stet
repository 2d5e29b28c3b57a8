// Who may see a visitor's profile. Queries and mutations get profiles from here, and main.stet
// claims that they have no other way. What only librarians may do is in the exports that take
// `Staff`.
import calls
import time { Date }
import server/backend { Staff, User }
import server/private_rows
import ./state { DeskCard, Profile, State }

// Returns none if they have never asked for a book.
pub fn own_profile(db: State, user: User) -> Profile? {
  claim if result is not none { db.profiles.row(user.id)?.owner == user.id }
  claim identical(result, db.profile_of(user.id))

  stored = try db.profiles.get(user.id)
  stored.read(private_rows.read_as(user.id))
}

// Only the server library can make a `Staff`, and only for a librarian.
pub fn profile_for_librarian(db: State, _: Staff, visitor_id: Str) -> Profile? {
  claim identical(result, db.profile_of(visitor_id))

  stored = try db.profiles.get(visitor_id)
  stored.read(private_rows.read_as(visitor_id))
}

pub fn asking_profile_for_librarian(
  db: State,
  staff: Staff,
  visitor_id: Str,
  today: Date,
) -> Profile {
  if profile_for_librarian(db, staff, visitor_id) is some(profile) and profile.is_asking(today) {
    return profile
  }

  fail calls.not_found("That request is no longer open.")
}

// The only visitors for whom a librarian may speak are those that this finds.
pub fn desk_card(db: State, staff: Staff, visitor_id: Str) -> (DeskCard, Profile) {
  claim succeeds == db.desk_cards.has(visitor_id)

  card = db.desk_cards.get(visitor_id)
    else fail calls.not_found("There's no such desk card. It may have moved to an account.")
  profile = profile_for_librarian(db, staff, visitor_id) else panic("a desk card has a profile")
  (card, profile)
}

// A visitor can open the profile of the desk card whose code they've entered. Returns its id too.
pub fn card_with_code(db: State, hash: Str, now: Moment) -> (Text, Profile)? {
  claim if result is some((id, profile)) {
    db.has_live_code(id, hash, now) and identical(db.profile_of(id), some(profile))
  } else {
    every id: Text { not db.has_live_code(id, hash, now) }
  }

  (visitor_id, card) = try db.desk_cards.find(it => it.code, hash)
  if now >= try card.code?.expires { return none }
  stored = db.profiles.get(visitor_id) else panic("a desk card has a profile")
  profile = stored.read(private_rows.read_as(visitor_id)) else panic("a profile is its visitor's")
  (visitor_id, profile)
}

// The profiles of everyone who is asking for a book, by their ids.
pub fn asking_profiles(db: State, staff: Staff, today: Date) -> Map<Text, Profile> {
  claim every id: Text {
    identical(
      result.get(id),
      if db.profile_of(id) is some(profile) and profile.is_asking(today) {
        some(profile)
      } else {
        none
      },
    )
  }

  var profiles = Map<Text, Profile>()
  for visitor_id in db.profiles.all().keys() {
    profile = profile_for_librarian(db, staff, visitor_id) else continue
    if profile.is_asking(today) { profiles[visitor_id] = profile }
  }

  profiles
}
