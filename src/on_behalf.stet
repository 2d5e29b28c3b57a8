// What a librarian enters for the holder of a desk card. Each export begins by finding that card,
// so none of them works on an account. The rest is the visitor's own call, apart from the words of
// its refusals. Only `lend` has no such call.
import calls { Edit, Seen }
import server/backend { Now, Staff }
import ../share/reading { Wishes }
import ./access
import ./answers { ShownOffer }
import ./calendar
import ./offers
import ./requests
import ./state { State }

export mutation ask(staff: Staff, edit db: State, now: Now, visitor_id: Text, wishes: Wishes) {
  spec earlier = old db.profile_of(visitor_id)
  claim succeeds
    == (old db.desk_cards.has(visitor_id)
      and requests.may_ask(old db, visitor_id, wishes, calendar.today(now)))
  claim if succeeds {
    earlier is not none and requests.has_asked(earlier, db.profile_of(visitor_id), wishes, now)
  }

  (_, profile) = access.desk_card(db, staff, visitor_id)
  requests.ask_for(edit db, :librarian, visitor_id, profile, wishes, now)
}

export mutation change(
  staff: Staff,
  edit db: State,
  now: Now,
  visitor_id: Text,
  change: Edit<Wishes>,
) -> Wishes {
  spec earlier = old db.profile_of(visitor_id)
  claim if succeeds {
    old db.desk_cards.has(visitor_id)
      and requests.has_new_wishes(earlier, db.profile_of(visitor_id), result, calendar.today(now))
  }

  (_, profile) = access.desk_card(db, staff, visitor_id)
  requests.change_for(edit db, :librarian, visitor_id, profile, change, now)
}

export mutation accept(
  staff: Staff,
  edit db: State,
  now: Now,
  visitor_id: Text,
  seen: Seen<ShownOffer>,
) {
  spec day = calendar.today(now)
  claim succeeds
    == (old db.desk_cards.has(visitor_id) and answers.may_take(old db, visitor_id, seen, day))
  claim if succeeds { answers.is_taken(old db, db, visitor_id, day) }
  claim answers.only_changes_offer(old db, db, visitor_id)

  (_, profile) = access.desk_card(db, staff, visitor_id)
  answers.accept_for(edit db, :librarian, visitor_id, profile, seen, now)
}

export mutation decline(staff: Staff, edit db: State, visitor_id: Text, asked: ShownOffer) {
  claim succeeds
    == (old db.desk_cards.has(visitor_id) and old db.offers.row(visitor_id)?.id == asked.id)
  claim if succeeds { answers.is_declined(old db, db, visitor_id, asked.book) }
  claim if succeeds { answers.is_ruled_out(db, visitor_id, asked.book) }

  (_, profile) = access.desk_card(db, staff, visitor_id)
  answers.decline_for(edit db, :librarian, visitor_id, profile, asked)
}

// Takes the offer and hands the copy over. If the copy is out, it does neither.
export mutation lend(
  staff: Staff,
  edit db: State,
  now: Now,
  visitor_id: Text,
  seen: Seen<ShownOffer>,
) {
  spec standing = (old db).standing_offer_to(visitor_id, calendar.today(now))
  claim succeeds
    == (old db.desk_cards.has(visitor_id)
      and answers.may_take(old db, visitor_id, seen, calendar.today(now))
      and standing is some(made)
      and old db.copies.row(made.copy_id)?.loan is none)
  claim if succeeds and standing is some(made) {
    db.copies.row(made.copy_id)?.loan?.borrower_id == visitor_id
  }

  claim if succeeds { offers.only_lends(old db, db, visitor_id) }

  (_, profile) = access.desk_card(db, staff, visitor_id)
  today = calendar.today(now)
  offer = answers.offer_with_id(db, :librarian, visitor_id, profile, seen.value.id, today)
  answers.check_as_seen(db, offer, seen)
  offers.lend_offered_copy(edit db, visitor_id, profile, offer, now)
}
