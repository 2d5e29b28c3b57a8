// The request desk: who is waiting, and what each of them could be offered.
import calls { Seen }
import time { Date }
import server/backend { Now, Staff }
import ../share/books { Details }
import ../share/reading { Wishes }
import ./access
import ./answers { ShownOffer }
import ./calendar
import ./desk_cards { visitor_name }
import ./matching { Choice, Obstacle, Stock, Waiting }
import ./shelves
import ./state { Offer, Profile, State }

pub data Asker { key id: Text, name: Text, asked_at: Moment, wishes: Wishes }

pub data InLine { asker: Asker, choice_count: Int }
pub data Pending { asker: Asker, offer: ShownOffer, copy_number: Int }

// `waiting` has those with no offer, in the order that they should be served.
pub data Queue { today: Date, waiting: List<InLine>, pending: List<Pending> }

fn asker_of(db: State, id: Str, profile: Profile) -> Asker {
  Asker { id, name: visitor_name(db, id), asked_at: profile.asked_at, wishes: profile.wishes }
}

fn pending_of(db: State, asker: Asker, offer: Offer) -> Pending {
  offered = db.copies.get(offer.copy_id) else panic("a standing offer has a copy")
  Pending { asker, offer: answers.shown(db, offer), copy_number: offered.number }
}

// Whether this visitor has an open request, and no offer that they could act on.
spec fn is_waiting(db: State, visitor_id: Str, today: Date) -> Bool {
  db.profile_of(visitor_id) is some(profile)
    and profile.is_asking(today)
    and db.standing_offer(visitor_id, profile, today) is none
}

// Fewer choices go first, then the earlier departure, and then whoever has waited longer.
spec fn may_precede(first: InLine, second: InLine) -> Bool {
  if first.choice_count != second.choice_count { return first.choice_count < second.choice_count }
  (leaves, other_leaves) =
    (first.asker.wishes.leaves.day_number(), second.asker.wishes.leaves.day_number())
  if leaves != other_leaves { return leaves < other_leaves }
  first.asker.asked_at.ms() <= second.asker.asked_at.ms()
}

fn waiting_line(db: State, staff: Staff, stock: [Stock], today: Date) -> List<Waiting> {
  proved require shelves.is_catalog(db, stock)

  claim every it in result {
    is_waiting(db, it.visitor_id, today)
      and identical(db.profile_of(it.visitor_id), some(it.profile))
      and it.choice_count == shelves.choice_count(db, it.profile, today)
  }

  claim every id: Text {
    if is_waiting(db, id, today) { result.any(it => it.visitor_id == id) }
  }

  claim result.all_distinct(it => it.visitor_id)
  claim every i in 1..result.size { matching.may_precede(result[i - 1], result[i]) }

  var waiting = List<Waiting>()
  profiles = access.asking_profiles(db, staff, today)
  for visitor_id, profile in profiles {
    invariant every id: Text {
      if is_waiting(db, id, today) and not _rest.has(id) { waiting.any(it => it.visitor_id == id) }
    }

    invariant every it in waiting {
      is_waiting(db, it.visitor_id, today)
        and identical(db.profile_of(it.visitor_id), some(it.profile))
        and it.choice_count == shelves.choice_count(db, it.profile, today)
    }

    invariant waiting.all_distinct(it => it.visitor_id)
      and waiting.all(it => not _rest.has(it.visitor_id))

    if db.standing_offer(visitor_id, profile, today) is not none { continue }
    waiting.push(Waiting(visitor_id, profile, shelves.choices(db, stock, profile, today)))
  }

  matching.in_queue_order(waiting)
}

export query queue(staff: Staff, db: State, now: Now) -> Queue {
  spec day = calendar.today(now)
  claim succeeds

  // Everyone who waits is listed once, with their true count of choices, and nobody else is.
  claim if succeeds {
    every id: Text {
      is_waiting(db, id, day) == result.waiting.any(it => it.asker.id == id)
    }
  }

  claim if succeeds { result.waiting.all_distinct(it => it.asker.id) }
  claim if succeeds {
    every it in result.waiting {
      db.profile_of(it.asker.id) is some(profile)
        and it.choice_count == shelves.choice_count(db, profile, day)
        and it.asker.wishes == profile.wishes
        and it.asker.asked_at == profile.asked_at
    }
  }

  claim if succeeds {
    every i in 1..result.waiting.size { may_precede(result.waiting[i - 1], result.waiting[i]) }
  }

  today = calendar.today(now)
  waiting = waiting_line(db, staff, shelves.stock(db), today).map(it => InLine {
    asker: asker_of(db, it.visitor_id, it.profile),
    choice_count: it.choice_count,
  })

  var pending = List<Pending>()
  for visitor_id, profile in access.asking_profiles(db, staff, today) {
    offer = db.standing_offer(visitor_id, profile, today) else continue
    pending.push(pending_of(db, asker_of(db, visitor_id, profile), offer))
  }

  pending.sort_by(it => it.asker.wishes.leaves)
  Queue { today, waiting, pending }
}

// ## One request

// `needed_by` names the other visitors who would be left with no choice.
pub data Suggestion {
  key copy_id: Text,
  book: Details,
  due: Date?,
  is_favorite: Bool,
  needed_by: List<Text>,
}

// A book in one of their languages that can't be offered.
pub data RuledOut { key book_id: Text, book: Details, obstacle: Obstacle }

pub data Options { suggestions: List<Suggestion>, ruled_out: List<RuledOut> }
pub type Progress = choosing(Options) | pending(Pending)
pub data OpenRequest { today: Date, asker: Asker, progress: Progress }

// Returns none once the request has ended, which may happen while a librarian is looking at it.
export query request(staff: Staff, db: State, now: Now, visitor_id: Text) -> OpenRequest? {
  claim succeeds
  claim if succeeds and is_waiting(db, visitor_id, calendar.today(now)) {
    result?.progress is some(:choosing(_))
  }

  claim if succeeds and result?.progress is some(:choosing(options)) {
    db.profile_of(visitor_id) is some(profile)
      and are_the_choices(options.suggestions, db, profile, calendar.today(now))
  }

  today = calendar.today(now)
  profile = try access.profile_for_librarian(db, staff, visitor_id)
  if not profile.is_asking(today) { return none }

  asker = asker_of(db, visitor_id, profile)
  if db.standing_offer(visitor_id, profile, today) is some(offer) {
    return OpenRequest { today, asker, progress: :pending(pending_of(db, asker, offer)) }
  }

  stock = shelves.stock(db)
  others = waiting_line(db, staff, stock, today).filter(it => it.visitor_id != visitor_id)
  options = Options {
    suggestions: suggestions(db, stock, profile, others, today),
    ruled_out: ruled_out(profile, stock, today),
  }

  OpenRequest { today, asker, progress: :choosing(options) }
}

// Whether this list has one copy of each book that the visitor could have, and no other.
spec fn are_the_choices(listed: [Suggestion], db: State, profile: Profile, today: Date) -> Bool {
  are_true = every it in listed {
    db.copies.row(it.copy_id) is some(saved)
      and shelves.could_have(db, profile, saved.book_id, it.copy_id, today)
      and db.books.row(saved.book_id)?.details == it.book
      and saved.loan?.due == it.due
  }

  are_true
    and listed.all_distinct(it => db.copies.row(it.copy_id)?.book_id)
    and listed.size == shelves.choice_count(db, profile, today)
}

fn suggestions(
  db: State,
  stock: [Stock],
  profile: Profile,
  others: [Waiting],
  today: Date,
) -> List<Suggestion> {
  proved require shelves.is_catalog(db, stock)

  claim are_the_choices(result, db, profile, today)

  matching.best_first(shelves.choices(db, stock, profile, today), profile, today)
    .map(choice => suggestion(db, profile, choice, others))
    .sorted_by(it => not it.needed_by.is_empty())
}

fn suggestion(db: State, profile: Profile, choice: Choice, others: [Waiting]) -> Suggestion {
  dependents = others.filter(other => other.only_copy_id == choice.best.id)
  Suggestion {
    copy_id: choice.best.id,
    book: choice.book,
    due: choice.best.due,
    is_favorite: profile.wishes.kinds.has(choice.book.kind),
    needed_by: dependents.map(other => visitor_name(db, other.visitor_id)),
  }
}

fn ruled_out(profile: Profile, stock: [Stock], today: Date) -> List<RuledOut> {
  stock.filter_map(it => {
    obstacle = try matching.obstacle(profile, it, today)
    if obstacle is :other_language { return none }
    RuledOut { book_id: it.book_id, book: it.book, obstacle }
  })
}

// The page passes this back to close a request, since its offer ends with it.
pub data ShownRequest { asker: Asker, offer: ShownOffer? }

// For a visitor who has left early, or never answers.
export mutation close(staff: Staff, edit db: State, now: Now, seen: Seen<ShownRequest>) {
  (visitor_id, today) = (seen.value.asker.id, calendar.today(now))
  profile = access.asking_profile_for_librarian(db, staff, visitor_id, today)
  offer = db.standing_offer(visitor_id, profile, today).map(it => answers.shown(db, it))
  seen.check_unchanged(ShownRequest { asker: asker_of(db, visitor_id, profile), offer })
  db.close_request(visitor_id, profile, :closed_by_desk)
}
