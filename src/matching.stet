// Which books a visitor could still finish, and who should be served first. These functions are
// given plain values, and read nothing themselves.
import time { Date }
import ../share/books { Details }
import ../share/reading { can_finish, first_day }
import ./state { Identity, Profile }

// `due` is none for a copy that's on the shelf.
pub data StockCopy { id: Text, number: Int, due: Date?, is_on_offer: Bool }

// `identity` is worked out once, since it would be slow to do that for each visitor in a queue.
pub data Stock { book_id: Text, book: Details, identity: Identity, copies: List<StockCopy> }

// A book that could be offered, with the copy that can be started first. `has_spare` says that
// another copy would do too.
pub data Choice { book_id: Text, book: Details, best: StockCopy, has_spare: Bool }

fn StockCopy.is_overdue(self, today: Date) -> Bool { @due is some(due) and due < today }

pub fn can_suggest(profile: Profile, stock: Stock, candidate: StockCopy, today: Date) -> Bool {
  claim result
    == (profile.can_read(stock.book, first_day(candidate.due, today))
      and not profile.has_declined(stock.book_id, stock.identity)
      and not profile.borrowed.has(stock.book_id)
      and not candidate.is_on_offer
      and (candidate.due else today) >= today)

  if candidate.is_on_offer or candidate.is_overdue(today) { return false }
  if profile.borrowed.has(stock.book_id) { return false }
  profile.can_read(stock.book, first_day(candidate.due, today))
    and not profile.has_declined(stock.book_id, stock.identity)
}

// A copy that's on the shelf comes before any that's out.
pub spec fn is_sooner(due: Date?, other_due: Date?) -> Bool {
  other_due is some(later)
    and (due is none or (due is some(day) and day.day_number() < later.day_number()))
}

fn choice_from(profile: Profile, stock: Stock, today: Date) -> Choice? {
  claim (result is none) == stock.copies.all(it => not can_suggest(profile, stock, it, today))
  claim if result is some(choice) {
    choice.book_id == stock.book_id
      and choice.book == stock.book
      and stock.copies.has(choice.best)
      and can_suggest(profile, stock, choice.best, today)
  }

  usable = stock.copies.filter(it => can_suggest(profile, stock, it, today))
  best = try usable.min_by(it => it.due?.day_number() else Int.min_value())
  Choice { book_id: stock.book_id, book: stock.book, best, has_spare: usable.size > 1 }
}

pub fn choices(profile: Profile, shelves: [Stock], today: Date) -> List<Choice> {
  // No book that could be suggested is left out.
  claim every stock in shelves {
    if stock.copies.any(it => can_suggest(profile, stock, it, today)) {
      result.any(choice => choice.book_id == stock.book_id)
    }
  }

  // Each is a book from the shelves, with the one of its copies that can be had first.
  claim every choice in result {
    any stock in shelves {
      stock.book_id == choice.book_id
        and stock.book == choice.book
        and stock.copies.has(choice.best)
        and can_suggest(profile, stock, choice.best, today)
        and stock.copies.all(
          it => not can_suggest(profile, stock, it, today) or not is_sooner(it.due, choice.best.due)
        )
    }
  }

  // A book counts once, however many copies it has.
  claim result.size
    == shelves.count(stock => stock.copies.any(it => can_suggest(profile, stock, it, today)))
  claim if shelves.all_distinct(it => it.book_id) { result.all_distinct(it => it.book_id) }

  shelves.filter_map(stock => choice_from(profile, stock, today))
}

// Puts favorite kinds first, and then whatever can be started sooner.
pub fn best_first(found: [Choice], profile: Profile, today: Date) -> List<Choice> {
  claim is_permutation(result, found)
  claim every i in 1..result.size {
    (earlier, later) = (result[i - 1], result[i])
    if profile.wishes.kinds.has(earlier.book.kind) == profile.wishes.kinds.has(later.book.kind) {
      first_day(earlier.best.due, today).day_number()
        <= first_day(later.best.due, today).day_number()
    } else {
      profile.wishes.kinds.has(earlier.book.kind)
    }
  }

  found.sorted_by(
    it => (
      not profile.wishes.kinds.has(it.book.kind),
      first_day(it.best.due, today).day_number(),
      it.book.title[..],
    )
  )
}

// ## Why not

pub type Obstacle =
  | other_language
  | declined
  | borrowed
  | too_long
  | on_offer
  | overdue
  | back_too_late

// Says what most plainly keeps a book from being a choice, or none if it is one.
pub fn obstacle(profile: Profile, stock: Stock, today: Date) -> Obstacle? {
  claim (result is none) == stock.copies.any(it => can_suggest(profile, stock, it, today))

  if choice_from(profile, stock, today) is not none { return none }
  if not profile.wishes.languages.has(stock.book.language) { return :other_language }
  if profile.has_declined(stock.book_id, stock.identity) { return :declined }
  if profile.borrowed.has(stock.book_id) { return :borrowed }
  if not can_finish(stock.book.pages, profile.wishes, today) { return :too_long }

  in_time = stock.copies.filter(
    it => can_finish(stock.book.pages, profile.wishes, first_day(it.due, today))
  )
  if in_time.is_empty() { return :back_too_late }
  if in_time.any(it => it.is_on_offer) { :on_offer } else { :overdue }
}

// ## The queue

// This sums up a visitor's choices, since a long queue has no room for everyone's list.
// `only_copy_id` is the copy without which they would have nothing left, if there's one.
pub data Waiting { visitor_id: Text, profile: Profile, choice_count: Int, only_copy_id: Text? }

pub fn Waiting.new(visitor_id: Str, profile: Profile, found: [Choice]) -> Waiting {
  only_copy_id = if found is [only] and not only.has_spare { some(copy only.best.id) } else { none }
  Waiting { visitor_id, profile, choice_count: found.size, only_copy_id }
}

// Fewer choices go first, then the earlier departure, and then whoever has waited longer.
pub spec fn may_precede(first: Waiting, second: Waiting) -> Bool {
  if first.choice_count != second.choice_count { return first.choice_count < second.choice_count }
  (leaves, other_leaves) =
    (first.profile.wishes.leaves.day_number(), second.profile.wishes.leaves.day_number())
  if leaves != other_leaves { return leaves < other_leaves }
  first.profile.asked_at.ms() <= second.profile.asked_at.ms()
}

pub fn in_queue_order(take waiting: List<Waiting>) -> List<Waiting> {
  claim is_permutation(result, old waiting)
  claim every i in 1..result.size { may_precede(result[i - 1], result[i]) }

  waiting.sorted_by(
    it => (it.choice_count, it.profile.wishes.leaves.day_number(), it.profile.asked_at.ms())
  )
}
