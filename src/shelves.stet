// The catalog in the form that matching.stet works on, and what a visitor's choices have to be in
// terms of the saved rows.
part shelves_lemmas

import time { Date }
import ./matching
import ./matching { Choice, Stock, StockCopy }
import ./state { BookCopy, Profile, State }

// Whether this copy of this book could be offered to the visitor who has this profile. It's
// worded from NOTES.md, and uses none of the code that it checks.
pub spec fn could_have(
  db: State,
  profile: Profile,
  book_id: Str,
  copy_id: Str,
  today: Date,
) -> Bool {
  book = db.books.row(book_id)?.details else return false
  saved = db.copies.row(copy_id) else return false
  start = (saved.loan?.due else today).day_number()
  saved.book_id == book_id
    and profile.wishes.languages.has(book.language)
    and start >= today.day_number()
    and book.pages <= profile.wishes.pace * (profile.wishes.leaves.day_number() - start)
    and not profile.declined.has(book_id)
    and not profile.declined_as.has(state.identity(book))
    and not profile.borrowed.has(book_id)
    and not db.has_offer_of(copy_id)
}

pub spec fn is_choice(db: State, profile: Profile, book_id: Str, today: Date) -> Bool {
  any copy_id: Text { could_have(db, profile, book_id, copy_id, today) }
}

pub spec fn choice_count(db: State, profile: Profile, today: Date) -> Int {
  db.books.entries().count(row => is_choice(db, profile, row.0, today))
}

spec fn is_true_to(db: State, stock: Stock) -> Bool {
  has_only_its_copies = every listed in stock.copies {
    db.copies.row(listed.id) is some(saved)
      and saved.book_id == stock.book_id
      and listed.number == saved.number
      and listed.due == saved.loan?.due
      and listed.is_on_offer == db.has_offer_of(listed.id)
  }

  has_all_its_copies = every id: Text {
    if db.copies.row(id)?.book_id == stock.book_id { stock.copies.any(it => it.id == id) }
  }

  db.books.row(stock.book_id)?.details == stock.book
    and stock.identity == state.identity(stock.book)
    and has_only_its_copies
    and has_all_its_copies
    and stock.copies.strictly_sorted((a, b) => a.id < b.id)
}

pub fn stock_copy(db: State, id: Str, saved: BookCopy) -> StockCopy {
  StockCopy { id, number: saved.number, due: saved.loan?.due, is_on_offer: db.is_on_offer(id) }
}

// Returns every book that has a copy.
pub fn stock(db: State) -> List<Stock> {
  claim is_catalog(db, result)

  entries = db.books.all().keys().map(id => stock_of(db, id))
  prove every entry in entries { is_true_to(db, entry) }
  prove entries.strictly_sorted((a, b) => a.book_id < b.book_id)
  prove every id: Text {
    if db.books.has(id) { entries.any(it => it.book_id == id) }
  }

  entries.filter(it => not it.copies.is_empty())
}

// Whether these are just the books that have copies, each once and as it's saved.
pub spec fn is_catalog(db: State, shelves: [Stock]) -> Bool {
  (every stock in shelves { is_true_to(db, stock) and not stock.copies.is_empty() })
    and shelves.strictly_sorted((a, b) => a.book_id < b.book_id)
    and every id: Text {
      if db.copies.row(id) is some(saved) and db.books.has(saved.book_id) {
        shelves.any(it => it.book_id == saved.book_id)
      }
    }
}

fn stock_of(db: State, book_id: Str) -> Stock {
  claim result.book_id == book_id and is_true_to(db, result)

  copies = db.copies
    .all_with_key(it => it.book, book_id)
    .to_list()
    .map(((id, saved)) => stock_copy(db, id, saved))
  book = db.details_of(book_id)
  Stock { book_id, book, identity: state.identity(book), copies }
}

// The catalog is read once for a whole queue, so this takes it as well as the store.
pub fn choices(db: State, shelves: [Stock], profile: Profile, today: Date) -> List<Choice> {
  proved require is_catalog(db, shelves)

  claim every choice in result {
    could_have(db, profile, choice.book_id, choice.best.id, today)
      and db.books.row(choice.book_id)?.details == choice.book
      and db.copies.row(choice.best.id)?.loan?.due == choice.best.due
  }

  claim every book_id: Text {
    if is_choice(db, profile, book_id, today) { result.any(it => it.book_id == book_id) }
  }

  claim result.all_distinct(it => it.book_id)
  claim result.size == choice_count(db, profile, today)

  prove every stock in shelves {
    every it in stock.copies {
      matching.can_suggest(profile, stock, it, today)
        == could_have(db, profile, stock.book_id, it.id, today)
    }
  } by {
    suggests_as_saved(db, profile, stock, today)
  }

  found = matching.choices(profile, shelves, today)
  prove every choice in found {
    could_have(db, profile, choice.book_id, choice.best.id, today)
  }

  prove every book_id: Text {
    if is_choice(db, profile, book_id, today) { found.any(it => it.book_id == book_id) }
  }

  proof counts_each_once(db, profile, today, found.map(it => it.book_id))
  found
}
