// The catalog, which only librarians see and change.
import calls { Edit, Seen }
import time { Date }
import server/backend { Staff, Tx }
import ../share/books { Details }
import ./arrivals { Arrival }
import ./calendar
import ./desk_cards { visitor_name }
import ./state { Book, BookCopy, State }

// A copy as a librarian sees it. The page passes this back with a decision, which is refused if the
// copy has changed since.
pub data ShownCopy { key id: Text, number: Int, loan: ShownLoan?, offered_to: Text? }

pub data ShownLoan { borrower: Text?, since: Moment, due: Date }

pub data Entry { key id: Text, book: Details, copies: List<ShownCopy> }

pub fn shown_copy(db: State, id: Str, saved: BookCopy) -> ShownCopy {
  loan = saved.loan.map(it => ShownLoan {
    borrower: it.borrower_id.map(borrower_id => visitor_name(db, borrower_id)),
    since: it.since,
    due: it.due,
  })

  offered_to =
    db.offers.find(it => it.held_copy, id).map(((visitor_id, _)) => visitor_name(db, visitor_id))
  ShownCopy { id, number: saved.number, loan, offered_to }
}

fn copies_of(db: State, book_id: Str) -> List<ShownCopy> {
  db.copies.all_with_key(it => it.book, book_id).map(row => shown_copy(db, row.key(), row.value()))
}

// Returns the saved copy, provided that it's still as the librarian saw it.
pub fn copy_as_seen(db: State, seen: Seen<ShownCopy>) -> BookCopy {
  id = seen.value.id
  saved = db.copies.get(id) else fail calls.not_found("That copy has been removed.")
  seen.check_unchanged(shown_copy(db, id, saved))
  saved
}

fn is_stocked(db: State, book_id: Str) -> Bool { db.copies.count_by(it => it.book, book_id) > 0 }

fn stocked_book(db: State, id: Str) -> Book {
  if db.books.get(id) is some(book) and is_stocked(db, id) { return book }
  fail calls.not_found("That book isn't in the catalog.")
}

// Finds the books that have this title, author and language, even if they have no copies left.
// There are only several if an earlier release told their spellings apart.
fn known_ids(db: State, book: Details) -> List<Text> {
  db.books.all_with_key(it => it.identity, state.identity(book)).keys()
}

export query list(_: Staff, db: State) -> List<Entry> {
  db.books.all()
    .map(row => Entry {
      id: row.key(),
      book: row.value().details,
      copies: copies_of(db, row.key()),
    })
    .filter(entry => not entry.copies.is_empty())
}

export query one(_: Staff, db: State, id: Text) -> Entry {
  Entry { id, book: stocked_book(db, id).details, copies: copies_of(db, id) }
}

// Adds a book with one copy, and returns its id.
export mutation add(_: Staff, edit db: State, edit tx: Tx, book: Details) -> Text {
  known = known_ids(db, book)
  if known.any(it => is_stocked(db, it)) {
    fail calls.invalid(
      "That book is already in the catalog. Open it to add a copy.",
      field: "title",
    )
  }

  id = known.min_by(it => db.details_of(it).title != book.title) else tx.new_id()
  db.books.put(id, Book { details: book })
  db.copies.insert(tx.new_id(), BookCopy { book_id: id, number: 1 })

  // It's either the only such book, or an entry that was already this book.
  prove if known.is_empty() {
    db.books.count_by(it => it.identity, state.identity(book)) == 1
  } else {
    (old db).books.row(id) is some(entry) and state.identity(entry.details) == state.identity(book)
  }

  id
}

export mutation correct(_: Staff, edit db: State, id: Text, change: Edit<Details>) -> Details {
  details = change.over(stocked_book(db, id).details)
  known = known_ids(db, details)
  if not known.is_empty() and not known.has(id) {
    fail calls.invalid(
      if known.any(it => is_stocked(db, it)) {
        "Another book has that title, author and language. Add a copy of that one instead."
      } else {
        "That book was in the catalog before. Add it again, and then remove this one."
      }
    )
  }

  db.books.put(id, Book { details })
  details
}

export mutation add_copy(staff: Staff, edit db: State, edit tx: Tx, book_id: Text) -> Arrival {
  // No request changes, and every other copy keeps its reader and its date.
  claim identical(db, State { ..old db, copies: db.copies, offers: db.offers })
  claim if succeeds { db.books.has(book_id) }
  claim if succeeds {
    any added_id: Text {
      not (old db).copies.has(added_id)
        and db.copies.differs_only_at(old db.copies, added_id)
        and db.copies.row(added_id) is some(added)
        and added.book_id == book_id
        and added.loan is none
        and arrivals.is_given_out(old db, db, added_id, calendar.today(old tx.now))
    }
  }

  claim if succeeds {
    arrivals.costs_nobody(old db, db, calendar.today(old tx.now))
  }

  _ = stocked_book(db, book_id)
  highest = copies_of(db, book_id).map(shown => shown.number).max() else 0
  id = tx.new_id()
  if db.copies.has(id) { panic("no copy has a new id") }
  arrivals.receive(edit db, staff, edit tx, id, BookCopy { book_id, number: highest + 1 })
}

// For a copy that's lost, ruined or given away.
export mutation remove_copy(_: Staff, edit db: State, seen: Seen<ShownCopy>) {
  _ = copy_as_seen(db, seen)
  db.copies.remove(seen.value.id)
}
