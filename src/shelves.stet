// The catalog in the form that matching.stet works on.
import ../share/books { Details }
import ./matching { Stock, StockCopy }
import ./state { BookCopy, State }

pub fn stock_copy(db: State, id: Str, saved: BookCopy) -> StockCopy {
  StockCopy { id, number: saved.number, due: saved.loan?.due, is_on_offer: db.is_on_offer(id) }
}

// Returns every book that has a copy.
pub fn stock(db: State) -> List<Stock> {
  db.books.all()
    .map(row => stock_of(db, row.key(), row.value().details))
    .filter(it => not it.copies.is_empty())
}

fn stock_of(db: State, book_id: Str, book: Details) -> Stock {
  copies = db.copies
    .all_with_key(it => it.book, book_id)
    .map(row => stock_copy(db, row.key(), row.value()))
  Stock { book_id, book, copies }
}
