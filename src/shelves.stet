// The catalog in the form that matching.stet works on.
import ./matching { Stock, StockCopy }
import ./state { Book, BookCopy, State }

pub fn stock_copy(db: State, id: Str, saved: BookCopy) -> StockCopy {
  StockCopy { id, number: saved.number, due: saved.loan?.due, is_on_offer: db.is_on_offer(id) }
}
