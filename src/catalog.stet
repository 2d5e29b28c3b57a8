// The catalog, which only librarians see and change.
import calls
import server/backend { Staff, Tx }
import ../share/books { Details }
import ./state { Book, State }

pub data Entry { key id: Text, book: Details }

export query list(_: Staff, db: State) -> List<Entry> {
  db.books.all().map(row => Entry { id: row.key(), book: row.value().details })
}

export mutation add(_: Staff, edit db: State, edit tx: Tx, book: Details) -> Text {
  if db.books.find(it => it.identity, state.identity(book)) is not none {
    fail calls.invalid("That book is already in the catalog.", field: "title")
  }

  id = tx.new_id()
  db.books.insert(id, Book { details: book })
  id
}
