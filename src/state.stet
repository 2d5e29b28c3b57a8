// What the server saves, and the rules that it follows. Rows are held in memory, and each change is
// synced to a log on disk before the reply is sent.
import time { Date }
import unicode
import server/members
import server/private_rows { Private }
import server/saved_state
import server/store
import ../share/books { Details }
import ../share/reading { Wishes }
import ./roles { Role }

// A form shows the message that follows each `where`.
pub type UserName = Text
  where not it.is_blank() and it.char_count() <= 100, "Enter a name of up to 100 characters."

// A book's row outlasts its last copy, so that it's the same book if it's added again.
pub data Book { details: Details }

// A book's title, author and language, without the capitals and spaces that people type
// differently. No two books share one, or a declined book could come back as its twin.
pub fn identity(book: Details) -> (Text, Text, Text) {
  (plain(book.title), plain(book.author), book.language.name)
}

fn plain(name: Str) -> Text {
  var letters = ""
  for letter in unicode.name_key(name).chars {
    if not letter.is_space() { letters.push_char(letter) }
  }

  letters
}

pub data BookIndexes { identity: store.Index<(Text, Text, Text)> }

pub BookIndexes is store.Indexes<Text, Book> {
  fn add_keys(edit self, _id: Text, book: Book) { @identity.add_unique(identity(book.details)) }
}

// Someone who borrows at the desk needs no account, and then has no id.
pub data Loan { borrower_id: Text?, since: Moment, due: Date }

// One physical copy. Its number tells it from the book's other copies.
pub data BookCopy { book_id: Text, number: Int, loan: Loan? = none }

pub data CopyIndexes { book: store.Index<Text>, borrower: store.Index<Text> }

pub CopyIndexes is store.Indexes<Text, BookCopy> {
  fn add_keys(edit self, _id: Text, book_copy: BookCopy) {
    @book.add(book_copy.book_id)
    if book_copy.loan is some(loan) and loan.borrower_id is some(id) { @borrower.add(id) }
  }
}

pub type RequestStatus = open | closed

// All that the library knows about a visitor's reading. It has their latest request, and the ids of
// the books that they've ever declined or borrowed.
pub data Card {
  wishes: Wishes,
  status: RequestStatus,
  asked_at: Moment,
  declined: List<Text> = [],
  borrowed: List<Text> = [],
}

pub fn Card.is_asking(self, today: Date) -> Bool { @status is :open and today < @wishes.leaves }

// The brief's rule for a suggestion, for a copy that can be started on `start`.
pub fn Card.suits(self, book_id: Str, book: Details, start: Date) -> Bool {
  claim result
    == (@wishes.languages.has(book.language)
      and book.pages <= @wishes.pace * (@wishes.leaves.day_number() - start.day_number())
      and not @declined.has(book_id))

  @wishes.languages.has(book.language)
    and reading.can_finish(book.pages, @wishes, start)
    and not @declined.has(book_id)
}

pub type State {
  pub names: store.Table<Text, UserName> = store.Table(),  // by user id
  pub books: store.Table<Text, Book, store.InMemory, BookIndexes> = store.Table(),
  pub copies: store.Table<Text, BookCopy, store.InMemory, CopyIndexes> = store.Table(),
  pub cards: store.Table<Text, Private<Card>> = store.Table(),  // by user id
}

pub State is store.Tables

pub fn State.put_card(edit self, visitor_id: Str, take card: Card) {
  @cards.put(visitor_id, Private(visitor_id, card))
}

pub const database = saved_state.Database<State>.new()

// Users sign in with an email address that they've shown is theirs. Their session is in a cookie.
pub const store_options: saved_state.Options = saved_state.Options {
  members: members.Options {
    token_transport: :cookie,
    names: :confirmed_emails,
    // So that an admin who leaves can be removed by another. Any admin can then demote or disable
    // the rest, so say that in your README.
    top_role: Role.admin.rank(),
  },
}

pub State is saved_state.Stored {
  keeps_members = true
  keeps_jobs = true
  staff_role = Role.staff.rank()  // The lowest rank for an export that takes `Staff`.

  // This runs after every change, whichever mutation, job or sign-up made it. If a rule is broken,
  // nothing is saved.
  fn rules(before: State, after: State, edit tx: saved_state.Tx) {
    State { names, books, copies, cards } = after
    is_librarian = tx.role >= Role.staff.rank()

    only_own_name = names.all_changes(before.names, (user_id, _, _) => user_id == tx.user_id)
    tx.guard_rule("only a librarian sets someone else's name", only_own_name or is_librarian)

    same_catalog = books.all_changes(before.books, (_, _, _) => false)
      and copies.all_changes(before.copies, (_, _, _) => false)
    kept_catalog =
      tx.keeps_rule("only a librarian changes the catalog", same_catalog or is_librarian)
    proved require kept_catalog

    books_stay = books.all_changes(before.books, (_, _, book) => book is not none)
    kept_books = tx.keeps_rule("a book is never forgotten", books_stay)
    proved require kept_books

    only_own_wishes = cards.all_changes(before.cards, (visitor_id, old_card, new_card) => {
      reader = private_rows.read_as(visitor_id)
      visitor_id == tx.user_id
        or (is_librarian and opened(old_card, reader)?.wishes == opened(new_card, reader)?.wishes)
    })

    kept_wishes = tx.keeps_rule("only a visitor says what they want", only_own_wishes)
    proved require kept_wishes
  }
}

fn opened(stored: Private<Card>?, reader: private_rows.Reader) -> Card? {
  (try stored).read(reader)
}
