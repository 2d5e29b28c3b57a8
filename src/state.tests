// These tests break each rule in `State.rules` on purpose. The mutations never do, so nothing else
// would notice if a rule were weakened or removed.

const solaris = Details {
  title: "Solaris",
  author: "Lem",
  language: :polish,
  kind: :fantasy,
  pages: 200,
}

fn sample_state() -> State {
  var sample = State {}
  sample.books.insert("solaris", Book { details: solaris })
  sample.copies.insert("first", BookCopy { book_id: "solaris", number: 1 })
  sample
}

// Returns whether the rules let this person make this edit. Lia is a librarian, and the rest are
// visitors.
fn is_allowed(user_id: Str, make_edit: fn(edit State)) -> Bool {
  before = sample_state()
  role = if user_id == "lia" { Role.staff } else { Role.member }
  var after = copy before, tx = saved_state.fake_tx(user_id, Moment.epoch(), role.rank())
  make_edit(edit after)
  saved_state.run_rules(before, after, edit tx)
  tx.broken_rule is none
}

test "only a librarian sets someone else's name" {
  expect is_allowed(each("ann", "lia"), db => db.names.put("ann", "Ann"))
  expect not is_allowed("bo", db => db.names.put("ann", "Ann"))
}

test "only a librarian changes the catalog" {
  user_id = each("ann", "lia")
  retitled = Book { details: Details { ..solaris, title: "Eden" } }
  expect is_allowed(user_id, db => db.books.put(each("solaris", "eden"), retitled))
    == (user_id == "lia")
  expect is_allowed(user_id, db => db.copies.remove("first")) == (user_id == "lia")
}

test "a book is never forgotten" {
  expect not is_allowed("lia", db => db.books.remove("solaris"))
}

expect identity(Details { ..solaris, title: " SOLA ris\u{a0}", pages: 9 }) == identity(solaris)
expect identity(Details { ..solaris, language: :english }) != identity(solaris)
