// These tests break each rule in `State.rules` on purpose. The mutations never do, so nothing else
// would notice if a rule were weakened or removed.
import ./calendar { march }

const solaris = Details {
  title: "Solaris",
  author: "Lem",
  language: :polish,
  kind: :fantasy,
  pages: 200,
}

const anns_card = Card {
  wishes: Wishes { languages: [:polish], pace: 50, leaves: march(5) },
  status: :open,
  asked_at: Moment.epoch(),
}

fn sample_state() -> State {
  var sample = State {}
  sample.books.insert("solaris", Book { details: solaris })
  sample.copies.insert("first", BookCopy { book_id: "solaris", number: 1 })
  sample.put_card("ann", anns_card)
  sample
}

// Returns whether the rules let this person make this edit. Lia is a librarian, and the rest are
// visitors.
fn is_allowed(user_id: Str, make_edit: fn(edit State)) -> Bool {
  before = sample_state()
  role = if user_id == "lia" { Role.staff } else { Role.member }
  var after = copy before, tx = saved_state.fake_tx(user_id, Moment.epoch(), role.rank())
  make_edit(edit after)
  saved_state.run_rules(before, after, edit tx)
  tx.broken_rule is none
}

test "only a librarian sets someone else's name" {
  expect is_allowed(each("ann", "lia"), db => db.names.put("ann", "Ann"))
  expect not is_allowed("bo", db => db.names.put("ann", "Ann"))
}

test "only a librarian changes the catalog" {
  user_id = each("ann", "lia")
  retitled = Book { details: Details { ..solaris, title: "Eden" } }
  expect is_allowed(user_id, db => db.books.put(each("solaris", "eden"), retitled))
    == (user_id == "lia")
  expect is_allowed(user_id, db => db.copies.remove("first")) == (user_id == "lia")
}

test "a book is never forgotten" {
  expect not is_allowed("lia", db => db.books.remove("solaris"))
}

test "only a visitor says what they want" {
  faster = Card { ..anns_card, wishes: Wishes { ..anns_card.wishes, pace: 90 } }
  expect is_allowed("ann", db => db.put_card("ann", faster))
  expect not is_allowed(each("bo", "lia"), db => db.put_card("ann", faster))
  expect not is_allowed(each("ann", "lia"), db => db.put_card("cy", faster))

  closed = Card { ..anns_card, status: :closed }
  expect is_allowed("lia", db => db.put_card("ann", closed))
  expect not is_allowed("bo", db => db.put_card("ann", closed))
}

expect identity(Details { ..solaris, title: " SOLA ris\u{a0}", pages: 9 }) == identity(solaris)
expect identity(Details { ..solaris, language: :english }) != identity(solaris)
