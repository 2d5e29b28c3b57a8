// The longer steps in the proofs about the catalog.
part of shelves

proof fn suggests_as_saved(db: State, profile: Profile, stock: Stock, today: Date) {
  require is_true_to(db, stock)

  claim every it in stock.copies {
    matching.can_suggest(profile, stock, it, today)
      == could_have(db, profile, stock.book_id, it.id, today)
  }
}

// Each list has all of the other's books and no repeats, so they're the same size.
proof fn counts_each_once(db: State, profile: Profile, today: Date, book_ids: [Text]) {
  require book_ids.all_distinct(id => id)
  require every id in book_ids { is_choice(db, profile, id, today) }
  require every id: Text {
    if is_choice(db, profile, id, today) { book_ids.has(id) }
  }

  claim book_ids.size == choice_count(db, profile, today)

  rows = db.books.entries().filter(row => is_choice(db, profile, row.0, today))
  filter_is(db.books.entries(), row => is_choice(db, profile, row.0, today))
  prove every id in book_ids { db.books.row(id) is not none }
  prove every id in book_ids { db.books.entries().any(row => row.0 == id) }
  prove every id in book_ids { rows.any(row => row.0 == id) }
  pigeonhole(book_ids, id => id, rows.map(row => row.0))
  prove db.books.entries().all_distinct(row => row.0)
  prove rows.all_distinct(row => row.0)
  pigeonhole(rows, row => row.0, book_ids)
}

pub spec fn have_same_copies(one: State, other: State) -> Bool {
  every id: Text {
    (here, there) = (one.copies.row(id), other.copies.row(id))
    here?.book_id == there?.book_id
      and here?.number == there?.number
      and here?.loan?.due == there?.loan?.due
      and one.has_offer_of(id) == other.has_offer_of(id)
  }
}

// For privacy.stet: the catalog comes out the same, whoever has its copies.
pub proof fn catalogs_agree(one: State, other: State, here: [Stock], there: [Stock]) {
  require identical(one.books, other.books) and have_same_copies(one, other)
  require is_catalog(one, here) and is_catalog(other, there)

  claim identical(here, there)

  prove every a in here {
    every b in there {
      if a.book_id == b.book_id { identical(a, b) }
    }
  } by {
    stocks_agree(one, other, a, b)
  }

  prove every a in here { there.any(b => b.book_id == a.book_id) }
  prove every b in there { here.any(a => b.book_id == a.book_id) }

  same_members_sorted(here, there, (a, b) => a.book_id < b.book_id)
}

proof fn stocks_agree(one: State, other: State, here: Stock, there: Stock) {
  require identical(one.books, other.books) and have_same_copies(one, other)
  require is_true_to(one, here) and is_true_to(other, there) and here.book_id == there.book_id

  claim identical(here, there)

  same_members_sorted(here.copies, there.copies, (a, b) => a.id < b.id)
}
