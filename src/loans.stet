// Lending a copy at the desk, and taking it back.
import calls { Edit, Seen }
import time { Date }
import server/backend { Now, Staff, Tx }
import ../share/books { Details }
import ./arrivals { Arrival }
import ./calendar
import ./catalog { ShownCopy }
import ./state { BookCopy, Loan, State }

pub data OutCopy { book: Details, shown: ShownCopy }

// The copies that are out, with the one that's due first at the top.
export query out(_: Staff, db: State) -> List<OutCopy> {
  var lent = List<OutCopy>()
  for row in db.copies.all() {
    saved = row.value()
    if saved.loan is none { continue }
    lent.push(OutCopy {
      book: db.details_of(saved.book_id),
      shown: catalog.shown_copy(db, row.key(), saved),
    })
  }

  lent.sorted_by(it => it.shown.loan?.due.day_number() else 0)
}

fn check_due(due: Date, now: Moment) {
  if due < calendar.today(now) {
    fail calls.invalid("That day has passed. Choose today or later.", field: "due")
  }

  calendar.check_within_a_year(due, now, "due")
}

// For someone who has picked a book themselves, and needs no account.
export mutation lend(_: Staff, edit db: State, now: Now, seen: Seen<ShownCopy>, due: Date) {
  saved = catalog.copy_as_seen(db, seen)
  if saved.loan is not none { fail calls.invalid("That copy is already out.") }
  if db.is_on_offer(seen.value.id) {
    fail calls.invalid("That copy is on offer to a visitor. Withdraw the offer before you lend it.")
  }

  check_due(due, now)
  db.copies.put(seen.value.id, BookCopy {
    ..saved,
    loan: Loan { borrower_id: none, since: now, due },
  })
}

export mutation move_due(_: Staff, edit db: State, now: Now, seen: Seen<ShownCopy>, due: Date) {
  saved = catalog.copy_as_seen(db, seen)
  loan = saved.loan else fail calls.invalid("That copy is on the shelf.")
  check_due(due, now)
  db.copies.put(seen.value.id, BookCopy { ..saved, loan: Loan { ..loan, due } })
}

export mutation take_back(
  staff: Staff,
  edit db: State,
  edit tx: Tx,
  seen: Seen<ShownCopy>,
) -> Arrival {
  // No request changes, and every other copy keeps its reader and its date.
  claim identical(db, State { ..old db, copies: db.copies, offers: db.offers })
  claim db.copies.differs_only_at(old db.copies, seen.value.id)
  claim if succeeds {
    old db.copies.row(seen.value.id) is some(lent)
      and lent.loan is not none
      and db.copies.row(seen.value.id) == BookCopy { ..lent, loan: none }
  }

  claim if succeeds {
    arrivals.is_given_out(old db, db, seen.value.id, calendar.today(old tx.now))
  }

  claim if succeeds {
    arrivals.costs_nobody(old db, db, calendar.today(old tx.now))
  }

  saved = catalog.copy_as_seen(db, seen)
  if saved.loan is none { fail calls.invalid("That copy is on the shelf.") }
  arrivals.receive(edit db, staff, edit tx, seen.value.id, BookCopy { ..saved, loan: none })
}
