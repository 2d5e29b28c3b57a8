// What's always true of the saved rows. Each fact is stated for proofs, and then tested by a
// function that only walks the open offers or the visitors' loans.
part of state

pub spec fn State.is_valid(self) -> Bool {
  @no_copy_is_offered_twice() and @nobody_has_two_books() and @no_borrower_is_asking()
}

pub proof fn new_state_is_valid() { claim State {}.is_valid() }

spec fn State.no_copy_is_offered_twice(self) -> Bool {
  every one: Text, other: Text {
    if held_copy(@offers.row(one)) is some(copy_id) and one != other {
      held_copy(@offers.row(other)) != copy_id
    }
  }
}

fn State.has_one_offer_per_copy(self) -> Bool {
  claim result == @no_copy_is_offered_twice()

  @offers.all_by(it => it.held_copy).keys().all(visitor_id => {
    copy_id = held_copy(@offers.get(visitor_id)) else return true
    @offers.all_with_key(it => it.held_copy, copy_id).keys().all(id => id == visitor_id)
  })
}

spec fn State.nobody_has_two_books(self) -> Bool {
  every one: Text, other: Text {
    if borrower_of(@copies.row(one)) is some(visitor_id) and one != other {
      borrower_of(@copies.row(other)) != visitor_id
    }
  }
}

fn State.has_one_book_per_visitor(self) -> Bool {
  claim result == @nobody_has_two_books()

  @copies.all_by(it => it.borrower).keys().all(copy_id => @is_borrowers_only_book(copy_id))
}

fn State.is_borrowers_only_book(self, copy_id: Text) -> Bool {
  claim result == every other: Text {
    if borrower_of(@copies.row(copy_id)) is some(visitor_id) and copy_id != other {
      borrower_of(@copies.row(other)) != visitor_id
    }
  }

  visitor_id = borrower_of(@copies.get(copy_id)) else return true
  @copies.all_with_key(it => it.borrower, visitor_id).keys().all(id => id == copy_id)
}

spec fn State.no_borrower_is_asking(self) -> Bool {
  every visitor_id: Text {
    not @has_lent_to(visitor_id) or @profile_of(visitor_id)?.status != :open
  }
}

fn State.has_no_borrower_asking(self) -> Bool {
  claim result == @no_borrower_is_asking()

  @copies.all_by(it => it.borrower).keys().all(copy_id => {
    visitor_id = borrower_of(@copies.get(copy_id)) else return true
    opened(@profiles.get(visitor_id), private_rows.read_as(visitor_id))?.status != :open
  })
}

fn borrower_of(book_copy: BookCopy?) -> Text? {
  claim result
    == if book_copy is some(saved) and saved.loan is some(loan) { loan.borrower_id } else { none }

  book_copy?.loan?.borrower_id
}
