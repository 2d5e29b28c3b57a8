// What every change to the State has to follow, whichever mutation, job or sign-up made it.
part of state

pub State is saved_state.Stored {
  keeps_members = true
  keeps_jobs = true
  staff_role = Role.staff.rank()  // The lowest rank for an export that takes `Staff`.

  // A later return, a longer book, a slower pace or a new day can each spoil an offer. So no
  // mutation has to think of that, and every change ends by letting such offers lapse.
  fn add_to_change(before: State, edit after: State, edit tx: saved_state.Tx) {
    today = calendar.today(tx.now)
    visitor_ids = after.offers.all().keys()
    spec proposed = after
    for done, visitor_id in visitor_ids {
      // Every offer that the loop has passed may stay.
      invariant every id: Text {
        visitor_ids[done..].has(id) or after.offer_may_stay(private_rows.read_as(id), today)
      }

      // Only spoiled offers have changed, and only in their status.
      invariant every id: Text {
        after.offers.row(id) == proposed.offers.row(id)
          or (not proposed.offer_may_stay(private_rows.read_as(id), today)
            and proposed.offers.row(id) is some(spoiled)
            and after.offers.row(id) == Offer { ..spoiled, status: :lapsed })
      }

      if after.offer_may_stay(private_rows.read_as(visitor_id), today) { continue }
      offer = after.offers.get(visitor_id) else continue
      after.offers.put(visitor_id, Offer { ..offer, status: :lapsed })
    }

    list_losses(before, edit after, tx)
    announce_losses(before, after, edit tx)
  }

  // If a rule is broken, nothing is saved.
  fn rules(before: State, after: State, edit tx: saved_state.Tx) {
    State {
      names,
      books,
      copies,
      profiles,
      offers,
      desk_cards,
      last_card_number,
      to_tell: _,
      inviters,
    } = after

    is_librarian = tx.role >= Role.staff.rank()

    moves_are_whole = desk_cards.all_changes(before.desk_cards, (id, _, desk_card) => {
      desk_card is not none or is_whole_move(before, after, id, tx)
    })

    kept_moves = tx.keeps_rule("a desk card only leaves by moving whole", moves_are_whole)
    proved require kept_moves

    // That rule says all that a move does to the copies, and to its card's and its caller's rows.
    is_move =
      not desk_cards.all_changes(before.desk_cards, (_, _, desk_card) => desk_card is not none)

    only_own_name = names.all_changes(before.names, (user_id, _, _) => user_id == tx.user_id)
    kept_names =
      tx.keeps_rule("only a librarian sets someone else's name", only_own_name or is_librarian)
    proved require kept_names

    inviters_stay = inviters.all().values().all(inviter => {
      tx.members.get(inviter.id) is some(member)
        and not member.disabled
        and member.role >= inviter.rank
    })

    tx.guard_rule("an invitation doesn't outlast its sender's place", inviters_stay)

    same_catalog = books.all_changes(before.books, (_, _, _) => false)
      and (is_move or copies.all_changes(before.copies, (_, _, _) => false))
    kept_catalog =
      tx.keeps_rule("only a librarian changes the catalog", same_catalog or is_librarian)
    proved require kept_catalog

    books_stay = books.all_changes(before.books, (_, _, book) => book is not none)
    kept_books = tx.keeps_rule("a book is never forgotten", books_stay)
    proved require kept_books

    no_new_twins = books.all_new_values(
      before.books,
      book => identity(book.details),
      key => books.count_by(it => it.identity, key) == 1,
    )
    kept_twins = tx.keeps_rule("a book isn't entered twice", no_new_twins)
    proved require kept_twins

    // Otherwise a declined copy could come back under another book.
    copies_stay = copies.all_changes(before.copies, (_, old_copy, new_copy) => {
      book_id = new_copy?.book_id else return true
      if old_copy is some(earlier) { earlier.book_id == book_id } else { books.has(book_id) }
    })

    kept_copies = tx.keeps_rule("a copy is always of the same book", copies_stay)
    proved require kept_copies

    desk_keeps_cards = desk_cards.all_changes(before.desk_cards, (_, _, desk_card) => {
      is_librarian or desk_card is none
    })

    kept_desk_cards = tx.keeps_rule("only a librarian makes or edits a desk card", desk_keeps_cards)
    proved require kept_desk_cards

    numbers_are_new = last_card_number >= before.last_card_number
      and desk_cards.all_changes(before.desk_cards, (id, old_card, new_card) => {
        number = new_card?.number else return true
        if old_card is some(earlier) { return number == earlier.number }
        before.last_card_number < number <= last_card_number and id == desk_card_id(number)
      })

    kept_numbers = tx.keeps_rule("no card number is used twice", numbers_are_new)
    proved require kept_numbers

    // Otherwise a librarian could speak for anyone, by calling them a desk card.
    cards_are_nobodys = desk_cards.all_changes(before.desk_cards, (id, old_card, _) => {
      old_card is not none or (tx.members.get(id) is none and not before.profiles.has(id))
    })

    kept_accounts = tx.keeps_rule("an account never becomes a desk card", cards_are_nobodys)
    proved require kept_accounts

    only_own_profile = profiles.all_changes(
      before.profiles,
      (visitor_id, old_profile, new_profile) => {
        reader = private_rows.read_as(visitor_id)
        after.is_word_of(visitor_id, tx)
          or has_moved(before, after, visitor_id)
          or (is_librarian
            and only_closes(opened(old_profile, reader), opened(new_profile, reader)))
      },
    )

    kept_profiles =
      tx.keeps_rule("only a visitor asks, changes their request or declines", only_own_profile)
    proved require kept_profiles

    declines_stay = profiles.all_changes(
      before.profiles,
      (visitor_id, old_profile, new_profile) => {
        reader = private_rows.read_as(visitor_id)
        earlier = opened(old_profile, reader) else return true
        if has_moved(before, after, visitor_id) { return true }
        opened(new_profile, reader) is some(profile)
          and profile.declined.starts_with(earlier.declined)
          and profile.declined_as.starts_with(earlier.declined_as)
      },
    )

    kept_declines = tx.keeps_rule("a decline is never forgotten", declines_stay)
    proved require kept_declines

    history_is_true = profiles.all_changes(
      before.profiles,
      (visitor_id, old_profile, new_profile) => {
        if has_moved(before, after, visitor_id) or (is_move and visitor_id == tx.user_id) {
          return true
        }

        reader = private_rows.read_as(visitor_id)
        (earlier, profile) = (opened(old_profile, reader), opened(new_profile, reader))
        offer = before.offers.get(visitor_id)
        is_lent = offer is some(made) and borrower_of(copies.get(made.copy_id)) == visitor_id
        before.declines_at_most(earlier, profile, offer?.book_id)
          and adds_at_most(
            earlier?.borrowed else [],
            profile?.borrowed else [],
            if is_lent { offer?.book_id } else { none },
          )
      },
    )

    kept_history =
      tx.keeps_rule("a profile lists only the books that were declined or lent", history_is_true)
    proved require kept_history

    today = calendar.today(tx.now)
    right_people = offers.all_changes(before.offers, (visitor_id, old_offer, new_offer) => {
      if has_moved(before, after, visitor_id) or (is_move and visitor_id == tx.user_id) {
        return true
      }

      may_change_offer(old_offer, new_offer, is_librarian, after.is_word_of(visitor_id, tx))
        or (is_librarian and is_switch(before, after, visitor_id, today))
    })

    kept_people =
      tx.keeps_rule("only a librarian offers a book, and only its visitor takes it", right_people)
    proved require kept_people

    good_offers_stay = offers.all_changes(before.offers, (visitor_id, old_offer, new_offer) => {
      offer = old_offer else return true
      reader = private_rows.read_as(visitor_id)
      is_good = offer.is_open()
        and before.suits_reader(offer, reader, today)
        and after.suits_reader(offer, reader, today)
      not is_good
        or new_offer?.status is some(:taken | :withdrawn)
        or is_switch(before, after, visitor_id, today)
    })

    kept_good_offers = tx.keeps_rule("an offer stands for as long as it suits", good_offers_stay)
    proved require kept_good_offers

    switches_are_right = offers.all_changes(before.offers, (visitor_id, old_offer, new_offer) => {
      offer = old_offer else return true
      copy_id = new_offer?.copy_id else return true
      was_standing =
        offer.is_open() and before.suits_reader(offer, private_rows.read_as(visitor_id), today)
      copy_id == offer.copy_id or not was_standing or is_switch(before, after, visitor_id, today)
    })

    kept_switches =
      tx.keeps_rule("an offer only switches to a copy that has come in", switches_are_right)
    proved require kept_switches

    offers_suit =
      offers.all().keys().all(id => after.offer_may_stay(private_rows.read_as(id), today))
    kept_suitable = tx.keeps_rule("every open offer suits its visitor today", offers_suit)
    proved require kept_suitable

    one_visitor_each = offers.all_changes(before.offers, (visitor_id, old_offer, new_offer) => {
      copy_id = held_copy(new_offer) else return true
      if is_move and visitor_id == tx.user_id { return true }
      held_copy(old_offer) == copy_id
        or not before.is_on_offer(copy_id)
        or (is_switch(before, after, visitor_id, today)
          and is_freed_by_lapse(before, after, copy_id))
    })

    kept_one_visitor =
      tx.keeps_rule("a copy that's on offer isn't offered to anyone else", one_visitor_each)
    proved require kept_one_visitor

    lent_as_promised = copies.all_changes(before.copies, (id, old_copy, new_copy) => {
      loan = new_copy?.loan else return true
      is_move or is_same_loan(old_copy?.loan, loan) or before.may_lend(id, loan.borrower_id)
    })

    kept_promise =
      tx.keeps_rule("a copy that's on offer isn't lent to anyone else", lent_as_promised)
    proved require kept_promise

    // No change breaks the invariants below.
    if not tx.skips_proof {
      proved require if before.is_valid() { after.is_valid() }
    }
  }

  // These are true of the rows themselves, so a release also tests them on the rows that it finds.
  fn invariants(_before: State, after: State, edit checks: saved_state.Checks) {
    checks.guard_rule("a copy is on offer to one visitor at a time", after.has_one_offer_per_copy())
    checks.guard_rule("a visitor has one book at a time", after.has_one_book_per_visitor())
    checks.guard_rule("a visitor who has a book has no request", after.has_no_borrower_asking())
  }
}

// Whether this change speaks for the visitor. A librarian does so for a desk card.
fn State.is_word_of(self, visitor_id: Str, tx: saved_state.Tx) -> Bool {
  visitor_id == tx.user_id or (tx.role >= Role.staff.rank() and @desk_cards.has(visitor_id))
}

// All that a librarian may do to an account's profile is to close it, and note a book that was
// lent.
fn only_closes(old_profile: Profile?, new_profile: Profile?) -> Bool {
  earlier = old_profile else return false
  profile = new_profile else return false
  profile.status is not :open
    and profile == Profile { ..earlier, status: profile.status, borrowed: profile.borrowed }
}

// A decline saves both the entry and which book it is, so that neither can be suggested again. It
// may save one more, since the entry can have been another book when they were asked.
fn State.declines_at_most(
  self,
  old_profile: Profile?,
  new_profile: Profile?,
  book_id: Text?,
) -> Bool {
  (old_ids, new_ids) = (old_profile?.declined else [], new_profile?.declined else [])
  (old_books, new_books) = (old_profile?.declined_as else [], new_profile?.declined_as else [])
  if new_ids == old_ids { return new_books == old_books }
  id = book_id else return false
  book = @books.get(id) else return false
  new_ids == old_ids + [id]
    and new_books.starts_with(old_books + [identity(book.details)])
    and new_books.size <= old_books.size + 2
}

fn adds_at_most(old_ids: List<Text>, new_ids: List<Text>, book_id: Text?) -> Bool {
  new_ids == old_ids or (book_id is some(id) and new_ids == old_ids + [id])
}

fn may_change_offer(
  old_offer: Offer?,
  new_offer: Offer?,
  is_librarian: Bool,
  is_its_visitor: Bool,
) -> Bool {
  offer = new_offer else return is_librarian or is_its_visitor
  was_offered = old_offer == Offer { ..offer, status: :offered }
  was_open = was_offered or old_offer == Offer { ..offer, status: :taken }
  match offer.status {
    :offered => is_librarian
    :taken => is_its_visitor and was_offered
    :withdrawn => is_librarian and was_open
    :lapsed => was_open  // Anyone's change may be the first of a new day.
  }
}

fn held_copy(offer: Offer?) -> Text? {
  claim result == if offer?.status is some(:offered | :taken) { offer?.copy_id } else { none }

  if offer is some(made) and made.is_open() { made.copy_id } else { none }
}

// A loan that's only been given a new date is still the same loan.
fn is_same_loan(old_loan: Loan?, loan: Loan) -> Bool {
  old_loan is some(earlier) and loan == Loan { ..earlier, due: loan.due }
}

fn State.may_lend(self, copy_id: Str, borrower_id: Text?) -> Bool {
  if not @is_on_offer(copy_id) { return true }
  visitor_id = borrower_id else return false
  offer = @offers.get(visitor_id) else return false

  // For a desk card, one change can both take the offer and hand the copy over.
  offer.copy_id == copy_id
    and (offer.status is :taken or (offer.status is :offered and @desk_cards.has(visitor_id)))
}

fn opened(stored: Private<Profile>?, reader: private_rows.Reader) -> Profile? {
  claim (result is not none) == (stored?.owner == reader.owner)

  (try stored).read(reader)
}

// Tests the offer of the visitor whom `reader` is for, if they have one that's open.
fn State.offer_may_stay(self, reader: private_rows.Reader, today: Date) -> Bool {
  offer = @offers.get(reader.owner) else return true
  not offer.is_open() or @suits_reader(offer, reader, today)
}

fn State.suits_reader(self, offer: Offer, reader: private_rows.Reader, today: Date) -> Bool {
  opened(@profiles.get(reader.owner), reader) is some(profile) and @is_sound(offer, profile, today)
}
