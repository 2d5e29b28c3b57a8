// What every change to the State has to follow, whichever mutation, job or sign-up made it.
// A rule that's kept with `keeps_rule` is checked as each change is saved, and also proved of all
// the code. exemptions.stet has all that a move or a switch is let off.
part of state

pub State is saved_state.Stored {
  keeps_members = true
  keeps_jobs = true
  staff_role = Role.staff.rank()  // The lowest rank for an export that takes `Staff`.

  // A later return, a longer book, a slower pace or a new day can each spoil an offer. So no
  // mutation has to think of that, and every change ends by letting such offers lapse.
  fn add_to_change(before: State, edit after: State, edit tx: saved_state.Tx) {
    today = calendar.today(tx.now)
    visitor_ids = after.offers.all().keys()
    spec proposed = after
    for done, visitor_id in visitor_ids {
      // Every offer that the loop has passed may stay.
      invariant every id: Text {
        visitor_ids[done..].has(id) or after.offer_may_stay(private_rows.read_as(id), today)
      }

      // Only spoiled offers have changed, and only in their status.
      invariant every id: Text {
        after.offers.row(id) == proposed.offers.row(id)
          or (not proposed.offer_may_stay(private_rows.read_as(id), today)
            and proposed.offers.row(id) is some(spoiled)
            and after.offers.row(id) == Offer { ..spoiled, status: :lapsed })
      }

      if after.offer_may_stay(private_rows.read_as(visitor_id), today) { continue }
      offer = after.offers.get(visitor_id) else continue
      after.offers.put(visitor_id, Offer { ..offer, status: :lapsed })
    }

    list_losses(before, edit after, tx)
    announce_losses(before, after, edit tx)
  }

  // Each rule is a function below. If one is broken, nothing is saved.
  fn rules(before: State, after: State, edit tx: saved_state.Tx) {
    // A new table won't compile until it's listed here, so that its rules aren't forgotten.
    State {
      names: _,
      inviters: _,
      books: _,
      copies: _,
      desk_cards: _,
      last_card_number: _,
      profiles: _,
      offers: _,
      // This has no rule of its own. Its lines are only added by `list_losses`, which ends every
      // change and has its own claims, and a librarian may remove any of them with "Told".
      to_tell: _,
    } = after

    keep_moves_whole(before, after, edit tx)

    keep_names_own(before, after, edit tx)
    guard_invitations(after, edit tx)

    keep_catalog_for_librarians(before, after, edit tx)
    keep_every_book(before, after, edit tx)
    keep_out_twins(before, after, edit tx)
    keep_copies_with_books(before, after, edit tx)

    keep_cards_for_librarians(before, after, edit tx)
    keep_card_numbers_new(before, after, edit tx)
    keep_cards_from_accounts(before, after, edit tx)

    keep_requests_own(before, after, edit tx)
    keep_every_decline(before, after, edit tx)
    keep_history_true(before, after, edit tx)

    keep_answers_own(before, after, edit tx)
    keep_good_offers(before, after, edit tx)
    keep_switches_right(before, after, edit tx)
    keep_offers_suitable(after, edit tx)
    keep_copy_from_other_offers(before, after, edit tx)
    keep_copy_from_other_loans(before, after, edit tx)

    // No change breaks the invariants below.
    if not tx.skips_proof {
      proved require if before.is_valid() { after.is_valid() }
    }
  }

  // These are true of the rows themselves, so a release also tests them on the rows that it finds.
  fn invariants(_before: State, after: State, edit checks: saved_state.Checks) {
    checks.guard_rule("a copy is on offer to one visitor at a time", after.has_one_offer_per_copy())
    checks.guard_rule("a visitor has one book at a time", after.has_one_book_per_visitor())
    checks.guard_rule("a visitor who has a book has no request", after.has_no_borrower_asking())
  }
}

// ## People

fn keep_names_own(before: State, after: State, edit tx: saved_state.Tx) {
  holds = is_librarian(tx) or after.names.all_changes(before.names, (id, _, _) => id == tx.user_id)

  kept = tx.keeps_rule("only a librarian sets someone else's name", holds)
  proved require kept
}

// This is checked on each change, but not proved. A proof would need to know that it held when the
// change began, and `is_valid` can't say that: a sender's rank, and whether they're disabled, are
// in the sign-in library's rows and not the State's.
fn guard_invitations(after: State, edit tx: saved_state.Tx) {
  holds = after.inviters.all().values().all(inviter => {
    tx.members.get(inviter.id) is some(member)
      and not member.disabled
      and member.role >= inviter.rank
  })

  tx.guard_rule("an invitation doesn't outlast its sender's place", holds)
}

// ## The catalog

// A loan is saved with its copy, so this covers loans too.
fn keep_catalog_for_librarians(before: State, after: State, edit tx: saved_state.Tx) {
  holds = is_librarian(tx)
    or (after.books.all_changes(before.books, (_, _, _) => false)
      and all_unmoved_copies(before, after, (_, _, _) => false))

  kept = tx.keeps_rule("only a librarian changes the catalog", holds)
  proved require kept
}

fn keep_every_book(before: State, after: State, edit tx: saved_state.Tx) {
  holds = after.books.all_changes(before.books, (_, _, book) => book is not none)

  kept = tx.keeps_rule("a book is never forgotten", holds)
  proved require kept
}

// Twins that an earlier release saved may stay, and be corrected.
fn keep_out_twins(before: State, after: State, edit tx: saved_state.Tx) {
  holds = after.books.all_new_values(
    before.books,
    book => identity(book.details),
    key => after.books.count_by(it => it.identity, key) == 1,
  )

  kept = tx.keeps_rule("a book isn't entered twice", holds)
  proved require kept
}

// Otherwise a declined copy could come back under another book.
fn keep_copies_with_books(before: State, after: State, edit tx: saved_state.Tx) {
  holds = after.copies.all_changes(before.copies, (_, old_copy, new_copy) => {
    book_id = new_copy?.book_id else return true
    if old_copy is some(earlier) { earlier.book_id == book_id } else { after.books.has(book_id) }
  })

  kept = tx.keeps_rule("a copy is always of the same book", holds)
  proved require kept
}

// ## Desk cards

// This is checked first, since the exemptions for a move rest on it.
fn keep_moves_whole(before: State, after: State, edit tx: saved_state.Tx) {
  holds = after.desk_cards.all_changes(before.desk_cards, (id, _, card) => {
    card is not none or is_whole_move(before, after, id, tx)
  })

  kept = tx.keeps_rule("a desk card only leaves by moving whole", holds)
  proved require kept
}

fn keep_cards_for_librarians(before: State, after: State, edit tx: saved_state.Tx) {
  holds = is_librarian(tx)
    or after.desk_cards.all_changes(before.desk_cards, (_, _, card) => card is none)

  kept = tx.keeps_rule("only a librarian makes or edits a desk card", holds)
  proved require kept
}

fn keep_card_numbers_new(before: State, after: State, edit tx: saved_state.Tx) {
  holds = after.last_card_number >= before.last_card_number
    and after.desk_cards.all_changes(before.desk_cards, (id, old_card, new_card) => {
      number = new_card?.number else return true
      if old_card is some(earlier) { return number == earlier.number }
      before.last_card_number < number <= after.last_card_number and id == desk_card_id(number)
    })

  kept = tx.keeps_rule("no card number is used twice", holds)
  proved require kept
}

// Otherwise a librarian could speak for anyone, by calling them a desk card.
fn keep_cards_from_accounts(before: State, after: State, edit tx: saved_state.Tx) {
  holds = after.desk_cards.all_changes(before.desk_cards, (id, old_card, _) => {
    old_card is not none or (tx.members.get(id) is none and not before.profiles.has(id))
  })

  kept = tx.keeps_rule("an account never becomes a desk card", holds)
  proved require kept
}

// ## Profiles

fn keep_requests_own(before: State, after: State, edit tx: saved_state.Tx) {
  holds = all_unmoved_profiles(before, after, tx, (visitor_id, earlier, profile) => {
    after.is_word_of(visitor_id, tx) or (is_librarian(tx) and only_closes(earlier, profile))
  })

  kept = tx.keeps_rule("only a visitor asks, changes their request or declines", holds)
  proved require kept
}

// All that a librarian may do to an account's profile is to close it, and note a book that was
// lent.
fn only_closes(old_profile: Profile?, new_profile: Profile?) -> Bool {
  earlier = old_profile else return false
  profile = new_profile else return false
  profile.status is not :open
    and profile == Profile { ..earlier, status: profile.status, borrowed: profile.borrowed }
}

fn keep_every_decline(before: State, after: State, edit tx: saved_state.Tx) {
  holds = all_unmoved_profiles(before, after, tx, (_, earlier, profile) => {
    keeps_declines(earlier, profile)
  })

  kept = tx.keeps_rule("a decline is never forgotten", holds)
  proved require kept
}

fn keeps_declines(old_profile: Profile?, new_profile: Profile?) -> Bool {
  earlier = old_profile else return true
  new_profile is some(profile)
    and profile.declined.starts_with(earlier.declined)
    and profile.declined_as.starts_with(earlier.declined_as)
}

// A change can only add the book of their offer: as declined, or as borrowed if they now have it.
fn keep_history_true(before: State, after: State, edit tx: saved_state.Tx) {
  holds = all_unmoved_profiles(before, after, tx, (visitor_id, earlier, profile) => {
    offer = before.offers.get(visitor_id)
    is_lent = offer is some(made) and borrower_of(after.copies.get(made.copy_id)) == visitor_id
    before.declines_at_most(earlier, profile, offer?.book_id)
      and adds_at_most(
        earlier?.borrowed else [],
        profile?.borrowed else [],
        if is_lent { offer?.book_id } else { none },
      )
  })

  kept = tx.keeps_rule("a profile lists only the books that were declined or lent", holds)
  proved require kept
}

// A decline saves both the entry and which book it is, so that neither can be suggested again. It
// may save one more, since the entry can have been another book when they were asked.
fn State.declines_at_most(
  self,
  old_profile: Profile?,
  new_profile: Profile?,
  book_id: Text?,
) -> Bool {
  (old_ids, new_ids) = (old_profile?.declined else [], new_profile?.declined else [])
  (old_books, new_books) = (old_profile?.declined_as else [], new_profile?.declined_as else [])
  if new_ids == old_ids { return new_books == old_books }
  id = book_id else return false
  book = @books.get(id) else return false
  new_ids == old_ids + [id]
    and new_books.starts_with(old_books + [identity(book.details)])
    and new_books.size <= old_books.size + 2
}

fn adds_at_most(old_ids: List<Text>, new_ids: List<Text>, book_id: Text?) -> Bool {
  new_ids == old_ids or (book_id is some(id) and new_ids == old_ids + [id])
}

// ## Offers

fn keep_answers_own(before: State, after: State, edit tx: saved_state.Tx) {
  holds = all_unmoved_unswitched_offers(before, after, tx, (visitor_id, old_offer, new_offer) => {
    may_change_offer(old_offer, new_offer, is_librarian(tx), after.is_word_of(visitor_id, tx))
  })

  kept = tx.keeps_rule("only a librarian offers a book, and only its visitor takes it", holds)
  proved require kept
}

fn may_change_offer(
  old_offer: Offer?,
  new_offer: Offer?,
  is_desk: Bool,
  is_its_visitor: Bool,
) -> Bool {
  offer = new_offer else return is_desk or is_its_visitor
  was_offered = old_offer == Offer { ..offer, status: :offered }
  was_open = was_offered or old_offer == Offer { ..offer, status: :taken }
  match offer.status {
    :offered => is_desk
    :taken => is_its_visitor and was_offered
    :withdrawn => is_desk and was_open
    :lapsed => was_open  // Anyone's change may be the first of a new day.
  }
}

// An offer that suits both before and after a change can only be taken or withdrawn.
fn keep_good_offers(before: State, after: State, edit tx: saved_state.Tx) {
  today = calendar.today(tx.now)
  holds = all_unswitched_offers(before, after, tx, (visitor_id, old_offer, new_offer) => {
    offer = old_offer else return true
    reader = private_rows.read_as(visitor_id)
    is_good = offer.is_open()
      and before.suits_reader(offer, reader, today)
      and after.suits_reader(offer, reader, today)
    not is_good or new_offer?.status is some(:taken | :withdrawn)
  })

  kept = tx.keeps_rule("an offer stands for as long as it suits", holds)
  proved require kept
}

// A standing offer keeps its copy, unless the change is all that switch_rule.stet asks for.
fn keep_switches_right(before: State, after: State, edit tx: saved_state.Tx) {
  today = calendar.today(tx.now)
  holds = all_unswitched_offers(before, after, tx, (visitor_id, old_offer, new_offer) => {
    offer = old_offer else return true
    copy_id = new_offer?.copy_id else return true
    was_standing =
      offer.is_open() and before.suits_reader(offer, private_rows.read_as(visitor_id), today)
    copy_id == offer.copy_id or not was_standing
  })

  kept = tx.keeps_rule("an offer only switches to a copy that has come in", holds)
  proved require kept
}

// This tests even the offers that haven't changed, since the day may have.
fn keep_offers_suitable(after: State, edit tx: saved_state.Tx) {
  today = calendar.today(tx.now)
  holds = after.offers.all().keys().all(id => after.offer_may_stay(private_rows.read_as(id), today))

  kept = tx.keeps_rule("every open offer suits its visitor today", holds)
  proved require kept
}

fn keep_copy_from_other_offers(before: State, after: State, edit tx: saved_state.Tx) {
  holds = all_unmoved_unswitched_offers(before, after, tx, (_, old_offer, new_offer) => {
    copy_id = held_copy(new_offer) else return true
    held_copy(old_offer) == copy_id or not before.is_on_offer(copy_id)
  })

  kept = tx.keeps_rule("a copy that's on offer isn't offered to anyone else", holds)
  proved require kept
}

fn keep_copy_from_other_loans(before: State, after: State, edit tx: saved_state.Tx) {
  holds = all_unmoved_copies(before, after, (id, old_copy, new_copy) => {
    loan = new_copy?.loan else return true
    is_same_loan(old_copy?.loan, loan) or before.may_lend(id, loan.borrower_id)
  })

  kept = tx.keeps_rule("a copy that's on offer isn't lent to anyone else", holds)
  proved require kept
}

// A loan that's only been given a new date is still the same loan.
fn is_same_loan(old_loan: Loan?, loan: Loan) -> Bool {
  old_loan is some(earlier) and loan == Loan { ..earlier, due: loan.due }
}

fn State.may_lend(self, copy_id: Str, borrower_id: Text?) -> Bool {
  if not @is_on_offer(copy_id) { return true }
  visitor_id = borrower_id else return false
  offer = @offers.get(visitor_id) else return false

  // For a desk card, one change can both take the offer and hand the copy over.
  offer.copy_id == copy_id
    and (offer.status is :taken or (offer.status is :offered and @desk_cards.has(visitor_id)))
}

// ## What several rules use

fn is_librarian(tx: saved_state.Tx) -> Bool { tx.role >= Role.staff.rank() }

// Whether this change speaks for the visitor. A librarian does so for a desk card.
fn State.is_word_of(self, visitor_id: Str, tx: saved_state.Tx) -> Bool {
  visitor_id == tx.user_id or (is_librarian(tx) and @desk_cards.has(visitor_id))
}

fn held_copy(offer: Offer?) -> Text? {
  claim result == if offer?.status is some(:offered | :taken) { offer?.copy_id } else { none }

  if offer is some(made) and made.is_open() { made.copy_id } else { none }
}

fn opened(stored: Private<Profile>?, reader: private_rows.Reader) -> Profile? {
  claim (result is not none) == (stored?.owner == reader.owner)

  (try stored).read(reader)
}

// Tests the offer of the visitor whom `reader` is for, if they have one that's open.
fn State.offer_may_stay(self, reader: private_rows.Reader, today: Date) -> Bool {
  offer = @offers.get(reader.owner) else return true
  not offer.is_open() or @suits_reader(offer, reader, today)
}

fn State.suits_reader(self, offer: Offer, reader: private_rows.Reader, today: Date) -> Bool {
  opened(@profiles.get(reader.owner), reader) is some(profile) and @is_sound(offer, profile, today)
}
