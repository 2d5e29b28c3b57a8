// Who has to be told that the book they had taken is no longer kept for them. That's read off what
// a change did, so no mutation or job has to think of it.
part of state

fn announce_losses(before: State, after: State, edit tx: saved_state.Tx) {
  // Every account that has lost a book gets one letter, and nobody else gets any.
  claim every id: Text {
    lost_offer(before, after, old tx, id) is none
      or after.desk_cards.has(id)
      or offer_mail.announce_loss(visitor_id: id) called
  }

  claim before offer_mail.announce_loss(_, id, _, _) {
    lost_offer(before, after, old tx, id) is not none
      and not after.desk_cards.has(id)
      and not offer_mail.announce_loss(visitor_id: id) called
  }

  // It names their own book as they knew it, since a correction may be what ended the offer.
  claim before offer_mail.announce_loss(_, id, _, book) {
    before.offers.row(id) is some(lost) and before.books.row(lost.book_id)?.details == book
  }

  visitor_ids = before.offers.all().keys().filter(id => {
    lost_offer(before, after, tx, id) is not none and not after.desk_cards.has(id)
  })

  prove visitor_ids.strictly_sorted((a, b) => a < b)
  for done, visitor_id in visitor_ids {
    invariant every id: Text {
      (offer_mail.announce_loss(visitor_id: id) called) == visitor_ids[..done].has(id)
    }

    prove not visitor_ids[..done].has(visitor_id)

    offer = before.offers.get(visitor_id) else panic("they had an offer")
    offer_mail.announce_loss(edit tx, visitor_id, offer.id, before.details_of(offer.book_id))
  }
}

// A desk card gets no mail, so the desk is given its loss to pass on.
fn list_losses(before: State, edit after: State, tx: saved_state.Tx) {
  claim identical(after, State { ..old after, to_tell: after.to_tell })
  claim every id: Text {
    after.desk_cards.has(id) or after.to_tell.row(id) == (old after).to_tell.row(id)
  }

  claim lists_each_loss(before, old after, after, tx)

  visitor_ids = before.offers.all().keys().filter(id => {
    after.desk_cards.has(id) and lost_offer(before, after, tx, id) is not none
  })

  prove visitor_ids.strictly_sorted((a, b) => a < b)
  for done, visitor_id in visitor_ids {
    invariant every id: Text {
      if visitor_ids[..done].has(id) {
        is_listed_anew(before, old after, after, id)
      } else {
        after.to_tell.row(id) == (old after).to_tell.row(id)
      }
    }

    prove not visitor_ids[..done].has(visitor_id)

    offer = before.offers.get(visitor_id) else panic("they had an offer")
    var losses = after.to_tell.get(visitor_id) else []
    losses.push(Loss { offer_id: offer.id, book: before.details_of(offer.book_id) })
    after.to_tell.put(visitor_id, losses)
  }
}

// Each card that has lost a book has one more line, about that book, and no other line has changed.
spec fn lists_each_loss(before: State, unlisted: State, listed: State, tx: saved_state.Tx) -> Bool {
  opaque  // The rules don't need this, and it slows their proofs.

  every id: Text {
    if unlisted.desk_cards.has(id) and lost_offer(before, unlisted, tx, id) is not none {
      is_listed_anew(before, unlisted, listed, id)
    } else {
      listed.to_tell.row(id) == unlisted.to_tell.row(id)
    }
  }
}

spec fn is_listed_anew(before: State, unlisted: State, listed: State, visitor_id: Str) -> Bool {
  before.offers.row(visitor_id) is some(lost)
    and before.books.row(lost.book_id) is some(book)
    and listed.to_tell.row(visitor_id) is some(losses)
    and losses
      == (unlisted.to_tell.row(visitor_id) else [])
        + [Loss { offer_id: lost.id, book: book.details }]
}

// Returns the offer that this visitor had taken, if the change has ended it and they need telling.
fn lost_offer(before: State, after: State, tx: saved_state.Tx, visitor_id: Str) -> Offer? {
  spec earlier = before.offers.row(visitor_id)
  spec is_gone = earlier is some(taken)
    and taken.status is :taken
    and not (after.offers.row(visitor_id) is some(kept)
      and kept == Offer { ..taken, copy_id: kept.copy_id })
    and after.copies.row(taken.copy_id)?.loan?.borrower_id != visitor_id
    and not has_moved(before, after, visitor_id)  // Its offer goes with a desk card.
  spec is_disabled_now = tx.members.get(visitor_id)?.disabled == true

  // Nobody is told that a book is lost if they never took it, still have it kept or are holding it.
  claim if result is not none { result == earlier and is_gone and not is_disabled_now }

  // Nor is anyone whose offer has only switched to another copy.
  claim if is_switch(before, after, visitor_id, calendar.today(tx.now)) { result is none }

  // Nobody waits for a book that isn't coming, unless they ended it in time and by themselves.
  claim if is_gone and not is_disabled_now and result is none {
    (tx.user_id == visitor_id or after.desk_cards.has(visitor_id))
      and before.standing_offer_to(visitor_id, calendar.today(tx.now)) is not none
      and after.profile_of(visitor_id) != before.profile_of(visitor_id)
      and after.profile_of(visitor_id)?.status != :closed_by_desk
  }

  offer = try before.offers.get(visitor_id)
  is_kept = after.offers.get(visitor_id) is some(later)
    and later == Offer { ..offer, copy_id: later.copy_id }
  if offer.status is not :taken or is_kept { return none }

  is_handed_over = borrower_of(after.copies.get(offer.copy_id)) == visitor_id
  is_disabled = tx.members.get(visitor_id)?.disabled == true
  if is_handed_over or is_disabled or has_moved(before, after, visitor_id) { return none }

  // If midnight had already spoiled the offer, their change only noticed that. A librarian who
  // ends their own offer from the desk does so as the desk.
  reader = private_rows.read_as(visitor_id)
  profile = opened(after.profiles.get(visitor_id), reader)
  is_own_doing = after.is_word_of(visitor_id, tx)
    and before.suits_reader(offer, reader, calendar.today(tx.now))
    and profile != opened(before.profiles.get(visitor_id), reader)
    and profile?.status != :closed_by_desk
  if is_own_doing { none } else { offer }
}
