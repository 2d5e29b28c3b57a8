// Who has to be told that the book they had taken is no longer kept for them. That's read off what
// a change did, so no mutation or job has to think of it.
part of state

fn announce_losses(before: State, after: State, edit tx: saved_state.Tx) {
  for visitor_id in before.offers.all_by(it => it.held_copy).keys() {
    offer = lost_offer(before, after, tx, visitor_id) else continue

    // A correction may have ended the offer, so this names the book as they knew it.
    offer_mail.announce_loss(edit tx, visitor_id, offer.id, before.details_of(offer.book_id))
  }
}

// Returns the offer that this visitor had taken, if the change has ended it and they need telling.
fn lost_offer(before: State, after: State, tx: saved_state.Tx, visitor_id: Str) -> Offer? {
  offer = try before.offers.get(visitor_id)
  if offer.status is not :taken or after.offers.get(visitor_id) == offer { return none }

  is_handed_over = borrower_of(after.copies.get(offer.copy_id)) == visitor_id
  is_disabled = tx.members.get(visitor_id)?.disabled == true
  if is_handed_over or is_disabled { return none }

  // If midnight had already spoiled the offer, their change only noticed that. A librarian who
  // ends their own offer from the desk does so as the desk.
  reader = private_rows.read_as(visitor_id)
  card = opened(after.cards.get(visitor_id), reader)
  is_own_doing = visitor_id == tx.user_id
    and before.suits_reader(offer, reader, calendar.today(tx.now))
    and card != opened(before.cards.get(visitor_id), reader)
    and card?.status != :closed_by_desk
  if is_own_doing { none } else { offer }
}
