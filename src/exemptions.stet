// All that a move or a switch is let off. Each has a rule of its own, which says exactly what
// becomes of some rows. The rules that are named here walk a change's rows through these functions,
// which pass over just those. No other rule has an exemption.
part of state

// ## A move, which move_rule.stet covers

// A move gives the card's loan to the account, and changes no other copy. It's let off:
// - only a librarian changes the catalog
// - a copy that's on offer isn't lent to anyone else
fn all_unmoved_copies(
  before: State,
  after: State,
  passes: fn(Text, BookCopy?, BookCopy?) -> Bool,
) -> Bool {
  after.copies.all_changes(
    before.copies,
    (id, old_copy, new_copy) => passes(id, old_copy, new_copy),
  ) or is_move(before, after)
}

// A move merges the card's profile into the account's. Those two are let off:
// - only a visitor asks, changes their request or declines
// - a decline is never forgotten
// - a profile lists only the books that were declined or lent
fn all_unmoved_profiles(
  before: State,
  after: State,
  tx: saved_state.Tx,
  passes: fn(Text, Profile?, Profile?) -> Bool,
) -> Bool {
  after.profiles.all_changes(before.profiles, (visitor_id, old_row, new_row) => {
    reader = private_rows.read_as(visitor_id)
    passes(visitor_id, opened(old_row, reader), opened(new_row, reader))
      or is_party_to_move(before, after, visitor_id, tx)
  })
}

fn is_move(before: State, after: State) -> Bool {
  not after.desk_cards.all_changes(before.desk_cards, (_, _, card) => card is not none)
}

// Whether this is a card that's moving, or the account that it's moving to.
fn is_party_to_move(before: State, after: State, visitor_id: Str, tx: saved_state.Tx) -> Bool {
  has_moved(before, after, visitor_id) or (visitor_id == tx.user_id and is_move(before, after))
}

// ## A switch, which switch_rule.stet covers

// A switch gives an offer another copy. That offer is let off:
// - an offer stands for as long as it suits
// - an offer only switches to a copy that has come in, which lets nothing else change its copy
fn all_unswitched_offers(
  before: State,
  after: State,
  tx: saved_state.Tx,
  passes: fn(Text, Offer?, Offer?) -> Bool,
) -> Bool {
  after.offers.all_changes(before.offers, (visitor_id, old_offer, new_offer) => {
    passes(visitor_id, old_offer, new_offer) or is_allowed_switch(before, after, visitor_id, tx)
  })
}

// ## Both

// An offer that switches, and the card's and the account's offers in a move, are let off:
// - only a librarian offers a book, and only its visitor takes it
// - a copy that's on offer isn't offered to anyone else
fn all_unmoved_unswitched_offers(
  before: State,
  after: State,
  tx: saved_state.Tx,
  passes: fn(Text, Offer?, Offer?) -> Bool,
) -> Bool {
  all_unswitched_offers(before, after, tx, (visitor_id, old_offer, new_offer) => {
    passes(visitor_id, old_offer, new_offer) or is_party_to_move(before, after, visitor_id, tx)
  })
}
