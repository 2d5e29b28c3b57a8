// What a change has to do if it removes a desk card. This takes the place of the rules that
// exemptions.stet lets it off, and uses none of the code in moves.stet.
part of state

fn has_moved(before: State, after: State, visitor_id: Str) -> Bool {
  before.desk_cards.has(visitor_id) and not after.desk_cards.has(visitor_id)
}

fn is_whole_move(before: State, after: State, card_id: Str, tx: saved_state.Tx) -> Bool {
  (account_id, today) = (tx.user_id, calendar.today(tx.now))
  reader = private_rows.read_as(account_id)
  card_profile =
    opened(before.profiles.get(card_id), private_rows.read_as(card_id)) else return false
  own = opened(before.profiles.get(account_id), reader)
  merged = opened(after.profiles.get(account_id), reader) else return false

  is_allowed = before.desk_cards.get(card_id)?.code is some(code)
    and tx.now < code.expires
    and account_id != ""
    and not before.desk_cards.has(account_id)
    and after.desk_cards.all_changes(before.desk_cards, (id, _, _) => id == card_id)

  is_gone = not after.profiles.has(card_id)
    and not after.offers.has(card_id)
    and not after.to_tell.has(card_id)
    and not after.has_book_out(card_id)

  has_both_histories = merged.declined == (own?.declined else []) + card_profile.declined
    and merged.declined_as == (own?.declined_as else []) + card_profile.declined_as
    and merged.borrowed == (own?.borrowed else []) + card_profile.borrowed

  has_the_request = if card_profile.is_asking(today) or before.has_book_out(card_id) {
    is_same_request(merged, card_profile)
      and not before.has_book_out(account_id)
      and not (own is some(earlier) and earlier.is_asking(today))
  } else {
    is_same_request(merged, own else card_profile)
  }

  offer = before.offers.get(if card_profile.is_asking(today) { card_id } else { account_id })
  has_the_offer = after.offers.get(account_id)
    == if offer is some(made) and made.is_open() and not after.is_sound(made, merged, today) {
      some(Offer { ..made, status: :lapsed })
    } else {
      offer
    }

  has_the_book = after.copies.all_changes(before.copies, (_, old_copy, new_copy) => {
    lent = old_copy else return false
    loan = lent.loan else return false
    loan.borrower_id == card_id
      and new_copy == BookCopy { ..lent, loan: Loan { ..loan, borrower_id: account_id } }
  })

  is_allowed
    and is_gone
    and has_both_histories
    and has_the_request
    and has_the_offer
    and has_the_book
}

// So being let off the rule on declines costs the account none.
pub proof fn a_move_keeps_declines(before: State, after: State, card_id: Str, tx: saved_state.Tx) {
  claim if is_whole_move(before, after, card_id, tx) {
    keeps_declines(before.profile_of(tx.user_id), after.profile_of(tx.user_id))
  }
}

fn is_same_request(one: Profile, other: Profile) -> Bool {
  one.wishes == other.wishes and one.status == other.status and one.asked_at == other.asked_at
}

fn State.has_book_out(self, visitor_id: Str) -> Bool {
  claim result == @has_lent_to(visitor_id)

  @copies.count_by(it => it.borrower, visitor_id) > 0
}
