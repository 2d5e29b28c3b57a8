// The codes that a librarian gives out, with which a desk card moves to an account.
import clock
import codec
import sha256
import unicode
import server/backend { After, Staff, Tx }
import ./access
import ./state { DeskCard, SavedCode, State }

// A code is copied by hand, so this leaves out 0, O, 1, I and L.
const alphabet = "23456789ABCDEFGHJKMNPQRSTUVWXYZ"

// Capitals and spaces make no difference to this.
pub fn hash(typed: Str) -> Text {
  var code = ""
  for letter in typed.chars {
    if not letter.is_space() and unicode.category(letter) is not :space_separator {
      code.push_char(letter)
    }
  }

  codec.hex(sha256.sha256(code.upper_ascii()))
}

// Returns a code that replaces any earlier one. Drawing it needs a port, which a transaction can't
// use, so NewCode's `save` is the transaction.
export mutation issue(_: Staff, visitor_id: Text) -> After<NewCode, Text> {
  var code = ""
  for _ in 0..12 { code.push(alphabet[clock.random_id(alphabet.size)]) }
  After(NewCode { visitor_id, code })
}

data NewCode { visitor_id: Text, code: Text }

NewCode is backend.Change {
  fn save(self, staff: Staff, edit db: State, edit tx: Tx) -> Text {
    (card, _) = access.desk_card(db, staff, @visitor_id)
    code = SavedCode { hash: hash(@code), expires: tx.now + 7 * 24h }
    db.desk_cards.put(@visitor_id, DeskCard { ..card, code })
    tx.mark_response_secret()  // Otherwise the reply would be saved, to answer a repeat.
    @code
  }
}
