// The refusals that a visitor's own calls share with a librarian's. Only their words differ.
import calls { CallError }

pub type Caller = visitor | librarian
pub type Refusal = has_book(title: Text) | has_request | has_no_request | offer_has_ended

pub fn refusal_to(caller: Caller, refusal: Refusal) -> CallError {
  calls.invalid(words(refusal, caller))
}

table words(refusal: Refusal, caller: Caller) -> Text {
  :has_book(title) | :visitor   => "Bring “{title}” back first, and then ask for your next book."
  :has_book(title) | :librarian => "They still have “{title}”. Check it in first."
  :has_request     | :visitor   => "You've already asked for a book. You can change that request."
  :has_request     | :librarian => "They've already asked for a book. You can change that request."
  :has_no_request  | :visitor   => "You have no open request."
  :has_no_request  | :librarian => "They have no open request."
  :offer_has_ended | :visitor   => "That book is no longer on offer to you."
  :offer_has_ended | :librarian => "That offer has already ended."
}
