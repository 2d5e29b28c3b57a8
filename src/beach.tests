// The scene that the tests of desk cards start from.
import calls { Seen }
import server/scenarios { Checkpoint, TestClient, checkpoint }
import ../share/books { Details }
import ./catalog
import ./codes
import ./desk
import ./desk_cards
import ./helpers { hobbit, joined, new_card, offer_by_id, pending_offer, shelve, signed_in }
import ./on_behalf
import ./requests
import ./to_tell

// Maria has card 1, and her choices are Emma and Kim. Ann and Bo have accounts, and no request.
pub data Beach {
  desk: TestClient,
  ann: TestClient,
  bo: TestClient,
  maria: Text,
  book_ids: Map<Text, Text>,  // by title
  since: Checkpoint,
}

pub fn at_the_beach() -> Beach {
  (desk, ann, bo) = (signed_in("admin"), joined("ann"), joined("bo"))
  var book_ids = Map<Text, Text>()
  book_ids["Emma"] = shelve(desk, "Emma", 200)
  book_ids["Kim"] = shelve(desk, "Kim", 100)
  book_ids["Ulysses"] = shelve(desk, "Ulysses", 700)
  momo = Details { ..hobbit, title: "Momo", language: :german, pages: 150 }
  book_ids["Momo"] = desk.send(Server.catalog.add(momo))
  Beach { desk, ann, bo, maria: new_card(desk, "Maria"), book_ids, since: checkpoint() }
}

pub fn Beach.book_id(self, title: Str) -> Text { @book_ids.get(title) else panic("no such book") }

pub fn Beach.offer(self, visitor_id: Str, title: Str) {
  _ = offer_by_id(@desk, visitor_id, @book_id(title))
}

pub fn Beach.find(self, typed: Str) -> List<Text> {
  @desk.send(Server.desk_cards.find(typed)).map(it => it.label)
}

pub fn Beach.maria_takes(self) {
  @desk.send(Server.on_behalf.accept(@maria, Seen.of(pending_offer(@desk, @maria))))
}

pub fn Beach.maria_declines(self) {
  @desk.send(Server.on_behalf.decline(@maria, pending_offer(@desk, @maria)))
}

pub fn Beach.maria_borrows(self) {
  @desk.send(Server.on_behalf.lend(@maria, Seen.of(pending_offer(@desk, @maria))))
}

pub fn Beach.code(self) -> Text { @desk.send(Server.codes.issue(@maria)) }

pub fn Beach.to_tell(self) -> List<Text> {
  @desk.send(Server.to_tell.list()).map(it => "{it.name}: {it.book.title}")
}

// Everything that the desk and the accounts are shown.
pub fn Beach.screens(self) -> List<Text> {
  [
    @desk.post_call(Server.desk.queue()).body,
    @desk.post_call(Server.catalog.list()).body,
    @desk.post_call(Server.desk_cards.find("a")).body,
    @ann.post_call(Server.requests.mine()).body,
    @bo.post_call(Server.requests.mine()).body,
  ]
}
