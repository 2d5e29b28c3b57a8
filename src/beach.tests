// A small library with a few books, two accounts and a desk card, for any test to start from.
import calls { Edit, Seen }
import server/scenarios { Checkpoint, TestClient, checkpoint }
import ../share/books { Details }
import ./catalog
import ./codes
import ./desk
import ./desk_cards
import ./helpers {
  a_week, after_the_mail, hobbit, id_of, joined, lend_until, march, new_card, offer_by_id,
  pending_offer, say_yes, shelve, signed_in,
}
import ./on_behalf
import ./requests
import ./to_tell

// Maria has card 1, and her choices are Emma and Kim. Ann and Bo have accounts, and no request.
pub data Beach {
  desk: TestClient,
  ann: TestClient,
  bo: TestClient,
  maria: Text,
  book_ids: Map<Text, Text>,  // by title
  since: Checkpoint,
}

pub const emma = Details { ..hobbit, title: "Emma", pages: 200 }

pub fn at_the_beach() -> Beach {
  (desk, ann, bo) = (signed_in("admin"), joined("ann"), joined("bo"))
  var book_ids = Map<Text, Text>()
  book_ids["Emma"] = desk.send(Server.catalog.add(emma))
  book_ids["Kim"] = shelve(desk, "Kim", 100)
  book_ids["Ulysses"] = shelve(desk, "Ulysses", 700)
  momo = Details { ..hobbit, title: "Momo", language: :german, pages: 150 }
  book_ids["Momo"] = desk.send(Server.catalog.add(momo))
  Beach { desk, ann, bo, maria: new_card(desk, "Maria"), book_ids, since: checkpoint() }
}

// For a test that's the same for an account and for a desk card.
pub type Who = ann | maria

// They've been offered Emma, which is out until March 3, so their last day to collect it is
// March 4. The scene's `since` leaves out Ann's mail about that.
pub fn waiting_for_emma(who: Who, has_taken: Bool = true) -> Beach {
  var scene = at_the_beach()
  if who is :ann { scene.ann.send(Server.requests.ask(a_week)) }
  lend_until(scene.desk, scene.book_id("Emma"), march(3))
  scene.offer(scene.visitor_id(who), "Emma")
  if who is :ann {
    if has_taken { say_yes(scene.ann) }
    scene.since = after_the_mail()
  } else if has_taken {
    scene.maria_takes()
  }

  scene
}

pub fn Beach.visitor_id(self, who: Who) -> Text {
  if who is :maria { @maria } else { id_of(@desk, "ann") }
}

pub fn Beach.book_id(self, title: Str) -> Text { @book_ids.get(title) else panic("no such book") }

pub fn Beach.offer(self, visitor_id: Str, title: Str) {
  _ = offer_by_id(@desk, visitor_id, @book_id(title))
}

pub fn Beach.correct_emma(self, corrected: Details) {
  _ = @desk.send(Server.catalog.correct(@book_id("Emma"), Edit.of(emma, corrected)))
}

pub fn Beach.find(self, typed: Str) -> List<Text> {
  @desk.send(Server.desk_cards.find(typed)).map(it => it.label)
}

pub fn Beach.maria_takes(self) {
  @desk.send(Server.on_behalf.accept(@maria, Seen.of(pending_offer(@desk, @maria))))
}

pub fn Beach.maria_declines(self) {
  @desk.send(Server.on_behalf.decline(@maria, pending_offer(@desk, @maria)))
}

pub fn Beach.maria_borrows(self) {
  @desk.send(Server.on_behalf.lend(@maria, Seen.of(pending_offer(@desk, @maria))))
}

pub fn Beach.code(self) -> Text { @desk.send(Server.codes.issue(@maria)) }

pub fn Beach.to_tell(self) -> List<Text> {
  @desk.send(Server.to_tell.list()).map(it => "{it.name}: {it.book.title}")
}

// Everything that the desk and the accounts are shown.
pub fn Beach.screens(self) -> List<Text> {
  [
    @desk.post_call(Server.desk.queue()).body,
    @desk.post_call(Server.catalog.list()).body,
    @desk.post_call(Server.desk_cards.find("a")).body,
    @ann.post_call(Server.requests.mine()).body,
    @bo.post_call(Server.requests.mine()).body,
  ]
}
