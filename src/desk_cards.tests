import tasks
import server/scenarios { Checkpoint, TestClient, checkpoint, kill, start, wait }
import ../share/books { Details }
import ./account { joined, signed_in }
import ./calendar { march }
import ./catalog { first_copy, hobbit }
import ./desk { line, options_of }
import ./main { play }
import ./offers { shelve }
import ./people { id_of }
import ./requests { a_week }

with scenarios

// Maria has card 1, and her choices are Emma and Kim. Ann and Bo have accounts, and no request.
pub data Beach {
  desk: TestClient,
  ann: TestClient,
  bo: TestClient,
  maria: Text,
  book_ids: Map<Text, Text>,  // by title
  since: Checkpoint,
}

pub fn beach() -> Beach {
  (desk, ann, bo) = (signed_in("admin"), joined("ann"), joined("bo"))
  var book_ids = Map<Text, Text>()
  book_ids["Emma"] = shelve(desk, "Emma", 200)
  book_ids["Kim"] = shelve(desk, "Kim", 100)
  book_ids["Ulysses"] = shelve(desk, "Ulysses", 700)
  momo = Details { ..hobbit, title: "Momo", language: :german, pages: 150 }
  book_ids["Momo"] = desk.send(Server.catalog.add(momo))
  Beach { desk, ann, bo, maria: new_card(desk, "Maria"), book_ids, since: checkpoint() }
}

pub fn new_card(desk: TestClient, name: UserName, wishes: Wishes = a_week) -> Text {
  desk.send(Server.desk_cards.make(wishes, name))
}

pub fn Beach.book_id(self, title: Str) -> Text { @book_ids.get(title) else panic("no such book") }

pub fn Beach.offer(self, visitor_id: Str, title: Str) {
  @desk.send(Server.offers.make(visitor_id, first_copy(@desk, @book_id(title)).id))
}

pub fn Beach.find(self, typed: Str) -> List<Text> {
  @desk.send(Server.desk_cards.find(typed)).map(it => it.label)
}

test "cards and accounts share one queue, and a card is found by its name or number" {
  play(() => {
    scene = beach()
    desk = scene.desk
    scene.ann.send(Server.requests.ask(Wishes { ..a_week, languages: [:english, :german] }))
    call = Server.desk_cards.make(a_week, "Maria")
    for name in ["", "  ", "я".repeat(101)] {
      expect desk.post(call.path, call.body.replace("Maria", name)).status() == 400
    }

    expect new_card(desk, "Maria", Wishes { ..a_week, leaves: march(1) }) fails e
      and e.field == "leaves"
    _ = new_card(desk, "Maria", Wishes { ..a_week, languages: [:german] })
    expect line(desk) == ["Maria (card 2) 1", "Maria (card 1) 2", "ann 3"]
    expect options_of(desk, id_of(desk, "ann")).suggestions is [_, _, last]
      and last.book.title == "Momo"
      and last.needed_by == ["Maria (card 2)"]
    expect scene.find("ARÍ") == ["Maria (card 1)", "Maria (card 2)"]
    expect scene.find("2") == ["Maria (card 2)"]
  })
}

test "a search puts the exact number first, and then the latest departure" {
  play(() => {
    scene = beach()
    _ = new_card(scene.desk, "Мария, room 1", Wishes { ..a_week, leaves: march(9) })
    for _ in 3..=10 { _ = new_card(scene.desk, "Łucja") }
    _ = new_card(scene.desk, "MARI\u{301}A Jesús", Wishes { ..a_week, leaves: march(20) })
    expect scene.find(" 1\u{a0}") == ["Maria (card 1)", "Мария, room 1 (card 2)"]
    expect scene.find("maría") == ["MARI\u{301}A Jesús (card 11)", "Maria (card 1)"]
    expect scene.find("МАР") == ["Мария, room 1 (card 2)"] and scene.find("luc").size == 8
    for typed in ["", " ", "card", "ann", "12", "-1"] { expect scene.find(typed).is_empty() }
  })
}

test "a corrected name shows wherever the card does, and an account can't be renamed" {
  play(() => {
    scene = beach()
    scene.offer(scene.maria, "Kim")
    correction = Edit<UserName>.of("Maria", "Mariya")
    expect scene.desk.send(Server.desk_cards.rename(scene.maria, correction)) == "Mariya"
    expect first_copy(scene.desk, scene.book_id("Kim")).offered_to == "Mariya (card 1)"
    expect scene.desk.send(Server.desk_cards.find("mariy")) is [card]
      and card.standing == :offered("Kim")

    ann_id = id_of(scene.desk, "ann")
    expect scene.desk.send(Server.desk_cards.rename(ann_id, correction)) fails e
      and e.kind is :not_found
    expect scene.desk.send(Server.desk_cards.one(ann_id)) is none
  })
}

test "cards that are made at the same moment, or after a restart, each get the next number" {
  play(() => {
    scene = beach()
    simulate(only: [], () => {
      _ = tasks.map_index(3, _ => new_card(scene.desk, "Maria"))
      kill()
      start([])
      _ = new_card(scene.desk, "Maria")
      expect scene.find("Maria") == [1, 2, 3, 4, 5].map(number => "Maria (card {number})")
    })
  })
}
