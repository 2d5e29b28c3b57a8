import tasks
import server/scenarios { kill, start }
import ./beach { at_the_beach, new_card }
import ./calendar { march }
import ./catalog { first_copy }
import ./desk { line, options_of }
import ./main { play }
import ./people { id_of }
import ./requests { a_week }

with scenarios

test "cards and accounts share one queue, and a card is found by its name or number" {
  play(() => {
    scene = at_the_beach()
    desk = scene.desk
    scene.ann.send(Server.requests.ask(Wishes { ..a_week, languages: [:english, :german] }))
    call = Server.desk_cards.make(a_week, "Maria")
    for name in ["", "  ", "я".repeat(101)] {
      expect desk.post(call.path, call.body.replace("Maria", name)).status() == 400
    }

    expect new_card(desk, "Maria", Wishes { ..a_week, leaves: march(1) }) fails e
      and e.field == "leaves"
    _ = new_card(desk, "Maria", Wishes { ..a_week, languages: [:german] })
    expect line(desk) == ["Maria (card 2) 1", "Maria (card 1) 2", "ann 3"]
    expect options_of(desk, id_of(desk, "ann")).suggestions is [_, _, last]
      and last.book.title == "Momo"
      and last.needed_by == ["Maria (card 2)"]
    expect scene.find("ARÍ") == ["Maria (card 1)", "Maria (card 2)"]
    expect scene.find("2") == ["Maria (card 2)"]
  })
}

test "a search puts the exact number first, and then the latest departure" {
  play(() => {
    scene = at_the_beach()
    _ = new_card(scene.desk, "Мария, room 1", Wishes { ..a_week, leaves: march(9) })
    for _ in 3..=10 { _ = new_card(scene.desk, "Łucja") }
    _ = new_card(scene.desk, "MARI\u{301}A Jesús", Wishes { ..a_week, leaves: march(20) })
    expect scene.find(" 1\u{a0}") == ["Maria (card 1)", "Мария, room 1 (card 2)"]
    expect scene.find("maría") == ["MARI\u{301}A Jesús (card 11)", "Maria (card 1)"]
    expect scene.find("МАР") == ["Мария, room 1 (card 2)"] and scene.find("luc").size == 8
    for typed in ["", " ", "card", "ann", "12", "-1"] { expect scene.find(typed).is_empty() }
  })
}

test "a corrected name shows wherever the card does, and an account can't be renamed" {
  play(() => {
    scene = at_the_beach()
    scene.offer(scene.maria, "Kim")
    correction = Edit<UserName>.of("Maria", "Mariya")
    expect scene.desk.send(Server.desk_cards.rename(scene.maria, correction)) == "Mariya"
    expect first_copy(scene.desk, scene.book_id("Kim")).offered_to == "Mariya (card 1)"
    expect scene.desk.send(Server.desk_cards.find("mariy")) is [card]
      and card.standing == :offered("Kim")

    ann_id = id_of(scene.desk, "ann")
    expect scene.desk.send(Server.desk_cards.rename(ann_id, correction)) fails e
      and e.kind is :not_found
    expect scene.desk.send(Server.desk_cards.one(ann_id)) is none
  })
}

test "cards that are made at the same moment, or after a restart, each get the next number" {
  play(() => {
    scene = at_the_beach()
    simulate(only: [], () => {
      _ = tasks.map_index(3, _ => new_card(scene.desk, "Maria"))
      kill()
      start([])
      _ = new_card(scene.desk, "Maria")
      expect scene.find("Maria") == [1, 2, 3, 4, 5].map(number => "Maria (card {number})")
    })
  })
}
