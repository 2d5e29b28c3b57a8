import tasks
import test_tabs { css }
import server/scenarios { kill, start, wait }
import ./beach { at_the_beach }
import ./helpers { a_week, first_copy, id_of, line, march, new_card, options_of, pick_language }
import ./main { play }

with scenarios

test "cards and accounts share one queue, and a card is found by its name or number" {
  play(() => {
    scene = at_the_beach()
    desk = scene.desk
    scene.ann.send(Server.requests.ask(Wishes { ..a_week, languages: [:english, :german] }))
    call = Server.desk_cards.make(a_week, "Maria")
    for name in ["", "  ", "я".repeat(101)] {
      expect desk.post(call.path, call.body.replace("Maria", name)).status() == 400
    }

    expect new_card(desk, "Maria", Wishes { ..a_week, leaves: march(1) }) fails e
      and e.field == "leaves"
    _ = new_card(desk, "Maria", Wishes { ..a_week, languages: [:german] })
    expect line(desk) == ["Maria (card 2) 1", "Maria (card 1) 2", "ann 3"]
    expect options_of(desk, id_of(desk, "ann")).suggestions is [_, _, last]
      and last.book.title == "Momo"
      and last.needed_by == ["Maria (card 2)"]
    expect scene.find("ARÍ") == ["Maria (card 1)", "Maria (card 2)"]
    expect scene.find("2") == ["Maria (card 2)"]
  })
}

test "a search puts the exact number first, and then the latest departure" {
  play(() => {
    scene = at_the_beach()
    _ = new_card(scene.desk, "Мария, room 1", Wishes { ..a_week, leaves: march(9) })
    for _ in 3..=10 { _ = new_card(scene.desk, "Łucja") }
    _ = new_card(scene.desk, "MARI\u{301}A Jesús", Wishes { ..a_week, leaves: march(20) })
    expect scene.find(" 1\u{a0}") == ["Maria (card 1)", "Мария, room 1 (card 2)"]
    expect scene.find("maría") == ["MARI\u{301}A Jesús (card 11)", "Maria (card 1)"]
    expect scene.find("МАР") == ["Мария, room 1 (card 2)"] and scene.find("luc").size == 8
    for typed in ["", " ", "card", "ann", "12", "-1"] { expect scene.find(typed).is_empty() }
  })
}

test "a corrected name shows wherever the card does, and an account can't be renamed" {
  play(() => {
    scene = at_the_beach()
    scene.offer(scene.maria, "Kim")
    correction = Edit<UserName>.of("Maria", "Mariya")
    expect scene.desk.send(Server.desk_cards.rename(scene.maria, correction)) == "Mariya"
    expect first_copy(scene.desk, scene.book_id("Kim")).offered_to == "Mariya (card 1)"
    expect scene.desk.send(Server.desk_cards.find("mariy")) is [card]
      and card.standing == :offered("Kim")

    ann_id = id_of(scene.desk, "ann")
    expect scene.desk.send(Server.desk_cards.rename(ann_id, correction)) fails e
      and e.kind is :not_found
    expect scene.desk.send(Server.desk_cards.one(ann_id)) is none
  })
}

test "cards that are made at the same moment, or after a restart, each get the next number" {
  play(() => {
    scene = at_the_beach()
    simulate(only: [], () => {
      _ = tasks.map_index(3, _ => new_card(scene.desk, "Maria"))
      kill()
      start([])
      _ = new_card(scene.desk, "Maria")
      expect scene.find("Maria") == [1, 2, 3, 4, 5].map(number => "Maria (card {number})")
    })
  })
}

// ## Through the page

test "a librarian is shown matching cards as they type a name, and makes another" with test_tabs {
  play(() => {
    scene = at_the_beach()
    tab = scene.desk.open_tab("/desk")
    tab.click("New request")
    pick_language(tab, "deu", "German · Deutsch", who: "they")
    tab.type("The day they leave", "2027-03-01")
    tab.click("Make a card and ask")
    expect tab.has_text(css("form"), "Enter a name of up to 100 characters.")

    tab.type("Name", "Ivo")
    expect tab.count(css(".found li")) == 0
    tab.type("Name", "mar")
    expect tab.texts(css(".found li"))
      == ["Maria (card 1) Leaves Mon, Mar 8 Waiting for a book in English"]
    tab.type("Name", "Maria")
    tab.click("Make a card and ask")
    expect tab.has_text(css("form"), "Choose a day after today")

    tab.type("The day they leave", "2027-03-08")
    tab.set_network(each(:ok, :lost_reply(1)), only: "desk_cards/make")
    tab.click("Make a card and ask")
    wait(45s)
    expect tab.texts(css(".queue strong")) == ["Maria (card 2)", "Maria (card 1)"]
    expect tab.is_visible("Offer Momo")
    tab.click("New request")
    expect tab.value("Name") == ""
  })
}

test "each card that's found shows its departure, and its request or book" with test_tabs {
  play(() => {
    scene = at_the_beach()
    scene.offer(scene.maria, "Kim")
    scene.maria_borrows()
    _ = new_card(scene.desk, "Marin", Wishes { ..a_week, leaves: march(2) })
    scene.offer(new_card(scene.desk, "Tamara", Wishes { ..a_week, leaves: march(20) }), "Emma")
    wait(48h)
    tab = scene.desk.open_tab("/desk")
    tab.click("Find a card")
    tab.type("Number or name", "MAR")
    expect tab.texts(css(".found li")) == [
      "Tamara (card 3) Leaves Sat, Mar 20 Offered “Emma”",
      "Maria (card 1) Leaves Mon, Mar 8 Has “Kim”, due today",
      "Marin (card 2) Left Mar 2, 2027 No request",
    ]

    tab.type("Number or name", "4")
    expect tab.is_visible("No card has that number or name.") and tab.count(css(".found li")) == 0
    expect not scene.ann.open_tab("/desk/cards?search=mar").screen().contains("Maria")
  })
}
