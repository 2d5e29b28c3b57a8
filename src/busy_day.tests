// A realistic morning at the library, for testing the layout and for taking screenshots.
import server/scenarios { TestClient, wait }
import ../share/books { Details, Kind, Language, Pages }
import ../share/reading { Wishes }
import ./catalog
import ./helpers { close_request, invited, lend_until, march, new_card, offer_by_id, say_yes }
import ./on_behalf
import ./requests

pub type BusyDay {
  pub desk: TestClient,
  pub queued: TestClient,
  pub offered: TestClient,
  pub queued_id: Text,
  pub taken_id: Text,
  pub book_id: Text,
  pub card_id: Text,
  pub idle_card_id: Text,
}

fn stock(
  desk: TestClient,
  title: Str,
  author: Str,
  language: Language,
  kind: Kind,
  pages: Pages,
) -> Text {
  desk.send(Server.catalog.add(Details { title, author, language, kind, pages }))
}

fn arrive(name: Str, login: Str, wishes: Wishes) -> (TestClient, Text) {
  (visitor, id) = invited(login, full_name: name)
  visitor.send(Server.requests.ask(wishes))
  (visitor, id)
}

pub fn busy_morning() -> BusyDay {
  (desk, _) = invited("elena", :admin, full_name: "Elena Dimitrova")
  nile = stock(desk, "Death on the Nile", "Agatha Christie", :english, :crime, 288)
  club = stock(desk, "The Thursday Murder Club", "Richard Osman", :english, :crime, 382)
  boat = stock(desk, "Three Men in a Boat", "Jerome K. Jerome", :english, :humor, 184)
  _ = stock(desk, "The Old Man and the Sea", "Ernest Hemingway", :english, :classics, 127)
  border = stock(
    desk,
    "Border: A Journey to the Edge of Europe",
    "Kapka Kassabova",
    :english,
    :travel,
    400,
  )
  _ = stock(desk, "Middlemarch", "George Eliot", :english, :classics, 880)
  _ = stock(desk, "Schachnovelle", "Stefan Zweig", :german, :classics, 112)
  tschick = stock(desk, "Tschick", "Wolfgang Herrndorf", :german, :fiction, 256)
  shelter = stock(desk, "Времеубежище", "Георги Господинов", :bulgarian, :fiction, 372)
  _ = stock(desk, "Бай Ганьо", "Алеко Константинов", :bulgarian, :humor, 176)
  _ = stock(desk, "Solaris", "Stanisław Lem", :polish, :fantasy, 340)
  _ = desk.send(Server.catalog.add_copy(nile))
  for (id, due) in [(copy club, 4), (copy tschick, 1), (copy nile, 2), (copy border, 5)] {
    lend_until(desk, id, march(due))
  }

  (queued, queued_id) = arrive("Hannah Becker", "hannah", Wishes {
    languages: [:german, :english],
    kinds: [:crime, :humor],
    pace: 60,
    leaves: march(13),
    note: "Nothing sad, please. I'm on holiday!",
  })

  _ = arrive("Oliver Whitcombe", "oliver", Wishes {
    languages: [:english],
    pace: 45,
    leaves: march(5),
  })

  _ = arrive("Ioana Popescu", "ioana", Wishes {
    languages: [:romanian],
    kinds: [:romance],
    leaves: march(9),
  })

  _ = arrive("Katarzyna Wiśniewska-Nowak", "kasia", Wishes {
    languages: [:polish, :english, :russian],
    pace: 40,
    leaves: march(11),
  })

  (offered, offered_id) = arrive("Tom Ridley", "tom", Wishes {
    languages: [:english],
    kinds: [:travel],
    pace: 70,
    leaves: march(14),
  })

  (taker, taken_id) = arrive("Мария Иванова", "maria", Wishes {
    languages: [:bulgarian],
    pace: 80,
    leaves: march(10),
  })

  _ = offer_by_id(desk, offered_id, border)
  _ = offer_by_id(desk, taken_id, shelter)
  say_yes(taker)

  // One desk card has an offer, and the other has yet to hear that its request was closed.
  in_english = Wishes { languages: [:english], leaves: march(12) }
  card_id = new_card(desk, "Maria Fernanda de los Ángeles Castellanos", in_english)
  idle_card_id = new_card(desk, "Marius", in_english)
  desk.send(Server.on_behalf.accept(idle_card_id, offer_by_id(desk, idle_card_id, boat)))
  close_request(desk, idle_card_id)
  _ = offer_by_id(desk, card_id, boat)
  wait(24h)
  BusyDay { desk, queued, offered, queued_id, taken_id, book_id: nile, card_id, idle_card_id }
}
