// Scenes run the real main on a simulated network, disk and clock.
import test_tabs { css, open_tab }
import server/scenarios { becomes_true, kill, start, wait }
import ../share/books { Details }
import ./beach { at_the_beach, emma }
import ./busy_day { busy_morning }
import ./catalog
import ./helpers {
  invited, join_by_form, link_works, new_card, offer_by_id, offer_to, pick_language,
  send_invitation, sign_in_by_form, titles_for, withdraw,
}
import ./moves
import ./on_behalf

// Starts the server and runs a scene. These settings add a head librarian and a mail relay.
pub fn play(scene: fn()) {
  settings: [Str] = [
    "ADMIN_EMAIL=admin@example.com",
    "ADMIN_PASSWORD=a-password",
    "SMTP={scenarios.mail_relay_address("smtp")}",
    "MAIL_FROM=app@example.com",
    "SITE_URL=https://app.example",
  ]

  scenarios.run(main, settings: settings, scene)
}

test "README.md's first book is lent as it says" with scenarios, test_tabs {
  play(() => {
    desk = open_tab("/")
    sign_in_by_form(desk, "admin", "a-password")
    desk.click("Catalog")
    desk.click("Add a book")
    desk.type("Title", "Emma")
    desk.type("Author", "Jane Austen")
    desk.type("Language", "English")
    desk.type("Kind", "Classics")
    desk.type("Pages", "200")
    desk.click("Add to the catalog")

    ann = open_tab("/", browser: "private")
    join_by_form(ann, "Ann")
    pick_language(ann, "English", "English")
    ann.type("The day you leave", "2027-03-08")
    ann.click("Ask the librarian")

    desk.click("Desk")
    expect desk.texts(css(".queue a")) == ["1 choice Ann English Leaves Mon, Mar 8"]
    desk.click(css(".queue a"))
    desk.click("Offer Emma")
    expect becomes_true(10s, () => ann.is_visible("How about this one?"))
    ann.click("I'll take it")
    wait(5s)
    desk.click("Hand it over")
    expect becomes_true(10s, () => ann.is_visible("Happy reading"))
    expect ann.is_visible("Due back Fri, Mar 5") and desk.is_visible("Check in Emma, copy 1")
  })
}

test "a restart keeps every kind of row, and what each is for" with scenarios {
  play(() => {
    (scene, (vera, vera_id)) = (at_the_beach(), invited("vera", :admin))
    (desk, maria) = (scene.desk, scene.maria)
    scene.offer(maria, "Kim")
    scene.maria_takes()
    withdraw(desk, maria)
    asked = offer_by_id(desk, maria, scene.book_id("Emma")).value
    scene.correct_emma(Details { ..emma, title: "Dracula" })
    desk.send(Server.on_behalf.decline(maria, asked))
    scene.offer(maria, "Kim")
    scene.maria_takes()
    (code, cys_link) = (scene.code(), send_invitation(vera, "cy", :member))
    (screens, everyone) = (scene.screens(), desk.send(Server.people.list()))

    kill()
    start([])
    expect scene.screens() == screens and desk.send(Server.people.list()) == everyone
    expect scene.to_tell() == ["Maria (card 1): Kim"]

    scene.ann.send(Server.moves.enter_code(code))
    expect offer_to(scene.ann).book.title == "Kim" and offer_to(scene.ann).is_taken
    _ = desk.send(Server.catalog.add(emma))
    withdraw(desk, scene.visitor_id(:ann))
    expect titles_for(scene.ann) == ["Kim"]
    _ = new_card(desk, "Olga")
    expect scene.find("Olga") == ["Olga (card 2)"]
    desk.send(Server.people.set_disabled(vera_id, true))
    expect not link_works(cys_link)
  })
}

test "every screen fits a phone" with scenarios, test_tabs {
  set_time_limit(2m)
  play(() => {
    day = busy_morning()
    desk = day.desk.open_tab("/")
    desk.resize(360, 740)
    for screen in [
      "/desk",
      "/desk/{day.queued_id}",
      "/desk/{day.taken_id}",
      "/desk/{day.card_id}",
      "/desk/{day.idle_card_id}",
      "/desk/new",
      "/desk/cards?search=mari",
      "/catalog",
      "/catalog/{day.book_id}",
      "/people",
      "/my-book",
    ] {
      desk.visit(screen)
      expect not desk.overflows_horizontally(css("html"))
    }

    for tab in [
      day.queued.open_tab("/"),
      day.offered.open_tab("/"),
      open_tab("/", browser: "new"),
    ] {
      tab.resize(360, 740)
      expect not tab.overflows_horizontally(css("html"))
    }
  })
}
