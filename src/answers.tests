import calls { Edit, Seen }
import test_tabs { css }
import server/scenarios { becomes_true, kill, start, wait }
import ../share/books { Details }
import ../share/reading { Wishes }
import ./catalog
import ./helpers {
  a_week, asking, cancel, check_in, hand_over, hobbit, id_of, lend_until, march, move_due, offer,
  offer_to, queued, remove_copy, say_no, say_yes, shelve, signed_in, stage, titles_for,
}
import ./main { play }
import ./offers
import ./requests

with scenarios

const no_longer_on_offer = "That book is no longer on offer to you."

test "a declined book stays declined, through new copies, a new request and a restart" {
  play(() => {
    (desk, ann) = (signed_in("admin"), asking("ann"))
    (book_id, _) = (desk.send(Server.catalog.add(hobbit)), shelve(desk, "Emma"))
    offer(desk, "ann", book_id)
    say_no(ann)
    expect titles_for(ann) == ["Emma"]

    remove_copy(desk, book_id)
    again_id = shelve(desk, "THE HOBBIT")
    cancel(ann)
    kill()
    start([])
    ann.send(Server.requests.ask(a_week))
    expect titles_for(ann) == ["Emma"]
    expect offer(desk, "ann", again_id) fails e and e.message == "They have declined that book."
    expect titles_for(asking("bo")) == ["Emma", "THE HOBBIT"]
  })
}

test "a declined book stays declined when it's entered again on another keyboard" {
  play(() => {
    (desk, ann) = (signed_in("admin"), asking("ann"))
    book_id = shelve(desk, "Salem's Lot")
    offer(desk, "ann", book_id)
    say_no(ann)
    expect shelve(desk, "Salem’s Lot") fails e and e.message.contains("already in the catalog")

    remove_copy(desk, book_id)
    expect shelve(desk, "Salem’s Lot") == book_id
    expect titles_for(ann).is_empty()
  })
}

test "a declined book stays declined when its entry is corrected, and it's then added again" {
  play(() => {
    (desk, ann) = (signed_in("admin"), asking("ann"))
    book_id = desk.send(Server.catalog.add(hobbit))
    offer(desk, "ann", book_id)
    say_no(ann)

    // That copy turns out to be in German, and later someone donates an English one.
    german = Details { ..hobbit, language: :german }
    _ = desk.send(Server.catalog.correct(book_id, Edit.of(hobbit, german)))
    donated_id = desk.send(Server.catalog.add(hobbit))
    expect titles_for(ann).is_empty()
    expect offer(desk, "ann", donated_id) fails e and e.message == "They have declined that book."
  })
}

test "an answer to one offer does nothing to another, or to someone else's" {
  play(() => {
    (desk, ann, bo) = (signed_in("admin"), asking("ann"), asking("bo"))
    offer(desk, "ann", shelve(desk, "Emma"))
    first = offer_to(ann)
    desk.send(Server.offers.withdraw(id_of(desk, "ann"), Seen.of(first)))
    offer(desk, "ann", shelve(desk, "Dracula"))
    second = offer_to(ann)

    (visitor, seen) = each((copy ann, copy first), (copy bo, copy second), (copy desk, copy second))
    expect visitor.send(Server.answers.accept(Seen.of(seen))) fails e
      and e.message == no_longer_on_offer
    expect visitor.send(Server.answers.decline(seen)) fails e and e.message == no_longer_on_offer
    expect desk.send(Server.offers.withdraw(id_of(desk, "ann"), Seen.of(first))) fails _
    expect offer_to(ann) == second
  })
}

test "a withdrawn book is still a choice, unless the visitor was declining it just then" {
  play(() => {
    (desk, ann) = (signed_in("admin"), asking("ann"))
    offer(desk, "ann", shelve(desk, "Emma"))
    shown = offer_to(ann)
    desk.send(Server.offers.withdraw(id_of(desk, "ann"), Seen.of(shown)))
    expect titles_for(ann) == ["Emma"]
    ann.send(Server.answers.decline(shown))
    expect titles_for(ann).is_empty()
  })
}

test "a book can't be taken once there's no time left for it, even if the server was down" {
  play(() => {
    (desk, ann) = (signed_in("admin"), asking("ann"))
    offer(desk, "ann", shelve(desk, "Emma", 350))
    seen = offer_to(ann)
    kill()
    wait(24h)
    start([])
    expect ann.send(Server.answers.accept(Seen.of(seen))) fails e
      and e.message == no_longer_on_offer
    expect queued(ann).setback?.title == "Emma"
  })
}

test "a visitor who returns for another vacation isn't told about the last one's offer" {
  play(() => {
    (desk, ann) = (signed_in("admin"), asking("ann", Wishes { ..a_week, leaves: march(2) }))
    offer(desk, "ann", shelve(desk, "Emma", 50))
    wait(48h)
    ann.send(Server.requests.ask(a_week))
    expect queued(ann).setback is none and titles_for(ann) == ["Emma"]
  })
}

test "nobody takes a book without seeing that its return has slipped" {
  play(() => {
    (desk, ann) = (signed_in("admin"), asking("ann"))
    book_id = shelve(desk, "Emma", 100)
    lend_until(desk, book_id, march(2))
    offer(desk, "ann", book_id)
    seen = offer_to(ann)
    move_due(desk, book_id, march(6))
    expect ann.send(Server.answers.accept(Seen.of(seen))) fails e and e.code == "changed_elsewhere"
    say_yes(ann)
  })
}

test "a book is handed over once it's taken and back, and is due when it should be finished" {
  play(() => {
    (desk, ann) = (signed_in("admin"), asking("ann"))
    book_id = shelve(desk, "Emma", 101)
    lend_until(desk, book_id, march(2))
    offer(desk, "ann", book_id)
    handing = Server.offers.hand_over(id_of(desk, "ann"), offer_to(ann).id)
    expect desk.send(handing) fails e and e.message.contains("haven't said")
    say_yes(ann)
    expect desk.send(handing) fails e and e.message.contains("still out")

    wait(48h)  // It comes back a day late, which leaves enough time.
    _ = check_in(desk, book_id)
    expect ann.send(handing) fails e and e.kind is :forbidden
    desk.send(handing)
    expect stage(ann) is :reading(in_hand) and in_hand.due == march(6)
    expect ann.send(Server.requests.ask(a_week)) fails e and e.message.contains("Bring “Emma” back")

    _ = check_in(desk, book_id)
    ann.send(Server.requests.ask(Wishes { ..a_week, leaves: march(20) }))
    expect titles_for(ann).is_empty()
  })
}

test "a decline is saved once, even if the server crashes or its disk fails" {
  play(() => {
    (desk, ann) = (signed_in("admin"), asking("ann"))
    offer(desk, "ann", shelve(desk, "Emma"))
    declining = Server.answers.decline(offer_to(ann))
    same_call = ann.with_header("idempotency-key", "no-thanks")
    _ = simulate(() => same_call.post_call(declining))
    same_call.send(declining)
    expect titles_for(ann).is_empty()
  })
}

// ## Through the page

test "a visitor sees what they could finish, with favorites and then the soonest first"
    with test_tabs {
  play(() => {
    desk = signed_in("admin")
    tab = asking("ann", Wishes { ..a_week, kinds: [:crime] }).open_tab("/")
    expect tab.is_visible("Nothing fits just yet")

    (_, _) = (shelve(desk, "Too long", 351), shelve(desk, "Walden", 350))
    lend_until(desk, shelve(desk, "Emma", 200), march(4))
    lend_until(desk, shelve(desk, "Too late", 200), march(5))
    _ = desk.send(Server.catalog.add(Details { ..hobbit, title: "Zodiac", kind: :crime }))
    expect becomes_true(10s, () => tab.is_visible("3 books you could still finish"))
    expect tab.texts(css("li .book-title")) == ["Zodiac", "Walden", "Emma"]
    expect tab.texts(css("li .status")) == ["On the shelf", "On the shelf", "Due back Thu, Mar 4"]
  })
}

test "a visitor declines one book, takes the next, waits for it and reads it" with test_tabs {
  play(() => {
    (desk, ann) = (signed_in("admin"), asking("ann"))
    offer(desk, "ann", shelve(desk, "Walden", 350))
    tab = ann.open_tab("/")
    expect tab.texts(css(".legend span")) == ["7 days to read", "none to spare"]
    expect tab.is_visible("Your last day to collect it is today.")
    tab.click("Ask for another")
    tab.click("Yes, ask again")
    expect tab.is_visible("Nothing fits just yet")

    emma = shelve(desk, "Emma", 151)
    lend_until(desk, emma, march(3))
    offer(desk, "ann", emma)
    expect becomes_true(10s, () => tab.is_visible("How about this one?"))
    expect tab.texts(css(".legend span")) == ["2 days to wait", "4 days to read", "1 to spare"]
    expect tab.is_visible("Your last day to collect it is Thu, Mar 4.")
    for (part, days) in [("waiting", 2), ("reading", 4), ("spare", 1)] {
      expect tab.attribute(css(".bar .{part}"), "style") is some(style) and style.contains("{days}")
    }

    tab.click("I'll take it")
    expect tab.has_text(css("hgroup"), "It's due back Wed, Mar 3.")
    _ = check_in(desk, emma)
    expect becomes_true(10s, () => tab.is_visible("Come to the desk and give your name."))
    hand_over(desk, id_of(desk, "ann"))
    expect becomes_true(10s, () => tab.is_visible("Happy reading"))
    expect tab.is_visible("Due back Fri, Mar 5")
  })
}

test "a visitor is told that the book they've taken is late coming back" with test_tabs {
  play(() => {
    (desk, ann) = (signed_in("admin"), asking("ann"))
    kim = shelve(desk, "Kim", 100)
    lend_until(desk, kim, march(2))
    offer(desk, "ann", kim)
    say_yes(ann)
    wait(48h)
    tab = ann.open_tab("/")
    expect tab.is_visible("It's late coming back. If time runs short, we'll look for another.")
    expect tab.is_visible("Overdue, was due yesterday")
    expect tab.is_visible("Your last day to collect it is Sat, Mar 6.")
  })
}

test "an open page shows that an offer has lapsed overnight" with test_tabs {
  play(() => {
    (desk, ann) = (signed_in("admin"), asking("ann"))
    offer(desk, "ann", shelve(desk, "Walden", 350))
    wait(12h + 58m)
    tab = ann.open_tab("/")
    expect tab.is_visible("I'll take it")
    expect becomes_true(3m, () => not tab.is_visible("I'll take it"))
    expect tab.has_text(css(".alert"), "“Walden” no longer fits your request")
  })
}

test "a book is taken once, whatever the network does" with test_tabs {
  play(() => {
    (desk, ann) = (signed_in("admin"), asking("ann"))
    offer(desk, "ann", shelve(desk, "Emma"))
    tab = ann.open_tab("/")
    tab.set_network(each(:lost_request(1), :lost_reply(1), :repeat(5s)))
    tab.click("I'll take it")
    wait(45s)
    expect tab.is_visible("It's being kept for you") and offer_to(ann).is_taken
  })
}

test "the last day to collect lines up with the buttons on a phone" with test_tabs {
  play(() => {
    (desk, ann) = (signed_in("admin"), asking("ann"))
    offer(desk, "ann", shelve(desk, "Emma", 200))
    tab = ann.open_tab("/")
    for first_button in ["I'll take it", "Ask for another"] {
      tab.resize(390, 800)
      (button, deadline) = (tab.bounding_box(first_button), tab.bounding_box(css(".deadline")))
      expect deadline.x == button.x and deadline.y >= button.y + button.height

      // With room to spare, it's still at the end of their row.
      tab.resize(1200, 800)
      (row, beside) = (tab.bounding_box(css(".offer > .row")), tab.bounding_box(css(".deadline")))
      expect (beside.x + beside.width - (row.x + row.width)).abs() < 1.0
      if tab.is_visible("I'll take it") { tab.click("I'll take it") }
    }
  })
}
