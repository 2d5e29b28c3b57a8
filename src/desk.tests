import test_tabs { BrowserTab, css }
import server/scenarios { TestClient, becomes_true, wait }
import ./beach { at_the_beach }
import ./catalog
import ./helpers {
  a_week, asking, check_in, hobbit, id_of, invited, lend_until, line, march, new_card, offer,
  options_of, remove_copy, say_no, say_yes, shelve, signed_in, stage,
}
import ./main { play }
import ./people

with scenarios

fn options_for(desk: TestClient, name: Str) -> Options { options_of(desk, id_of(desk, name)) }

test "the queue follows offers, declines and the passing days" {
  play(() => {
    desk = signed_in("admin")
    (short, middling) = (shelve(desk, "Short", 100), shelve(desk, "Middling", 300))
    _ = shelve(desk, "Long", 600)
    fast = asking("fast", Wishes { ..a_week, pace: 100 })
    _ = asking("steady")
    _ = asking("hurried", Wishes { ..a_week, leaves: march(3) })
    _ = asking("greek", Wishes { ..a_week, languages: [:greek] })
    expect line(desk) == ["greek 0", "hurried 1", "steady 2", "fast 3"]

    offer(desk, "fast", short)
    expect line(desk) == ["hurried 0", "greek 0", "steady 1"]
    say_no(fast)
    expect line(desk) == ["greek 0", "hurried 1", "fast 2", "steady 2"]

    _ = desk.send(Server.catalog.add_copy(middling))
    expect line(desk) == ["greek 0", "hurried 1", "fast 2", "steady 2"]
    wait(48h)
    expect line(desk) == ["greek 0", "fast 1", "steady 1"]
  })
}

test "a book that's someone else's only choice goes last, until there's another copy" {
  play(() => {
    desk = signed_in("admin")
    (emma, _) = (shelve(desk, "Emma", 100), shelve(desk, "Walden", 300))
    (_, _) = (asking("ann"), asking("bo", Wishes { ..a_week, leaves: march(3) }))
    suggestions = options_for(desk, "ann").suggestions
    expect suggestions.map(it => it.book.title) == ["Walden", "Emma"]
    expect suggestions[0].needed_by.is_empty() and suggestions[1].needed_by == ["bo"]
    expect options_for(desk, "bo").suggestions[0].needed_by.is_empty()

    _ = desk.send(Server.catalog.add_copy(emma))
    expect options_for(desk, "ann").suggestions.map(it => it.book.title) == ["Emma", "Walden"]
  })
}

test "closing a request, or disabling its visitor, frees the copy that they had taken" {
  play(() => {
    (desk, ann, _) = (signed_in("admin"), asking("ann"), asking("bo"))
    offer(desk, "ann", shelve(desk, "Emma"))
    say_yes(ann)
    expect line(desk) == ["bo 0"]

    Pending { asker, offer: taken, .. } = copy desk.send(Server.desk.queue()).pending[0]
    closing = Server.desk.close(Seen.of(ShownRequest { asker, offer: taken }))
    expect ann.send(closing) fails e and e.kind is :forbidden
    if each(true, false) {
      desk.send(closing)
      expect stage(ann) is :not_asking(idle) and idle.was_closed_by_desk
    } else {
      desk.send(Server.people.set_disabled(asker.id, true))
    }

    expect line(desk) == ["bo 1"] and desk.send(Server.desk.request(asker.id)) is none
  })
}

// ## Through the page

test "the desk shows the queue, each visitor's choices and why the rest are ruled out"
    with test_tabs {
  play(() => {
    desk = signed_in("admin")
    tab = desk.open_tab("/")
    expect tab.address() == "/desk" and tab.is_visible("Nobody is waiting for a suggestion.")

    (_, _) = (shelve(desk, "Short", 100), shelve(desk, "Long", 351))
    lend_until(desk, shelve(desk, "Soon back", 120), march(4))
    lend_until(desk, shelve(desk, "Late back", 120), march(6))
    _ = desk.send(Server.catalog.add(Details { ..hobbit, title: "Zodiac", kind: :crime }))
    _ = desk.send(Server.catalog.add(Details { ..hobbit, title: "Momo", language: :german }))
    _ = asking("ann", Wishes { ..a_week, kinds: [:crime], note: "Nothing sad" })
    _ = asking("bo", Wishes { languages: [:english, :polish], pace: 100, leaves: march(2) })
    tab.reload()
    expect tab.texts(css(".queue a")) == [
      "1 choice bo English or Polish Leaves tomorrow",
      "3 choices ann English Leaves Mon, Mar 8",
    ]

    tab.click(css(".queue a", showing: "ann"))
    expect tab.is_visible("3 books they could finish") and tab.is_visible("“Nothing sad”")
    expect tab.texts(css(".suggestions .book-title")) == ["Zodiac", "Soon back", "Short"]
    expect tab.texts(css(".suggestions .marks")) == [
      "On the shelf Their kind of book",
      "Due back Thu, Mar 4",
      "On the shelf Only choice for bo",
    ]
    expect tab.texts(css(".legend")) == [
      "6 days to read 1 to spare",
      "3 days to wait 3 days to read 1 to spare",
      "2 days to read 5 to spare",
    ]
    tab.click(css("summary"))
    expect tab.texts(css(".ruled-out li"))
      == ["Long 351 pages Too long to finish", "Late back 120 pages Back too late"]
  })
}

test "the desk says why a visitor has no choices" with test_tabs {
  play(() => {
    scene = at_the_beach()
    remove_copy(scene.desk, scene.book_id("Ulysses"))
    in_polish = new_card(scene.desk, "Olga", Wishes { ..a_week, languages: [:polish] })
    tab = scene.desk.open_tab("/desk/{in_polish}")
    expect tab.is_visible("The catalog has nothing in their languages.")

    tab.visit("/desk/{new_card(scene.desk, "Olga", Wishes { ..a_week, leaves: march(2) })}")
    expect tab.is_visible(
      "There's nothing that they could finish. A return or a new book may change that."
    )
    expect tab.texts(css(".ruled-out li"))
      == ["Emma 200 pages Too long to finish", "Kim 100 pages Too long to finish"]
  })
}

test "a librarian offers, withdraws, offers again and hands the book over" with test_tabs {
  play(() => {
    (desk, ann) = (signed_in("admin"), asking("ann"))
    _ = shelve(desk, "Emma")
    (tab, anns_tab) = (desk.open_tab("/desk/{id_of(desk, "ann")}"), ann.open_tab("/"))
    tab.click("Offer Emma")
    expect tab.texts(css(".queue a")) == ["ann Emma Deciding"]
      and not tab.is_visible("Hand it over")
    tab.click("Withdraw the offer")
    expect becomes_true(10s, () => anns_tab.has_text(css("main"), "taken back its offer of “Emma”"))

    tab.click("Offer Emma")
    expect becomes_true(10s, () => anns_tab.is_visible("I'll take it"))
    anns_tab.click("I'll take it")
    expect becomes_true(10s, () => tab.texts(css(".queue a")) == ["ann Emma To collect"])
    tab.click("Hand it over")
    expect tab.address() == "/desk" and tab.count(css(".queue a")) == 0
    expect stage(ann) is :reading(_)
  })
}

test "of two librarians who offer the same copy, the slower is told what happened" with test_tabs {
  play(() => {
    (desk, (lia, _)) = (signed_in("admin"), invited("lia", :staff))
    (_, _, _) = (asking("ann"), asking("bo"), shelve(desk, "Emma"))
    slow = desk.open_tab("/desk/{id_of(desk, "ann")}")
    quick = lia.open_tab("/desk/{id_of(desk, "bo")}")
    slow.set_network(:late_request(2s))
    slow.click("Offer Emma")
    quick.click("Offer Emma")
    expect becomes_true(10s, () => slow.is_visible("That copy is on offer to another visitor."))
    expect line(desk) == ["ann 0"]
  })
}

test "a librarian closes a request, and its visitor is told" with test_tabs {
  play(() => {
    (desk, ann) = (signed_in("admin"), asking("ann"))
    screen = "/desk/{id_of(desk, "ann")}"
    expect not ann.open_tab(screen).is_visible("Close request")
    tab = desk.open_tab(screen)
    tab.click("Close request")
    tab.click("Close it")
    expect ann.open_tab("/").has_text(css(".alert"), "The desk closed your last request.")
    tab.visit(screen)
    expect tab.is_visible("That request is no longer open.")
  })
}

test "a request isn't closed for want of an answer once its visitor has answered" with test_tabs {
  play(() => {
    (desk, ann) = (signed_in("admin"), asking("ann"))
    offer(desk, "ann", shelve(desk, "Emma"))
    tab = desk.open_tab("/desk/{id_of(desk, "ann")}")
    tab.click("Close request")
    say_yes(ann)
    wait(5s)
    tab.click("Close it")
    expect stage(ann) is :offered(kept) and kept.offer.is_taken
  })
}

type Button = withdraw | close
type News = nothing | taken | back | replaced

fn press(tab: BrowserTab, button: Button) {
  if button is :withdraw { return tab.click("Withdraw the offer") }
  tab.click("Close request")
  tab.click("Close it")
}

test "the desk only ends an offer that's as the librarian saw it" with test_tabs {
  set_time_limit(2m)
  (button, news, is_press_late) = (each(Button.all), each(News.all), each(true, false))
  play(() => {
    (desk, ann) = (signed_in("admin"), asking("ann"))
    (emma, walden) = (shelve(desk, "Emma", 100), shelve(desk, "Walden"))
    lend_until(desk, emma, march(3))
    offer(desk, "ann", emma)
    tab = desk.open_tab("/desk/{id_of(desk, "ann")}")

    // Either the press is still on its way when the news comes, or the news has only just shown.
    if is_press_late {
      tab.set_network(:late_request(1s))
      press(tab, button)
    }

    match news {
      :nothing => {}
      :taken => say_yes(ann)
      :back => _ = check_in(desk, emma)
      :replaced => {
        say_no(ann)
        offer(desk, "ann", walden)
      }
    }

    wait(5s)
    tab.set_network(:ok)
    if not is_press_late { press(tab, button) }
    expect (stage(ann) is :offered(_)) == (news is not :nothing)

    // Once they've been told, they can still go ahead.
    if news is not :nothing { press(tab, button) }
    expect if button is :close { stage(ann) is :not_asking(_) } else { stage(ann) is :queued(_) }
  })
}

test "the desk counts the day's work, and says whom a returned copy is for" with test_tabs {
  play(() => {
    desk = signed_in("admin")
    for (title, due) in [("Walden", 9), ("Emma", 2), ("Ulysses", 1), ("Dracula", 2), ("Kim", 2)] {
      lend_until(desk, shelve(desk, title, 100), march(due))
    }

    (ann, bo, _) = (asking("ann"), asking("bo"), asking("cy"))
    (_, _, _) = (asking("di"), asking("ed"), shelve(desk, "Shelved"))
    books = desk.send(Server.catalog.list())
    offer(desk, "ann", books[1].id)
    offer(desk, "bo", books[5].id)
    offer(desk, "cy", shelve(desk, "Unanswered"))
    say_yes(ann)
    say_yes(bo)
    lend_until(desk, shelve(desk, "Beloved"), march(1))
    wait(24h)

    tab = desk.open_tab("/desk")
    expect tab.texts(css(".stats div"))
      == ["Waiting 2", "To collect 1", "Due back today 3", "Overdue 2"]
    expect tab.texts(css(".out .book-title"))
      == ["Ulysses", "Beloved", "Emma", "Dracula", "Kim", "Walden"]
    expect tab.texts(css(".pending .badge")) == ["Not back yet", "To collect", "Deciding"]
    tab.click("Check in Emma, copy 1")
    expect tab.is_visible("Checked in. Put it aside for ann.")
    expect tab.texts(css(".stats dd")) == ["2", "2", "2", "2"]

    tab.visit("/catalog/{books[1].id}")
    expect tab.is_visible("On offer to ann") and not tab.is_visible("Lend copy 1")
  })
}

test "a librarian is warned before removing a copy that's on offer" with test_tabs {
  play(() => {
    (desk, _) = (signed_in("admin"), asking("ann"))
    emma = shelve(desk, "Emma")
    offer(desk, "ann", emma)
    tab = desk.open_tab("/catalog/{emma}")
    tab.click("Remove copy 1")
    expect tab.has_text(css("dialog"), "ann will go back in the queue.")
    tab.click("Remove")
    expect line(desk) == ["ann 0"]
  })
}

test "each screen names the right copy, librarian and borrower" with test_tabs {
  play(() => {
    (desk, (lia, _)) = (signed_in("admin"), invited("lia", :staff))
    (ann, _) = (asking("ann", Wishes { ..a_week, leaves: march(9) }), asking("bo"))
    emma = shelve(desk, "Emma")
    _ = desk.send(Server.catalog.add_copy(emma))
    lend_until(desk, emma, march(1))
    tab = lia.open_tab("/desk/{id_of(desk, "ann")}")
    tab.click("Offer Emma")
    offer(desk, "bo", emma)
    expect ann.open_tab("/").has_text(css("hgroup"), "lia picked it for you.")
    say_yes(ann)
    tab.reload()
    expect tab.texts(css(".pending strong")) == ["bo", "ann"]
      and tab.is_visible("Keep copy 2 for ann")

    tab.click("Hand it over")
    expect tab.texts(css(".out .row")) == [
      "Due back today On offer to bo Copy 1, with a walk-in reader",
      "Due back Sun, Mar 7 Copy 2, with ann",
    ]
  })
}
