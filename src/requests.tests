import test_tabs { css, open_tab }
import server/scenarios { anonymous, becomes_true, kill, start, wait }
import ./helpers {
  a_week, asking, cancel, id_of, join_by_form, joined, march, offer, offer_to, pick_language,
  queued, remove_copy, say_no, say_yes, shelve, signed_in, stage, withdraw,
}
import ./main { play }

with scenarios

test "a departure has to be from tomorrow to a year away" {
  play(() => {
    ann = joined("ann")
    expect ann.send(Server.requests.ask(Wishes { ..a_week, leaves: march(1) })) fails e
      and e.message == "Choose a day after today, so that there's time to read."
    never_leaves = Wishes { ..a_week, leaves: Date.of(9999, 12, 31) else never }
    expect ann.send(Server.requests.ask(never_leaves)) fails e and e.message.contains("a year away")

    tomorrow = Wishes { ..a_week, leaves: march(2) }
    ann.send(Server.requests.ask(tomorrow))
    expect ann.send(Server.requests.change(Edit.of(tomorrow, never_leaves))) fails e
      and e.field == "leaves"
  })
}

test "wishes that the form wouldn't send are refused" {
  play(() => {
    (good, bad) = each(
      (`["english"]`, `[]`),
      (`["english"]`, `["english","english"]`),
      (`"pace":50`, `"pace":0`),
    )
    call = Server.requests.ask(a_week)
    expect call.body.contains(good)
    expect joined("ann").post(call.path, call.body.replace(good, bad)).status() == 400
    expect anonymous().send(call) fails e and e.kind is :signed_out
  })
}

test "a visitor has one request, and a late cancel doesn't end their next" {
  play(() => {
    ann = asking("ann")
    expect ann.send(Server.requests.ask(a_week)) fails e and e.message.contains("already asked")
    canceling = Server.requests.cancel(Seen.of(queued(ann).request))
    ann.send(canceling)
    expect ann.send(canceling) fails e and e.message == "You have no open request."

    wait(1m)
    ann.send(Server.requests.ask(a_week))
    expect ann.send(canceling) fails e and e.code == "changed_elsewhere"
  })
}

test "a request ends at midnight in Bulgaria, as the day of departure begins" {
  play(() => {
    ann = asking("ann", Wishes { ..a_week, leaves: march(2) })
    wait(12h + 50m)
    expect stage(ann) is :queued(_)
    wait(15m)
    expect stage(ann) is :not_asking(_)
    ann.send(Server.requests.ask(a_week))
  })
}

// ## Through the page

test "a newcomer asks for a book, changes their pace and cancels" with test_tabs {
  play(() => {
    tab = open_tab("/")
    join_by_form(tab, "ann")
    pick_language(tab, "deu", "German · Deutsch")
    pick_language(tab, "eng", "English")
    tab.click("Crime")
    tab.type("Pages a day", "40")
    tab.type("The day you leave", "2027-03-07")
    expect tab.texts(css(".allowance"))
      == ["That's 6 days of reading, or a book of up to 240 pages."]
    tab.click("Ask the librarian")
    expect tab.texts(css(".wish-summary dd"))
      == ["German or English", "Crime", "Sun, Mar 7", "240 pages 6 days at 40 a day"]

    tab.click("Change")
    tab.type("Pages a day", "55")
    tab.click("Save")
    expect tab.has_text(css(".wish-summary"), "330 pages")

    tab.click("Cancel request")
    tab.click("Yes, cancel it")
    expect tab.is_visible("What would you like to read?") and tab.value("Pages a day") == "55"
    tab.click("Ask the librarian")
    expect tab.has_text(css(".wish-summary"), "German or English")
  })
}

test "the form starts from the last request, without its note or a day that has come"
    with test_tabs {
  play(() => {
    ann = asking("ann", Wishes { ..a_week, kinds: [:crime], pace: 25, note: "Nothing sad" })
    cancel(ann)
    has_left = each(false, true)
    if has_left { wait(7 * 24h) }
    tab = ann.open_tab("/")
    expect tab.texts(css(".chip")) == ["English ×"] and tab.is_checked("Crime")
    expect tab.value("Pages a day") == "25" and tab.value("Anything else? (optional)") == ""
    expect tab.value("The day you leave") == if has_left { "" } else { "2027-03-08" }
  })
}

test "a visitor can finish changing their departure when an offer arrives" with test_tabs {
  play(() => {
    (desk, ann) = (signed_in("admin"), asking("ann"))
    tab = ann.open_tab("/")
    tab.click("Change")
    tab.type("The day you leave", "2027-03-04")
    offer(desk, "ann", shelve(desk, "Emma"))
    expect becomes_true(10s, () => tab.is_visible("How about this one?"))
    expect tab.is_visible("Save")

    wait(1s)
    tab.click("Save")
    expect queued(ann).request.wishes.leaves == march(4) and queued(ann).setback?.title == "Emma"
  })
}

// What can happen elsewhere while a request stays open. Its visitor may have a second device.
type News = book_added | offered | taken | declined | withdrawn | lapsed

test "a half-made change survives whatever else happens to the request" with test_tabs {
  set_time_limit(2m)
  play(() => {
    (desk, ann, news) = (signed_in("admin"), asking("ann"), each(News.all))
    emma = shelve(desk, "Emma")
    if news is not :book_added | :offered { offer(desk, "ann", emma) }
    tab = ann.open_tab("/")
    tab.click("Change")
    pick_language(tab, "deu", "German · Deutsch")
    tab.click("Crime")
    tab.type("Pages a day", "70")

    match news {
      :book_added => _ = shelve(desk, "Walden")
      :offered => offer(desk, "ann", emma)
      :taken => say_yes(ann)
      :declined => say_no(ann)
      :withdrawn => withdraw(desk, id_of(desk, "ann"))
      :lapsed => remove_copy(desk, emma)
    }

    wait(5s)
    expect tab.is_visible("Save")
    tab.click("Save")
    expect tab.texts(css(".wish-summary dd"))
      == ["English or German", "Crime", "Mon, Mar 8", "490 pages 7 days at 70 a day"]
  })
}

test "the form explains a missing language and a day that has passed" with test_tabs {
  play(() => {
    tab = joined("ann").open_tab("/")
    tab.type("The day you leave", "2027-02-20")
    tab.click("Ask the librarian")
    expect tab.has_text(css("form"), "Choose at least one language.")
    pick_language(tab, "бъл", "Bulgarian · Български")
    tab.click("Ask the librarian")
    expect tab.has_text(css("form"), "Choose a day after today, so that there's time to read.")
  })
}

test "an account can save 5,000 times a day, and its limit stops nobody else" with test_tabs {
  set_time_limit(3m)
  play(() => {
    (desk, ann, bo) = (signed_in("admin"), asking("ann"), asking("bo"))
    var wishes = a_week
    for saves in 2..=5_000 {  // Asking was the first.
      wishes =
        bo.send(Server.requests.change(Edit.of(wishes, Wishes { ..a_week, note: "{saves}" })))
    }

    tab = bo.open_tab("/")
    tab.click("Change")
    tab.type("Pages a day", "55")
    tab.click("Save")
    expect tab.is_visible("There have been too many tries. Please wait a while, and try again.")
    expect bo.post_call(Server.requests.cancel(Seen.of(queued(bo).request))).status() == 429
    expect queued(bo).request.wishes == Wishes { ..a_week, note: "5000" }
    tab.close()

    faster = Wishes { ..a_week, pace: 60 }
    expect ann.send(Server.requests.change(Edit.of(a_week, faster))) == faster
    offer(desk, "bo", shelve(desk, "Emma", 200))
    expect offer_to(bo).book.title == "Emma"

    // A restart doesn't give him a new allowance.
    kill()
    start([])
    changing = Server.requests.change(Edit.of(wishes, faster))
    expect bo.post_call(changing).status() == 429
    wait(25h)
    expect bo.send(changing) == faster
  })
}
