import calls
import tasks
import test_tabs { BrowserTab, css }
import server/scenarios { TestClient, kill, move_clock, start, wait }
import ../share/reading { Wishes }
import ./account
import ./beach { Beach, at_the_beach }
import ./desk_cards
import ./helpers {
  a_week, after_the_mail, cancel, check_in, close_request, hand_over, id_of, inbox, line, march,
  new_card, offer_to, pending_offer, queued, say_no, say_yes, stage, titles_for, withdraw,
}
import ./main { play }
import ./on_behalf

with scenarios

fn enter(visitor: TestClient, code: Str) { visitor.send(Server.moves.enter_code(code)) }

// Ann asks, and is offered this book.
fn Beach.offer_to_ann(self, title: Str) {
  @ann.send(Server.requests.ask(a_week))
  @offer(id_of(@desk, "ann"), title)
  wait(30s)  // for her mail
}

test "a card brings its declines, its taken offer and its place in the queue" {
  play(() => {
    scene = at_the_beach()
    (desk, ann, bo) = (scene.desk, scene.ann, scene.bo)
    scene.offer(scene.maria, "Emma")
    scene.maria_declines()
    scene.offer(scene.maria, "Kim")
    scene.maria_takes()
    bo.send(Server.requests.ask(Wishes { ..a_week, languages: [:german, :english] }))
    for title in ["Momo", "Emma"] {
      scene.offer(id_of(desk, "bo"), title)
      say_no(bo)
    }

    (kim, code) = (pending_offer(scene.desk, scene.maria), scene.code().lower_ascii())
    since = after_the_mail()
    enter(ann, "{code[..6]} {code[6..]}")
    expect inbox("ann", since).is_empty()
    expect offer_to(ann) == kim and kim.is_taken and ann.send(Server.account.me()).name == "ann"
    expect scene.find("1").is_empty()
      and scene.find("Maria").is_empty()
      and scene.to_tell().is_empty()
    for id in [scene.maria, id_of(desk, "ann")] {
      expect desk.send(Server.on_behalf.decline(id, kim)) fails e and e.kind is :not_found
    }

    withdraw(desk, id_of(desk, "ann"))
    expect inbox("ann", since).map(it => it.subject) == ["Your book is no longer kept"]
    expect titles_for(ann) == ["Kim"] and titles_for(bo) == ["Kim"]
    expect line(desk) == ["ann 1", "bo 1"]
    _ = new_card(desk, "Ivo")
    expect scene.find("Ivo") == ["Ivo (card 2)"]
  })
}

test "a card's offer lapses, with no mail, if the account has declined that book" {
  play(() => {
    scene = at_the_beach()
    scene.offer_to_ann("Kim")
    say_no(scene.ann)
    cancel(scene.ann)
    scene.offer(scene.maria, "Kim")
    scene.maria_takes()
    since = after_the_mail()
    enter(scene.ann, scene.code())
    expect inbox("ann", since).is_empty()
    expect titles_for(scene.ann) == ["Emma"] and queued(scene.ann).setback?.title == "Kim"
    expect line(scene.desk) == ["ann 1"] and scene.to_tell().is_empty()
  })
}

test "an account's offer lapses, with no mail, just if the card has declined that book" {
  play(() => {
    (scene, title, has_taken) = (at_the_beach(), each("Emma", "Kim"), each(false, true))
    scene.offer(scene.maria, "Emma")
    scene.maria_declines()
    close_request(scene.desk, scene.maria)
    scene.offer_to_ann(title)
    if has_taken { say_yes(scene.ann) }
    before = stage(scene.ann)
    since = after_the_mail()
    enter(scene.ann, scene.code())
    expect inbox("ann", since).is_empty()
    expect if title == "Emma" {
      titles_for(scene.ann) == ["Kim"]
    } else {
      stage(scene.ann) == before
    }
  })
}

fn Beach.lend_to_ann(self, title: Str) {
  @offer_to_ann(title)
  say_yes(@ann)
  hand_over(@desk, id_of(@desk, "ann"))
}

test "a card's offer stands even if the account has borrowed that book before" {
  play(() => {
    scene = at_the_beach()
    scene.lend_to_ann("Kim")
    _ = check_in(scene.desk, scene.book_id("Kim"))
    scene.offer(scene.maria, "Kim")
    kim = pending_offer(scene.desk, scene.maria)
    enter(scene.ann, scene.code())
    expect offer_to(scene.ann) == kim and not kim.is_taken
    withdraw(scene.desk, id_of(scene.desk, "ann"))
    expect titles_for(scene.ann) == ["Emma"]
  })
}

test "a card brings its book, once the account has no request" {
  play(() => {
    scene = at_the_beach()
    scene.offer(scene.maria, "Kim")
    scene.maria_borrows()
    scene.ann.send(Server.requests.ask(a_week))
    code = scene.code()
    expect enter(scene.ann, code) fails _
    cancel(scene.ann)
    enter(scene.ann, code)
    expect stage(scene.ann) is :reading(held) and held.book.title == "Kim" and held.due == march(3)
    expect scene.ann.send(Server.requests.ask(a_week)) fails e and e.message.contains("“Kim” back")
    _ = check_in(scene.desk, scene.book_id("Kim"))
    scene.ann.send(Server.requests.ask(a_week))
    expect titles_for(scene.ann) == ["Emma"]
  })
}

test "a move is refused, with the reason, if both have a request or a book" {
  play(() => {
    scene = at_the_beach()
    (card_has_book, ann_has_book, reason) = each(
      (false, false, "Your card has an open request, and so do you."),
      (true, false, "Your card has a book out, and you have an open request."),
      (false, true, "Your card has an open request, and you have a book out."),
      (true, true, "Your card has a book out, and so do you."),
    )

    scene.offer(scene.maria, "Kim")
    if card_has_book { scene.maria_borrows() }
    if ann_has_book { scene.lend_to_ann("Emma") } else { scene.offer_to_ann("Emma") }
    (code, before) = (scene.code(), scene.screens())
    expect enter(scene.ann, code) fails e and e.message.starts_with(reason)
    expect scene.screens() == before
    enter(scene.bo, code)
  })
}

test "a request whose day of departure has come doesn't stop a move" {
  play(() => {
    (scene, does_ann_leave) = (at_the_beach(), each(true, false))
    leaving = Wishes { ..a_week, leaves: march(2) }
    if does_ann_leave {
      scene.ann.send(Server.requests.ask(leaving))
      scene.offer(scene.maria, "Kim")
      scene.maria_borrows()
    } else {
      scene.lend_to_ann("Kim")
      _ = scene.desk.send(Server.on_behalf.change(scene.maria, calls.Edit.of(a_week, leaving)))
    }

    wait(24h)
    enter(scene.ann, scene.code())
    expect stage(scene.ann) is :reading(held) and held.due == march(3)
  })
}

test "a card that moves leaves \"To tell\", and its page says what happened" {
  play(() => {
    scene = at_the_beach()
    scene.offer(scene.maria, "Kim")
    scene.maria_takes()
    withdraw(scene.desk, scene.maria)
    expect scene.to_tell() == ["Maria (card 1): Kim"]
    since = after_the_mail()
    enter(scene.ann, scene.code())
    expect inbox("ann", since).is_empty()
    expect scene.to_tell().is_empty() and queued(scene.ann).setback?.title == "Kim"
  })
}

// The clock jumps, so the move arrives before the change that's made at midnight.
test "a move neither revives an account's spoiled offer nor keeps back its mail" {
  play(() => {
    scene = at_the_beach()
    scene.ann.send(Server.requests.ask(Wishes { ..a_week, leaves: march(3) }))
    scene.offer(id_of(scene.desk, "ann"), "Kim")
    say_yes(scene.ann)
    code = scene.code()
    since = after_the_mail()
    move_clock(48h)
    enter(scene.ann, code)
    expect inbox("ann", since).map(it => it.subject) == ["Your book is no longer kept"]
    expect titles_for(scene.ann) == ["Emma", "Kim"] and queued(scene.ann).setback is none
  })
}

// ## Codes

test "a wrong, used, replaced or expired code gets one and the same refusal" {
  play(() => {
    scene = at_the_beach()
    (replaced, used) = (scene.code(), scene.code())
    refusal = scene.ann.post_call(Server.moves.enter_code("ABCD2345EFGH"))
    expect refusal.status() == 400 and refusal.contains("That code doesn't work.")
    expect scene.ann.post_call(Server.moves.enter_code(replaced)).body == refusal.body

    // Bo's request is still open, but he isn't told that it's in the way of a code that has
    // expired.
    later = Wishes { ..a_week, leaves: march(20) }
    scene.bo.send(Server.requests.ask(later))
    expired = scene.desk.send(Server.codes.issue(new_card(scene.desk, "Ivo", later)))
    enter(scene.ann, used)
    for code in [used, ""] {
      expect scene.ann.post_call(Server.moves.enter_code(code)).body == refusal.body
    }

    wait(each(7 * 24h + 1m, 8 * 24h))
    expect scene.bo.post_call(Server.moves.enter_code(expired)).body == refusal.body
  })
}

test "a code works for seven days, through a restart and a corrected name" {
  play(() => {
    scene = at_the_beach()
    code = scene.code()
    _ = scene.desk.send(Server.desk_cards.rename(scene.maria, calls.Edit.of("Maria", "Mariya")))
    kill()
    start([])
    wait(each(6 * 24h, 7 * 24h - 1m))
    enter(scene.ann, "\u{a0}{code[..4]}\t{code[4..]}\n")
    expect scene.find("1").is_empty()
  })
}

test "codes are 12 letters and digits, and don't repeat" {
  play(() => {
    scene = at_the_beach()
    drawn = List.filled_by(50, _ => scene.code())
    expect Set.of(drawn).size == 50 and drawn.all(it => it.size == 12)
    expect Set.of(drawn.join("").bytes) == Set.of("23456789ABCDEFGHJKMNPQRSTUVWXYZ".bytes)
  })
}

test "of two who enter a code at the same moment, just one gets the card" {
  play(() => {
    scene = at_the_beach()
    scene.offer(scene.maria, "Kim")
    (visitors, code) = ([scene.ann, scene.bo], scene.code())
    simulate(only: [], () => {
      replies = tasks.map_index(2, i => visitors[i].post_call(Server.moves.enter_code(code)))
      expect replies.map(it => it.status()).sorted() == [200, 400]
      for i, visitor in visitors {
        expect (stage(visitor) is :offered(_)) == (replies[i].status() == 200)
      }
    })
  })
}

test "a decline that's entered as a card moves either goes with it or is refused" {
  play(() => {
    scene = at_the_beach()
    scene.offer(scene.maria, "Kim")
    (kim, code) = (pending_offer(scene.desk, scene.maria), scene.code())
    simulate(only: [], () => {
      replies = tasks.map_index(2, i => if i == 0 {
        scene.desk.post_call(Server.on_behalf.decline(scene.maria, kim))
      } else {
        scene.ann.post_call(Server.moves.enter_code(code))
      })

      expect replies[0].status() is 200 | 404 and replies[1].status() == 200
      expect if replies[0].status() == 200 {
        titles_for(scene.ann) == ["Emma"]
      } else {
        offer_to(scene.ann) == kim
      }
    })
  })
}

// ## Through the page

fn enter_by_form(tab: BrowserTab, code: Str) {
  if tab.is_visible("Enter its code") { tab.click("Enter its code") }
  tab.type("Your card's code", code)
  tab.click("Move my card")
}

test "a librarian gets a code, and the visitor enters it on their own page" with test_tabs {
  play(() => {
    scene = at_the_beach()
    scene.offer(scene.maria, "Kim")
    scene.maria_takes()
    scene.ann.send(Server.requests.ask(a_week))
    (desk, ann) = (scene.desk.open_tab("/desk/{scene.maria}"), scene.ann.open_tab("/"))
    desk.click("Get a code")
    code = desk.texts(css(".code"))[0]
    desk.click("Done")

    enter_by_form(ann, "ABCD 2345 EFGH")
    expect ann.has_text(css("form"), "That code doesn't work.")
    enter_by_form(ann, code)
    expect ann.has_text(css("form"), "Your card has an open request, and so do you.")
    ann.click("Cancel request")
    ann.click("Yes, cancel it")
    ann.set_network(each(:ok, :lost_reply(1)), only: "moves/enter_code")
    enter_by_form(ann, code.lower_ascii())
    wait(45s)
    expect ann.is_visible("It's being kept for you") and ann.has_text(css(".offer"), "Kim")
    expect ann.is_visible("Enter its code") and not ann.screen().contains("Maria")
    expect desk.texts(css(".queue a")) == ["ann Kim To collect"]
    expect desk.is_visible("That request is no longer open.") and not desk.is_visible("Get a code")
  })
}

test "an account keeps its last wishes through a move, or gains the card's if it has none"
    with test_tabs {
  play(() => {
    scene = at_the_beach()
    scene.ann.send(Server.requests.ask(Wishes { ..a_week, kinds: [:crime], pace: 25 }))
    cancel(scene.ann)
    for (visitor, language, pace) in [
      (copy scene.ann, "English", "25"),
      (copy scene.bo, "German · Deutsch", "80"),
    ] {
      id = new_card(scene.desk, "Olga", Wishes { ..a_week, languages: [:german], pace: 80 })
      close_request(scene.desk, id)
      enter(visitor, scene.desk.send(Server.codes.issue(id)))
      tab = visitor.open_tab("/")
      expect tab.texts(css(".chip")) == ["{language} ×"] and tab.value("Pages a day") == pace
    }
  })
}

test "a librarian whose code was lost on the way can get another" with test_tabs {
  play(() => {
    scene = at_the_beach()
    desk = scene.desk.open_tab("/desk/{scene.maria}")
    desk.set_network(:lost_reply(1), only: "codes/issue")
    desk.click("Get a code")
    wait(45s)
    expect desk.screen().contains("the server's reply was lost") and desk.count(css(".code")) == 0
    desk.click("Get a code")
    enter(scene.ann, desk.texts(css(".code"))[0])
  })
}
