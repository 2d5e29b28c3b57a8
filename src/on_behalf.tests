import tasks
import test_tabs { css }
import server/scenarios { kill, start, wait }
import ./beach { at_the_beach }
import ./codes
import ./desk_cards
import ./helpers {
  a_week, check_in, close_request, first_copy, id_of, invited, is_nobody_mailed, lend_until, line,
  march, offer_by_id, offer_to, options_of, pending_offer, signed_in, withdraw,
}
import ./loans
import ./main { play }
import ./people
import ./to_tell

with scenarios

test "a card remembers what was declined and borrowed, on a later vacation" {
  play(() => {
    scene = at_the_beach()
    (desk, maria) = (scene.desk, scene.maria)
    expect desk.send(Server.on_behalf.ask(maria, a_week)) fails e
      and e.message.contains("already asked")
    scene.offer(maria, "Emma")
    scene.maria_declines()
    scene.offer(maria, "Kim")
    scene.maria_borrows()
    expect desk.send(Server.loans.out()) is [out]
      and out.book.title == "Kim"
      and out.shown.loan?.borrower == "Maria (card 1)"
      and out.shown.loan?.due == march(3)
    expect desk.send(Server.on_behalf.ask(maria, a_week)) fails e
      and e.message == "They still have “Kim”. Check it in first."
    _ = check_in(scene.desk, scene.book_id("Kim"))

    kill()
    start([])
    wait(19 * 24h)
    later = signed_in("admin")
    [found] = later.send(Server.desk_cards.find("maria")) else panic("she has one card")
    expect found.standing is :not_asking and found.wishes.leaves == march(8)
    later.send(Server.on_behalf.ask(found.id, Wishes { ..a_week, leaves: march(27) }))
    expect line(later) == ["Maria (card 1) 0"]
    expect options_of(later, maria).ruled_out.map(it => "{it.book.title} {it.obstacle.name}")
      == ["Emma declined", "Kim borrowed", "Ulysses too_long"]
    expect is_nobody_mailed(scene.since)
  })
}

test "a librarian can't speak for an account, and a visitor can't use a card" {
  play(() => {
    scene = at_the_beach()
    (desk, ann, maria) = (scene.desk, scene.ann, scene.maria)
    (ann_id, bo_id) = (id_of(desk, "ann"), id_of(desk, "bo"))
    ann.send(Server.requests.ask(a_week))
    scene.offer(ann_id, "Emma")
    expect scene.offer(maria, "Emma") fails e and e.message.contains("on offer to another visitor")
    scene.offer(maria, "Kim")
    (emma, kim, before) = (offer_to(ann), pending_offer(scene.desk, maria), scene.screens())
    faster = Edit.of(a_week, Wishes { ..a_week, pace: 60 })

    for reply in [
      desk.post_call(Server.on_behalf.accept(ann_id, Seen.of(emma))),
      desk.post_call(Server.on_behalf.decline(ann_id, emma)),
      desk.post_call(Server.on_behalf.lend(ann_id, Seen.of(emma))),
      desk.post_call(Server.on_behalf.change(ann_id, faster)),
      desk.post_call(Server.on_behalf.ask(bo_id, a_week)),
      desk.post_call(Server.codes.issue(ann_id)),
    ] {
      expect reply.status() == 404 and reply.contains("no such desk card")
    }

    for reply in [
      ann.post_call(Server.desk_cards.find("Maria")),
      ann.post_call(Server.desk_cards.one(maria)),
      ann.post_call(Server.desk_cards.make(a_week, "Ann")),
      ann.post_call(Server.desk_cards.rename(maria, Edit.of("Maria", "Ann"))),
      ann.post_call(Server.on_behalf.ask(maria, a_week)),
      ann.post_call(Server.on_behalf.change(maria, faster)),
      ann.post_call(Server.on_behalf.accept(maria, Seen.of(kim))),
      ann.post_call(Server.on_behalf.decline(maria, kim)),
      ann.post_call(Server.on_behalf.lend(maria, Seen.of(kim))),
      ann.post_call(Server.codes.issue(maria)),
      ann.post_call(Server.to_tell.list()),
      ann.post_call(Server.to_tell.told(maria, kim.id)),
    ] {
      expect reply.status() == 403
    }

    expect scene.screens() == before
    expect not ann.post_call(Server.requests.mine()).contains("Maria")
  })
}

test "a refusal about a request is worded for whoever made the call" {
  play(() => {
    scene = at_the_beach()
    (desk, ann, maria, ann_id) = (scene.desk, scene.ann, scene.maria, scene.visitor_id(:ann))
    ann.send(Server.requests.ask(a_week))
    expect ann.send(Server.requests.ask(a_week)) fails e
      and e.message == "You've already asked for a book. You can change that request."
    expect desk.send(Server.on_behalf.ask(maria, a_week)) fails e
      and e.message == "They've already asked for a book. You can change that request."

    for id in [ann_id, maria] { close_request(desk, id) }
    faster = Edit.of(a_week, Wishes { ..a_week, pace: 60 })
    expect ann.send(Server.requests.change(faster)) fails e
      and e.message == "You have no open request."
    expect desk.send(Server.on_behalf.change(maria, faster)) fails e
      and e.message == "They have no open request."
    expect desk.send(Server.on_behalf.ask(ann_id, a_week)) fails e
      and e.message == "There's no such desk card. It may have moved to an account."
  })
}

test "a withdrawn offer can't be taken or lent, and can be declined once" {
  play(() => {
    scene = at_the_beach()
    (desk, ann, maria, ann_id) = (scene.desk, scene.ann, scene.maria, scene.visitor_id(:ann))
    ann.send(Server.requests.ask(a_week))
    emma = offer_by_id(desk, ann_id, scene.book_id("Emma"))
    kim = offer_by_id(desk, maria, scene.book_id("Kim"))
    for id in [ann_id, maria] { withdraw(desk, id) }
    expect ann.send(Server.answers.accept(emma)) fails e
      and e.message == "That book is no longer on offer to you."

    has_ended = "That offer has already ended."
    expect desk.send(Server.on_behalf.accept(maria, kim)) fails e and e.message == has_ended
    expect desk.send(Server.on_behalf.lend(maria, kim)) fails e and e.message == has_ended
    expect desk.send(Server.offers.hand_over(maria, kim.value.id)) fails e
      and e.message == has_ended

    declining = Server.on_behalf.decline(maria, kim.value)
    desk.send(declining)
    expect options_of(desk, maria).suggestions.map(it => it.book.title) == ["Emma"]
    expect desk.send(declining) fails e and e.message == has_ended
  })
}

test "a card isn't an account that can be disabled, promoted or removed" {
  play(() => {
    scene = at_the_beach()
    expect scene.desk.send(Server.people.set_disabled(scene.maria, true)) fails _
    expect scene.desk.send(Server.people.set_role(scene.maria, :staff)) fails _
    expect scene.desk.send(Server.people.withdraw(scene.maria)) fails _
    expect line(scene.desk) == ["Maria (card 1) 2"]
  })
}

test "a copy that's out isn't lent in one press, and stays untaken" {
  play(() => {
    scene = at_the_beach()
    lend_until(scene.desk, scene.book_id("Emma"), march(3))
    scene.offer(scene.maria, "Emma")
    seen = pending_offer(scene.desk, scene.maria)
    expect scene.maria_borrows() fails e and e.message.contains("still out")
    expect pending_offer(scene.desk, scene.maria) == seen and not seen.is_taken

    // Nor is it taken on a date that the librarian didn't see.
    out = first_copy(scene.desk, scene.book_id("Emma"))
    scene.desk.send(Server.loans.move_due(Seen.of(out), march(4)))
    expect scene.desk.send(Server.on_behalf.accept(scene.maria, Seen.of(seen))) fails e
      and e.code == "changed_elsewhere"
  })
}

test "any librarian changes a card's request, within the usual limits, and it keeps its place" {
  play(() => {
    (scene, (lia, _)) = (at_the_beach(), invited("lia", :staff))
    scene.ann.send(Server.requests.ask(a_week))
    leaving = Edit.of(a_week, Wishes { ..a_week, leaves: march(1) })
    expect lia.send(Server.on_behalf.change(scene.maria, leaving)) fails e and e.field == "leaves"
    _ = lia.send(Server.on_behalf.change(scene.maria, Edit.of(a_week, Wishes {
      ..a_week,
      pace: 60,
    })))

    expect line(lia) == ["Maria (card 1) 2", "ann 2"]
  })
}

test "a book that two librarians decline and lend at once goes just one way" {
  play(() => {
    (scene, (lia, _)) = (at_the_beach(), invited("lia", :staff))
    scene.offer(scene.maria, "Kim")
    kim = pending_offer(scene.desk, scene.maria)
    simulate(only: [], () => {
      replies = tasks.map_index(2, i => if i == 0 {
        lia.post_call(Server.on_behalf.decline(scene.maria, kim))
      } else {
        scene.desk.post_call(Server.on_behalf.lend(scene.maria, Seen.of(kim)))
      })

      (is_declined, is_lent) = (replies[0].status() == 200, replies[1].status() == 200)
      expect is_declined != is_lent and replies.all(it => it.status() < 500)
      expect (first_copy(lia, scene.book_id("Kim")).loan is not none) == is_lent
      expect line(lia) == if is_lent { [] } else { ["Maria (card 1) 1"] }
    })
  })
}

// ## Through the page

test "a librarian declines for a card, lends in one press, corrects its name and asks again"
    with test_tabs {
  play(() => {
    scene = at_the_beach()
    tab = scene.desk.open_tab("/desk/{scene.maria}")
    tab.click("Offer Emma")
    tab.click("They decline it")
    tab.click("Yes, decline it")
    expect tab.texts(css(".suggestions .book-title")) == ["Kim"]
    tab.click("Offer Kim")
    tab.click("Lend it now")
    expect tab.texts(css(".out .row")) == ["Due back Wed, Mar 3 Copy 1, with Maria (card 1)"]

    tab.visit("/desk/{scene.maria}")
    expect tab.has_text(css("section"), "Kim") and not tab.is_visible("Ask again")
    tab.click("Correct the name")
    tab.type("Name", "Mariya")
    tab.click("Save the name")
    expect tab.texts(css(".person h2")) == ["Mariya (card 1)"]

    _ = check_in(scene.desk, scene.book_id("Kim"))
    wait(5s)
    tab.type("Pages a day", "100")
    tab.click("Ask again")
    expect tab.texts(css(".suggestions .book-title")) == ["Ulysses"]
  })
}

test "a librarian keeps a book for a card, and changes its request" with test_tabs {
  play(() => {
    scene = at_the_beach()
    lend_until(scene.desk, scene.book_id("Emma"), march(3))
    tab = scene.desk.open_tab("/desk/{scene.maria}")
    tab.click("Offer Emma")
    expect not tab.is_visible("Lend it now")
    tab.click("Keep it for them")
    expect tab.is_visible("Maria (card 1) will take it when it's back")

    tab.click("Change")
    tab.type("The day they leave", "2027-03-04")
    tab.click("Save")
    expect tab.texts(css(".queue a")) == ["1 choice Maria (card 1) English Leaves Thu, Mar 4"]
  })
}

test "an account's request has none of a card's buttons" with test_tabs {
  play(() => {
    scene = at_the_beach()
    scene.ann.send(Server.requests.ask(a_week))
    tab = scene.desk.open_tab("/desk/{id_of(scene.desk, "ann")}")
    tab.click("Offer Emma")
    expect tab.texts(css(".pane button")) == ["Close request", "Withdraw the offer"]
  })
}
