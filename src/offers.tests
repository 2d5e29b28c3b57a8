import calls { Edit, Seen }
import tasks
import server/scenarios { wait }
import ../share/books { Details }
import ../share/reading { Wishes }
import ./catalog
import ./helpers {
  a_week, asking, check_in, first_copy, hobbit, id_of, joined, lend_until, march, move_due, offer,
  offer_to, queued, say_yes, shelve, signed_in, stage,
}
import ./loans
import ./main { play }
import ./requests

with scenarios

test "an offer is refused, with the reason, unless the book suits" {
  play(() => {
    (desk, _) = (signed_in("admin"), asking("ann"))
    german = desk.send(Server.catalog.add(Details { ..hobbit, language: :german }))
    expect offer(desk, "ann", german) fails e
      and e.message == "That book isn't in one of their languages."
    expect offer(desk, "ann", shelve(desk, "Long", 351)) fails e
      and e.message == "They can't finish that book before they leave."

    (late, overdue) = (shelve(desk, "Late", 201), shelve(desk, "Overdue", 10))
    lend_until(desk, late, march(4))
    lend_until(desk, overdue, march(1))
    expect offer(desk, "ann", late) fails e and e.message.contains("won't be back in time")
    wait(24h)
    expect offer(desk, "ann", overdue) fails e and e.message.contains("is overdue")

    offer(desk, "ann", shelve(desk, "Just right", 300))
    expect offer(desk, "ann", shelve(desk, "Short", 10)) fails e
      and e.message == "They already have an offer."
  })
}

test "only a librarian offers, and only to someone who is asking" {
  play(() => {
    (desk, ann, _) = (signed_in("admin"), asking("ann"), joined("bo"))
    book_id = shelve(desk, "Emma")
    expect ann.send(Server.offers.make(id_of(desk, "ann"), first_copy(desk, book_id).id)) fails e
      and e.kind is :forbidden
    expect offer(desk, "bo", book_id) fails e and e.message == "That request is no longer open."
  })
}

test "when one copy is offered to four visitors at once, just one gets it" {
  play(() => {
    desk = signed_in("admin")
    copy_id = first_copy(desk, shelve(desk, "Emma")).id
    ids = ["ann", "bo", "cy", "di"].map(name => {
      _ = asking(name)
      id_of(desk, name)
    })

    simulate(only: [], () => {
      replies = tasks.map_index(ids.size, i => desk.post_call(Server.offers.make(ids[i], copy_id)))
      expect replies.count(reply => reply.contains("on offer to another visitor")) == 3
      expect replies.count(reply => reply.status() == 200) == 1
    })
  })
}

test "a copy that's offered and lent at the same moment goes just one way" {
  play(() => {
    (desk, ann) = (signed_in("admin"), asking("ann"))
    book_id = shelve(desk, "Emma")
    (shelved, ann_id) = (first_copy(desk, book_id), id_of(desk, "ann"))
    simulate(only: [], () => {
      // She couldn't finish it if it came back on the 7th.
      replies = tasks.map_index(2, i => if i == 0 {
        desk.post_call(Server.offers.make(ann_id, shelved.id))
      } else {
        desk.post_call(Server.loans.lend(Seen.of(shelved), march(7)))
      })

      (is_offered, is_lent) = (replies[0].status() == 200, replies[1].status() == 200)
      expect is_offered != is_lent and replies.all(it => it.status() < 500)
      expect (stage(ann) is :offered(_)) == is_offered
      expect (first_copy(desk, book_id).loan is not none) == is_lent
    })
  })
}

test "a book that's declined as it's handed over is either declined or lent, and not both" {
  play(() => {
    (desk, ann) = (signed_in("admin"), asking("ann"))
    book_id = shelve(desk, "Emma")
    offer(desk, "ann", book_id)
    say_yes(ann)
    (taken, ann_id) = (offer_to(ann), id_of(desk, "ann"))
    simulate(only: [], () => {
      replies = tasks.map_index(2, i => if i == 0 {
        ann.post_call(Server.answers.decline(taken))
      } else {
        desk.post_call(Server.offers.hand_over(ann_id, taken.id))
      })

      (is_declined, is_lent) = (replies[0].status() == 200, replies[1].status() == 200)
      expect is_declined != is_lent and replies.all(it => it.status() < 500)
      expect (first_copy(desk, book_id).loan is not none) == is_lent
      expect if is_lent { stage(ann) is :reading(_) } else { queued(ann).possibilities.is_empty() }
    })
  })
}

test "a copy that's on offer can't be lent at the desk" {
  play(() => {
    (desk, _) = (signed_in("admin"), asking("ann"))
    book_id = shelve(desk, "Emma")
    offer(desk, "ann", book_id)
    expect lend_until(desk, book_id, march(2)) fails e
      and e.message.contains("on offer to a visitor")
  })
}

type Spoiler = later_return | longer_book | other_language | slower_pace | two_days

test "an offer that no longer suits frees its copy for someone else" {
  play(() => {
    (desk, ann) = (signed_in("admin"), asking("ann"))
    _ = asking("bo", Wishes { languages: [:english, :german], pace: 500, leaves: march(20) })
    book_id = desk.send(Server.catalog.add(hobbit))
    lend_until(desk, book_id, march(2))
    offer(desk, "ann", book_id)
    expect offer(desk, "bo", book_id) fails _

    match each(Spoiler.all) {
      :later_return => move_due(desk, book_id, march(3))
      :longer_book => _ = desk.send(Server.catalog.correct(book_id, Edit.of(hobbit, Details {
        ..hobbit,
        pages: 301,
      })))
      :other_language => _ = desk.send(Server.catalog.correct(book_id, Edit.of(hobbit, Details {
        ..hobbit,
        language: :german,
      })))
      :slower_pace =>
        _ = ann.send(Server.requests.change(Edit.of(a_week, Wishes { ..a_week, pace: 49 })))
      :two_days => {
        _ = check_in(desk, book_id)
        wait(48h)
      }
    }

    offer(desk, "bo", book_id)
  })
}
