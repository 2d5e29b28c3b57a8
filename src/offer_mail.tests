import calls { Edit, Seen }
import tasks
import server/scenarios { checkpoint, kill, move_clock, set_peer, start, wait }
import ../share/books { Details }
import ../share/reading { Wishes }
import ./answers
import ./beach { emma, waiting_for_emma }
import ./catalog
import ./helpers {
  a_week, after_the_mail, asking, cancel, check_in, emma_is_back, emma_is_not_kept, first_copy,
  hobbit, how_about, id_of, inbox, invited, lend_until, march, move_due, offer, offer_to, queued,
  say_yes, shelve, signed_in, stage, withdraw,
}
import ./main { play }
import ./offers
import ./people
import ./requests
import ./state { OfferStatus }

test "a visitor is mailed their offer, and its return if they've taken it" with scenarios {
  play(() => {
    (desk, ann, _) = (signed_in("admin"), asking("ann"), asking("bo"))
    emma_id = shelve(desk, "Emma", 100)
    lend_until(desk, emma_id, march(2))
    before_offer = checkpoint()
    offer(desk, "ann", emma_id)
    expect inbox("ann", before_offer) == [how_about("Emma")]

    (has_taken, before_return) = (each(true, false), checkpoint())
    if has_taken { say_yes(ann) }
    _ = check_in(desk, emma_id)
    expect inbox("ann", before_return) == if has_taken { [emma_is_back] } else { [] }
    expect inbox("bo", before_offer).is_empty()
  })
}

test "no mail is sent about an offer that has ended or been replaced" {
  var db = State {}
  db.books.insert("hobbit", state.Book { details: hobbit })
  (id, status) = each(
    ("first", OfferStatus.offered),
    ("first", OfferStatus.withdrawn),
    ("second", OfferStatus.offered),
  )
  db.offers.insert("ann", state.Offer {
    id,
    book_id: "hobbit",
    copy_id: "1",
    librarian_id: "lia",
    status,
  })

  letter = Letter { visitor_id: "ann", offer_id: "first", news: :offered }
  expect (words_for(db, letter) is not none) == (id == "first" and status is :offered)
}

// ## A book that Ann has taken. losses.tests has each way to lose it.

test "a visitor is mailed once when their book's return slips too far" with scenarios {
  play(() => {
    scene = waiting_for_emma(:ann)
    move_due(scene.desk, scene.book_id("Emma"), march(5))
    expect queued(scene.ann).setback?.title == "Emma"
    expect inbox("ann", scene.since) == [emma_is_not_kept]

    move_due(scene.desk, scene.book_id("Emma"), march(6))
    _ = shelve(scene.desk, "Walden", 100)
    wait(24h)
    kill()
    start([])
    move_due(scene.desk, scene.book_id("Emma"), march(3))
    expect inbox("ann", scene.since) == [emma_is_not_kept]
  })
}

test "a book that's never collected is given up at midnight, with nobody at the desk"
    with scenarios {
  play(() => {
    scene = waiting_for_emma(:ann)
    wait(48h)
    _ = check_in(scene.desk, scene.book_id("Emma"))
    wait(36h + 49m)
    expect inbox("ann", scene.since) == [emma_is_back]  // It's 23:50 on March 4.
    wait(19m)
    expect inbox("ann", scene.since) == [emma_is_back, emma_is_not_kept]
  })
}

test "a visitor is told that their book is back when it's checked in, and not before"
    with scenarios {
  play(() => {
    scene = waiting_for_emma(:ann)
    move_due(scene.desk, scene.book_id("Emma"), march(4))
    expect offer_to(scene.ann).is_taken and inbox("ann", scene.since).is_empty()
    _ = check_in(scene.desk, scene.book_id("Emma"))
    expect inbox("ann", scene.since) == [emma_is_back]
  })
}

test "a correction that still suits sends no mail" with scenarios {
  play(() => {
    scene = waiting_for_emma(:ann)
    _ = check_in(scene.desk, scene.book_id("Emma"))
    scene.correct_emma(Details { ..emma, pages: 210 })
    expect inbox("ann", scene.since) == [emma_is_back]
  })
}

test "the news of a lost book outlasts an outage, a restart and whatever comes next"
    with scenarios {
  play(() => {
    (scene, is_down, is_canceled) = (waiting_for_emma(:ann), each(false, true), each(false, true))
    if is_down { set_peer("smtp", :down) }
    withdraw(scene.desk, scene.visitor_id(:ann))
    if is_canceled { cancel(scene.ann) } else { scene.offer(scene.visitor_id(:ann), "Kim") }

    if is_down {
      wait(1m)
      kill()
      set_peer("smtp", :ok)
      start([])
      wait(10m)
    }

    expect inbox("ann", scene.since)
      == if is_canceled { [emma_is_not_kept] } else { [how_about("Kim"), emma_is_not_kept] }
  })
}

test "mail that's still waiting isn't sent to an account that has been disabled" with scenarios {
  play(() => {
    scene = waiting_for_emma(:ann)
    set_peer("smtp", :down)
    withdraw(scene.desk, scene.visitor_id(:ann))
    scene.desk.send(Server.people.set_disabled(scene.visitor_id(:ann), true))
    wait(1m)
    set_peer("smtp", :ok)
    wait(10m)
    expect inbox("ann", scene.since).is_empty()
  })
}

type FirstCall = change | cancel | decline | new_offer | new_request

// The clock jumps, so each of these calls arrives before the change that's made at midnight.
test "a visitor is mailed once, whichever change is the first after their time ran out"
    with scenarios {
  play(() => {
    scene = waiting_for_emma(:ann)
    (kim, ann_id) = (first_copy(scene.desk, scene.book_id("Kim")), scene.visitor_id(:ann))
    :offered(offered) = stage(scene.ann) else panic("she has no offer")
    first = each(FirstCall.all)
    move_clock(if first is :new_request { 168h } else { 96h })
    match first {
      :change =>
        _ = scene.ann.send(Server.requests.change(Edit.of(a_week, Wishes { ..a_week, note: "Hi" })))
      :cancel => scene.ann.send(Server.requests.cancel(Seen.of(offered.request)))
      :decline => scene.ann.send(Server.answers.decline(offered.offer))
      :new_offer => scene.desk.send(Server.offers.make(ann_id, kim.id))
      :new_request => scene.ann.send(Server.requests.ask(Wishes { ..a_week, leaves: march(20) }))
    }

    expect inbox("ann", scene.since).filter(it => it != how_about("Kim")) == [emma_is_not_kept]
  })
}

test "of several who end an offer at once, only the first counts" with scenarios {
  play(() => {
    scene = waiting_for_emma(:ann)
    (ann_id, taken) = (scene.visitor_id(:ann), offer_to(scene.ann))
    out = first_copy(scene.desk, scene.book_id("Emma"))
    simulate(only: [], () => {
      replies = tasks.map_index(3, i => match i {
        0 => scene.desk.post_call(Server.offers.withdraw(ann_id, Seen.of(taken)))
        1 => scene.desk.post_call(Server.catalog.remove_copy(Seen.of(out)))
        else => scene.ann.post_call(Server.answers.decline(taken))
      })

      // The desk's calls are both refused once the offer has ended.
      desk_endings = replies[..2].count(it => it.status() == 200)
      expect desk_endings <= 1 and replies.all(it => it.status() < 500)
      expect inbox("ann", scene.since) == List.filled(desk_endings, emma_is_not_kept)
    })
  })
}

test "a visitor's mail is the same whoever else uses the library" with scenarios {
  play(() => {
    (desk, has_bo, since) = (signed_in("admin"), each(false, true), checkpoint())
    if has_bo {
      (bo, _) = invited("bo", full_name: "Bo Petrov")
      bo.send(Server.requests.ask(Wishes { ..a_week, note: "Room 12" }))
      offer(desk, "bo", shelve(desk, "Dracula"))
    }

    (ann, emma_id) = (asking("ann"), desk.send(Server.catalog.add(emma)))
    lend_until(desk, emma_id, march(3))
    offer(desk, "ann", emma_id)
    say_yes(ann)
    before_return = after_the_mail()
    _ = check_in(desk, emma_id)
    expect inbox("ann", before_return) == [emma_is_back]
    withdraw(desk, id_of(desk, "ann"))
    expect inbox("ann", since).filter(it => it.subject != "Your code to join")
      == [how_about("Emma"), emma_is_back, emma_is_not_kept]
    expect inbox("bo", since).filter(it => it.subject != "You're invited")
      == if has_bo { [how_about("Dracula")] } else { [] }

    // Nor do the headers have anything of his.
    for secret in ["Petrov", "bo@example.com", "Room 12", "Dracula"] {
      expect not since.outgoing_calls("MAIL ann@example.com").any(it => it.contains(secret))
    }
  })
}
