import calls { Seen }
import server/scenarios { Checkpoint, checkpoint, last_as_reply, wait }
import ./account { signed_in }
import ./answers { say_yes }
import ./calendar { march }
import ./catalog { first_copy }
import ./loans { lend_until }
import ./main { play }
import ./offers { offer, shelve }
import ./requests { asking }
import ./state { OfferStatus }

fn mail_to(name: Str, since: Checkpoint) -> List<Text> {
  wait(30s)
  since.outgoing_calls("MAIL {name}@example.com").map(call => Text(last_as_reply([copy call]).body))
}

test "a visitor is mailed their offer, and its return if they've taken it" with scenarios {
  play(() => {
    (desk, ann, _) = (signed_in("admin"), asking("ann"), asking("bo"))
    emma = shelve(desk, "Emma", 100)
    lend_until(desk, emma, march(2))
    before_offer = checkpoint()
    offer(desk, "ann", emma)
    expect mail_to("ann", before_offer) is [text]
      and text.contains("How about “Emma” by J. R. R. Tolkien?")
      and text.contains("https://app.example/my-book")

    (has_taken, before_return) = (each(true, false), checkpoint())
    if has_taken { say_yes(ann) }
    desk.send(Server.loans.take_back(Seen.of(first_copy(desk, emma))))
    expect mail_to("ann", before_return).map(it => it.contains("waiting for you at the desk"))
      == if has_taken { [true] } else { [] }
    expect mail_to("bo", before_offer).is_empty()
  })
}

test "no mail is sent about an offer that has ended or been replaced" {
  var db = State {}
  db.books.insert("hobbit", state.Book { details: catalog.hobbit })
  (id, status) = each(
    ("first", OfferStatus.offered),
    ("first", OfferStatus.withdrawn),
    ("second", OfferStatus.offered),
  )
  db.offers.insert("ann", state.Offer {
    id,
    book_id: "hobbit",
    copy_id: "1",
    librarian_id: "lia",
    status,
  })

  letter = Letter { visitor_id: "ann", offer_id: "first", news: :offered }
  expect (words_for(db, letter) is not none) == (id == "first" and status is :offered)
}
