import calls { Edit, Seen }
import server/scenarios { Checkpoint, TestClient, checkpoint, kill, last_as_reply, start, wait }
import ../share/books { Details, Pages, Title }
import ../share/reading { Wishes }
import ./account { signed_in }
import ./answers { say_no, say_yes }
import ./calendar { march }
import ./catalog { first_copy, hobbit }
import ./desk { close_request }
import ./loans { lend_until }
import ./main { play }
import ./offers { offer, shelve }
import ./people { id_of }
import ./requests { a_week, asking, queued, stage }
import ./state { OfferStatus }

fn mail_to(name: Str, since: Checkpoint) -> List<Text> {
  wait(30s)
  since.outgoing_calls("MAIL {name}@example.com").map(call => Text(last_as_reply([copy call]).body))
}

test "a visitor is mailed their offer, and its return if they've taken it" with scenarios {
  play(() => {
    (desk, ann, _) = (signed_in("admin"), asking("ann"), asking("bo"))
    emma = shelve(desk, "Emma", 100)
    lend_until(desk, emma, march(2))
    before_offer = checkpoint()
    offer(desk, "ann", emma)
    expect mail_to("ann", before_offer) is [text]
      and text.contains("How about “Emma” by J. R. R. Tolkien?")
      and text.contains("https://app.example/my-book")

    (has_taken, before_return) = (each(true, false), checkpoint())
    if has_taken { say_yes(ann) }
    desk.send(Server.loans.take_back(Seen.of(first_copy(desk, emma))))
    expect mail_to("ann", before_return).map(it => it.contains("waiting for you at the desk"))
      == if has_taken { [true] } else { [] }
    expect mail_to("bo", before_offer).is_empty()
  })
}

test "no mail is sent about an offer that has ended or been replaced" {
  var db = State {}
  db.books.insert("hobbit", state.Book { details: catalog.hobbit })
  (id, status) = each(
    ("first", OfferStatus.offered),
    ("first", OfferStatus.withdrawn),
    ("second", OfferStatus.offered),
  )
  db.offers.insert("ann", state.Offer {
    id,
    book_id: "hobbit",
    copy_id: "1",
    librarian_id: "lia",
    status,
  })

  letter = Letter { visitor_id: "ann", offer_id: "first", news: :offered }
  expect (words_for(db, letter) is not none) == (id == "first" and status is :offered)
}

// ## A book that Ann has taken

pub data Received { subject: Text, text: Text }

// Returns the mail that has reached them by now. Several are sent at once, so it's sorted.
pub fn inbox(name: Str, since: Checkpoint) -> List<Received> {
  since.outgoing_calls("MAIL {name}@example.com")
    .map(call => Received {
      subject: call.header("subject"),
      text: last_as_reply([copy call]).body,
    })
    .sorted_by(it => (it.subject[..], it.text[..]))
}

const emma_is_not_kept = Received {
  subject: "Your book is no longer kept",
  text: "“Emma” by J. R. R. Tolkien is no longer being kept for you. See where things stand:\n\n"
    + "https://app.example/my-book\n",
}

type Scene { desk: TestClient, ann: TestClient, emma: Text, since: Checkpoint }

// Ann has taken Emma, which is out until March 3. Her last day to collect it is March 4.
fn ann_waits_for_emma(has_taken: Bool = true) -> Scene {
  (desk, ann) = (signed_in("admin"), asking("ann"))
  emma = shelve(desk, "Emma", 200)
  lend_until(desk, emma, march(3))
  offer(desk, "ann", emma)
  if has_taken { say_yes(ann) }
  wait(30s)
  Scene { desk, ann, emma, since: checkpoint() }
}

fn Scene.anns_mail(self) -> List<Received> {
  wait(30s)
  inbox("ann", @since)
}

fn Scene.move_return(self, day: Int) {
  @desk.send(Server.loans.move_due(Seen.of(first_copy(@desk, @emma)), march(day)))
}

test "a visitor is mailed once when their book's return slips too far" with scenarios {
  play(() => {
    scene = ann_waits_for_emma()
    scene.move_return(5)
    expect queued(scene.ann).setback?.title == "Emma"
    expect scene.anns_mail() == [emma_is_not_kept]

    scene.move_return(6)
    _ = shelve(scene.desk, "Kim", 100)
    wait(24h)
    kill()
    start([])
    scene.move_return(3)
    expect scene.anns_mail() == [emma_is_not_kept]
  })
}

fn Scene.check_in(self) {
  @desk.send(Server.loans.take_back(Seen.of(first_copy(@desk, @emma))))
}

fn Scene.correct(self, title: Title, pages: Pages) {
  entered = Details { ..hobbit, title: "Emma", pages: 200 }
  _ = @desk.send(Server.catalog.correct(@emma, Edit.of(entered, Details {
    ..hobbit,
    title,
    pages,
  })))
}

// Each way for her offer to end, and whether that's news to her if she has taken it.
table Ending      | is_news: Bool {
  return_slips    | true
  time_runs_out   | true
  withdrawn       | true
  closed          | true
  copy_removed    | true
  book_is_longer  | true
  book_is_another | true
  declined        | false
  canceled        | false
  pace_drops      | false
  handed_over     | false
  disabled        | false
}

fn Scene.end(self, ending: Ending) {
  ann_id = id_of(@desk, "ann")
  :offered(offered) = stage(@ann) else panic("she has no offer")
  match ending {
    :return_slips => @move_return(5)
    :time_runs_out => wait(96h)
    :withdrawn => @desk.send(Server.offers.withdraw(ann_id, Seen.of(offered.offer)))
    :closed => close_request(@desk, ann_id)
    :copy_removed => @desk.send(Server.catalog.remove_copy(Seen.of(first_copy(@desk, @emma))))
    :book_is_longer => @correct("Emma", 400)
    :book_is_another => @correct("Middlemarch", 880)
    :declined => say_no(@ann)
    :canceled => @ann.send(Server.requests.cancel(Seen.of(offered.request)))
    :pace_drops =>
      _ = @ann.send(Server.requests.change(Edit.of(a_week, Wishes { ..a_week, pace: 10 })))
    :handed_over => {
      @check_in()
      say_yes(@ann)
      @desk.send(Server.offers.hand_over(ann_id, offered.offer.id))
    }
    :disabled => @desk.send(Server.people.set_disabled(ann_id, true))
  }

  expect @desk.send(Server.desk.queue()).pending.is_empty()
}

test "a visitor is mailed when a book that they've taken is lost to them, and only then"
    with scenarios {
  set_time_limit(2m)
  play(() => {
    (has_taken, ending) = (each(true, false), each(Ending.all))
    scene = ann_waits_for_emma(has_taken)
    scene.end(ending)
    expect scene.anns_mail().filter(it => it.subject != "Your book is back")
      == if has_taken and ending.is_news { [emma_is_not_kept] } else { [] }
  })
}
