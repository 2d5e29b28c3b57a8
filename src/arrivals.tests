import calls { Seen }
import tasks
import test_tabs { css }
import server/scenarios {
  Checkpoint, TestClient, becomes_true, checkpoint, kill, move_clock, start, wait,
}
import ../share/books { Details }
import ../share/reading { Wishes }
import ./catalog { ShownCopy }
import ./helpers {
  a_week, asking, check_in, emma_is_back, emma_is_not_kept, hand_over, hobbit, id_of, inbox,
  is_nobody_mailed, joined, lend_until, march, move_due, new_card, numbered_copy, offer_to,
  pending_offer, queued, say_no, say_yes, shelve, signed_in, withdraw,
}
import ./loans
import ./main { play }
import ./offers
import ./on_behalf
import ./requests
import ./to_tell

with scenarios

// How the subject starts, in a mail about what became of an offer.
const news = "Your book"

type Scene { desk: TestClient, emma: Text, since: Checkpoint }

// Emma's two copies are with walk-in readers, until March 3 and March 4.
fn emma_is_out() -> Scene {
  desk = signed_in("admin")
  scene = Scene { desk, emma: shelve(desk, "Emma", 200), since: checkpoint() }
  _ = desk.send(Server.catalog.add_copy(scene.emma))
  for number in [1, 2] {
    desk.send(Server.loans.lend(scene.seen(number), march(2 + number)))
  }

  scene
}

// Returns a new visitor, who has been offered this copy and has had the mail about that.
fn Scene.offered(self, name: Str, number: Int, wishes: Wishes = a_week) -> TestClient {
  visitor = asking(name, wishes)
  @desk.send(Server.offers.make(id_of(@desk, name), @seen(number).value.id))
  wait(30s)
  visitor
}

fn Scene.copies(self) -> List<ShownCopy> { @desk.send(Server.catalog.one(@emma)).copies }
fn Scene.seen(self, number: Int) -> Seen<ShownCopy> { Seen.of(numbered_copy(@desk, @emma, number)) }

// Says whom each copy is on offer to.
fn Scene.offerees(self) -> List<Text> { @copies().map(it => it.offered_to else "nobody") }

fn choices_of(visitor: TestClient) -> List<(Text, Date?)> {
  queued(visitor).possibilities.map(it => (it.book.title, it.due))
}

test "a visitor who has taken a book gets the copy that comes back first" with test_tabs {
  play(() => {
    scene = emma_is_out()
    ann = scene.offered("ann", 1)
    say_yes(ann)
    (bo, taken, first_loan) = (asking("bo"), offer_to(ann), copy scene.copies()[0].loan)
    expect choices_of(bo) == [("Emma", march(4))]

    tab = scene.desk.open_tab("/desk")
    tab.click("Check in Emma, copy 2")
    expect tab.is_visible("Checked in. Put it aside for ann.")
    expect tab.texts(css(".stats div")).has("To collect 1")
    expect inbox("ann", scene.since, about: news) == [emma_is_back]
      and inbox("bo", scene.since, about: news).is_empty()
    expect offer_to(ann).id == taken.id
    expect ann.open_tab("/").is_visible("Come to the desk and give your name.")
    expect choices_of(bo) == [("Emma", march(3))]

    tab.visit("/desk/{id_of(scene.desk, "ann")}")
    expect tab.is_visible("Keep copy 2 for ann")
    tab.click("Hand it over")
    [first, second] = scene.copies() else panic("it has two copies")
    expect second.loan?.borrower == "ann" and second.loan?.due == march(5)
    expect first.loan == first_loan and first.loan?.due == march(3)
  })
}

test "an unanswered offer switches, and is still unanswered" {
  play(() => {
    scene = emma_is_out()
    (ann, ann_id) = (scene.offered("ann", 1), id_of(scene.desk, "ann"))
    since = checkpoint()
    expect check_in(scene.desk, scene.emma, 2) == "ann" and scene.offerees() == ["nobody", "ann"]
    expect hand_over(scene.desk, ann_id) fails e
      and e.message == "They haven't said that they'll take it yet."

    if each(true, false) {
      say_yes(ann)
      hand_over(scene.desk, ann_id)
      expect scene.copies()[1].loan?.borrower == "ann"
    } else {
      say_no(ann)
      expect choices_of(ann).is_empty()
      scene.desk.send(Server.loans.lend(scene.seen(2), march(5)))
    }

    expect inbox("ann", since).is_empty()
  })
}

test "a switch outlasts a restart, and whatever becomes of the first copy" with test_tabs {
  play(() => {
    scene = emma_is_out()
    ann = scene.offered("ann", 1)
    say_yes(ann)
    expect check_in(scene.desk, scene.emma, 2) == "ann"
      and inbox("ann", scene.since, about: news) == [emma_is_back]

    kill()
    start([])
    move_due(scene.desk, scene.emma, march(10))
    expect scene.offerees() == ["nobody", "ann"] and offer_to(ann).is_taken

    tab = scene.desk.open_tab("/desk")
    tab.click("Check in Emma, copy 1")
    expect tab.is_visible("Checked in. It can go back on the shelf.")
    expect scene.offerees() == ["nobody", "ann"]
      and inbox("ann", scene.since, about: news) == [emma_is_back]
  })
}

// If the clock jumps, the next call arrives before the change that's made at midnight.
fn pass_days(days: Int) {
  if each(true, false) { wait(24h * days) } else { move_clock(24h * days) }
}

test "an offer switches from an overdue copy, on its last day" {
  play(() => {
    scene = emma_is_out()
    say_yes(scene.offered("ann", 1))
    pass_days(3)
    expect check_in(scene.desk, scene.emma, 2) == "ann"
      and inbox("ann", scene.since, about: news) == [emma_is_back]
    hand_over(scene.desk, id_of(scene.desk, "ann"))
    expect scene.copies()[1].loan?.due == march(8)
  })
}

test "an offer that has lapsed isn't revived" {
  play(() => {
    scene = emma_is_out()
    ann = scene.offered("ann", 1)
    say_yes(ann)
    pass_days(4)
    expect check_in(scene.desk, scene.emma, 2) is none
    expect inbox("ann", scene.since, about: news) == [emma_is_not_kept]
      and choices_of(ann).is_empty()
  })
}

test "a copy whose own offer has run out of time goes to whoever else is waiting" {
  play(() => {
    scene = emma_is_out()
    say_yes(scene.offered("ann", 1, Wishes { ..a_week, leaves: march(9) }))
    say_yes(scene.offered("bo", 2))
    pass_days(4)
    expect check_in(scene.desk, scene.emma, 2) == "ann" and scene.offerees() == ["nobody", "ann"]
    expect inbox("ann", scene.since, about: news) == [emma_is_back]
      and inbox("bo", scene.since, about: news) == [emma_is_not_kept]
  })
}

test "a copy stays with its own visitor, and switches nobody when they decline it" {
  play(() => {
    scene = emma_is_out()
    say_yes(scene.offered("ann", 1))
    bo = scene.offered("bo", 2, Wishes { ..a_week, leaves: march(20) })
    expect check_in(scene.desk, scene.emma, 2) == "bo" and scene.offerees() == ["ann", "bo"]
    say_no(bo)
    expect scene.offerees() == ["ann", "nobody"]
      and inbox("ann", scene.since, about: news).is_empty()
  })
}

test "a desk card's offer switches, with no mail and nothing to tell" with test_tabs {
  play(() => {
    scene = emma_is_out()
    maria = new_card(scene.desk, "Maria")
    scene.desk.send(Server.offers.make(maria, scene.seen(1).value.id))
    scene.desk.send(Server.on_behalf.accept(maria, Seen.of(pending_offer(scene.desk, maria))))

    tab = scene.desk.open_tab("/catalog/{scene.emma}")
    tab.click("Check in copy 2")
    expect tab.is_visible("Checked in. Put it aside for Maria (card 1).")
    expect is_nobody_mailed(scene.since)
    expect scene.desk.send(Server.to_tell.list()).is_empty()

    hand_over(scene.desk, maria)
    expect scene.copies()[1].loan is some(loan)
      and loan.borrower == "Maria (card 1)"
      and loan.due == march(5)
  })
}

test "a translation doesn't switch an offer, and a withdrawn offer doesn't switch" {
  play(() => {
    scene = emma_is_out()
    languages = each(a_week.languages, [:english, :german])
    ann = scene.offered("ann", 1, Wishes { ..a_week, languages })
    say_yes(ann)
    in_german = Details { ..hobbit, title: "Emma", language: :german, pages: 200 }
    german = scene.desk.send(Server.catalog.add(in_german))
    lend_until(scene.desk, german, march(2))
    expect check_in(scene.desk, german) is none
    expect scene.offerees() == ["ann", "nobody"]
      and inbox("ann", scene.since, about: news).is_empty()

    withdraw(scene.desk, id_of(scene.desk, "ann"))
    expect check_in(scene.desk, scene.emma, 2) is none
    expect choices_of(ann) == List.filled(languages.size, ("Emma", none))
  })
}

test "the desk says whom a copy is for, even if they weren't waiting when it was pressed"
    with test_tabs {
  play(() => {
    (scene, _) = (emma_is_out(), asking("ann"))
    tab = scene.desk.open_tab("/desk")
    tab.set_network(:late_request(1s))
    tab.click("Check in Emma, copy 2")
    scene.desk.send(Server.offers.make(id_of(scene.desk, "ann"), scene.seen(1).value.id))
    expect becomes_true(10s, () => tab.is_visible("Checked in. Put it aside for ann."))
  })
}

test "a check-in whose reply is lost still says whom the copy is for, and mails once"
    with test_tabs {
  play(() => {
    scene = emma_is_out()
    say_yes(scene.offered("ann", 1))
    tab = scene.desk.open_tab("/desk")
    tab.set_network(:lost_reply(1))
    tab.click("Check in Emma, copy 2")
    expect becomes_true(10s, () => tab.is_visible("Checked in. Put it aside for ann."))
    expect inbox("ann", scene.since, about: news) == [emma_is_back]
  })
}

test "a librarian's own switch doesn't stop their next press, though someone else's does"
    with test_tabs {
  play(() => {
    scene = emma_is_out()
    say_yes(scene.offered("ann", 1))
    (screen, name) = each(("/desk", "Emma, copy"), ("/catalog/{scene.emma}", "copy"))
    (tab, is_own) = (scene.desk.open_tab(screen), each(true, false))
    if is_own { tab.click("Check in {name} 2") } else { _ = check_in(scene.desk, scene.emma, 2) }
    wait(1s)
    tab.click("Check in {name} 1")
    expect tab.is_visible("Checked in. It can go back on the shelf.") == is_own
    expect (scene.copies()[0].loan is none) == is_own and scene.offerees() == ["nobody", "ann"]
  })
}

test "when both copies are checked in at once, just one is put aside" {
  play(() => {
    scene = emma_is_out()
    say_yes(scene.offered("ann", 1))
    check_ins = [1, 2].map(number => Server.loans.take_back(scene.seen(number)))
    simulate(only: [], () => {
      replies = tasks.map(check_ins, call => scene.desk.post_call(call))
      expect replies.all(it => it.status() < 500)
      expect replies.count(it => it.status() == 200 and it.contains("ann")) == 1
      expect scene.copies().filter(it => it.offered_to == "ann") is [kept] and kept.loan is none
      expect inbox("ann", scene.since, about: news) == [emma_is_back]
    })
  })
}

// ## A copy that's added

// Ann always asks first. Bo always takes his offer, and leaves on March 8.
table Rivals         | has_ann_taken: Bool | ann_leaves: Int | winner: Str {
  alike              | true                | 8               | "ann"
  ann_has_not_taken  | false               | 8               | "bo"
  ann_leaves_later   | true                | 9               | "bo"
  ann_leaves_earlier | true                | 7               | "ann"
  ann_is_only_urgent | false               | 7               | "bo"
}

test "an added copy goes to one who has taken it, then by departure, then by who asked first"
    with test_tabs {
  play(() => {
    (scene, rivals) = (emma_is_out(), each(Rivals.all))
    ann = scene.offered("ann", 1, Wishes { ..a_week, leaves: march(rivals.ann_leaves) })
    if rivals.has_ann_taken { say_yes(ann) }
    bo = scene.offered("bo", 2)
    say_yes(bo)
    (loser, loser_name) = if rivals.winner == "ann" { (bo, "bo") } else { (ann, "ann") }
    losers_offer = offer_to(loser)

    tab = scene.desk.open_tab("/catalog/{scene.emma}")
    tab.click("Add a copy")
    expect tab.is_visible("Added. Put it aside for {rivals.winner}.")
    expect scene.offerees()
      == if rivals.winner == "ann" { ["nobody", "bo", "ann"] } else { ["ann", "nobody", "bo"] }
    expect inbox(rivals.winner, scene.since, about: news) == [emma_is_back]
      and inbox(loser_name, scene.since, about: news).is_empty()
    expect offer_to(loser) == losers_offer
  })
}

test "whoever asked first gets an added copy, even if they were offered a later one, and last" {
  play(() => {
    scene = emma_is_out()
    (_, _) = (joined("bo"), asking("ann"))
    signed_in("bo").send(Server.requests.ask(a_week))
    scene.desk.send(Server.offers.make(id_of(scene.desk, "bo"), scene.seen(1).value.id))
    scene.desk.send(Server.offers.make(id_of(scene.desk, "ann"), scene.seen(2).value.id))
    added = List.filled_by(3, _ => scene.desk.send(Server.catalog.add_copy(scene.emma)).kept_for)
    expect added == [some("ann"), some("bo"), none]
    expect scene.offerees() == ["nobody", "nobody", "ann", "bo", "nobody"]
  })
}

test "a librarian who adds a copy can go on to remove the one that it replaces" with test_tabs {
  play(() => {
    scene = emma_is_out()
    say_yes(scene.offered("ann", 1))
    tab = scene.desk.open_tab("/catalog/{scene.emma}")
    tab.click("Add a copy")
    tab.click("Remove copy 1")
    tab.click("Remove")
    expect scene.offerees() == ["nobody", "ann"]
      and inbox("ann", scene.since, about: news) == [emma_is_back]
  })
}
