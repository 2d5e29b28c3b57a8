// Plays generated changes to the catalog around a visitor who declines books, and checks what she's
// suggested against her own memory of them.
import calls { Edit, Seen }
import test_tabs { BrowserTab, css }
import server/scenarios { TestClient, kill, start, wait }
import ../share/books { Details }
import ../share/reading { Wishes }
import ./answers
import ./beach { Beach, Who, at_the_beach, emma }
import ./catalog { Entry }
import ./helpers {
  a_week, asking, cancel, hobbit, offer, offer_to, options_of, queued, shelve, signed_in,
  titles_for,
}
import ./main { play }
import ./moves
import ./requests

with scenarios

// `book` is the same for the wordings that a reader would take for one book.
table Wording  | book: Int {
  usual        | 1
  in_capitals  | 1
  other_title  | 2
  other_author | 3
  translated   | 4
}

table details_of(wording: Wording) -> Details {
  :usual        => hobbit
  :in_capitals  => Details { ..hobbit, title: "THE HOBBIT", kind: :children, pages: 280 }
  :other_title  => Details { ..hobbit, title: "The Silmarillion" }
  :other_author => Details { ..hobbit, author: "Chuck Dixon" }
  :translated   => Details { ..hobbit, language: :german }
}

fn book_of(entry: Entry) -> Int {
  (Wording.all.first_where(it => details_of(it) == entry.book) else panic("it was entered")).book
}

// A number picks one of the catalog's entries. A decline has the corrections that its entry gets
// between the question and her answer.
type Step = add(Wording) | correct(u8, Wording) | remove(u8) | decline(u8, Corrections) | ask_again
type Corrections = List<Wording> where it.size <= 2
type Steps = List<Step> where it.size <= 12

// The entries that she has declined, and which books they were at the question and at her answer.
data Memory { entry_ids: List<Text> = [], books: List<Int> = [] }

fn Memory.has_declined(self, entry: Entry) -> Bool {
  @entry_ids.has(entry.id) or @books.has(book_of(entry))
}

const bilingual = Wishes { ..a_week, languages: [:english, :german] }

fn take_step(desk: TestClient, ann: TestClient, edit memory: Memory, step: Step) {
  match step {
    // These two are refused if they would enter a book twice.
    :add(wording) => expect desk.post_call(Server.catalog.add(details_of(wording))).status() < 500
    :correct(number, wording) => {
      entry = pick(desk, number) else return
      correction = Server.catalog.correct(entry.id, Edit.of(entry.book, details_of(wording)))
      expect desk.post_call(correction).status() < 500
    }
    :remove(number) => {
      entry = pick(desk, number) else return
      desk.send(Server.catalog.remove_copy(Seen.of(entry.copies[0])))
    }
    :decline(number, corrections) => {
      entry = pick(desk, number) else return
      if memory.has_declined(entry) {
        expect offer(desk, "ann", entry.id) fails e and e.message == "They have declined that book."
        return
      }

      offer(desk, "ann", entry.id)
      shown = offer_to(ann)
      for wording in corrections { take_step(desk, ann, edit memory, :correct(number, wording)) }
      ann.send(Server.answers.decline(shown))
      memory.entry_ids.push(entry.id)
      memory.books.extend([book_of(entry), book_of(desk.send(Server.catalog.one(entry.id)))])
    }
    :ask_again => {
      cancel(ann)
      ann.send(Server.requests.ask(bilingual))
    }
  }
}

fn pick(desk: TestClient, number: u8) -> Entry? {
  entries = desk.send(Server.catalog.list())
  if entries.is_empty() { none } else { entries[Int(number) % entries.size] }
}

// After each step, she has to be suggested every book but those that she has declined.
fn play_out(steps: [Step]) {
  play(() => {
    (desk, ann) = (signed_in("admin"), asking("ann", bilingual))
    var memory = Memory {}
    for step in steps {
      take_step(desk, ann, edit memory, step)
      wanted = desk.send(Server.catalog.list()).filter(it => not memory.has_declined(it))
      expect queued(ann).possibilities.map(it => it.id).sorted() == wanted.map(it => it.id)
    }
  })
}

test "a decline covers just that book, whatever its entry becomes and whatever is added next" {
  set_time_limit(2m)
  (corrected, added) = (each(Wording.all), each(Wording.all))
  play_out([
    :add(:usual),
    :decline(0, []),
    :correct(0, corrected),
    :add(added),
    :ask_again,
    :decline(1, []),
  ])
}

test "a decline covers the book that she was asked about, and the one that its entry has become" {
  set_time_limit(2m)
  (passing, corrected) = (each(Wording.all), each(Wording.all))
  play_out([
    :add(:usual),
    :decline(0, [passing, corrected]),
    :correct(0, :other_title),
    :add(:usual),
    :add(passing),
    :add(corrected),
  ])
}

test "a decline covers just that book, however the catalog changes" (steps: Steps) {
  set_time_limit(2m)
  opening: List<Step> = [:add(:usual), :add(:other_title), :decline(0, [])]
  play_out(opening + steps)
}

// ## Through the page

// Offers Emma to Maria's card or to Ann, and returns the page that's asking to confirm its decline.
fn ask_about_emma(scene: Beach, who: Who) -> BrowserTab {
  if who is :ann { scene.ann.send(Server.requests.ask(a_week)) }
  scene.offer(scene.visitor_id(who), "Emma")
  tab = if who is :maria {
    scene.desk.open_tab("/desk/{scene.maria}")
  } else {
    scene.ann.open_tab("/")
  }

  tab.click(if who is :maria { "They decline it" } else { "Ask for another" })
  tab
}

fn confirm(tab: BrowserTab, who: Who) {
  expect tab.has_text(css("dialog"), "“Emma”?")
  tab.click(if who is :maria { "Yes, decline it" } else { "Yes, ask again" })
}

fn choices_of(scene: Beach, who: Who) -> List<Text> {
  options_of(scene.desk, scene.visitor_id(who)).suggestions.map(it => it.book.title)
}

test "a book that's retitled while its decline is being confirmed stays declined" with test_tabs {
  play(() => {
    (scene, who) = (at_the_beach(), each(Who.all))
    tab = ask_about_emma(scene, who)
    scene.correct_emma(Details { ..emma, title: "Dracula" })
    wait(5s)
    confirm(tab, who)
    _ = shelve(scene.desk, "Emma", 200)
    expect choices_of(scene, who) == ["Kim"]

    if who is :maria { scene.ann.send(Server.moves.enter_code(scene.code())) }
    expect titles_for(scene.ann) == ["Kim"]
    kill()
    start([])
    expect titles_for(scene.ann) == ["Kim"]
    scene.bo.send(Server.requests.ask(a_week))
    expect titles_for(scene.bo) == ["Dracula", "Emma", "Kim"]
  })
}

// A new language or length also ends the offer, while the decline is on its way.
test "the page's decline is about the book in its question, whatever the entry has become"
    with test_tabs {
  set_time_limit(2m)
  play(() => {
    (scene, who) = (at_the_beach(), each(Who.all))
    tab = ask_about_emma(scene, who)
    tab.set_network(:late_request(5s))
    confirm(tab, who)
    become = each(
      Details { ..emma, title: "Dracula" },
      Details { ..emma, author: "Charlotte Brontë" },
      Details { ..emma, language: :german },
      Details { ..emma, title: "Middlemarch", pages: 880 },
    )

    scene.correct_emma(become)
    wait(10s)
    _ = shelve(scene.desk, "Emma", 200)
    expect choices_of(scene, who) == ["Kim"]
  })
}
