import ../share/books { Pages }
import ../share/reading { Wishes }
import ./helpers { a_week, hobbit, march }

// Today is March 1. They read 50 pages a day, and leave on the 8th.
const reader = Profile { wishes: a_week, status: :open, asked_at: Moment.epoch() }

fn shelved(number: Int = 1) -> StockCopy {
  StockCopy { id: "copy {number}", number, due: none, is_on_offer: false }
}

fn due_on(day: Int, number: Int = 1) -> StockCopy {
  StockCopy { ..shelved(number), due: march(day) }
}

fn stock_of(pages: Pages, copies: List<StockCopy>) -> Stock {
  Stock {
    book_id: "hobbit",
    book: Details { ..hobbit, pages },
    identity: state.identity(hobbit),
    copies,
  }
}

fn why_not(
  pages: Pages,
  copies: List<StockCopy>,
  profile: Profile = reader,
  today: Int = 1,
) -> Obstacle? {
  obstacle(profile, stock_of(pages, copies), march(today))
}

test "today is a reading day, and the day of departure isn't" {
  expect why_not(350, [shelved()]) is none
  expect why_not(351, [shelved()]) == :too_long
  expect why_not(50, [shelved()], today: 7) is none
  expect why_not(1, [shelved()], today: each(8, 9)) == :too_long
}

test "a book that's out is counted from the day that it's due" {
  expect why_not(200, [due_on(4)]) is none
  expect why_not(201, [due_on(4)]) == :back_too_late
  expect why_not(1, [due_on(each(8, 31))]) == :back_too_late
  expect why_not(50, [due_on(2)], today: 2) is none
  expect why_not(50, [due_on(2)], today: 3) == :overdue
}

test "language, declines, earlier loans and other offers each rule a book out" {
  expect why_not(50, [shelved()], Profile {
    ..reader,
    wishes: Wishes { ..a_week, languages: [:german] },
  }) == :other_language

  expect why_not(50, [shelved(), shelved(2)], Profile { ..reader, declined: ["hobbit"] })
    == :declined
  expect why_not(50, [shelved()], Profile { ..reader, declined_as: [state.identity(hobbit)] })
    == :declined
  expect why_not(50, [shelved()], Profile { ..reader, borrowed: ["hobbit"] }) == :borrowed
  promised = StockCopy { ..shelved(), is_on_offer: true }
  expect why_not(50, [promised, due_on(20, 2)]) == :on_offer
  expect why_not(50, [promised, due_on(5, 2)]) is none
}

test "a book is one choice, with the copy that can be had first" {
  found = choices(reader, [stock_of(100, [due_on(3), due_on(1, 2), shelved(3)])], march(1))
  expect found.map(it => it.best.number) == [3]
  expect choices(reader, [stock_of(100, [due_on(3), due_on(2, 2)])], march(1))[0].best.number == 2
}

test "a choice is exactly a book whose last page is reached, reading day by day" (
  pages: u8,
  pace: u8,
  due: u8?,
  leaves: u8,
) {
  wishes = Wishes { ..a_week, pace: 1 + pace % 40, leaves: march(1 + leaves % 20) }
  book_pages = 1 + Int(pages)
  due_day = due.map(day => 1 + Int(day % 20))
  var pages_read = 0
  for day in 1..=31 {
    if day >= (due_day else 1) and march(day) < wishes.leaves { pages_read += wishes.pace }
  }

  only_copy = if due_day is some(day) { due_on(day) } else { shelved() }
  found = choices(Profile { ..reader, wishes }, [stock_of(book_pages, [only_copy])], march(1))
  expect found.is_empty() == (pages_read < book_pages)
}

fn waiting_for(
  name: Str,
  shelves: [Stock],
  leaves: Int = 8,
  asked_after: Duration = 0s,
) -> Waiting {
  profile = Profile {
    ..reader,
    wishes: Wishes { ..a_week, leaves: march(leaves) },
    asked_at: Moment.epoch() + asked_after,
  }

  Waiting(name, profile, choices(profile, shelves, march(1)))
}

test "the queue goes by choices, then by departure, then by who asked first" {
  book = stock_of(50, [shelved()])
  queue = in_queue_order([
    waiting_for("two choices", [book, book], leaves: 2),
    waiting_for("asked later", [book], asked_after: 1m),
    waiting_for("asked first", [book]),
    waiting_for("leaves sooner", [book], leaves: 5, asked_after: 2m),
    waiting_for("no choices", [], leaves: 30),
  ])
  expect queue.map(it => it.visitor_id)
    == ["no choices", "leaves sooner", "asked first", "asked later", "two choices"]
}

test "someone depends on a copy only if nothing else would do" {
  lone = stock_of(300, [shelved(), due_on(7, 2)])
  expect waiting_for("ann", [lone]).only_copy_id == "copy 1"
  expect waiting_for("ann", [lone], leaves: 20).only_copy_id is none
  expect waiting_for("ann", [lone, stock_of(50, [shelved(3)])]).only_copy_id is none
}
