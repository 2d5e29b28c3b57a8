// Long names and titles can be read in full, and push nothing off the screen.
import test_tabs { BrowserTab, css }
import server/scenarios
import ../share/books { Details }
import ../share/reading { Wishes }
import ./beach { at_the_beach }
import ./catalog
import ./helpers {
  a_week, close_request, hobbit, id_of, invited, march, new_card, offer_by_id, shelve, withdraw,
}
import ./main { play }
import ./on_behalf
import ./requests

with scenarios, test_tabs

// Whether the page is no wider than the screen, and all that matches is on it and isn't cut off.
fn shows_whole(tab: BrowserTab, selector: Str, width: Int) -> Bool {
  not tab.overflows_horizontally(css("html"))
    and not tab.overflows_horizontally(css(selector))
    and tab.bounding_boxes(css(selector)).all(it => it.x >= 0.0 and it.x + it.width <= F64(width))
}

test "a warning names everyone who needs the book, and leaves the buttons in reach" {
  play(() => {
    scene = at_the_beach()
    in_german = Wishes { ..a_week, languages: [:german] }
    olga = new_card(scene.desk, "Olga", in_german)
    for name in ["Anna Nowak", "Piotr Kowalski"] { _ = new_card(scene.desk, name, in_german) }
    tab = scene.desk.open_tab("/desk/{olga}")
    tab.resize(390, 800)
    expect tab.texts(css(".marks .badge"))
      == ["Only choice for Anna Nowak (card 3) and Piotr Kowalski (card 4)"]
    expect shows_whole(tab, ".marks .badge", 390)

    for _ in 0..7 { _ = new_card(scene.desk, "Katarzyna Wiśniewska", in_german) }
    tab.reload()
    expect tab.has_text(css(".marks .badge"), "(card 10), and Katarzyna Wiśniewska (card 11)")
    for width in [1_280, 390] {
      tab.resize(width, 800)
      expect shows_whole(tab, ".marks .badge, .suggestions button, nav a", width)
    }

    tab.click("Offer Momo")
    tab.click("Catalog")
    expect tab.address() == "/catalog"
  })
}

test "a long title leaves its due date in view, and a long name fits the list of loans" {
  play(() => {
    var scene = at_the_beach()
    (title, name) = each(
      (
        "The Hundred-Year-Old Man Who Climbed Out the Window and Disappeared",
        "Maria Fernanda de los Ángeles Castellanos",
      ),
      ("W".repeat(150), "M".repeat(100)),
    )

    scene.book_ids[title] = shelve(scene.desk, title, 200)
    scene.offer(scene.maria, title)
    scene.maria_borrows()
    tab = scene.desk.open_tab("/desk/cards?search=1")
    tab.resize(390, 800)
    expect tab.texts(css(".found .badge")) == ["Has “{title}”, due Fri, Mar 5"]
    expect shows_whole(tab, ".found .badge", 390)

    scene.offer(new_card(scene.desk, name, Wishes { ..a_week, leaves: march(15) }), title)
    tab.visit("/desk")
    expect tab.texts(css(".out .badge")) == ["On offer to {name} (card 2)"]
    expect shows_whole(tab, ".out .badge", 390)
  })
}

// ## Every screen, with the longest text that's accepted

// Returns `length` characters that end in `mark`, with no spaces unless the word has one.
fn longest(word: Str, length: Int, mark: Int) -> Text {
  "{word.repeat(length).first_bytes(length - 1)}{mark}"
}

// These are on both sides of where the navigation moves, the desk splits and the catalog is a
// table.
const widths = [390, 640, 720, 768, 770, 832, 840, 892, 1_024, 1_280]

// Lists the widths at which this screen doesn't fit. A table's buttons may need scrolling to.
fn misfits(tab: BrowserTab) -> List<Text> {
  var found = List<Text>()
  for width in widths {
    tab.resize(width, 800)
    fits = shows_whole(tab, "header a, header button, .badge, main button:not(table *)", width)
      and not (tab.is_visible(css(".badge")) and tab.overflows_horizontally(css(".badge")))
    if not fits { found.push("{tab.address()} at {width}") }
  }

  found
}

test "no name or title widens a screen, or cuts off a badge" {
  set_time_limit(3m)
  play(() => {
    word = each("W", "Wide Words ")
    (name, wishes) = (longest(word, 100, 0), Wishes { ..a_week, leaves: march(20) })
    (desk, _) = invited("elena", :admin, full_name: name)
    (visitor, _) = invited("ann", full_name: name)
    book_ids = [1, 2, 3].map(mark => {
      book = Details { ..hobbit, title: longest(word, 150, mark), author: name }
      desk.send(Server.catalog.add(book))
    })

    // One card reads the first book, and the next waits for it. The third has lost the second book.
    [reader, next, idle, waiting, _, _] =
      [1, 2, 3, 4, 5, 6].map(_ => new_card(desk, name, wishes)) else panic("there are six")
    desk.send(Server.on_behalf.lend(reader, offer_by_id(desk, reader, book_ids[0])))
    desk.send(Server.on_behalf.accept(next, offer_by_id(desk, next, book_ids[0])))
    desk.send(Server.on_behalf.accept(idle, offer_by_id(desk, idle, book_ids[1])))
    close_request(desk, idle)

    // That leaves the third book as the only choice of the other cards.
    visitor.send(Server.requests.ask(wishes))
    _ = offer_by_id(desk, id_of(desk, "ann"), book_ids[1])
    (tab, visitors_tab) = (desk.open_tab("/"), visitor.open_tab("/my-book"))
    var found = List<Text>()
    for screen in [
      "/desk",
      "/desk/{reader}",
      "/desk/{next}",
      "/desk/{idle}",
      "/desk/{waiting}",
      "/desk/cards?search=W",
      "/desk/new",
      "/catalog",
      "/catalog/{book_ids[0]}",
      "/people",
      "/account",
    ] {
      tab.visit(screen)
      if screen == "/desk/new" { tab.type("Name", "W") }
      if screen == "/desk/{waiting}" { tab.click(css("summary")) }
      found.append(misfits(tab))
    }

    found.append(misfits(visitors_tab))
    withdraw(desk, id_of(desk, "ann"))
    visitors_tab.reload()
    expect found + misfits(visitors_tab) == []

    tab.visit("/desk")
    tab.resize(390, 800)
    tab.click(css(".out button:last-child"))  // Its check-in says whom to put the book aside for.
    expect shows_whole(tab, ".toast", 390)
  })
}
