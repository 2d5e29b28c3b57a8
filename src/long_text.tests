// Long names and titles can be read in full, and push nothing off the screen.
import test_tabs { BrowserTab, css }
import server/scenarios
import ../share/reading { Wishes }
import ./beach { at_the_beach, new_card }
import ./calendar { march }
import ./main { play }
import ./offers { shelve }
import ./requests { a_week }

with scenarios, test_tabs

// Whether the page is no wider than the screen, and all that matches is on it and isn't cut off.
fn shows_whole(tab: BrowserTab, selector: Str, width: Int) -> Bool {
  not tab.overflows_horizontally(css("html"))
    and not tab.overflows_horizontally(css(selector))
    and tab.bounding_boxes(css(selector)).all(it => it.x >= 0.0 and it.x + it.width <= F64(width))
}

test "a warning names everyone who needs the book, and leaves the buttons in reach" {
  play(() => {
    scene = at_the_beach()
    in_german = Wishes { ..a_week, languages: [:german] }
    olga = new_card(scene.desk, "Olga", in_german)
    for name in ["Anna Nowak", "Piotr Kowalski"] { _ = new_card(scene.desk, name, in_german) }
    tab = scene.desk.open_tab("/desk/{olga}")
    tab.resize(390, 800)
    expect tab.texts(css(".marks .badge"))
      == ["Only choice for Anna Nowak (card 3) and Piotr Kowalski (card 4)"]
    expect shows_whole(tab, ".marks .badge", 390)

    for _ in 0..7 { _ = new_card(scene.desk, "Katarzyna Wiśniewska", in_german) }
    tab.reload()
    expect tab.has_text(css(".marks .badge"), "(card 10), and Katarzyna Wiśniewska (card 11)")
    for width in [1_280, 390] {
      tab.resize(width, 800)
      expect shows_whole(tab, ".marks .badge, .suggestions button, nav a", width)
    }

    tab.click("Offer Momo")
    tab.click("Catalog")
    expect tab.address() == "/catalog"
  })
}

test "a long title leaves its due date in view, and a long name fits the list of loans" {
  play(() => {
    var scene = at_the_beach()
    (title, name) = each(
      (
        "The Hundred-Year-Old Man Who Climbed Out the Window and Disappeared",
        "Maria Fernanda de los Ángeles Castellanos",
      ),
      ("W".repeat(150), "M".repeat(100)),
    )

    scene.book_ids[title] = shelve(scene.desk, title, 200)
    scene.offer(scene.maria, title)
    scene.maria_borrows()
    tab = scene.desk.open_tab("/desk/cards?search=1")
    tab.resize(390, 800)
    expect tab.texts(css(".found .badge")) == ["Has “{title}”, due Fri, Mar 5"]
    expect shows_whole(tab, ".found .badge", 390)

    scene.offer(new_card(scene.desk, name, Wishes { ..a_week, leaves: march(15) }), title)
    tab.visit("/desk")
    expect tab.texts(css(".out .badge")) == ["On offer to {name} (card 2)"]
    expect shows_whole(tab, ".out .badge", 390)
  })
}
