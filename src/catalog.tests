import test_tabs { css }
import server/scenarios
import ./account { joined, signed_in }
import ./main { play }

with scenarios

pub const hobbit = Details {
  title: "The Hobbit",
  author: "J. R. R. Tolkien",
  language: :english,
  kind: :fantasy,
  pages: 300,
}

test "a book can't be entered twice, however it's typed, and only by a librarian" {
  play(() => {
    desk = signed_in("admin")
    _ = desk.send(Server.catalog.add(hobbit))
    twin = Details { ..hobbit, title: "the hobbit ", author: "J.R.R. Tolkien" }
    expect desk.send(Server.catalog.add(twin)) fails e
      and e.message.contains("already in the catalog")
    expect joined("ann").send(Server.catalog.add(Details { ..hobbit, title: "Emma" })) fails e
      and e.kind is :forbidden
  })
}

test "a librarian adds a book, and is told of a mistake" with test_tabs {
  play(() => {
    tab = signed_in("admin").open_tab("/catalog")
    tab.click("Add a book")
    tab.type("Title", "Под игото")
    tab.type("Author", "Иван Вазов")
    tab.type("Language", "Bulgarian")
    tab.type("Kind", "Classics")
    tab.type("Pages", "0")
    tab.click("Add to the catalog")
    expect tab.is_visible("Enter from 1 to 5,000 pages.")
    tab.type("Pages", "480")
    tab.click("Add to the catalog")
    expect tab.texts(css("tbody tr")) == ["Под игото Иван Вазов Bulgarian Classics 480"]
  })
}
