import test_tabs { css }
import server/scenarios
import ./beach { waiting_for_emma }
import ./helpers { hobbit, joined, remove_copy, shelve, signed_in }
import ./main { play }

with scenarios

test "a book can't be entered twice, however it's typed, and only by a librarian" {
  play(() => {
    desk = signed_in("admin")
    _ = desk.send(Server.catalog.add(hobbit))
    twin = Details { ..hobbit, title: "the hobbit ", author: "J.R.R. Tolkien" }
    expect desk.send(Server.catalog.add(twin)) fails e
      and e.message.contains("already in the catalog")
    expect joined("ann").send(Server.catalog.add(Details { ..hobbit, title: "Emma" })) fails e
      and e.kind is :forbidden
  })
}

test "a librarian adds a book, and is told of a mistake" with test_tabs {
  play(() => {
    tab = signed_in("admin").open_tab("/catalog")
    tab.click("Add a book")
    tab.type("Title", "Под игото")
    tab.type("Author", "Иван Вазов")
    tab.type("Language", "Bulgarian")
    tab.type("Kind", "Classics")
    tab.type("Pages", "0")
    tab.click("Add to the catalog")
    expect tab.is_visible("Enter from 1 to 5,000 pages.")
    tab.type("Pages", "480")
    tab.click("Add to the catalog")
    expect tab.texts(css("tbody tr"))
      == ["Под игото Иван Вазов Bulgarian Classics 480 On the shelf"]
  })
}

test "a book leaves the catalog with its last copy, and comes back as the same book" {
  play(() => {
    desk = signed_in("admin")
    id = desk.send(Server.catalog.add(hobbit))
    remove_copy(desk, id)
    expect desk.send(Server.catalog.list()).is_empty()
    expect desk.send(Server.catalog.one(id)) fails e and e.kind is :not_found

    expect desk.send(Server.catalog.add(Details { ..hobbit, pages: 320 })) == id
    expect desk.send(Server.catalog.one(id)).book.pages == 320
  })
}

test "a correction can't make a book another's twin, or undo someone else's" {
  play(() => {
    desk = signed_in("admin")
    emma = Details { ..hobbit, title: "Emma" }
    (_, id) = (desk.send(Server.catalog.add(hobbit)), desk.send(Server.catalog.add(emma)))
    expect desk.send(Server.catalog.correct(id, Edit.of(emma, hobbit))) fails e
      and e.message.contains("Another book")

    longer = Edit.of(emma, Details { ..emma, pages: 500 })
    _ = desk.send(Server.catalog.correct(id, longer))
    expect desk.send(Server.catalog.correct(id, longer)) fails e and e.code == "changed_elsewhere"
  })
}

test "a librarian isn't told to add a copy of a book that has left the catalog" {
  play(() => {
    desk = signed_in("admin")
    gone_id = desk.send(Server.catalog.add(hobbit))
    remove_copy(desk, gone_id)
    typo = Details { ..hobbit, title: "The Hobit" }
    correcting = Server.catalog.correct(desk.send(Server.catalog.add(typo)), Edit.of(typo, hobbit))
    expect desk.send(correcting) fails e and e.message.contains("Add it again")
  })
}

test "a librarian who is refused a twin can do as they're told, and so stock the first book" {
  (is_in_stock, is_correction) = (each(true, false), each(true, false))
  play(() => {
    desk = signed_in("admin")
    emma = Details { ..hobbit, title: "Emma" }
    (id, emma_id) = (desk.send(Server.catalog.add(hobbit)), desk.send(Server.catalog.add(emma)))
    if not is_in_stock { remove_copy(desk, id) }

    reply = if is_correction {
      desk.post_call(Server.catalog.correct(emma_id, Edit.of(emma, hobbit)))
    } else {
      desk.post_call(Server.catalog.add(hobbit))
    }

    if reply.body.lower_ascii().contains("add a copy") {
      _ = desk.send(Server.catalog.add_copy(id))
    }

    if reply.contains("Add it again") { _ = desk.send(Server.catalog.add(hobbit)) }
    expect desk.send(Server.catalog.one(id)).copies.size == if is_in_stock { 2 } else { 1 }
  })
}

test "a librarian corrects a book, and adds and removes its copies" with test_tabs {
  play(() => {
    desk = signed_in("admin")
    _ = desk.send(Server.catalog.add(hobbit))
    tab = desk.open_tab("/catalog")
    tab.click("The Hobbit")
    tab.click("Edit")
    tab.type("Pages", "310")
    tab.click("Save")
    expect tab.texts(css(".facts")) == ["English · Fantasy & sci-fi · 310 pages"]

    tab.click("Add a copy")
    tab.click("Remove copy 1")
    tab.click("Remove")
    tab.click("Add a copy")
    expect tab.texts(css(".copies strong")) == ["Copy 2", "Copy 3"]
    for number in [2, 3] {
      tab.click("Remove copy {number}")
      tab.click("Remove")
    }

    expect tab.address() == "/catalog" and not tab.is_visible("The Hobbit")
  })
}

test "a new copy's number follows the highest that's left" {
  play(() => {
    desk = signed_in("admin")
    id = shelve(desk, "Emma", 200)
    for _ in 0..2 { _ = desk.send(Server.catalog.add_copy(id)) }
    remove_copy(desk, id, 2)
    _ = desk.send(Server.catalog.add_copy(id))
    expect desk.send(Server.catalog.one(id)).copies.map(it => it.number) == [1, 3, 4]

    for number in [3, 4] { remove_copy(desk, id, number) }
    _ = desk.send(Server.catalog.add_copy(id))
    expect desk.send(Server.catalog.one(id)).copies.map(it => it.number) == [1, 2]
  })
}

test "a librarian is told all that removing a copy would do" with test_tabs {
  play(() => {
    scene = waiting_for_emma(:maria, has_taken: false)
    tab = scene.desk.open_tab("/catalog/{scene.book_id("Emma")}")
    tab.click("Remove copy 1")
    expect tab.has_text(css("dialog"), "Remove copy 1?")
    expect tab.is_visible(
      "It will no longer be expected back. Maria (card 1) will go back in the queue. It's the last copy, so the book leaves the catalog."
    )
  })
}
