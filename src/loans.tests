import test_tabs { css }
import server/scenarios { wait }
import ../share/books { Details }
import ./helpers { first_copy, hobbit, lend_until, march, signed_in }
import ./main { play }

with scenarios

test "a return can be expected from today to a year away" {
  play(() => {
    desk = signed_in("admin")
    id = desk.send(Server.catalog.add(hobbit))
    expect lend_until(desk, id, march(1).plus_days(-1) else never) fails e
      and e.message == "That day has passed. Choose today or later."
    expect lend_until(desk, id, Date.of(2207, 3, 5) else never) fails e
      and e.message == "That's more than a year away. Check the year."
    lend_until(desk, id, march(1))
    expect lend_until(desk, id, march(2)) fails e and e.message == "That copy is already out."
  })
}

test "a late check-in doesn't end the next person's loan" {
  play(() => {
    desk = signed_in("admin")
    id = desk.send(Server.catalog.add(hobbit))
    lend_until(desk, id, march(5))
    checking_in = Server.loans.take_back(Seen.of(first_copy(desk, id)))
    _ = desk.send(checking_in)
    on_shelf = Seen.of(first_copy(desk, id))
    expect desk.send(Server.loans.take_back(on_shelf)) fails e
      and e.message.contains("on the shelf")
    expect desk.send(Server.loans.move_due(on_shelf, march(6))) fails e
      and e.message.contains("on the shelf")

    wait(1m)
    lend_until(desk, id, march(5))
    expect desk.send(checking_in) fails e and e.code == "changed_elsewhere"
  })
}

test "a copy is lent, runs late, gets a new date and comes back" with test_tabs {
  play(() => {
    desk = signed_in("admin")
    screen = "/catalog/{desk.send(Server.catalog.add(hobbit))}"
    tab = desk.open_tab(screen)
    tab.click("Lend copy 1")
    tab.type("Expected back", "2027-03-02")
    tab.click("Lend it")
    expect tab.texts(css(".copies .status")) == ["Due back tomorrow"]

    wait(48h)
    tab.reload()
    expect tab.texts(css(".copies .status")) == ["Overdue, was due yesterday"]
    tab.click("Change date for copy 1")
    tab.click("Save")
    expect tab.is_visible("That day has passed. Choose today or later.")
    tab.type("Expected back", "2027-03-05")
    tab.click("Save")
    expect tab.texts(css(".copies .status")) == ["Due back Fri, Mar 5"]
    tab.click("Check in copy 1")
    expect tab.texts(css(".copies .status")) == ["On the shelf"]
  })
}

test "the catalog says where each copy is" with test_tabs {
  play(() => {
    desk = signed_in("admin")
    id = desk.send(Server.catalog.add(hobbit))
    _ = desk.send(Server.catalog.add_copy(id))
    lend_until(desk, id, march(4))
    _ = desk.send(Server.catalog.add(Details { ..hobbit, title: "Emma" }))
    expect desk.open_tab("/catalog").texts(css("td .whereabouts"))
      == ["On the shelf", "Due back Thu, Mar 4 On the shelf"]
  })
}
