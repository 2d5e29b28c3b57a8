// The next person at the desk mustn't read what was typed in "New request" for the last.
import test_tabs { BrowserTab, css }
import server/scenarios { wait }
import ./beach { at_the_beach }
import ./helpers { invited, new_card, pick_language }
import ./main { play }
import ./people

with scenarios, test_tabs

const note = "Just widowed, nothing sad"

// Returns the screen as it was before anything was typed.
fn start_for_maria(tab: BrowserTab, leaves: Str) -> Text {
  tab.click("New request")
  as_new = tab.screen()
  tab.type("Name", "Maria")
  tab.type("The day they leave", leaves)
  tab.type("Anything else? (optional)", note)
  as_new
}

test "the form is as new after its match has been opened" {
  play(() => {
    tab = at_the_beach().desk.open_tab("/desk")
    as_new = start_for_maria(tab, "2027-03-09")
    tab.click("Maria (card 1)")
    tab.click("New request")
    expect tab.screen() == as_new
  })
}

test "the form keeps what was typed while its save is refused or fails" {
  play(() => {
    (tab, is_offline) = (at_the_beach().desk.open_tab("/desk"), each(false, true))
    _ = start_for_maria(tab, "2027-03-01")
    pick_language(tab, "eng", "English", who: "they")
    if is_offline { tab.set_network(:offline) }
    tab.click("Make a card and ask")
    wait(45s)
    expect tab.has_text(css("form"), if is_offline { "can't be reached" } else { "after today" })
    expect tab.value("Name") == "Maria" and tab.value("Anything else? (optional)") == note
  })
}

test "a long list of matches leaves the rest of the form within reach" {
  play(() => {
    desk = at_the_beach().desk
    for _ in 0..9 { _ = new_card(desk, "Maria") }
    tab = desk.open_tab("/desk/new")
    tab.type("Name", "Maria")
    expect tab.count(css(".found li")) == 10 and tab.bounding_box(css(".found")).height <= 256.0
  })
}

// ## Every way out and back

type Exit = match_link | queue_link | catalog | find_a_card | back | reload | address | new_request

fn leave(tab: BrowserTab, exit: Exit) {
  match exit {
    :match_link => tab.click("Maria (card 1)")
    :queue_link => tab.click(css(".queue a"))
    :catalog => tab.click("Catalog")
    :find_a_card => tab.click("Find a card")
    :back => tab.back()
    :reload => tab.reload()
    :address => tab.visit("/people")
    :new_request => tab.click("New request")
  }
}

fn shows_her_details(tab: BrowserTab) -> Bool {
  shown = tab.screen()
  shown.contains(note) or shown.contains("2027-03-0")
}

test "however the form is left and found again, it's as new" {
  set_time_limit(2m)
  play(() => {
    tab = at_the_beach().desk.open_tab("/desk")
    (as_new, exit) = (start_for_maria(tab, "2027-03-09"), each(Exit.all))
    tab.click("Crime")
    tab.type("Pages a day", "77")
    if each(false, true) {
      pick_language(tab, "eng", "English", who: "they")
    } else {
      tab.type("Languages they read", "Klingon")
    }

    tab.focus("Name")
    leave(tab, exit)
    expect not shows_her_details(tab)

    if exit is not :reload | :new_request {
      if each(false, true) {
        if exit is :back { tab.forward() } else { tab.back() }
      } else {
        if not tab.is_visible("New request") { tab.click("Desk") }
        tab.click("New request")
      }
    }

    expect tab.screen() == as_new
  })
}

test "a save that goes wrong after the form is left is reported, without what was typed" {
  set_time_limit(2m)
  play(() => {
    tab = at_the_beach().desk.open_tab("/desk")
    _ = start_for_maria(tab, "2027-03-01")
    pick_language(tab, "eng", "English", who: "they")
    tab.set_network(each(:late_request(3s), :offline, :lost_request(100)))
    tab.click("Make a card and ask")
    leave(tab, each(:catalog, :back, :new_request))
    wait(2m)
    expect tab.is_visible(css("#notices")) and not shows_her_details(tab)
  })
}

test "what was typed goes with the form when its librarian is demoted or disabled" {
  play(() => {
    (head, (lia, id)) = (at_the_beach().desk, invited("lia", :staff))
    tab = lia.open_tab("/desk")
    _ = start_for_maria(tab, "2027-03-09")
    if each(false, true) {
      head.send(Server.people.set_role(id, :member))
    } else {
      head.send(Server.people.set_disabled(id, true))
    }

    wait(10s)
    expect not tab.is_visible("Make a card and ask") and not shows_her_details(tab)
  })
}
