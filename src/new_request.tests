// The next person at the desk mustn't read what was typed in "New request" for the last.
import test_tabs { BrowserTab, css, role }
import server/scenarios { wait }
import ./beach { at_the_beach }
import ./main { play }

with scenarios, test_tabs

const note = "Just widowed, nothing sad"

// Returns the screen as it was before anything was typed.
fn start_for_maria(tab: BrowserTab, leaves: Str) -> Text {
  tab.click("New request")
  as_new = tab.screen()
  tab.type("Name", "Maria")
  tab.type("The day they leave", leaves)
  tab.type("Anything else? (optional)", note)
  as_new
}

fn pick_english(tab: BrowserTab) {
  tab.type("Languages they read", "eng")
  tab.click(role(:option, "English"))
}

test "the form is as new after its match has been opened" {
  play(() => {
    tab = at_the_beach().desk.open_tab("/desk")
    as_new = start_for_maria(tab, "2027-03-09")
    tab.click("Maria (card 1)")
    tab.click("New request")
    expect tab.screen() == as_new
  })
}

test "the form keeps what was typed while its save is refused or fails" {
  play(() => {
    (tab, is_offline) = (at_the_beach().desk.open_tab("/desk"), each(false, true))
    _ = start_for_maria(tab, "2027-03-01")
    pick_english(tab)
    if is_offline { tab.set_network(:offline) }
    tab.click("Make a card and ask")
    wait(45s)
    expect tab.has_text(css("form"), if is_offline { "can't be reached" } else { "after today" })
    expect tab.value("Name") == "Maria" and tab.value("Anything else? (optional)") == note
  })
}
