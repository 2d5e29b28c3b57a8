// Text that's left in the field for languages, in each form that asks for a book or changes a
// request.
import test_tabs { BrowserTab, css, role }
import server/scenarios
import ./answers { titles_for }
import ./beach { at_the_beach }
import ./desk { options_of }
import ./main { play }
import ./requests { stage }
import ./desk_cards

with scenarios, test_tabs

const pick_or_clear = "Pick the language from the list, or clear the text."

fn messages(tab: BrowserTab) -> List<Text> { tab.texts(css(".languages .field-error")) }

test "a language that's typed and not picked stops a visitor's request, until that's put right" {
  play(() => {
    scene = at_the_beach()
    (tab, field) = (scene.ann.open_tab("/"), "Languages you read")
    tab.type(field, "eng")
    tab.click(role(:option, "English"))
    tab.type(field, "German")
    tab.type("The day you leave", "2027-03-08")
    tab.type("Anything else? (optional)", "Nothing sad")
    tab.click("Ask the librarian")
    expect stage(scene.ann) is :not_asking(_)
    expect messages(tab) == [pick_or_clear]
    expect tab.value(field) == "German" and tab.value("The day you leave") == "2027-03-08"
    expect tab.value("Anything else? (optional)") == "Nothing sad"

    typed = each("German", "", "  ")
    tab.type(field, typed)
    if typed == "German" { tab.click(role(:option, "German · Deutsch")) }
    tab.click("Ask the librarian")
    expect titles_for(scene.ann)
      == if typed == "German" { ["Emma", "Kim", "Momo"] } else { ["Emma", "Kim"] }
  })
}

test "a language that's typed and not picked stops a change at the desk" {
  play(() => {
    scene = at_the_beach()
    tab = scene.desk.open_tab("/desk/{scene.maria}")
    tab.click("Change")
    tab.type("Languages they read", "Deutsch")
    tab.type("Pages a day", "25")
    tab.click("Save")
    expect scene.desk.send(Server.desk_cards.one(scene.maria))?.wishes.pace == 50
    expect messages(tab) == [pick_or_clear]

    tab.press_in("Languages they read", "down")
    tab.click(role(:option, "German · Deutsch"))
    tab.click("Save")
    expect options_of(scene.desk, scene.maria).suggestions.map(it => it.book.title)
      == ["Kim", "Momo"]
  })
}
