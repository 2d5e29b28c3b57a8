// Text that's left in the field for languages, in each form that asks for a book or changes a
// request.
import test_tabs { BrowserTab, css, role }
import unicode
import server/scenarios
import ./beach { Beach, at_the_beach }
import ./desk
import ./desk_cards
import ./helpers { a_week, close_request, options_of, pick_language, stage, titles_for }
import ./main { play }
import ./requests

with scenarios, test_tabs

const pick_or_clear = "Pick the language from the list, or clear the text."

fn messages(tab: BrowserTab) -> List<Text> { tab.texts(css(".languages .field-error")) }

test "a language that's typed and not picked stops a visitor's request, until that's put right" {
  play(() => {
    scene = at_the_beach()
    (tab, field) = (scene.ann.open_tab("/"), "Languages you read")
    pick_language(tab, "eng", "English")
    tab.type(field, "German")
    tab.type("The day you leave", "2027-03-08")
    tab.type("Anything else? (optional)", "Nothing sad")
    tab.click("Ask the librarian")
    expect stage(scene.ann) is :not_asking(_)
    expect messages(tab) == [pick_or_clear]
    expect tab.value(field) == "German" and tab.value("The day you leave") == "2027-03-08"
    expect tab.value("Anything else? (optional)") == "Nothing sad"

    typed = each("German", "", "  ")
    tab.type(field, typed)
    if typed == "German" { tab.click(role(:option, "German · Deutsch")) }
    tab.click("Ask the librarian")
    expect titles_for(scene.ann)
      == if typed == "German" { ["Emma", "Kim", "Momo"] } else { ["Emma", "Kim"] }
  })
}

test "a language that's typed and not picked stops a change at the desk" {
  play(() => {
    scene = at_the_beach()
    tab = scene.desk.open_tab("/desk/{scene.maria}")
    tab.click("Change")
    tab.type("Languages they read", "Deutsch")
    tab.type("Pages a day", "25")
    tab.click("Save")
    expect scene.desk.send(Server.desk_cards.one(scene.maria))?.wishes.pace == 50
    expect messages(tab) == [pick_or_clear]

    tab.press_in("Languages they read", "down")
    tab.click(role(:option, "German · Deutsch"))
    tab.click("Save")
    expect options_of(scene.desk, scene.maria).suggestions.map(it => it.book.title)
      == ["Kim", "Momo"]
  })
}

// ## Every form, however the text got there

table Form     | button: Str {
  asking       | "Ask the librarian"
  changing     | "Save"
  new_card     | "Make a card and ask"
  asking_again | "Ask again"
  desk_change  | "Save"
}

// Returns the form with English picked, a pace of 77, and all else that it needs.
fn fill_in(scene: Beach, form: Form) -> BrowserTab {
  if form is :changing { scene.ann.send(Server.requests.ask(a_week)) }
  if form is :asking_again { close_request(scene.desk, scene.maria) }
  tab = match form {
    :asking | :changing => scene.ann.open_tab("/my-book")
    :new_card => scene.desk.open_tab("/desk/new")
    :asking_again | :desk_change => scene.desk.open_tab("/desk/{scene.maria}")
  }

  if form is :changing | :desk_change { tab.click("Change") }
  if form is :new_card { tab.type("Name", "Ivo") }
  if form is :asking | :new_card {
    pick_language(tab, "eng", "English", who: if form is :asking { "you" } else { "they" })
    tab.type(css("[type=date]"), "2027-03-08")
  }

  tab.type("Pages a day", "77")
  tab
}

type Entry = typed(Text) | pasted | escaped | picked | picked_and_typed | erased

fn enter(tab: BrowserTab, entry: Entry) {
  field = css("#languages")
  match entry {
    :typed(text) => tab.type(field, text)
    :pasted => tab.paste(field, "German")
    :escaped => {
      tab.type(field, "Deutsch")
      tab.press("escape")
    }
    :picked | :picked_and_typed => {
      tab.type(field, "Germ")
      tab.click(role(:option, "German · Deutsch"))
      if entry is :picked_and_typed { tab.type(field, "Polski") }
    }
    :erased => {
      tab.type(field, "G")
      tab.press("backspace")
    }
  }
}

test "a form saves just the languages that it shows, or else nothing" {
  set_time_limit(3m)
  play(() => {
    (scene, form) = (at_the_beach(), each(Form.all))
    tab = fill_in(scene, form)
    enter(
      tab,
      each(
        :typed("German"),
        :typed("Germ"),
        :typed("Klingon"),
        :typed(" \u{a0}"),
        :pasted,
        :escaped,
        :picked,
        :picked_and_typed,
        :erased,
      ),
    )

    (before, text, chips) = (scene.screens(), tab.value(css("#languages")), tab.texts(css(".chip")))
    tab.click(form.button)
    if unicode.trim(text).is_empty() {
      waiting = scene.desk.send(Server.desk.queue()).waiting
      expect waiting.filter(it => it.asker.wishes.pace == 77) is [saved]
        and saved.asker.wishes.languages.size == chips.size
        and chips.all(chip => saved.asker.wishes.languages.any(it => chip.starts_with(it.label)))
    } else {
      expect scene.screens() == before and scene.find("Ivo").is_empty()
      expect messages(tab) == [pick_or_clear] and tab.is_focused(css("#languages"))
      expect tab.value(css("#languages")) == text and tab.texts(css(".chip")) == chips
      expect tab.value("Pages a day") == "77"
    }
  })
}
