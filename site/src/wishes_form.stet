// The forms in which a visitor says what they'd like, or a librarian says it for a desk card.
import editing { Draft }
import text_search
import time { Date }
import unicode
import widgets/combobox
import ../../share/books { Kind, Language }
import ../../share/reading { Wishes }
import ../../src/on_behalf
import ../../src/requests
import ./book_views { KindIcon }
import ./layout { Field, only_record }

pub view AskForm(last_wishes: Wishes?, today: Date, card_id: Str? = none) {
  var draft = Draft<Wishes>.blank().preset((edit new) => {
    last = last_wishes else return
    new.languages.set(last.languages)
    new.kinds.set(last.kinds)
    new.pace.set(last.pace)
    if today < last.leaves { new.leaves.set(last.leaves) }
  })

  <form
    class="card wishes"
    edits={edit @draft}
    key={only_record}
    on.submit={
      if card_id is some(id) {
        await Server.on_behalf.ask(id, form)
      } else {
        await Server.requests.ask(form)
      }
    }
  >
    <WishFields wishes={edit @draft} today={today} is_at_desk={card_id is not none}/>
    <footer>
      <button class="primary">
        if card_id is none { "Ask the librarian" } else { "Ask again" }
      </button>
    </footer>
  </form>
}

pub view ChangeForm(wishes: Wishes, today: Date, card_id: Str? = none, on.close) {
  var draft = Draft.of(wishes)

  <form
    class="card wishes"
    edits={edit @draft}
    key={only_record}
    on.submit={
      if card_id is some(id) {
        await Server.on_behalf.change(id, form)
      } else {
        await Server.requests.change(form)
      }
      on.close()
    }
  >
    <WishFields wishes={edit @draft} today={today} is_at_desk={card_id is not none}/>
    <footer>
      <button type="button" on.click={on.close()}>"Keep it as it was"</button>
      <button class="primary">"Save"</button>
    </footer>
  </form>
}

pub view WishFields(edit wishes: Draft<Wishes>, today: Date, is_at_desk: Bool) {
  live who: Str = if is_at_desk { "they" } else { "you" }

  <LanguagePicker wishes={edit @wishes} who={@who}/>
  <fieldset class="kinds">
    <legend>"What do {@who} like? " <span class="muted">"Pick any, or none."</span></legend>
    for kind in Kind.all {
      <label>
        <input class="sr-only" type="checkbox" value={kind.name} checked={edit @wishes.kinds}/>
        <KindIcon kind={kind}/>
        {kind.label}
      </label>
    }
  </fieldset>
  <div class="field-row">
    <Field label="Pages a day" inputmode="numeric" value={edit @wishes.pace} required/>
    <Field label="The day {@who} leave" type="date" value={edit @wishes.leaves} required/>
  </div>
  <p class="allowance" role="status">
    if @wishes.pace.value() is some(pace)
        and @wishes.leaves.value() is some(leaves)
        and today < leaves {
      days = reading.reading_days(today, leaves)
      "That's {days.with_noun("day", "days")} of reading, or a book of up to "
      <strong>{(days * pace).with_noun("page", "pages")}</strong>
      "."
    } else {
      "An hour on the sand is about 30 pages."
    }
  </p>
  <Field
    label="Anything else? (optional)"
    placeholder="Nothing sad, please"
    value={edit @wishes.note}
    autocomplete="off"
  />
}

fn option_for(language: Language) -> combobox.Option {
  label: Text = if language.label == language.own_name {
    language.label
  } else {
    "{language.label} · {language.own_name}"
  }

  combobox.Option { value: language.name, label }
}

view LanguagePicker(edit wishes: Draft<Wishes>, who: Str) {
  var search = ""
  live chosen = @wishes.languages.filter_map(it => it.value()).map(option_for)
  live options = Language.all.map(option_for).filter(it => text_search.contains(it.label, @search))

  // Text that's left in the field looks like a language, but isn't in the draft.
  live has_text = not unicode.trim(@search).is_empty()

  fn choose(picked: List<combobox.Option>) {
    @wishes.languages.clear()
    for option in picked {
      if Language.from_name(option.value) is some(language) {
        @wishes.languages.push(Draft.of(language))
      }
    }
  }

  <div class="languages">
    <label for="languages">"Languages {who} read"</label>
    <combobox.MultiSelect
      id="languages"
      placeholder={if @chosen.is_empty() { "English, Deutsch, Български…" }}
      chosen={@chosen}
      options={@options}
      form-part={edit @wishes.languages}
      form-problem={if @has_text { "Pick the language from the list, or clear the text." }}
      on.search={@search = value}
      on.change={choose(value)}
    />
  </div>
}
