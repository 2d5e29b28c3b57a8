// The forms for a book's details.
import editing { Draft }
import widgets/dialog
import widgets/toasts
import ../../share/books { Details, Kind, Language }
import ../../src/catalog
import ./layout { Field, only_record }

pub view NewBookDialog(on.close) {
  var draft = Draft<Details>.blank()

  <dialog.Dialog aria-label="Add a book" on.close={on.close()}>
    <h2>"Add a book"</h2>
    <form
      edits={edit @draft}
      key={only_record}
      on.submit={
        _ = await Server.catalog.add(form)
        toasts.show("Added “{@draft.title.text()}”.", kind: :success)
        form.reset()
        on.close()
      }
    >
      <BookFields book={edit @draft}/>
      <footer>
        <button type="button" on.click={on.close()}>"Cancel"</button>
        <button class="primary">"Add to the catalog"</button>
      </footer>
    </form>
  </dialog.Dialog>
}

pub view EditBookDialog(id: Text, book: Details, on.close) {
  var draft = Draft.of(book)

  <dialog.Dialog aria-label="Edit this book" on.close={on.close()}>
    <h2>"Edit this book"</h2>
    <form
      edits={edit @draft}
      key={id}
      on.submit={
        await Server.catalog.correct(id, form)
        on.close()
      }
    >
      <BookFields book={edit @draft}/>
      <footer>
        <button type="button" on.click={on.close()}>"Cancel"</button>
        <button class="primary">"Save"</button>
      </footer>
    </form>
  </dialog.Dialog>
}

view BookFields(edit book: Draft<Details>) {
  <Field label="Title" value={edit @book.title} required autofocus autocomplete="off"/>
  <Field label="Author" value={edit @book.author} required autocomplete="off"/>
  <div class="field-row">
    <div>
      <label>
        "Language"
        <select value={edit @book.language} required>
          <option value="">"Choose…"</option>
          for language in Language.all { <option value={language.name}>{language.label}</option> }
        </select>
      </label>
    </div>
    <div>
      <label>
        "Kind"
        <select value={edit @book.kind} required>
          <option value="">"Choose…"</option>
          for kind in Kind.all { <option value={kind.name}>{kind.label}</option> }
        </select>
      </label>
    </div>
    <Field label="Pages" inputmode="numeric" value={edit @book.pages} required/>
  </div>
}
