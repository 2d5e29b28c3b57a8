// One book, and where each of its copies is.
import calls
import icons { Icon }
import router
import widgets/dialog
import ../../src/catalog { ShownCopy }
import ./book_form { EditBookDialog }
import ./books { Cover, Facts }
import ./layout { Shell }

view BookScreen(id: Text) at "/catalog/{id}" in Shell {
  live entry = await Server.catalog.one(id)
  var is_editing = false

  <title>{@entry.book.title}</title>
  <a class="back" href="/catalog"><Icon name={icons.chevron_left}/>"Catalog"</a>
  <div class="showcase">
    <Cover book={@entry.book} is_large={true}/>
    <div>
      <h1>{@entry.book.title}</h1>
      <p>{@entry.book.author}</p>
      <Facts book={@entry.book}/>
      <div class="row">
        <button on.click={@is_editing = true}><Icon name={icons.pencil}/>"Edit"</button>
        <button on.click={await Server.catalog.add_copy(id)}>
          <Icon name={icons.plus}/>"Add a copy"
        </button>
      </div>
    </div>
  </div>
  <ul class="list card copies">
    for shown in @entry.copies {
      <CopyRow shown={shown} is_last={@entry.copies.size == 1}/>
    }
  </ul>
  if @is_editing {
    <EditBookDialog id={id} book={@entry.book} on.close={@is_editing = false}/>
  }
}

view CopyRow(shown: ShownCopy, is_last: Bool) {
  live decision = calls.deciding_on(shown)

  action remove() {
    skip if running

    leaves_catalog = is_last
    detail = if leaves_catalog { "It's the last one, so the book leaves the catalog." } else { "" }
    question = "Remove copy {shown.number}?"
    if await dialog.confirm(question, detail, accept: "Remove", is_destructive: true) {
      await Server.catalog.remove_copy(@decision.seen)
      if leaves_catalog { router.replace("/catalog") }
    }
  }

  <li>
    <div><strong>"Copy {shown.number}"</strong></div>
    <button
      class="ghost icon"
      aria-label="Remove copy {shown.number}"
      title="Remove"
      on.click={remove()}
    >
      <Icon name={icons.trash}/>
    </button>
  </li>
}
