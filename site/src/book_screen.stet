// One book, and where each of its copies is.
import calls
import icons { Icon }
import router
import time { Date }
import widgets/dialog
import widgets/toasts
import ../../src/calendar
import ../../src/catalog { ShownCopy }
import ./book_form { EditBookDialog }
import ./book_views { Showcase }
import ./layout { Shell }
import ./loan_controls { CopyBadges, LoanButtons, row_key }

view BookScreen(id: Text) at "/catalog/{id}" in Shell {
  live entry = await Server.catalog.one(id)
  live today = await Server.calendar.library_day()
  var is_editing = false

  fn add_copy() {
    arrival = await Server.catalog.add_copy(id)
    if arrival.kept_for is some(visitor) {
      toasts.show("Added. Put it aside for {visitor}.", kind: :success)
    }
  }

  <title>{@entry.book.title}</title>
  <a class="back" href="/catalog"><Icon name={icons.chevron_left}/>"Catalog"</a>
  <Showcase book={@entry.book}>
    <button on.click={@is_editing = true}><Icon name={icons.pencil}/>"Edit"</button>
    <button on.click={await add_copy()}>
      <Icon name={icons.plus}/>"Add a copy"
    </button>
  </Showcase>
  <ul class="rows card copies">
    for shown in @entry.copies key row_key(shown) {
      <CopyRow shown={shown} today={@today} is_last={@entry.copies.size == 1}/>
    }
  </ul>
  if @is_editing {
    <EditBookDialog id={id} book={@entry.book} on.close={@is_editing = false}/>
  }
}

view CopyRow(shown: ShownCopy, today: Date, is_last: Bool) {
  live decision = calls.deciding_on(shown)

  action remove() {
    skip if running

    leaves_catalog = is_last
    detail = consequences(shown, leaves_catalog)
    question = "Remove copy {shown.number}?"
    if await dialog.confirm(question, detail, accept: "Remove", is_destructive: true) {
      await Server.catalog.remove_copy(@decision.seen)
      if leaves_catalog { router.replace("/catalog") }
    }
  }

  <li>
    <div class="row tight">
      <strong>"Copy {shown.number}"</strong>
      <CopyBadges shown={shown} today={today}/>
      if shown.loan is some(loan) {
        <small class="muted">"with {loan.borrower else "a walk-in reader"}"</small>
      }
    </div>
    <LoanButtons shown={shown} name="copy {shown.number}"/>
    <button
      class="ghost icon"
      aria-label="Remove copy {shown.number}"
      title="Remove"
      on.click={remove()}
    >
      <Icon name={icons.trash}/>
    </button>
  </li>
}

fn consequences(removed: ShownCopy, is_last: Bool) -> Text {
  var sentences = List<Text>()
  if removed.loan is not none { sentences.push("It will no longer be expected back.") }
  if removed.offered_to is some(visitor) { sentences.push("{visitor} will go back in the queue.") }
  if is_last {
    sentences.push("It's the last copy, so the book leaves the catalog.")
  }

  sentences.join(" ")
}
