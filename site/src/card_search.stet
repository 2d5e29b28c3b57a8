// Finding a desk card, and making one for someone who turns out to have none.
import browser
import calls
import editing { Draft }
import icons { Icon }
import locale
import notices
import router
import time { Date }
import ../../share/reading { Wishes }
import ../../src/calendar
import ../../src/desk_cards { ShownCard }
import ./days
import ./desk_layout { DeskLayout }
import ./layout { Field }
import ./wish_summary { languages_of }
import ./wishes_form { WishFields }

view FindCardScreen(edit search: Text = "") at "/desk/cards" in DeskLayout {
  live today = await Server.calendar.library_day()

  <title>"Find a card"</title>
  <a class="back" href="/desk"><Icon name={icons.chevron_left}/>"Desk"</a>
  <h1>"Find a card"</h1>
  <Field label="Number or name" type="search" value={edit @search} autocomplete="off" autofocus/>
  <Matches typed={@search} today={@today} if_none="No card has that number or name."/>
}

live is_at_new_request = router.segments() == ["desk", "new"]

// The page keeps what's typed in a form that's left, and later puts it back or quotes it, which
// would be in front of the next person at the desk. So this form is hidden as soon as the address
// changes, which the page takes for a Cancel.
view NewRequestScreen() at "/desk/new" in DeskLayout {
  live today = await Server.calendar.library_day()

  <title>"New request"</title>
  <a class="back" href="/desk"><Icon name={icons.chevron_left}/>"Desk"</a>
  <hgroup>
    <h1>"New request"</h1>
    <p>"For someone who has no account. They get a desk card, which remembers their books."</p>
  </hgroup>
  if @is_at_new_request {
    <NewRequestForm key={desk_layout.new_request_key} today={@today}/>
  }
}

// The page would still quote the form if its save failed after it was left, or if a demotion took
// the screen away. A quote doesn't say which form it's from.
task drop_quotes {
  restart on notices.all, @is_at_new_request

  if @is_at_new_request or notices.all.any(it => it.form == "new-request") {
    for notice in notices.all {
      if notice.is_status and not notice.quote.is_empty() { notice.choose(:dismiss) }
    }
  }
}

view NewRequestForm(today: Date) {
  var draft = Draft<Wishes>.blank()
  var typed_name = ""

  // After another site, Back may bring the whole page back just as it was.
  task clear_on_hiding { window.on_pagehide(_ => desk_layout.clear_new_request()) }

  // Neither the page nor the browser may store any of it.
  <form
    id="new-request"
    class="card wishes"
    edits={edit @draft}
    key={1}
    autocomplete="off"
    data-never-store=""
    on.submit={
      id = await Server.desk_cards.make(form)
      router.replace("/desk/{id}")
    }
  >
    <Field label="Name" name="name" on.input={@typed_name = value} autocomplete="off" autofocus/>
    <Matches typed={@typed_name} today={today} if_any="Do they already have one of these cards?"/>
    <WishFields wishes={edit @draft} today={today} is_at_desk={true}/>
    <footer><button class="primary">"Make a card and ask"</button></footer>
  </form>
}

view Matches(typed: Str, today: Date, if_any: Str? = none, if_none: Str? = none) {
  live latest = Server.desk_cards.find(typed)
  live found = calls.keep_previous(@latest)

  if @latest.failure is some(failure) {
    <p class="alert warning">"The cards couldn't be searched. {failure.message}"</p>
  } else if @found.value is some(cards) and not cards.is_empty() {
    if if_any is some(question) { <p class="alert warning">{question}</p> }
    <ul class="rows card found">
      for card in cards { <Match card={card} today={today}/> }
    </ul>
  } else if if_none is some(news) and not typed.is_blank() and @latest is not none {
    <p class="empty">{news}</p>
  }
}

view Match(card: ShownCard, today: Date) {
  <li>
    <div>
      <a href="/desk/{card.id}">{card.label}</a>
      <small class="muted">{departure(card.wishes.leaves, today)}</small>
    </div>
    match card.standing {
      :not_asking => <span class="badge">"No request"</span>
      :waiting => <span class="badge primary">
        "Waiting for a book in {languages_of(card.wishes)}"
      </span>
      :offered(title) => <span class="badge primary">"Offered “{title}”"</span>
      :reading(held) => <span class="badge success">
        "Has “{held.book.title}”, due {days.named(held.due, today)}"
      </span>
    }
  </li>
}

// An earlier vacation may have been in another year.
pub fn departure(leaves: Date, today: Date) -> Text {
  if leaves < today { "Left {locale.date(leaves)}" } else { "Leaves {days.named(leaves, today)}" }
}
