// Finding a desk card.
import calls
import icons { Icon }
import locale
import time { Date }
import ../../src/calendar
import ../../src/desk_cards { ShownCard }
import ./days
import ./desk_layout { DeskLayout }
import ./layout { Field }
import ./wish_summary { languages_of }

view FindCardScreen(edit search: Text = "") at "/desk/cards" in DeskLayout {
  live today = await Server.calendar.library_day()

  <title>"Find a card"</title>
  <a class="back" href="/desk"><Icon name={icons.chevron_left}/>"Desk"</a>
  <h1>"Find a card"</h1>
  <Field label="Number or name" type="search" value={edit @search} autocomplete="off" autofocus/>
  <Matches typed={@search} today={@today} if_none="No card has that number or name."/>
}

pub view Matches(typed: Str, today: Date, if_any: Str? = none, if_none: Str? = none) {
  live latest = Server.desk_cards.find(typed)
  live found = calls.keep_previous(@latest)

  if @latest.failure is some(failure) {
    <p class="alert warning">"The cards couldn't be searched. {failure.message}"</p>
  } else if @found.value is some(cards) and not cards.is_empty() {
    if if_any is some(question) { <p class="alert warning">{question}</p> }
    <ul class="rows card found">
      for card in cards { <Match card={card} today={today}/> }
    </ul>
  } else if if_none is some(news) and not typed.is_blank() and @latest is not none {
    <p class="empty">{news}</p>
  }
}

view Match(card: ShownCard, today: Date) {
  <li>
    <div>
      <a href="/desk/{card.id}">{card.label}</a>
      <small class="muted">{departure(card.wishes.leaves, today)}</small>
    </div>
    match card.standing {
      :not_asking => <span class="badge">"No request"</span>
      :waiting => <span class="badge primary">
        "Waiting for a book in {languages_of(card.wishes)}"
      </span>
      :offered(title) => <span class="badge primary">"Offered “{title}”"</span>
      :reading(held) => <span class="badge success">
        "Has “{held.book.title}”, due {days.named(held.due, today)}"
      </span>
    }
  </li>
}

// An earlier vacation may have been in another year.
pub fn departure(leaves: Date, today: Date) -> Text {
  if leaves < today { "Left {locale.date(leaves)}" } else { "Leaves {days.named(leaves, today)}" }
}
