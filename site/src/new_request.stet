// "New request", which makes a desk card for someone who turns out to have none.
//
// A page keeps what's typed in a form that's left, and later puts it back or quotes it in a notice.
// Here that would be in front of the next person at the desk, so each way of leaving has to forget
// it. src/new_request.tests tries them all.
//
// | How the form is left                  | What forgets it                                     |
// |---------------------------------------|-----------------------------------------------------|
// | A link to another screen, or Back     | `is_at_new_request` hides the form                  |
// | "New request" is pressed again        | Its link changes `form_key`                         |
// | A typed address, or another site      | `clear_on_hiding` changes `form_key`                |
// | Any way, if its save then fails       | `drop_quotes` dismisses the notice                  |
// | Its librarian is demoted or disabled  | `drop_quotes` dismisses the notice                  |
// | A reload, or a closed tab             | `data-never-store` and `autocomplete` store nothing |
import browser
import editing { Draft }
import icons { Icon }
import notices
import router
import time { Date }
import ../../share/reading { Wishes }
import ../../src/calendar
import ../../src/desk_cards
import ./card_search { Matches }
import ./desk_layout { DeskLayout }
import ./layout { Field, only_record }
import ./wishes_form { WishFields }

// The form starts afresh whenever this changes.
var form_key = 0

fn start_afresh() { @form_key += 1 }

// The form is hidden as soon as the address changes, before its screen goes. The page takes that
// for a Cancel.
live is_at_new_request = router.segments() == ["desk", "new"]

pub view NewRequestLink() {
  <a class="button" href="/desk/new" on.click={start_afresh()}>
    <Icon name={icons.plus}/>"New request"
  </a>
}

view NewRequestScreen() at "/desk/new" in DeskLayout {
  live today = await Server.calendar.library_day()

  <title>"New request"</title>
  <a class="back" href="/desk"><Icon name={icons.chevron_left}/>"Desk"</a>
  <hgroup>
    <h1>"New request"</h1>
    <p>"For someone who has no account. They get a desk card, which remembers their books."</p>
  </hgroup>
  if @is_at_new_request { <NewRequestForm key={@form_key} today={@today}/> }
}

// A quote doesn't say which form it's from, so this dismisses any other form's too.
task drop_quotes {
  restart on notices.all, @is_at_new_request

  if @is_at_new_request or notices.all.any(it => it.form == "new-request") {
    for notice in notices.all {
      if notice.is_status and not notice.quote.is_empty() { notice.choose(:dismiss) }
    }
  }
}

view NewRequestForm(today: Date) {
  var draft = Draft<Wishes>.blank()
  var typed_name = ""

  // Back may bring the whole page back just as it was.
  task clear_on_hiding { window.on_pagehide(_ => start_afresh()) }

  <form
    id="new-request"
    class="card wishes"
    edits={edit @draft}
    key={only_record}
    autocomplete="off"
    data-never-store=""
    on.submit={
      id = await Server.desk_cards.make(form)
      router.replace("/desk/{id}")
    }
  >
    <Field label="Name" name="name" on.input={@typed_name = value} autocomplete="off" autofocus/>
    <Matches typed={@typed_name} today={today} if_any="Do they already have one of these cards?"/>
    <WishFields wishes={edit @draft} today={today} is_at_desk={true}/>
    <footer><button class="primary">"Make a card and ask"</button></footer>
  </form>
}
