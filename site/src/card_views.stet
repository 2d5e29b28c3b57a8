// What a request's screen has for a desk card alone.
import editing { Draft }
import icons { Icon }
import time { Date }
import widgets/dialog
import ../../src/codes
import ../../src/desk_cards { ShownCard }
import ./book_views { BookLine }
import ./card_search { departure }
import ./layout { Field }
import ./timeline { Availability }
import ./wishes_form { AskForm }

pub view CardTools(card: ShownCard) {
  var is_renaming = false
  var code: Text? = none

  <button class="small ghost end" on.click={@is_renaming = true}>
    <Icon name={icons.pencil}/>"Correct the name"
  </button>
  <button class="small ghost" on.click={@code = await Server.codes.issue(card.id)}>
    <Icon name={icons.key_round}/>"Get a code"
  </button>
  if @code is some(code) {
    <CodeDialog label={card.label} code={code} on.close={@code = none}/>
  }
  if @is_renaming {
    <RenameDialog card={card} on.close={@is_renaming = false}/>
  }
}

view CodeDialog(label: Str, code: Str, on.close) {
  <dialog.Dialog aria-label="Code" on.close={on.close()}>
    <h2>"The code for {label}"</h2>
    <p class="code" translate="no">"{code[..4]} {code[4..8]} {code[8..]}"</p>
    <p>
      "Once they have an account, they enter this on their own page, and the card moves there. It works once, for 7 days, and replaces any earlier code. Write it down for them, since it isn't shown again."
    </p>
    <footer><button class="primary" on.click={on.close()}>"Done"</button></footer>
  </dialog.Dialog>
}

view RenameDialog(card: ShownCard, on.close) {
  var draft = Draft.of(card.name)

  <dialog.Dialog aria-label="Correct the name" on.close={on.close()}>
    <h2>{card.label}</h2>
    <form
      edits={edit @draft}
      key={card.id}
      on.submit={
        await Server.desk_cards.rename(card.id, form)
        on.close()
      }
    >
      <Field label="Name" value={edit @draft} autocomplete="off" autofocus/>
      <footer>
        <button type="button" on.click={on.close()}>"Cancel"</button>
        <button class="primary">"Save the name"</button>
      </footer>
    </form>
  </dialog.Dialog>
}

// A card that has no open request.
pub view IdleCard(card: ShownCard, today: Date) {
  <section class="card stack" aria-label="Card">
    <div class="person">
      <h2>{card.label}</h2>
      <small class="muted">{departure(card.wishes.leaves, today)}</small>
    </div>
    if card.standing is :reading(held) {
      <BookLine book={held.book}><Availability due={held.due} today={today}/></BookLine>
      <p class="muted">"They can ask again once it's checked in."</p>
    }
  </section>
  if card.standing is :not_asking {
    <h2>"What would they like now?"</h2>
    <AskForm last_wishes={copy card.wishes} today={today} card_id={card.id}/>
  }
}
