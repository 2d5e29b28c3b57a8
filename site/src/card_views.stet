// What a request's screen has for a desk card alone.
import editing { Draft }
import icons { Icon }
import time { Date }
import widgets/dialog
import ../../src/desk_cards { ShownCard }
import ./book_views { BookLine }
import ./card_search { departure }
import ./layout { Field }
import ./timeline { Availability }
import ./wishes_form { AskForm }

pub view CardTools(card: ShownCard) {
  var is_renaming = false

  <button class="small ghost end" on.click={@is_renaming = true}>
    <Icon name={icons.pencil}/>"Correct the name"
  </button>
  if @is_renaming {
    <RenameDialog card={card} on.close={@is_renaming = false}/>
  }
}

view RenameDialog(card: ShownCard, on.close) {
  var draft = Draft.of(card.name)

  <dialog.Dialog aria-label="Correct the name" on.close={on.close()}>
    <h2>{card.label}</h2>
    <form
      edits={edit @draft}
      key={card.id}
      on.submit={
        await Server.desk_cards.rename(card.id, form)
        on.close()
      }
    >
      <Field label="Name" value={edit @draft} autocomplete="off" autofocus/>
      <footer>
        <button type="button" on.click={on.close()}>"Cancel"</button>
        <button class="primary">"Save the name"</button>
      </footer>
    </form>
  </dialog.Dialog>
}

// A card that has no open request.
pub view IdleCard(card: ShownCard, today: Date) {
  <section class="card stack" aria-label="Card">
    <div class="person">
      <h2>{card.label}</h2>
      <small class="muted">{departure(card.wishes.leaves, today)}</small>
    </div>
    if card.standing is :reading(held) {
      <BookLine book={held.book}><Availability due={held.due} today={today}/></BookLine>
      <p class="muted">"They can ask again once it's checked in."</p>
    }
  </section>
  if card.standing is :not_asking {
    <h2>"What would they like now?"</h2>
    <AskForm last_wishes={card.wishes} today={today} card_id={card.id}/>
  }
}
