// A visitor's one screen, which follows their request from asking to reading.
import calls
import router
import time { Date }
import widgets/dialog
import widgets/toasts
import ../../src/account
import ../../src/moves
import ../../src/requests { Idle, Offered, Possibility, Queued, Request, Stage }
import ./book_views { BookLine }
import ./layout { Field, Shell }
import ./my_offer { MyOffer, NowReading }
import ./timeline { Availability }
import ./wish_summary { WishSummary }
import ./wishes_form { AskForm, ChangeForm }

view Home() at "/" in Shell {
  live me = await Server.account.me()

  task move_on {
    if @me.role is :member { router.replace("/my-book") } else { router.replace("/desk") }
  }
}

view MyBookScreen() at "/my-book" in Shell {
  live mine = await Server.requests.mine()

  <div class="my-book stack">
    match @mine.stage {
      :not_asking(idle) => <Asking idle={idle} today={@mine.today}/>
      :queued(queued) => <InQueue queued={queued}/>
      :offered(Offered { request, offer }) => {
        <MyOffer key={offer.id} offer={offer} wishes={request.wishes} today={@mine.today}/>
      }
      :reading(in_hand) => <NowReading in_hand={in_hand} today={@mine.today}/>
    }

    // This is outside the match, so that a half-made change stays when an offer comes or goes.
    if open_request(@mine.stage) is some(request) {
      <MyRequest request={request} today={@mine.today}/>
    }
    <CodeEntry/>
    if @mine.stage is :queued(queued) and not queued.possibilities.is_empty() {
      <Possibilities possibilities={queued.possibilities} today={@mine.today}/>
    }
  </div>
}

fn open_request(stage: Stage) -> Request? {
  match stage {
    :queued(queued) => queued.request
    :offered(offered) => offered.request
    :not_asking(_) | :reading(_) => none
  }
}

view Asking(idle: Idle, today: Date) {
  <hgroup>
    <h1>"What would you like to read?"</h1>
    <p>
      "Tell us a little, and a librarian will find a book that you can finish before you leave."
    </p>
  </hgroup>
  if idle.was_closed_by_desk {
    <p class="alert warning">"The desk closed your last request. You're welcome to ask again."</p>
  }
  <AskForm last_wishes={idle.last_wishes} today={today}/>
}

view InQueue(queued: Queued) {
  <hgroup>
    if queued.possibilities.is_empty() {
      <h1>"Nothing fits just yet"</h1>
      <p>
        "You're at the front of the queue for when something does. Another language or a few more pages a day may help."
      </p>
    } else {
      <h1>"A librarian is choosing for you"</h1>
      <p>"We'll email you their suggestion, so go and enjoy the sea."</p>
    }
  </hgroup>
  if queued.setback is some(setback) {
    <p class="alert warning">
      if setback.was_withdrawn {
        "The desk has taken back its offer of “{setback.title}”, so you're in the queue again."
      } else {
        "“{setback.title}” no longer fits your request, or can't be had in time. You're in the queue again."
      }
    </p>
  }
}

view Possibilities(possibilities: List<Possibility>, today: Date) {
  <h2>"{possibilities.size.with_noun("book", "books")} you could still finish"</h2>
  <ul class="possibilities">
    for possibility in possibilities {
      <li>
        <BookLine book={possibility.book}>
          <Availability due={possibility.due} today={today}/>
        </BookLine>
      </li>
    }
  </ul>
}

view MyRequest(request: Request, today: Date) {
  live decision = calls.deciding_on(request)
  var is_changing = false

  action cancel() {
    skip if running

    if await dialog.confirm("Cancel your request?", accept: "Yes, cancel it", decline: "Keep it") {
      await Server.requests.cancel(@decision.seen)
    }
  }

  if @is_changing {
    <ChangeForm wishes={request.wishes} today={today} on.close={@is_changing = false}/>
  } else {
    <section class="card stack" aria-label="Your request">
      <div class="row">
        <h2>"Your request"</h2>
        <button class="small end" on.click={@is_changing = true}>"Change"</button>
        <button class="small ghost" aria-label="Cancel request" on.click={cancel()}>
          "Cancel"
        </button>
      </div>
      <WishSummary wishes={request.wishes} today={today}/>
    </section>
  }
}

view CodeEntry() {
  var is_entering = false

  if @is_entering {
    <form
      class="card"
      data-never-store=""
      on.submit={
        await Server.moves.enter_code(form)
        @is_entering = false
        toasts.show("Your desk card has moved to this account.", kind: :success)
      }
    >
      <p class="muted">
        "A librarian can give you a code for your card. Its request, its book and all that you've declined or borrowed then move to this account."
      </p>
      <Field
        label="Your card's code"
        name="code"
        autocomplete="off"
        autocapitalize="characters"
        spellcheck="false"
        required
        autofocus
      />
      <footer>
        <button type="button" on.click={@is_entering = false}>"Not now"</button>
        <button class="primary">"Move my card"</button>
      </footer>
    </form>
  } else {
    <p class="muted">
      "Have a desk card? "
      <button class="link" on.click={@is_entering = true}>"Enter its code"</button>
    </p>
  }
}
