// A visitor's one screen, which follows their request from asking to reading.
import calls
import time { Date }
import widgets/dialog
import ../../share/reading { Wishes }
import ../../src/requests { Offered, Queued, Request }
import ./layout { Shell }
import ./wish_summary { WishSummary }
import ./wishes_form { AskForm, ChangeForm }

view MyBookScreen() at "/" in Shell {
  live mine = await Server.requests.mine()

  <div class="my-book stack">
    match @mine.stage {
      :not_asking(last_wishes) => <Asking last_wishes={last_wishes} today={@mine.today}/>
      :queued(Queued { request, .. }) | :offered(Offered { request, .. }) => {
        <hgroup>
          <h1>"A librarian is choosing for you"</h1>
          <p>"Their suggestion will appear here. Go and enjoy the sea."</p>
        </hgroup>
        <MyRequest request={request} today={@mine.today}/>
      }
      :reading(in_hand) => <h1>"Enjoy {in_hand.book.title}"</h1>
    }
  </div>
}

view Asking(last_wishes: Wishes?, today: Date) {
  <hgroup>
    <h1>"What would you like to read?"</h1>
    <p>
      "Tell us a little, and a librarian will find a book that you can finish before you leave."
    </p>
  </hgroup>
  <AskForm last_wishes={last_wishes} today={today}/>
}

view MyRequest(request: Request, today: Date) {
  live decision = calls.deciding_on(request)
  var is_changing = false

  action cancel() {
    skip if running

    if await dialog.confirm("Cancel your request?", accept: "Yes, cancel it", decline: "Keep it") {
      await Server.requests.cancel(@decision.seen)
    }
  }

  if @is_changing {
    <ChangeForm wishes={request.wishes} today={today} on.close={@is_changing = false}/>
  } else {
    <section class="card stack" aria-label="Your request">
      <div class="row">
        <h2>"Your request"</h2>
        <button class="small end" on.click={@is_changing = true}>"Change"</button>
        <button class="small ghost" aria-label="Cancel request" on.click={cancel()}>
          "Cancel"
        </button>
      </div>
      <WishSummary wishes={request.wishes} today={today}/>
    </section>
  }
}
