// The book that a visitor has been offered, and then the one that they're reading.
import calls
import icons { Icon }
import time { Date }
import widgets/dialog
import ../../share/reading { Wishes }
import ../../src/answers { ShownOffer }
import ../../src/requests { Reading }
import ./book_views { Showcase }
import ./days
import ./timeline { Availability, Timeline }

pub view MyOffer(offer: ShownOffer, wishes: Wishes, today: Date) {
  live decision = calls.deciding_on(offer)

  action decline() {
    skip if running

    asked = offer  // It may be edited before they answer.
    question = "Ask for something other than “{asked.book.title}”?"
    detail = "We won't suggest this book to you again."
    if await dialog.confirm(question, detail, accept: "Yes, ask again", decline: "Not yet") {
      await Server.answers.decline(asked)
    }
  }

  <hgroup>
    if offer.is_taken {
      <h1>"It's being kept for you"</h1>
      <p>{where_to_collect(offer.due, today)}</p>
    } else {
      <h1>"How about this one?"</h1>
      <p>"{offer.librarian} picked it for you. Nobody else can have this copy while you decide."</p>
    }
  </hgroup>
  <article class="card stack offer">
    <Showcase book={offer.book}><Availability due={offer.due} today={today}/></Showcase>
    <Timeline pages={offer.book.pages} wishes={wishes} due={offer.due} today={today}/>
    <div class="row">
      if not offer.is_taken {
        <button class="primary" on.click={await Server.answers.accept(@decision.seen)}>
          <Icon name={icons.check}/>"I'll take it"
        </button>
      }
      <button class="last" on.click={decline()}>"Ask for another"</button>
      if reading.last_day_to_start(offer.book.pages, wishes) is some(last_day) {
        <small class="deadline muted">
          "Your last day to collect it is {days.named(last_day, today)}."
        </small>
      }
    </div>
  </article>
}

fn where_to_collect(due: Date?, today: Date) -> Text {
  day = due else return "Come to the desk and give your name."
  if day < today {
    return "It's late coming back. If time runs short, we'll look for another."
  }

  "It's due back {days.named(day, today)}. We'll email you when you can collect it."
}

pub view NowReading(in_hand: Reading, today: Date) {
  <hgroup>
    <h1>"Happy reading"</h1>
    <p>"Once it's back at the desk, you can ask for another."</p>
  </hgroup>
  <article class="card offer">
    <Showcase book={in_hand.book}><Availability due={in_hand.due} today={today}/></Showcase>
  </article>
}
