// One visitor's request, and the books that a librarian could offer them.
import calls
import icons { Icon }
import locale
import router
import time { Date }
import widgets/dialog
import widgets/relative_time
import widgets/toasts
import ../../src/answers { ShownOffer }
import ../../src/calendar
import ../../src/desk { Asker, Options, Pending, ShownRequest, Suggestion }
import ../../src/desk_cards
import ../../src/matching { Obstacle }
import ../../src/offers
import ../../src/on_behalf
import ./book_views { BookLine, Showcase }
import ./card_views { CardTools, IdleCard }
import ./desk_layout { DeskLayout }
import ./timeline { Availability, Timeline }
import ./wish_summary { WishSummary }
import ./wishes_form { ChangeForm }

view RequestScreen(visitor_id: Text) at "/desk/{visitor_id}" in DeskLayout {
  live request = await Server.desk.request(visitor_id)
  live card = await Server.desk_cards.one(visitor_id)
  live today = await Server.calendar.library_day()
  live has_card = @card is not none

  <title>"Request desk"</title>
  <div class="row">
    <a class="back" href="/desk"><Icon name={icons.chevron_left}/>"Desk"</a>
    if @card is some(card) { <CardTools card={card}/> }
  </div>
  if @request is some(request) {
    offer = if request.progress is :pending(pending) { some(pending.offer) } else { none }
    <AskerSummary asker={request.asker} offer={offer} today={request.today} has_card={@has_card}/>
    match request.progress {
      :choosing(options) => <Choosing
        asker={request.asker}
        options={options}
        today={request.today}
      />
      :pending(pending) => <PendingOffer
        pending={pending}
        today={request.today}
        has_card={@has_card}
      />
    }
  } else if @card is some(card) {
    <IdleCard card={card} today={@today}/>
  } else {
    <p class="empty">"That request is no longer open."</p>
  }
}

view AskerSummary(asker: Asker, offer: ShownOffer?, today: Date, has_card: Bool) {
  live decision = calls.deciding_on(ShownRequest { asker, offer })
  var is_changing = false

  action close() {
    skip if running

    detail = "Any offer ends with it. They can ask again."
    if await dialog.confirm(
      "Close {asker.name}'s request?",
      detail,
      accept: "Close it",
      is_destructive: true,
    ) {
      await Server.desk.close(@decision.seen)
      router.replace("/desk")
    }
  }

  <section class="card stack" aria-label="Request">
    <div class="row">
      <div class="person">
        <h2>{asker.name}</h2>
        <small class="muted">
          "Asked " <relative_time.RelativeTime at={asker.asked_at} is_past={true}/>
        </small>
      </div>
      <div class="row">
        if has_card and not @is_changing {
          <button class="small" on.click={@is_changing = true}>"Change"</button>
        }
        <button class="small ghost" on.click={close()}>"Close request"</button>
      </div>
    </div>
    <WishSummary wishes={asker.wishes} today={today}/>
  </section>
  if @is_changing {
    <ChangeForm
      wishes={asker.wishes}
      today={today}
      card_id={asker.id}
      on.close={@is_changing = false}
    />
  }
}

table reason(obstacle: Obstacle) -> Str {
  :other_language => "Not in their languages"
  :declined       => "They declined it"
  :borrowed       => "They've borrowed it before"
  :too_long       => "Too long to finish"
  :on_offer       => "On offer to someone else"
  :overdue        => "Overdue"
  :back_too_late  => "Back too late"
}

view Choosing(asker: Asker, options: Options, today: Date) {
  live count = options.suggestions.size

  if @count == 0 {
    <p class="empty">
      if options.ruled_out.is_empty() {
        "The catalog has nothing in their languages."
      } else {
        "There's nothing that they could finish. A return or a new book may change that."
      }
    </p>
  } else {
    <h2>"{@count.with_noun("book", "books")} they could finish"</h2>
    <ul class="suggestions card">
      for suggestion in options.suggestions {
        <SuggestionRow asker={asker} suggestion={suggestion} today={today}/>
      }
    </ul>
  }
  if not options.ruled_out.is_empty() {
    <details open={@count == 0}>
      <summary>"Why not the others in their languages? ({options.ruled_out.size})"</summary>
      <ul class="list ruled-out">
        for it in options.ruled_out {
          <li>
            <div>{it.book.title} <small>{it.book.pages.with_noun("page", "pages")}</small></div>
            <span class="badge">{reason(it.obstacle)}</span>
          </li>
        }
      </ul>
    </details>
  }
}

view SuggestionRow(asker: Asker, suggestion: Suggestion, today: Date) {
  <li>
    <BookLine book={suggestion.book}>
      <div class="row marks">
        <Availability due={suggestion.due} today={today}/>
        if suggestion.is_favorite { <span class="badge primary">"Their kind of book"</span> }
        if not suggestion.needed_by.is_empty() {
          <span class="badge warning">"Only choice for {locale.list(suggestion.needed_by)}"</span>
        }
      </div>
    </BookLine>
    <Timeline
      pages={suggestion.book.pages}
      wishes={asker.wishes}
      due={suggestion.due}
      today={today}
    />
    <button
      aria-label="Offer {suggestion.book.title}"
      on.click={await Server.offers.make(asker.id, suggestion.copy_id)}
    >
      "Offer"
    </button>
  </li>
}

view PendingOffer(pending: Pending, today: Date, has_card: Bool) {
  live offer = pending.offer
  live name = pending.asker.name
  live decision = calls.deciding_on(pending.offer)

  action hand_over() {
    skip if running

    done = "{@name} has “{@offer.book.title}”."
    if @offer.is_taken {
      await Server.offers.hand_over(pending.asker.id, @offer.id)
    } else {
      await Server.on_behalf.lend(pending.asker.id, @decision.seen)
    }

    toasts.show(done, kind: :success)
    router.replace("/desk")
  }

  action decline() {
    skip if running

    asked = @offer  // It may be edited before they answer.
    question = "Does {@name} decline “{asked.book.title}”?"
    detail = "It won't be suggested to them again."
    if await dialog.confirm(question, detail, accept: "Yes, decline it", decline: "Not yet") {
      await Server.on_behalf.decline(pending.asker.id, asked)
    }
  }

  <h2>
    if not @offer.is_taken {
      "Waiting for {@name} to answer"
    } else if @offer.due is none {
      "Keep copy {pending.copy_number} for {@name}"
    } else {
      "{@name} will take it when it's back"
    }
  </h2>
  <article class="card stack offer">
    <Showcase book={@offer.book}>
      <span class="badge">"Copy {pending.copy_number}"</span>
      <Availability due={@offer.due} today={today}/>
    </Showcase>
    <Timeline
      pages={@offer.book.pages}
      wishes={pending.asker.wishes}
      due={@offer.due}
      today={today}
    />
    <div class="row">
      if @offer.is_taken and @offer.due is none {
        <button class="primary" on.click={hand_over()}>"Hand it over"</button>
      } else if has_card and @offer.due is none {
        <button class="primary" on.click={hand_over()}>"Lend it now"</button>
      }
      if has_card and not @offer.is_taken {
        <button
          class.primary={@offer.due is not none}
          on.click={await Server.on_behalf.accept(pending.asker.id, @decision.seen)}
        >
          "Keep it for them"
        </button>
      }
      if has_card { <button on.click={decline()}>"They decline it"</button> }
      <button on.click={await Server.offers.withdraw(pending.asker.id, @decision.seen)}>
        "Withdraw the offer"
      </button>
      <small class="muted end">"Offered by {@offer.librarian}"</small>
    </div>
  </article>
}
