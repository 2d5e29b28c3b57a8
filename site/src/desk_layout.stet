// The queue of requests, which stays beside whichever one is open.
import icons { Icon }
import router
import time { Date }
import ../../src/desk { Asker, InLine, Pending }
import ./days
import ./layout { Shell }
import ./new_request { NewRequestLink }
import ./wish_summary { languages_of }

pub view DeskLayout(children: view()) in Shell {
  live queue = await Server.desk.queue()

  <div class="desk" class.has-request={router.segments().size > 1}>
    <aside class="stack" aria-label="Requests">
      <hgroup>
        <h1>"Requests"</h1>
        <p>"Fewest choices first"</p>
      </hgroup>
      <div class="row">
        <NewRequestLink/>
        <a class="button ghost" href="/desk/cards"><Icon name={icons.search}/>"Find a card"</a>
      </div>
      if @queue.waiting.is_empty() { <p class="empty">"Nobody is waiting for a suggestion."</p> }
      <ul class="queue waiting">
        for in_line in @queue.waiting key in_line.asker.id {
          <WaitingRow in_line={in_line} today={@queue.today}/>
        }
      </ul>
      if not @queue.pending.is_empty() {
        <h2>"On offer"</h2>
        <ul class="queue pending">
          for pending in @queue.pending key pending.asker.id { <PendingRow pending={pending}/> }
        </ul>
      }
    </aside>
    <div class="pane">children()</div>
  </div>
}

view RequestLink(asker: Asker, children: view()) {
  <li>
    <a href="/desk/{asker.id}" aria-current={if router.segments().last() == asker.id { "page" }}>
      children()
    </a>
  </li>
}

view WaitingRow(in_line: InLine, today: Date) {
  live count = in_line.choice_count
  live wishes = in_line.asker.wishes

  <RequestLink asker={in_line.asker}>
    <span class="count" class.none-left={@count == 0} class.few={@count is 1 | 2}>
      <b>"{@count}"</b>
      <small>
        if @count == 1 { "choice" } else { "choices" }
      </small>
    </span>
    <span class="who">
      <strong>{in_line.asker.name}</strong>
      <small>{languages_of(@wishes)}</small>
      <small>"Leaves {days.named(@wishes.leaves, today)}"</small>
    </span>
  </RequestLink>
}

view PendingRow(pending: Pending) {
  <RequestLink asker={pending.asker}>
    <span class="who">
      <strong>{pending.asker.name}</strong>
      <small>{pending.offer.book.title}</small>
    </span>
    if not pending.offer.is_taken {
      <span class="badge">"Deciding"</span>
    } else if pending.offer.due is none {
      <span class="badge success">"To collect"</span>
    } else {
      <span class="badge warning">"Not back yet"</span>
    }
  </RequestLink>
}
