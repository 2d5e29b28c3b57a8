// What a librarian sees beside the queue when no request is open.
import locale
import time { Date }
import ../../src/desk
import ../../src/loans { OutCopy }
import ../../src/to_tell { Untold }
import ./book_views { BookLine }
import ./desk_layout { DeskLayout }
import ./loan_controls { CopyBadges, LoanButtons, row_key }

view DeskScreen() at "/desk" in DeskLayout {
  live queue = await Server.desk.queue()
  live out = await Server.loans.out()
  live untold = await Server.to_tell.list()
  live today = @queue.today

  <title>"Request desk"</title>
  <hgroup>
    <h1>"Today at the desk"</h1>
    <p>{locale.date(@today, :full)}</p>
  </hgroup>
  <dl class="stats card">
    <Figure label="Waiting" count={@queue.waiting.size}/>
    <Figure
      label="To collect"
      count={@queue.pending.count(it => it.offer.is_taken and it.offer.due is none)}
    />
    <Figure label="Due back today" count={@out.count(it => it.shown.loan?.due == @today)}/>
    <Figure
      label="Overdue"
      count={@out.count(it => it.shown.loan is some(loan) and loan.due < @today)}
    />
  </dl>
  if not @untold.is_empty() {
    <h2>"To tell"</h2>
    <ul class="rows card to-tell">
      for it in @untold { <UntoldRow untold={it}/> }
    </ul>
  }
  <h2>"Out on the beach"</h2>
  if @out.is_empty() {
    <p class="empty">"Nothing is out. To lend a book without a request, open it in the catalog."</p>
  } else {
    <ul class="rows card out">
      for it in @out key row_key(it.shown) { <OutRow out={it} today={@today}/> }
    </ul>
  }
}

view Figure(label: Str, count: Int) { <div><dt>{label}</dt><dd>"{count}"</dd></div> }

view UntoldRow(untold: Untold) {
  <li>
    <div>
      <a href="/desk/{untold.visitor_id}">{untold.name}</a>
      <small class="muted">
        "“{untold.book.title}” by {untold.book.author} is no longer kept for them."
      </small>
    </div>
    <button
      class="small"
      aria-label="Told {untold.name} about {untold.book.title}"
      on.click={await Server.to_tell.told(untold.visitor_id, untold.offer_id)}
    >
      "Told"
    </button>
  </li>
}

view OutRow(out: OutCopy, today: Date) {
  <li>
    <BookLine book={out.book}>
      <div class="row tight">
        <CopyBadges shown={out.shown} today={today}/>
        <small class="muted">
          "Copy {out.shown.number}, with {out.shown.loan?.borrower else "a walk-in reader"}"
        </small>
      </div>
    </BookLine>
    <LoanButtons shown={out.shown} name="{out.book.title}, copy {out.shown.number}"/>
  </li>
}
