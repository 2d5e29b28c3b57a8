// Where a copy is, and the buttons that lend it and take it back.
import calls
import time { Date }
import widgets/dialog
import widgets/toasts
import ../../src/catalog { ShownCopy, ShownLoan }
import ../../src/loans
import ./layout { Field }
import ./timeline { Availability }

var freed_ids = List<Text>()

// A check-in can take an offer off another copy. That copy's row then starts over, or the page
// would stop its next press as if someone else had changed it.
pub fn row_key(shown: ShownCopy) -> (Text, Int) {
  (shown.id, @freed_ids.count(it => it == shown.id))
}

pub view CopyBadges(shown: ShownCopy, today: Date) {
  <Availability due={shown.loan?.due} today={today}/>
  if shown.offered_to is some(visitor) {
    <span class="badge primary">"On offer to {visitor}"</span>
  }
}

// `name` tells this copy's buttons from the others' for a screen reader.
pub view LoanButtons(shown: ShownCopy, name: Str) {
  live decision = calls.deciding_on(shown)
  var is_choosing_day = false

  fn save(due: Date) {
    if shown.loan is none {
      await Server.loans.lend(@decision.seen, due)
    } else {
      await Server.loans.move_due(@decision.seen, due)
    }

    @is_choosing_day = false
  }

  action check_in() {
    skip if running

    arrival = await Server.loans.take_back(@decision.seen)
    if arrival.freed_copy_id is some(id) { @freed_ids.push(id) }
    reminder = arrival.kept_for.map(visitor => "Put it aside for {visitor}.")
    toasts.show("Checked in. {reminder else "It can go back on the shelf."}", kind: :success)
  }

  if shown.loan is none and shown.offered_to is none {
    <button class="small" aria-label="Lend {name}" on.click={@is_choosing_day = true}>
      "Lend"
    </button>
  } else if shown.loan is not none {
    <button
      class="small ghost"
      aria-label="Change date for {name}"
      on.click={@is_choosing_day = true}
    >
      "Change date"
    </button>
    <button class="small" aria-label="Check in {name}" on.click={check_in()}>"Check in"</button>
  }
  if @is_choosing_day {
    <dialog.Dialog aria-label="Expected return" on.close={@is_choosing_day = false}>
      <h2>"When will {name} be back?"</h2>
      // allow(unchecked-edit): The call is given the copy as it was seen, which has the old date.
      <form on.submit={await save(form)}>
        <Field
          label="Expected back"
          name="due"
          type="date"
          value={shown.loan?.due}
          required
          autofocus
        />
        <footer>
          <button type="button" on.click={@is_choosing_day = false}>"Cancel"</button>
          <button class="primary">
            if shown.loan is none { "Lend it" } else { "Save" }
          </button>
        </footer>
      </form>
    </dialog.Dialog>
  }
}
