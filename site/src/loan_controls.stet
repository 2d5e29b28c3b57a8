// The buttons that lend a copy and take it back.
import calls
import time { Date }
import widgets/dialog
import ../../src/catalog { ShownCopy, ShownLoan }
import ../../src/loans
import ./layout { Field }

// `name` tells this copy's buttons from the others' for a screen reader.
pub view LoanButtons(shown: ShownCopy, name: Str) {
  live decision = calls.deciding_on(shown)
  var is_choosing_day = false

  fn save(due: Date) {
    if shown.loan is none {
      await Server.loans.lend(@decision.seen, due)
    } else {
      await Server.loans.move_due(@decision.seen, due)
    }

    @is_choosing_day = false
  }

  if shown.loan is none {
    <button class="small" aria-label="Lend {name}" on.click={@is_choosing_day = true}>
      "Lend"
    </button>
  } else {
    <button
      class="small ghost"
      aria-label="Change date for {name}"
      on.click={@is_choosing_day = true}
    >
      "Change date"
    </button>
    <button
      class="small"
      aria-label="Check in {name}"
      on.click={await Server.loans.take_back(@decision.seen)}
    >
      "Check in"
    </button>
  }
  if @is_choosing_day {
    <dialog.Dialog aria-label="Expected return" on.close={@is_choosing_day = false}>
      <h2>"When will {name} be back?"</h2>
      // allow(unchecked-edit): The call is given the copy as it was seen, which has the old date.
      <form on.submit={await save(form)}>
        <Field
          label="Expected back"
          name="due"
          type="date"
          value={shown.loan?.due}
          required
          autofocus
        />
        <footer>
          <button type="button" on.click={@is_choosing_day = false}>"Cancel"</button>
          <button class="primary">
            if shown.loan is none { "Lend it" } else { "Save" }
          </button>
        </footer>
      </form>
    </dialog.Dialog>
  }
}
