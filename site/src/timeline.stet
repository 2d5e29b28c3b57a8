// A book laid over the rest of someone's vacation.
import time { Date }
import ../../share/books { Pages }
import ../../share/reading { Wishes }
import ./days

// How the days until departure would be spent.
data Plan { waiting: Int, reading: Int, spare: Int }

fn plan_for(pages: Pages, wishes: Wishes, due: Date?, today: Date) -> Plan {
  claim result.waiting + result.reading + result.spare == reading.reading_days(today, wishes.leaves)
  claim (result.spare >= 0) == reading.can_finish(pages, wishes, reading.first_day(due, today))

  start = reading.first_day(due, today)
  needed = reading.days_to_read(pages, wishes.pace)
  Plan {
    waiting: reading.reading_days(today, start),
    reading: needed,
    spare: reading.reading_days(start, wishes.leaves) - needed,
  }
}

// `due` is none for a copy that's on the shelf.
pub view Timeline(pages: Pages, wishes: Wishes, due: Date?, today: Date) {
  live plan = plan_for(pages, wishes, due, today)
  live total = reading.reading_days(today, wishes.leaves)

  <div class="timeline">
    <div class="bar" class.ticked={@total <= 31} style.--days="{@total}" aria-hidden="true">
      <span class="waiting" style.flex-grow="{@plan.waiting}"></span>
      <span class="reading" style.flex-grow="{@plan.reading}"></span>
      <span class="spare" style.flex-grow="{@plan.spare}"></span>
    </div>
    <p class="legend">
      if @plan.waiting > 0 {
        <span class="waiting">"{@plan.waiting.with_noun("day", "days")} to wait"</span>
      }
      <span class="reading">"{@plan.reading.with_noun("day", "days")} to read"</span>
      <span class="spare">
        if @plan.spare == 0 { "none to spare" } else { "{@plan.spare} to spare" }
      </span>
    </p>
  </div>
}

pub view Availability(due: Date?, today: Date) {
  match due {
    none => <span class="status success">"On the shelf"</span>
    some(day) if day < today => <span class="status danger">
      "Overdue, was due {days.named(day, today)}"
    </span>
    some(day) => <span class="status warning">"Due back {days.named(day, today)}"</span>
  }
}
