// What a visitor asks for, and the arithmetic of finishing a book in time. A form shows the message
// that follows each `where`.
import time { Date }
import ./books { Kind, Language, Pages }

pub type Languages = List<Language>
  where not it.is_empty() and Set.of(it).size == it.size, "Choose at least one language."

pub type Kinds = List<Kind> where Set.of(it).size == it.size, "Choose each kind only once."
pub type Pace = Int where 1 <= it <= 1_000, "Enter from 1 to 1,000 pages a day."
pub type Note = Text where it.char_count() <= 300, "Keep your note to 300 characters."

pub data Wishes {
  languages: Languages,
  kinds: Kinds = [],
  pace: Pace = 50,
  leaves: Date,
  note: Note = "",
}

// The days that someone has for a book which they start on `start`. That day counts, and the day
// that they leave doesn't.
pub fn reading_days(start: Date, leaves: Date) -> Int {
  claim result == leaves.day_number() - start.day_number()

  Int(leaves.day_number()) - start.day_number()
}

// Part of a day counts as a day.
pub fn days_to_read(pages: Pages, pace: Pace) -> Int {
  claim (result - 1) * pace < pages <= result * pace

  pages.ceil_div(pace)
}

pub fn can_finish(pages: Pages, wishes: Wishes, start: Date) -> Bool {
  claim result == (pages <= wishes.pace * (wishes.leaves.day_number() - start.day_number()))

  days_to_read(pages, wishes.pace) <= reading_days(start, wishes.leaves)
}

// The first day that a copy can be read. `due` is none for one on the shelf. The best that can be
// hoped of an overdue copy is that it comes back today.
pub fn first_day(due: Date?, today: Date) -> Date {
  claim result == today or result == due
  claim result.day_number() >= today.day_number()
  claim if due is some(day) { result.day_number() >= day.day_number() }

  if due is some(day) and day.day_number() > today.day_number() { day } else { today }
}

// The last day on which someone could start a book and still finish it.
pub fn last_day_to_start(pages: Pages, wishes: Wishes) -> Date? {
  wishes.leaves.plus_days(-days_to_read(pages, wishes.pace))
}
