// What a visitor asks for, and the arithmetic of finishing a book in time. A form shows the message
// that follows each `where`.
import time { Date }
import ./books { Kind, Language }

pub type Languages = List<Language>
  where not it.is_empty() and Set.of(it).size == it.size, "Choose at least one language."

pub type Kinds = List<Kind> where Set.of(it).size == it.size, "Choose each kind only once."
pub type Pace = Int where 1 <= it <= 1_000, "Enter from 1 to 1,000 pages a day."
pub type Note = Text where it.char_count() <= 300, "Keep your note to 300 characters."

pub data Wishes {
  languages: Languages,
  kinds: Kinds = [],
  pace: Pace = 50,
  leaves: Date,
  note: Note = "",
}

// The days that someone has for a book which they start on `start`. That day counts, and the day
// that they leave doesn't.
pub fn reading_days(start: Date, leaves: Date) -> Int {
  claim result == leaves.day_number() - start.day_number()

  Int(leaves.day_number()) - start.day_number()
}
