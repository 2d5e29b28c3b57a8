// Dates in words. Each `today` is the library's, which may not be the device's.
import locale
import time { Date }

// Gives "Fri, Mar 5".
pub fn short(day: Date) -> Text {
  "{locale.date(day, :short_weekday)}, {locale.date(day, :month_and_day)}"
}

// Gives "today", "tomorrow" or "Fri, Mar 5".
pub fn named(day: Date, today: Date) -> Text {
  match day.day_number() - today.day_number() {
    -1 => "yesterday"
    0 => "today"
    1 => "tomorrow"
    else => short(day)
  }
}
