// The library's days, which begin at midnight in Bulgaria wherever the server or a phone is.
import calls
import time { Date }
import tzdata
import server/backend { Now, User }

pub const library_zone = tzdata.load("Europe/Sofia") else panic("the tz database has Sofia")

pub fn today(now: Moment) -> Date { library_zone.to_local(now).date }

export query library_day(_: User, now: Now) -> Date { today(now) }

// A date that's further off than this is a slip in the year.
pub fn check_within_a_year(day: Date, now: Moment, field: Str) {
  if day.day_number() - today(now).day_number() > 366 {
    fail calls.invalid("That's more than a year away. Check the year.", field: field)
  }
}

expect "{today(time.parse("2027-07-01T20:59:59Z") else never)}" == "2027-07-01"
expect "{today(time.parse("2027-07-01T21:00:00Z") else never)}" == "2027-07-02"
expect "{today(time.parse("2027-03-01T21:59:59Z") else never)}" == "2027-03-01"
