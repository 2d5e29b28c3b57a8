// Scenes start on Monday, March 1, 2027, just after 11:00 in Bulgaria.
pub fn march(day: Int) -> Date { Date.of(2027, 3, day) else panic("March has no such day") }
