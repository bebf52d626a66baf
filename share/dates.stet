// Dates and times, in the words that a worker would say on the phone.
import time { Date }

const weekday_names: [Str; 7] = ["Mon", "Tue", "Wed", "Thu", "Fri", "Sat", "Sun"]

// For dates near today's, which are far from the calendar's ends.
pub fn days_after(day: Date, count: Int) -> Date { Date.from_day_number(day.day_number() + count) }

pub fn weekday(day: Date) -> Str { weekday_names[time.days_between(day.monday(), day)] }

pub fn month_and_day(day: Date) -> Text {
  "{time.month_names[day.month - 1].first_bytes(3)} {day.day}"
}

pub fn day_text(day: Date) -> Text { "{weekday(day)}, {month_and_day(day)}" }

expect day_text(Date { year: 2027, month: 3, day: 1 }) == "Mon, Mar 1"
expect day_text(Date { year: 2027, month: 12, day: 26 }) == "Sun, Dec 26"
