// Dates and times, in the words that a worker would say on the phone.
import time { Date, TimeOfDay }
import zone { LocalTime }

const weekday_names: [Str; 7] = ["Mon", "Tue", "Wed", "Thu", "Fri", "Sat", "Sun"]

// For dates near today's, which are far from the calendar's ends.
pub fn days_after(day: Date, count: Int) -> Date { Date.from_day_number(day.day_number() + count) }

pub fn weekday(day: Date) -> Str { weekday_names[time.days_between(day.monday(), day)] }

pub fn is_weekend(day: Date) -> Bool { time.days_between(day.monday(), day) >= 5 }

pub fn month_and_day(day: Date) -> Text {
  "{time.month_names[day.month - 1].first_bytes(3)} {day.day}"
}

pub fn day_text(day: Date) -> Text { "{weekday(day)}, {month_and_day(day)}" }

expect day_text(Date { year: 2027, month: 3, day: 1 }) == "Mon, Mar 1"
expect day_text(Date { year: 2027, month: 12, day: 26 }) == "Sun, Dec 26"

pub fn time_text(at: TimeOfDay) -> Text {
  "{(at.hour + 11) % 12 + 1}:{at.minute.zero_pad(2)} {if at.hour < 12 { "AM" } else { "PM" }}"
}

expect time_text(TimeOfDay { hour: 0, minute: 5, second: 0, ms: 0 }) == "12:05 AM"
expect time_text(TimeOfDay { hour: 12, minute: 30, second: 0, ms: 0 }) == "12:30 PM"

pub fn day_and_time(at: LocalTime) -> Text { "{day_text(at.date)} at {time_text(at.time)}" }

pub fn relative_text(day: Date, today: Date) -> Text {
  match time.days_between(today, day) {
    -1 => "yesterday"
    0 => "today"
    1 => "tomorrow"
    days if days < 0 => "{-days} days ago"
    days => "in {days} days"
  }
}
