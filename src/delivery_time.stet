// How long fuel takes to arrive after an interview. A day is known here by its day number.
import time { Date }
import ../share/forecast { DeliveryDays }

// With `is_weekdays_only`, the dealers neither take orders nor deliver on Saturday and Sunday.
pub data Delivery { days: DeliveryDays, is_weekdays_only: Bool }

// The last day on which an interview brings fuel by `needed_on`.
pub fn Delivery.last_interview(self, needed_on: Int) -> Int {
  claim @is_last_in_time(result, needed_on)

  if not @is_weekdays_only { return needed_on - @days }

  var day = weekday_on_or_before(needed_on)
  for counted in 0..@days {
    invariant weekdays_after(day, counted) <= needed_on < weekdays_after(day + 1, counted)

    day = weekday_on_or_before(day - 1)
  }

  day
}

// Moving an interview from the day `than` only brings its fuel sooner if it's to before this day.
// If the dealers don't work weekends, that's Saturday for a Saturday, a Sunday or a Monday.
pub fn Delivery.first_day_no_sooner(self, than: Date) -> Date {
  claim every day: Date { (day < result) == @is_sooner(day, than) } by {
    earlier_order_comes_sooner(day.day_number(), than.day_number(), @days)
  }

  if not @is_weekdays_only { return than }
  Date.from_day_number(weekday_on_or_before(than.day_number() - 1) + 1)
}

// Day 4, January 5, 1970, was a Monday.
fn weekday_on_or_before(day: Int) -> Int {
  match (day - 4).floor_mod(7) {
    5 => day - 1
    6 => day - 2
    else => day
  }
}

// ## Proofs

// The day that fuel comes after an interview. This counts forward, where the code counts back.
pub spec fn Delivery.arrival(self, interview: Int) -> Int {
  if @is_weekdays_only { weekdays_after(interview, @days) } else { interview + @days }
}

// An interview on `day` brings fuel on an earlier day than one on `than` does.
pub spec fn Delivery.is_sooner(self, day: Date, than: Date) -> Bool {
  @arrival(day.day_number()) < @arrival(than.day_number())
}

pub spec fn Delivery.is_last_in_time(self, interview: Int, needed_on: Int) -> Bool {
  @arrival(interview) <= needed_on < @arrival(interview + 1)
}

// A weekend counts as the Monday after.
spec fn weekdays_after(day: Int, count: Int) -> Int {
  start = weekday_on_or_after(day)
  if count <= 0 { start } else { weekdays_after(start + 1, count - 1) }
}

// Day 2 was a Saturday.
spec fn weekday_on_or_after(day: Int) -> Int {
  if day.floor_mod(7) == 2 { day + 2 } else if day.floor_mod(7) == 3 { day + 1 } else { day }
}

// Fuel never comes sooner for a later interview, more days, or dealers who stop working weekends.
pub proof fn is_never_sooner(quick: Delivery, early: Int, slow: Delivery, late: Int) {
  require early <= late,
    quick.days <= slow.days,
    slow.is_weekdays_only or not quick.is_weekdays_only
  claim quick.arrival(early) <= slow.arrival(late)

  more_weekdays_end_later(early, quick.days, late, slow.days)
}

proof fn more_weekdays_end_later(early: Int, few: Int, late: Int, many: Int) {
  require early <= late, 0 <= few <= many
  claim early + few <= weekdays_after(early, few) <= weekdays_after(late, many)

  if few > 0 {
    more_weekdays_end_later(
      weekday_on_or_after(early) + 1,
      few - 1,
      weekday_on_or_after(late) + 1,
      many - 1,
    )
  } else if many > 0 {
    more_weekdays_end_later(early, 0, weekday_on_or_after(late) + 1, many - 1)
  }
}

proof fn earlier_order_comes_sooner(day: Int, other: Int, count: Int) {
  claim (weekday_on_or_after(day) < weekday_on_or_after(other))
    == (weekdays_after(day, count) < weekdays_after(other, count))

  if count > 0 {
    earlier_order_comes_sooner(
      weekday_on_or_after(day) + 1,
      weekday_on_or_after(other) + 1,
      count - 1,
    )
  }
}

// Nobody counts on these dealers to take an order or to deliver on what the calendar calls a
// Saturday or a Sunday.
pub proof fn needs_no_weekend(delivery: Delivery, interview: Date, comes_on: Date, needed_on: Int) {
  require delivery.is_weekdays_only
  claim if comes_on.day_number() == delivery.arrival(interview.day_number()) {
    comes_on.weekday() <= 5
  }

  claim if delivery.is_last_in_time(interview.day_number(), needed_on) { interview.weekday() <= 5 }

  ends_on_a_weekday(interview.day_number(), delivery.days)
}

proof fn ends_on_a_weekday(day: Int, count: Int) {
  claim weekday_on_or_after(weekdays_after(day, count)) == weekdays_after(day, count)

  if count > 0 { ends_on_a_weekday(weekday_on_or_after(day) + 1, count - 1) }
}
