// How long fuel takes to arrive after an interview. A day is known here by its day number.
import ../share/forecast { DeliveryDays }

// With `is_weekdays_only`, the dealers neither take orders nor deliver on Saturday and Sunday.
pub data Delivery { days: DeliveryDays, is_weekdays_only: Bool }

// The last day on which an interview brings fuel by `needed_on`.
pub fn Delivery.last_interview(self, needed_on: Int) -> Int {
  claim @is_last_in_time(result, needed_on)

  if not @is_weekdays_only { return needed_on - @days }

  var day = weekday_on_or_before(needed_on)
  for _ in 0..@days { day = weekday_on_or_before(day - 1) }
  day
}

// Day 4, January 5, 1970, was a Monday.
fn weekday_on_or_before(day: Int) -> Int {
  match (day - 4).floor_mod(7) {
    5 => day - 1
    6 => day - 2
    else => day
  }
}

// ## Proofs

// The day that fuel comes after an interview. This counts forward, where the code counts back.
pub spec fn Delivery.arrival(self, interview: Int) -> Int {
  if @is_weekdays_only { weekdays_after(interview, @days) } else { interview + @days }
}

pub spec fn Delivery.is_last_in_time(self, interview: Int, needed_on: Int) -> Bool {
  @arrival(interview) <= needed_on < @arrival(interview + 1)
}

// A weekend counts as the Monday after.
spec fn weekdays_after(day: Int, count: Int) -> Int {
  start = weekday_on_or_after(day)
  if count <= 0 { start } else { weekdays_after(start + 1, count - 1) }
}

// Day 2 was a Saturday.
spec fn weekday_on_or_after(day: Int) -> Int {
  if day.floor_mod(7) == 2 { day + 2 } else if day.floor_mod(7) == 3 { day + 1 } else { day }
}
