// Works out when a household's fuel runs out, and the last date on which an interview can help.
import time { Date }
import ../share/forecast { ExtraBurn }
import ../share/fuel { Reading }
import ./delivery_time { Delivery }

// Each cold day's extra burn, by its day number. Any other day burns the usual amount.
pub type Weather = Map<Int, ExtraBurn>

// Fuel that would last for more days than this is treated as running out then.
const horizon = 365

type DayCount = Int where 0 <= it <= horizon

// `runs_out` is the first day that the fuel won't last through, and `delivery` is what
// `last_useful` allows for.
pub data Outlook { runs_out: Date, last_useful: Date, delivery: Delivery }

pub fn Outlook.new(reading: Reading, weather: Weather, delivery: Delivery) -> Outlook {
  spec days = result.runs_out.day_number() - reading.read_on.day_number()

  // The fuel lasts until `runs_out`, and not a day longer.
  claim 0 <= days <= horizon and lasts(reading, weather, days)
  claim days == horizon or not lasts(reading, weather, days + 1)

  // An interview brings fuel by that day just if it's on or before the last useful date.
  claim result.delivery == delivery
  claim delivery.is_last_in_time(result.last_useful.day_number(), result.runs_out.day_number())

  runs_out = reading.read_on.day_number() + days_of_fuel(reading, weather)
  Outlook {
    runs_out: Date.from_day_number(runs_out),
    last_useful: Date.from_day_number(delivery.last_interview(runs_out)),
    delivery,
  }
}

// The day of the reading counts as a whole day's burn. Amounts are scaled by 100, so that a
// percentage needs no rounding.
fn days_of_fuel(reading: Reading, weather: Weather) -> DayCount {
  claim lasts(reading, weather, result)
  claim result == horizon or not lasts(reading, weather, result + 1)

  first_day = reading.read_on.day_number()
  var left = reading.left.units * 100
  for days in 0..horizon {
    invariant 0 <= left and left == reading.left.units * 100 - burned(reading, weather, days)

    needed = reading.daily_use.units * (100 + (weather.get(first_day + days) else 0))
    if needed > left { return days }
    left -= needed
  }

  horizon
}

// ## Proofs
// What follows from these dates, such as that colder is never later, is proved in saved_dates.stet.

// What's burned in the first `days` days from the reading, scaled by 100.
pub spec fn burned(reading: Reading, weather: Weather, days: Int) -> Int {
  if days <= 0 { return 0 }
  extra = weather.get(reading.read_on.day_number() + days - 1) else 0
  burned(reading, weather, days - 1) + reading.daily_use.units * (100 + extra)
}

spec fn lasts(reading: Reading, weather: Weather, days: Int) -> Bool {
  burned(reading, weather, days) <= reading.left.units * 100
}
