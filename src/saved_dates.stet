// What a case's dates have to be, given only the weather and the delivery time that are saved. This
// is for claims, and is kept apart from the calculation in outlook.stet.
import time { Date }
import ../share/fuel { Reading }
import ./delivery_time { Delivery }
import ./office { Conditions }
import ./outlook { Outlook }
import ./state { State }

// The fuel lasts until `runs_out` and not a day longer, unless that's a year after the reading. The
// last useful date is the last on which an interview brings fuel by then.
pub spec fn are_right(db: State, reading: Reading, dates: Outlook) -> Bool {
  days = dates.runs_out.day_number() - reading.read_on.day_number()
  0 <= days <= 365
    and lasts(db, reading, days)
    and (days == 365 or not lasts(db, reading, days + 1))
    and dates.delivery == delivery_in(db)
    and delivery_in(db).is_last_in_time(dates.last_useful.day_number(), dates.runs_out.day_number())
}

pub spec fn delivery_in(db: State) -> Delivery {
  Delivery { days: db.delivery_days, is_weekdays_only: db.is_weekdays_only }
}

spec fn lasts(db: State, reading: Reading, days: Int) -> Bool {
  burned(db, reading, days) <= reading.left.units * 100
}

// What's burned in the first `days` days from the reading, scaled by 100.
spec fn burned(db: State, reading: Reading, days: Int) -> Int {
  if days <= 0 { return 0 }
  day = time.date_of_epoch_day(reading.read_on.day_number() + days - 1)
  burned(db, reading, days - 1) + reading.daily_use.units * (100 + (db.weather.row(day) else 0))
}

spec fn is_at_least_as_cold(cold: State, mild: State) -> Bool {
  every day: Date {
    (cold.weather.row(day) else 0) >= (mild.weather.row(day) else 0)
  }
}

// ## What follows for any dates that are right

// This is rule 1 in NOTES.md. It holds too if the delivery has become slower meanwhile.
pub proof fn colder_is_never_later(
  reading: Reading,
  mild: State,
  in_mild: Outlook,
  cold: State,
  in_cold: Outlook,
) {
  require is_at_least_as_cold(cold, mild), cold.delivery_days >= mild.delivery_days
  require cold.is_weekdays_only or not mild.is_weekdays_only
  require are_right(mild, reading, in_mild), are_right(cold, reading, in_cold)
  claim in_cold.last_useful <= in_mild.last_useful

  mild_days = in_mild.runs_out.day_number() - reading.read_on.day_number()
  cold_days = in_cold.runs_out.day_number() - reading.read_on.day_number()

  // Fuel that lasted longer in the cold would have lasted another day in the mild weather too.
  if cold_days > mild_days {
    more_cold_burns_more(reading, mild, mild_days + 1, cold, cold_days)
  }

  // An interview that's too late in the mild weather is too late in the cold too.
  if in_cold.last_useful > in_mild.last_useful {
    delivery_time.is_never_sooner(
      delivery_in(mild),
      in_mild.last_useful.day_number() + 1,
      delivery_in(cold),
      in_cold.last_useful.day_number(),
    )
  }
}

// With the checkbox off, every day counts toward the delivery.
pub proof fn off_counts_calendar_days(db: State, reading: Reading, dates: Outlook) {
  require not db.is_weekdays_only, are_right(db, reading, dates)
  claim dates.last_useful.day_number() + db.delivery_days == dates.runs_out.day_number()
}

// Turning it on leaves the day that fuel runs out, and never makes the last useful date later.
pub proof fn weekdays_are_never_later(
  reading: Reading,
  off: State,
  when_off: Outlook,
  on: State,
  when_on: Outlook,
) {
  require identical(on, State { ..off, is_weekdays_only: true })
  require are_right(off, reading, when_off), are_right(on, reading, when_on)
  claim when_on.runs_out == when_off.runs_out and when_on.last_useful <= when_off.last_useful

  colder_is_never_later(reading, off, when_off, on, when_on)
  off_days = when_off.runs_out.day_number() - reading.read_on.day_number()
  on_days = when_on.runs_out.day_number() - reading.read_on.day_number()

  // The weather is the same, so neither can last longer than the other.
  if on_days > off_days {
    more_cold_burns_more(reading, off, off_days + 1, on, on_days)
  }

  if off_days > on_days {
    more_cold_burns_more(reading, on, on_days + 1, off, off_days)
  }
}

// A household that's interviewed by its last useful date has fuel until the day of its delivery.
pub proof fn in_time_is_never_cold(db: State, reading: Reading, dates: Outlook, interview: Date) {
  require are_right(db, reading, dates), interview <= dates.last_useful
  claim lasts(
    db,
    reading,
    delivery_in(db).arrival(interview.day_number()) - reading.read_on.day_number(),
  )

  until_delivery = delivery_in(db).arrival(interview.day_number()) - reading.read_on.day_number()
  until_empty = dates.runs_out.day_number() - reading.read_on.day_number()
  delivery_time.is_never_sooner(
    delivery_in(db),
    interview.day_number(),
    delivery_in(db),
    dates.last_useful.day_number(),
  )

  // The delivery comes by the day that the fuel runs out, and fewer days burn no more.
  if until_delivery > 0 {
    more_cold_burns_more(reading, db, until_delivery, db, until_empty)
  }
}

proof fn more_cold_burns_more(
  reading: Reading,
  mild: State,
  mild_days: Int,
  cold: State,
  cold_days: Int,
) {
  require is_at_least_as_cold(cold, mild), 0 <= mild_days <= cold_days
  claim burned(mild, reading, mild_days) <= burned(cold, reading, cold_days)

  if cold_days > 0 {
    more_cold_burns_more(reading, mild, min(mild_days, cold_days - 1), cold, cold_days - 1)
  }
}

// ## The calculation gives them

pub proof fn are_worked_out(db: State, conditions: Conditions, reading: Reading) {
  require conditions.are_saved_in(db)
  claim are_right(db, reading, conditions.outlook(reading))

  days = conditions.outlook(reading).runs_out.day_number() - reading.read_on.day_number()
  burns_the_same(db, conditions, reading, days)

  // The fuel also has to fall short of one more day.
  burns_the_same(db, conditions, reading, days + 1)
}

proof fn burns_the_same(db: State, conditions: Conditions, reading: Reading, days: Int) {
  require conditions.are_saved_in(db), days <= 366
  claim outlook.burned(reading, conditions.weather, days) == burned(db, reading, days)

  if days > 0 {
    time.date_round_trip_from_day(reading.read_on.day_number() + days - 1)
    burns_the_same(db, conditions, reading, days - 1)
  }
}
