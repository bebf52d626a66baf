// The office's settings, and its clock.
import calls { Edit }
import time { Date }
import tzdata
import zone { LocalTime }
import server/backend { Now, Staff, User }
import ../share/forecast { DeliveryDays }
import ../share/fuel { Reading }
import ./delivery_time { Delivery }
import ./outlook { Outlook, Weather }
import ./state { State }

pub data Settings { delivery_days: DeliveryDays, is_weekdays_only: Bool, time_zone: Text }

fn Settings.new(db: State) -> Settings {
  Settings {
    delivery_days: db.delivery_days,
    is_weekdays_only: db.is_weekdays_only,
    time_zone: db.time_zone,
  }
}

// Every date and time in the app is the office's, wherever the server or the reader is.
pub fn clock(db: State, now: Moment) -> LocalTime {
  office_zone = tzdata.load(db.time_zone) else panic("only a known zone is saved")
  office_zone.to_local(now)
}

// All that a case's dates depend on besides its fuel, read once for each request.
pub data Conditions { clock: LocalTime, weather: Weather, delivery: Delivery }

pub fn Conditions.new(db: State, now: Moment) -> Conditions {
  claim result.are_saved_in(db) and result.clock == clock(db, now)

  weather = Map.of(db.weather.all().to_list(), ((day, extra)) => (Int(day.day_number()), extra))
  delivery = Delivery { days: db.delivery_days, is_weekdays_only: db.is_weekdays_only }
  Conditions { clock: clock(db, now), weather, delivery }
}

pub fn Conditions.outlook(self, reading: Reading) -> Outlook {
  Outlook(reading, @weather, @delivery)
}

const max_days_ahead = 180

// Checks a range of days that the supervisor has entered, and lists them.
pub fn days_to_plan(today: Date, first_day: Date, last_day: Date) -> List<Date> {
  if first_day < today {
    fail calls.invalid("That day has passed.", field: "first_day")
  }

  if last_day < first_day {
    fail calls.invalid("The last day can't be before the first.", field: "last_day")
  }

  if time.days_between(today, last_day) > max_days_ahead {
    fail calls.invalid("Choose a day within the next {max_days_ahead} days.", field: "last_day")
  }

  first_day.through(last_day)
}

export query today(_user: User, db: State, now: Now) -> Date { clock(db, now).date }

export query settings(_: Staff, db: State) -> Settings { Settings(db) }

export mutation change_settings(_: Staff, edit db: State, change: Edit<Settings>) -> Settings {
  changed = change.over(Settings(db))
  if tzdata.load(changed.time_zone) is none {
    fail calls.invalid("Choose a time zone from the list.", field: "time_zone")
  }

  db.delivery_days = changed.delivery_days
  db.is_weekdays_only = changed.is_weekdays_only
  db.time_zone = changed.time_zone
  changed
}

export query time_zones(_: Staff, _db: State) -> List<Text> { tzdata.names() }

// ## Proofs

pub spec fn Conditions.are_saved_in(self, db: State) -> Bool {
  @delivery.days == db.delivery_days
    and @delivery.is_weekdays_only == db.is_weekdays_only
    and every day: Date { @weather.get(day.day_number()) == db.weather.row(day) }
}
