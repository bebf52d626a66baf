// How much extra fuel the cold burns on each day. It's kept by the day, so that a thaw doesn't give
// back the fuel that last week's cold has burned.
import calls
import time { Date }
import server/backend { Now, Staff, User }
import ../share/dates
import ../share/forecast { ExtraBurn }
import ./office
import ./state { State }

pub data Day { key date: Date, extra: ExtraBurn }
pub data Calendar { today: Date, days: List<Day> }

const weeks_shown = 4

// Whole weeks from this Monday on, with more of them if the cold goes on for longer.
export query calendar(_user: User, db: State, now: Now) -> Calendar {
  today = office.clock(db, now).date
  last_cold_day = db.weather.all().keys().last() else today
  last_monday = max(last_cold_day, dates.days_after(today, 7 * (weeks_shown - 1))).monday()
  shown = today.monday().through(dates.days_after(last_monday, 6))
  Calendar { today, days: shown.map(date => Day { date, extra: db.weather.get(date) else 0 }) }
}

export mutation set(
  _: Staff,
  edit db: State,
  now: Now,
  extra: ExtraBurn,
  first_day: Date,
  last_day: Date,
) {
  spec row = if extra == 0 { none } else { some(extra) }
  claim if succeeds { first_day >= office.clock(old db, now).date }
  claim every day: Date {
    db.weather.row(day)
      == if succeeds and first_day <= day <= last_day { row } else { (old db).weather.row(day) }
  }

  days = office.days_to_plan(office.clock(db, now).date, first_day, last_day)
  for done, day in days {
    invariant every other: Date {
      db.weather.row(other)
        == if days[..done].has(other) { row } else { (old db).weather.row(other) }
    }

    if extra == 0 { db.weather.remove(day) } else { db.weather.put(day, extra) }
  }
}
