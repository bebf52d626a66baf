// The office's settings, and its clock.
import calls { Edit }
import tzdata
import zone { LocalTime }
import server/backend { Staff }
import ../share/forecast { DeliveryDays }
import ./state { State }

pub data Settings { delivery_days: DeliveryDays, time_zone: Text }

fn Settings.new(db: State) -> Settings {
  Settings { delivery_days: db.delivery_days, time_zone: db.time_zone }
}

// Every date and time in the app is the office's, wherever the server or the reader is.
pub fn clock(db: State, now: Moment) -> LocalTime {
  office_zone = tzdata.load(db.time_zone) else panic("only a known zone is saved")
  office_zone.to_local(now)
}

export query settings(_: Staff, db: State) -> Settings { Settings(db) }

export mutation change_settings(_: Staff, edit db: State, change: Edit<Settings>) -> Settings {
  changed = change.over(Settings(db))
  if tzdata.load(changed.time_zone) is none {
    fail calls.invalid("Choose a time zone from the list.", field: "time_zone")
  }

  db.delivery_days = changed.delivery_days
  db.time_zone = changed.time_zone
  changed
}

export query time_zones(_: Staff, _db: State) -> List<Text> { tzdata.names() }
