// Checking a case's fuel reading, and saving it.
import calls
import time { Date }
import server/backend { Tx }
import ../share/fuel { Reading, TankSize }
import ./history
import ./office
import ./state { Case, State }

// An older reading says little about today's tank, and its date is probably a slip.
const max_reading_age_days = 60

// Gives a case a new reading, and leaves it open so that the reading is seen. `tank_size` is none
// if the amount was typed, and `what_happened` begins the line in the history.
pub fn save(
  edit db: State,
  edit tx: Tx,
  number: Int,
  case: Case,
  reading: Reading,
  tank_size: TankSize?,
  what_happened: Str,
) {
  check_is_recent(reading, office.clock(db, tx.now).date)
  db.cases.put(number, Case {
    ..case,
    reading,
    outcome: none,
    tank_size: tank_size else case.tank_size,
  })

  history.record(edit db, edit tx, number, "{what_happened} {describe(reading)}")
}

pub fn check_is_recent(reading: Reading, today: Date) {
  if reading.read_on > today { fail calls.invalid("A reading can't be from the future.") }

  if time.days_between(reading.read_on, today) > max_reading_age_days {
    fail calls.invalid("Ask for a reading from the last {max_reading_age_days} days.")
  }
}

pub fn describe(reading: Reading) -> Text { "{reading.fuel.label}: {reading.amounts_text()}." }
