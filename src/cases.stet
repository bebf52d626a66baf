// Opening a case, and keeping it up to date.
import calls { Edit, Seen }
import server/backend { Now, Tx, User }
import ../share/fuel { Reading, TankSize }
import ../share/household { Household }
import ../share/phones { Phone, follows_the_rule, how_to_write_a_phone, is_same_phone }
import ./access
import ./duplicates
import ./history
import ./office { Conditions }
import ./outlook { Outlook }
import ./readings
import ./saved_dates
import ./state { Case, State }
import ./summary { Summary }

export query get(user: User, db: State, now: Now, number: Int) -> Summary {
  claim succeeds == (db.cases.row(number) is not none)
  claim if succeeds { result.number == number and result.is_true_to(db) }

  Summary(db, user, Conditions(db, now), number, access.case(db, user, number))
}

// Gives the dates for a reading that hasn't been saved yet.
export query estimate(_user: User, db: State, now: Now, reading: Reading) -> Outlook {
  claim succeeds and saved_dates.are_right(db, reading, result)

  conditions = Conditions(db, now)
  proof saved_dates.are_worked_out(db, conditions, reading)
  conditions.outlook(reading)
}

export query open_with_phone(user: User, db: State, now: Now, phone: Phone) -> List<Summary> {
  open_cases = summary.of_open_cases(db, user, Conditions(db, now))
  open_cases.filter(case => is_same_phone(case.household.phone, phone))
}

// Returns the new case's number. With any reading, `tank_size` is none if the amount was typed.
// allow(mass-assignment): Every field of a Household or a Reading is the worker's to enter.
export mutation open(
  user: User,
  edit db: State,
  edit tx: Tx,
  household: Household,
  reading: Reading,
  tank_size: TankSize? = none,
) -> Int {
  claim if succeeds {
    (old db).cases.row(result) is none and db.cases.row(result) == Case { reading, tank_size }
  }

  check_phone(household.phone)
  readings.check_is_recent(reading, office.clock(db, tx.now).date)
  number = db.cases.size() + 1
  duplicates.check_has_no_other_case(db, user, number, household)
  db.cases.insert(number, Case { reading, tank_size })
  db.households.insert(number, access.seal(household))
  history.record(edit db, edit tx, number, "Opened the case. {readings.describe(reading)}")
  number
}

// allow(mass-assignment): Every field of a Household is the worker's to enter.
export mutation change_household(
  user: User,
  edit db: State,
  edit tx: Tx,
  number: Int,
  change: Edit<Household>,
) -> Household {
  case = access.case(db, user, number)
  saved = access.household_of(db, user, number)
  changed = change.over(saved)
  if changed == saved { return changed }

  if changed.phone != saved.phone { check_phone(changed.phone) }
  if changed.name != saved.name { access.check_may_rename(db, user, tx, number) }
  if case.outcome is none {
    duplicates.check_has_no_other_case(db, user, number, changed)
  }

  db.households.put(number, access.seal(changed))
  history.record(edit db, edit tx, number, describe_edit(saved, changed))
  changed
}

fn check_phone(phone: Phone) {
  if not follows_the_rule(phone) { fail calls.invalid(how_to_write_a_phone, field: "phone") }
}

// An edit overwrites the household's row, so the history is the only record of what it held.
fn describe_edit(saved: Household, changed: Household) -> Text {
  var sentences = [
    ("name", saved.name, changed.name),
    ("phone", saved.phone, changed.phone),
    ("address", saved.address, changed.address),
  ].filter_map(((label, before, after)) => describe_field(label, before, after))

  if changed.is_vulnerable != saved.is_vulnerable {
    sentences.push("They're {if changed.is_vulnerable { "now" } else { "no longer" }} at risk.")
  }

  sentences.join(" ")
}

fn describe_field(label: Str, before: Str, after: Str) -> Text? {
  if after == before { return none }
  if before.is_blank() { return "Added the {label}, “{after}”." }
  if after.is_blank() { return "Removed the {label}, “{before}”." }
  "Changed the {label} from “{before}” to “{after}”."
}

export mutation add_reading(
  user: User,
  edit db: State,
  edit tx: Tx,
  number: Int,
  replaces: Seen<Reading>,
  reading: Reading,
  tank_size: TankSize? = none,
) {
  spec was = (old db).cases.row(number)
  claim if succeeds { was?.outcome is none }
  claim if succeeds {
    db.cases.row(number) == Case { reading, tank_size: tank_size else was?.tank_size }
  }

  case = access.case(db, user, number)
  if case.outcome is not none {
    fail calls.invalid("This case is closed. Reopen it to enter a new reading.")
  }

  replaces.check_unchanged(
    case.reading,
    message: "Someone else has just entered a reading. Check theirs, and save again to replace it.",
  )
  readings.save(edit db, edit tx, number, case, reading, tank_size, "Took a new reading.")
}
