// A case as the screens show it, with the dates that are worked out from today's forecast.
import time { Date }
import server/backend { User }
import ../share/fuel { Reading, TankSize }
import ../share/household { Household }
import ../share/outcomes { Outcome }
import ./access
import ./office { Conditions }
import ./outlook { Outlook }
import ./saved_dates
import ./slots { ShownSlot }
import ./state { Case, State }

pub data Summary {
  key number: Int,
  household: Household,
  reading: Reading,
  tank_size: TankSize? = none,
  outlook: Outlook,
  booking: ShownSlot?,
  outcome: Outcome? = none,
  revision: Int = 1,
}

pub fn Summary.new(
  db: State,
  user: User,
  conditions: Conditions,
  number: Int,
  case: Case,
) -> Summary {
  proved require conditions.are_saved_in(db) and db.cases.row(number) == case
  claim result.number == number and result.is_true_to(db)

  proof saved_dates.are_worked_out(db, conditions, case.reading)
  Summary {
    number,
    household: access.household_of(db, user, number),
    reading: case.reading,
    tank_size: case.tank_size,
    outlook: conditions.outlook(case.reading),
    booking: slots.booking_of(db, user, number),
    outcome: case.outcome,
    revision: access.revision_of(db, user, number),
  }
}

pub fn Summary.standing_booking(self, today: Date) -> read ShownSlot? {
  if @booking is some(slot) and not slot.at.has_lapsed(today) { slot } else { none }
}

pub fn of_open_cases(db: State, user: User, conditions: Conditions) -> List<Summary> {
  proved require conditions.are_saved_in(db)
  claim result.map(case => case.number) == open_numbers(db)
  claim every case in result { case.is_true_to(db) }

  access.open_cases(db, user).map(((number, case)) => Summary(db, user, conditions, number, case))
}

// ## Proofs

// It has its case's saved row, the dates that follow, and its slot in the book.
pub spec fn Summary.is_true_to(self, db: State) -> Bool {
  db.cases.row(@number) == Case { reading: @reading, outcome: @outcome, tank_size: @tank_size }
    and saved_dates.are_right(db, @reading, @outlook)
    and slots.is_booking_of(db, @number, @booking)
}

pub spec fn open_numbers(db: State) -> List<Int> {
  db.cases.entries().filter(entry => entry.1.outcome is none).map(entry => entry.0)
}
