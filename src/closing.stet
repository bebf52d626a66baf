// Closing a case, and opening it again. A closed case is on no list, so each of these is refused if
// anything has happened to the case since the worker saw it.
import calls { Seen }
import server/backend { Tx, User }
import ../share/fuel { Reading, TankSize }
import ../share/outcomes { Outcome }
import ./access
import ./bookings
import ./duplicates
import ./history
import ./office
import ./readings
import ./slots
import ./state { Case, State }

export mutation close(
  user: User,
  edit db: State,
  edit tx: Tx,
  number: Int,
  revision: Seen<Int>,
  outcome: Outcome,
) {
  // An open case is closed just when the worker has seen all of its history.
  spec was = (old db).cases.row(number)
  claim succeeds
    == (was is some(case)
      and case.outcome is none
      and revision.value == (old db).history.count_in(:under(number)))
  claim if succeeds {
    was is some(case) and db.cases.row(number) == Case { ..case, outcome }
  }

  claim bookings.leaves_others_alone(old db, db, number)

  case = access.open_case(db, user, number)
  check_revision(db, user, number, revision)

  if slots.booking_of(db, user, number) is some(booking) {
    clock = office.clock(db, tx.now)

    // Someone who was seen early doesn't need their slot, so it goes back in the book.
    if outcome is :interviewed and booking.at.has_begun(clock) {
      bookings.set_use(edit db, booking.id, :attended(number))
    } else {
      bookings.give_up(edit db, number, booking, clock)
    }
  }

  db.cases.put(number, Case { ..case, outcome })
  history.record(edit db, edit tx, number, "Closed the case. {outcome.label}.")
}

// The household may have had a delivery since its last reading, so this takes a new one.
export mutation reopen(
  user: User,
  edit db: State,
  edit tx: Tx,
  number: Int,
  revision: Seen<Int>,
  reading: Reading,
  tank_size: TankSize? = none,
) {
  spec was = (old db).cases.row(number)
  spec today = office.clock(old db, old tx.now).date
  claim if succeeds { was?.outcome is not none }
  claim if succeeds { revision.value == (old db).history.count_in(:under(number)) }
  claim if succeeds {
    db.cases.row(number) == Case { reading, tank_size: tank_size else was?.tank_size }
  }

  claim if succeeds { 0 <= today.day_number() - reading.read_on.day_number() <= 60 }

  case = access.case(db, user, number)
  if case.outcome is none { fail calls.invalid("This case is already open.") }
  check_revision(db, user, number, revision)
  readings.save(edit db, edit tx, number, case, reading, tank_size, "Reopened the case.")

  // This is last so that a worker hears of a bad reading first. A refusal still saves nothing.
  duplicates.check_has_no_other_case(db, user, number, access.household_of(db, user, number))
}

fn check_revision(db: State, user: User, number: Int, seen: Seen<Int>) {
  seen.check_unchanged(
    access.revision_of(db, user, number),
    message: "Someone else has just updated this case. Read its history, and try again.",
  )
}
