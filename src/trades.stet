// Confirming a trade, and recording a call to its helper. Each is given the bookings that the
// worker saw and read out, and is judged by those, whatever the lists would offer by now.
import calls { Seen }
import zone { LocalTime }
import server/backend { Tx, User }
import ../share/dates
import ../share/outcomes { HelperCallResult }
import ./access
import ./bookings
import ./history
import ./office { Conditions }
import ./slots { ShownSlot }
import ./state { MadeTrade, State }
import ./summary { Summary }
import ./trade_offers { Helper }

// Case `number` takes the helper's slot, and the helper moves to the fallback.
export mutation confirm(
  user: User,
  edit db: State,
  edit tx: Tx,
  number: Int,
  seen: Seen<ShownSlot?>,
  helper_number: Int,
  helper_seen: Seen<ShownSlot?>,
  fallback_id: Text,
) {
  if number == helper_number { fail calls.invalid("A household can't trade with itself.") }

  conditions = Conditions(db, tx.now)
  earlier = case_as_seen(db, user, conditions, number, seen).booking
  helper = helper_as_seen(db, user, conditions, helper_number, helper_seen)
  fallback = fallback_slot(db, user, conditions.clock, number, fallback_id)
  check_may_help(db, user, helper, fallback, conditions.clock)

  // In this order, neither household ever has two slots.
  if earlier is some(booking) { bookings.give_up(edit db, number, booking, conditions.clock) }
  bookings.set_use(edit db, helper.slot.id, :booked(number))
  bookings.set_use(edit db, fallback_id, :booked(helper_number))
  db.trades.insert(helper_number, MadeTrade { number, slot_id: helper.slot.id, fallback_id })

  (sooner, later) =
    (bookings.describe(helper.slot, earlier), bookings.describe(fallback, helper.slot))
  history.record(edit db, edit tx, number, "Traded with case {helper_number}. {sooner}", :booked)
  history.record(edit db, edit tx, helper_number, "Traded to help case {number}. {later}", :booked)
}

export mutation add_call(
  user: User,
  edit db: State,
  edit tx: Tx,
  helper_number: Int,
  helper_seen: Seen<ShownSlot?>,
  outcome: HelperCallResult,
) {
  _ = helper_as_seen(db, user, Conditions(db, tx.now), helper_number, helper_seen)
  text = "Phoned about coming later. {outcome.label}."
  history.record(edit db, edit tx, helper_number, text, :helper_call(outcome))
}

// A trade has two cases, so these refusals say which.
fn case_as_seen(
  db: State,
  user: User,
  conditions: Conditions,
  number: Int,
  seen: Seen<ShownSlot?>,
) -> Summary {
  proved require conditions.are_saved_in(db)

  case = Summary(db, user, conditions, number, access.case(db, user, number))
  name = case.household.name
  if case.outcome is not none { fail calls.invalid("The case for {name} has been closed.") }
  seen.check_unchanged(case.booking, message: "Someone has just changed the interview for {name}.")
  case
}

fn helper_as_seen(
  db: State,
  user: User,
  conditions: Conditions,
  number: Int,
  seen: Seen<ShownSlot?>,
) -> Helper {
  proved require conditions.are_saved_in(db)

  case = case_as_seen(db, user, conditions, number, seen)
  slot = case.booking else fail calls.invalid("{case.household.name} has no interview booked.")
  Helper { case, slot }
}

// It has to be an ordinary slot, and either free or case `number`'s own.
fn fallback_slot(db: State, user: User, clock: LocalTime, number: Int, id: Str) -> ShownSlot {
  slot = access.slot(db, user, id)
  if slot.use != :booked(number) { _ = slots.free_slot(db, user, clock, id) }
  if slot.is_held {
    fail calls.invalid("{slot.at.when_and_where()} is held for emergencies.")
  }

  ShownSlot(id, slot)
}

fn check_may_help(db: State, user: User, helper: Helper, fallback: ShownSlot, clock: LocalTime) {
  name = helper.case.household.name
  if helper.obstacle(db, user, clock) is some(obstacle) {
    fail calls.invalid("{name} {obstacle.reason}.")
  }

  if helper.slot.at.day >= fallback.at.day {
    fail calls.invalid("A trade has to move {name} to a later day.")
  }

  if not helper.can_wait_until(fallback.at.day) {
    last_useful = dates.day_text(helper.case.outlook.last_useful)
    fail calls.invalid(
      "{name} wouldn't have two days to spare. Their last useful date is now {last_useful}."
    )
  }
}
