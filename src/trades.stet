// Confirming a trade, and recording a call to its helper. Each is given the bookings that the
// worker saw and read out, and is judged by those, whatever the lists would offer by now.
import calls { Seen }
import zone { LocalTime }
import server/backend { Tx, User }
import ../share/dates
import ../share/outcomes { HelperCallResult }
import ./access
import ./bookings
import ./history
import ./office { Conditions }
import ./slots { ShownSlot }
import ./state { MadeTrade, State }
import ./summary { Summary }
import ./trade_offers { Helper }
import ./trade_rules { can_move, can_spare, has_only_ordinary_slot, is_open_with, may_be_asked }

// Case `number` takes the helper's slot, and the helper moves to the fallback.
export mutation confirm(
  user: User,
  edit db: State,
  edit tx: Tx,
  number: Int,
  seen: Seen<ShownSlot?>,
  helper_number: Int,
  helper_seen: Seen<ShownSlot?>,
  fallback_id: Text,
) {
  spec clock = office.clock(old db, old tx.now)
  spec are_as_seen = number != helper_number
    and is_open_with(old db, user, number, seen.value)
    and is_open_with(old db, user, helper_number, helper_seen.value)

  // It's refused only if a case or a booking has changed, or the helper can't have the fallback.
  claim succeeds
    == (are_as_seen
      and helper_seen.value is some(sooner)
      and (old db).slots.row(fallback_id) is some(later)
      and (later.use is :free or later.use == :booked(number))
      and not later.is_held
      and can_move(old db, helper_number, sooner, later.at.day, clock)
      and may_be_asked(old db, user, helper_number, clock.date))

  // It changes nothing, or leaves both households booked, the helper with two days to spare, and
  // everyone else's booking as it was.
  claim if fails { identical(db, old db) }
  claim if succeeds {
    helper_seen.value is some(sooner) and has_only_ordinary_slot(db, number, sooner.id)
  }

  claim if succeeds { has_only_ordinary_slot(db, helper_number, fallback_id) }
  claim if succeeds {
    db.slots.row(fallback_id) is some(later) and can_spare(old db, helper_number, later.at.day, 2)
  }

  claim trade_rules.leaves_others_alone(old db, db, number, helper_number)

  // The dates that were checked still stand afterward.
  claim identical(db, State { ..old db, slots: db.slots, trades: db.trades, history: db.history })

  if number == helper_number { fail calls.invalid("A household can't trade with itself.") }

  conditions = Conditions(db, tx.now)
  earlier = case_as_seen(db, user, conditions, number, seen).booking
  helper = helper_as_seen(db, user, conditions, helper_number, helper_seen)
  fallback = fallback_slot(db, user, conditions.clock, number, fallback_id)
  check_may_help(db, user, helper, fallback, conditions.clock)
  prove can_spare(db, helper_number, fallback.at.day, 2)

  move_both(edit db, number, earlier, helper, fallback, conditions.clock)
  db.trades.insert(helper_number, MadeTrade { number, slot_id: helper.slot.id, fallback_id })
  record_both(edit db, edit tx, number, earlier, helper, fallback)
}

fn move_both(
  edit db: State,
  number: Int,
  earlier: ShownSlot?,
  helper: Helper,
  fallback: ShownSlot,
  clock: LocalTime,
) {
  proved require number != helper.case.number and not helper.slot.is_held and not fallback.is_held
  proved require slots.is_booking_of(db, number, earlier)
  proved require slots.is_booking_of(db, helper.case.number, helper.slot)
  proved require slots.is_in_book(db, fallback, :free)
    or slots.is_in_book(db, fallback, :booked(number))
  claim has_only_ordinary_slot(db, number, helper.slot.id)
  claim has_only_ordinary_slot(db, helper.case.number, fallback.id)
  claim trade_rules.leaves_others_alone(old db, db, number, helper.case.number)
  claim db.slots.row(fallback.id)?.at == fallback.at

  // In this order, neither household ever has two slots.
  if earlier is some(booking) { bookings.give_up(edit db, number, booking, clock) }
  bookings.set_use(edit db, helper.slot.id, :booked(number))
  bookings.set_use(edit db, fallback.id, :booked(helper.case.number))
}

fn record_both(
  edit db: State,
  edit tx: Tx,
  number: Int,
  earlier: ShownSlot?,
  helper: Helper,
  fallback: ShownSlot,
) {
  claim db.history.count_in(:under(number)) > (old db).history.count_in(:under(number))
  claim db.history.count_in(:under(helper.case.number))
    > (old db).history.count_in(:under(helper.case.number))

  sooner = "Traded with case {helper.case.number}. {bookings.describe(helper.slot, earlier)}"
  later = "Traded to help case {number}. {bookings.describe(fallback, helper.slot)}"
  history.record(edit db, edit tx, number, sooner, :booked)
  history.record(edit db, edit tx, helper.case.number, later, :booked)
}

export mutation add_call(
  user: User,
  edit db: State,
  edit tx: Tx,
  helper_number: Int,
  helper_seen: Seen<ShownSlot?>,
  outcome: HelperCallResult,
) {
  _ = helper_as_seen(db, user, Conditions(db, tx.now), helper_number, helper_seen)
  text = "Phoned about coming later. {outcome.label}."
  history.record(edit db, edit tx, helper_number, text, :helper_call(outcome))
}

// A trade has two cases, so these refusals say which.
fn case_as_seen(
  db: State,
  user: User,
  conditions: Conditions,
  number: Int,
  seen: Seen<ShownSlot?>,
) -> Summary {
  proved require conditions.are_saved_in(db)

  case = Summary(db, user, conditions, number, access.case(db, user, number))
  name = case.household.name
  if case.outcome is not none { fail calls.invalid("The case for {name} has been closed.") }
  seen.check_unchanged(case.booking, message: "Someone has just changed the interview for {name}.")
  case
}

fn helper_as_seen(
  db: State,
  user: User,
  conditions: Conditions,
  number: Int,
  seen: Seen<ShownSlot?>,
) -> Helper {
  proved require conditions.are_saved_in(db)

  case = case_as_seen(db, user, conditions, number, seen)
  slot = case.booking else fail calls.invalid("{case.household.name} has no interview booked.")
  Helper { case, slot }
}

// It has to be an ordinary slot, and either free or case `number`'s own.
fn fallback_slot(db: State, user: User, clock: LocalTime, number: Int, id: Str) -> ShownSlot {
  slot = access.slot(db, user, id)
  if slot.use != :booked(number) { _ = slots.free_slot(db, user, clock, id) }
  if slot.is_held {
    fail calls.invalid("{slot.at.when_and_where()} is held for emergencies.")
  }

  ShownSlot(id, slot)
}

fn check_may_help(db: State, user: User, helper: Helper, fallback: ShownSlot, clock: LocalTime) {
  proved require helper.case.is_true_to(db) and helper.case.booking == helper.slot
  proved require helper.case.household == access.household_of(db, user, helper.case.number)
  claim succeeds
    == (can_move(db, helper.case.number, helper.slot, fallback.at.day, clock)
      and may_be_asked(db, user, helper.case.number, clock.date))

  proof trade_rules.summary_tells_days_to_spare(db, helper.case, fallback.at.day, 2)
  name = helper.case.household.name
  if helper.obstacle(db, user, clock) is some(obstacle) {
    fail calls.invalid("{name} {obstacle.reason}.")
  }

  if helper.slot.at.day >= fallback.at.day {
    fail calls.invalid("A trade has to move {name} to a later day.")
  }

  if not helper.can_wait_until(fallback.at.day) {
    last_useful = dates.day_text(helper.case.outlook.last_useful)
    fail calls.invalid(
      "{name} wouldn't have two days to spare. Their last useful date is now {last_useful}."
    )
  }
}
