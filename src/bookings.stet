// Booking, moving and canceling interviews. Each mutation is given the booking that the worker saw,
// so that a screen that's out of date can't undo what a colleague has told a household.
import calls { Seen }
import zone { LocalTime }
import server/backend { Now, Tx, User }
import ../share/roles { Role }
import ./access
import ./history
import ./office
import ./slots { ShownSlot }
import ./state { Slot, SlotUse, State }

// Every slot that can still be booked, soonest first.
export query free_slots(user: User, db: State, now: Now) -> List<ShownSlot> {
  slots.all_free(db, user, office.clock(db, now))
}

// If the household already has a booking, this moves it.
export mutation book(
  user: User,
  edit db: State,
  edit tx: Tx,
  number: Int,
  seen: Seen<ShownSlot?>,
  slot_id: Text,
) {
  spec is_available = (old db).slots.row(slot_id) is some(wanted)
    and wanted.use is :free
    and not wanted.at.is_over(office.clock(old db, old tx.now))
    and (not wanted.is_held or old tx.role >= Role.supervisor.rank())
  spec is_open = (old db).cases.row(number) is some(case) and case.outcome is none

  // It's refused only if the slot can't be had, the case isn't open or the screen is out of date.
  claim succeeds
    == (is_available and is_open and seen.value == slots.booking_of(old db, user, number))

  // The household then has that slot, and no other.
  claim if succeeds {
    every id: Text {
      (db.slots.row(id)?.use == :booked(number)) == (id == slot_id)
    }
  }

  claim leaves_others_alone(old db, db, number)
  claim if succeeds {
    db.history.count_in(:under(number)) > (old db).history.count_in(:under(number))
  }

  clock = office.clock(db, tx.now)
  earlier = booking_as_seen(db, user, number, seen)
  slot = slots.free_slot(db, user, clock, slot_id)
  access.check_may_give(tx, slot)

  if earlier is some(booking) { give_up(edit db, number, booking, clock) }
  db.slots.put(slot_id, Slot { ..slot, use: :booked(number) })
  history.record(edit db, edit tx, number, describe(ShownSlot(slot_id, slot), earlier), :booked)
}

pub fn describe(slot: ShownSlot, earlier: ShownSlot?) -> Text {
  kind = if slot.is_held { "the emergency slot on " } else { "" }
  instead = earlier.map(booking => ", in place of {booking.at.when()}") else ""
  "Booked {kind}{slot.at.when_and_where()}{instead}."
}

export mutation cancel(
  user: User,
  edit db: State,
  edit tx: Tx,
  number: Int,
  seen: Seen<ShownSlot?>,
) {
  claim succeeds == has_this_booking(old db, user, number, seen.value)
  claim if succeeds {
    every id: Text { db.slots.row(id)?.use != :booked(number) }
  }

  claim leaves_others_alone(old db, db, number)

  booking = booking_as_seen(db, user, number, seen) else fail calls.invalid(not_booked)
  give_up(edit db, number, booking, office.clock(db, tx.now))
  history.record(edit db, edit tx, number, "Canceled the interview on {booking.at.when()}.")
}

export mutation mark_missed(
  user: User,
  edit db: State,
  edit tx: Tx,
  number: Int,
  seen: Seen<ShownSlot?>,
) {
  spec has_begun =
    seen.value is some(shown) and shown.at.has_begun(office.clock(old db, old tx.now))
  claim succeeds == (has_this_booking(old db, user, number, seen.value) and has_begun)
  claim if succeeds {
    seen.value is some(shown) and db.slots.row(shown.id)?.use == :missed(number)
  }

  claim leaves_others_alone(old db, db, number)

  booking = booking_as_seen(db, user, number, seen) else fail calls.invalid(not_booked)
  if not booking.at.has_begun(office.clock(db, tx.now)) {
    fail calls.invalid("That interview hasn't begun. If they aren't coming, cancel it.")
  }

  set_use(edit db, booking.id, :missed(number))
  history.record(edit db, edit tx, number, "Missed the interview on {booking.at.when()}.")
}

const not_booked = "This household has no interview booked."

fn booking_as_seen(db: State, user: User, number: Int, seen: Seen<ShownSlot?>) -> ShownSlot? {
  _ = access.open_case(db, user, number)
  booking = slots.booking_of(db, user, number)
  seen.check_unchanged(
    booking,
    message: "Someone else has just changed this household's interview. Check it, and try again.",
  )
  booking
}

// A slot that's over is no use to anyone else, so the book keeps whose it was.
pub fn give_up(edit db: State, number: Int, booking: ShownSlot, clock: LocalTime) {
  set_use(edit db, booking.id, if booking.at.is_over(clock) { :missed(number) } else { :free })
}

pub fn set_use(edit db: State, slot_id: Str, use: SlotUse) {
  _ = db.slots.update(slot_id, slot => { slot.use = use })
}

// ## Proofs

spec fn has_this_booking(db: State, user: User, number: Int, shown: ShownSlot?) -> Bool {
  db.cases.row(number) is some(case)
    and case.outcome is none
    and shown is not none
    and shown == slots.booking_of(db, user, number)
}

// No slot is taken from another household or given to one, and theirs are just as they were.
pub spec fn leaves_others_alone(before: State, after: State, number: Int) -> Bool {
  every id: Text {
    identical(after.slots.row(id), before.slots.row(id))
      or ((before.slots.row(id)?.given_to() else number) == number
        and (after.slots.row(id)?.given_to() else number) == number)
  }
}
