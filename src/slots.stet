// The supervisor opens interview slots, holds some for emergencies, and removes those not needed.
import calls
import time { Date, TimeOfDay }
import zone { LocalTime }
import server/backend { Now, Staff, Tx, User }
import ../share/dates
import ../share/slot_time { Desk, Minutes, SlotTime, minute_of_day }
import ./access
import ./office
import ./state { Slot, SlotUse, State }

pub type HeldCount = Int where 0 <= it <= 99, "Enter a number from 0 to 99."

pub data Hours {
  first_day: Date,
  last_day: Date,
  includes_weekends: Bool = false,
  opens: TimeOfDay,
  closes: TimeOfDay,
  minutes: Minutes,
  desks: Desk = 1,
  held_each_day: HeldCount = 0,
}

// `skipped` counts those that were over, or that overlapped a slot that was already there.
pub data Opened { count: Int = 0, skipped: Int = 0 }

const max_opened_at_once = 2_000

export mutation open(_: Staff, edit db: State, edit tx: Tx, hours: Hours) -> Opened {
  clock = office.clock(db, tx.now)
  var opened = Opened {}
  for day in hours.days(clock.date) {
    invariant only_free_slots_differ(old db, db)

    wanted = hours.times_on(day)
    times = wanted.filter(at => not at.is_over(clock) and db.count_overlapping(at) == 0)
    opened.count += times.size
    opened.skipped += wanted.size - times.size
    if opened.count > max_opened_at_once {
      fail calls.invalid(
        "That's over {max_opened_at_once.with_commas()} slots. Open fewer days at a time."
      )
    }

    // The day's last slots are the held ones, so that someone who calls that morning can get there.
    for position, at in times {
      db.slots.insert(tx.new_id(), Slot {
        at,
        is_held: position >= times.size - hours.held_each_day,
      })
    }
  }

  if opened.count == 0 {
    fail calls.invalid("Those times have passed, or already have slots.")
  }

  opened
}

fn Hours.days(self, today: Date) -> List<Date> {
  days = office.days_to_plan(today, @first_day, @last_day)
    .filter(day => @includes_weekends or not dates.is_weekend(day))
  if days.is_empty() {
    fail calls.invalid("That's a weekend. Tick “Include weekends” to open it.")
  }

  days
}

fn Hours.times_on(self, day: Date) -> List<SlotTime> {
  first_minute = minute_of_day(@opens)
  turns = (minute_of_day(@closes) - first_minute) / @minutes
  if turns < 1 {
    fail calls.invalid("That leaves no time for an interview.", field: "closes")
  }

  var times = List<SlotTime>()
  for turn in 0..turns {
    start = TimeOfDay.from_ms_since_midnight((first_minute + turn * @minutes) * 60_000)
    for desk in 1..=@desks { times.push(SlotTime { day, start, minutes: @minutes, desk }) }
  }

  times
}

export mutation set_held(staff: Staff, edit db: State, now: Now, id: Text, is_held: Bool) {
  slot = free_slot(db, User.of_staff(staff), office.clock(db, now), id)
  db.slots.put(id, Slot { ..slot, is_held })
}

// If any of them has been booked meanwhile, none is removed.
export mutation remove(staff: Staff, edit db: State, now: Now, ids: List<Text>) {
  clock = office.clock(db, now)
  for done, id in ids {
    invariant every i in 0..done { db.slots.row(ids[i])?.given_to() is none }

    _ = free_slot(db, User.of_staff(staff), clock, id)
  }

  for id in ids {
    invariant only_free_slots_differ(old db, db)

    db.slots.remove(id)
  }
}

// ## Finding slots

pub data ShownSlot { key id: Text, at: SlotTime, is_held: Bool }

pub fn ShownSlot.new(id: Str, slot: Slot) -> ShownSlot {
  ShownSlot { id, at: slot.at, is_held: slot.is_held }
}

pub fn booking_of(db: State, user: User, number: Int) -> ShownSlot? {
  claim is_booking_of(db, number, result)

  (id, slot) = try access.booked_slot(db, user, number)
  ShownSlot(id, slot)
}

// The soonest comes first, and emergency slots are included.
pub fn all_free(db: State, user: User, clock: LocalTime) -> List<ShownSlot> {
  claim every shown in result { is_in_book(db, shown, :free) and not shown.at.is_over(clock) }
  claim result.all_distinct(shown => shown.id)

  // Without this, suggestions could be fair by finding nothing to suggest.
  claim every id: Text {
    if db.slots.row(id) is some(slot)
        and slot.use is :free
        and slot.at.day >= clock.date
        and not slot.at.is_over(clock) {
      result.has(ShownSlot { id, at: slot.at, is_held: slot.is_held })
    }
  }

  access.slots_from(db, user, clock.date)
    .filter(((_, slot)) => slot.use is :free and not slot.at.is_over(clock))
    .map(((id, slot)) => ShownSlot(id, slot))
}

// Returns the slot if it can still be used, and otherwise says why it can't.
pub fn free_slot(db: State, user: User, clock: LocalTime, id: Str) -> Slot {
  slot = access.slot(db, user, id)
  if slot.use is not :free {
    fail calls.invalid("Someone has just booked {slot.at.when_and_where()}.")
  }

  if slot.at.is_over(clock) { fail calls.invalid("{slot.at.when()} has passed.") }
  slot
}

// ## Proofs

spec fn only_free_slots_differ(before: State, after: State) -> Bool {
  every id: Text {
    identical(after.slots.row(id), before.slots.row(id))
      or (before.slots.row(id)?.given_to() is none and after.slots.row(id)?.given_to() is none)
  }
}

pub spec fn is_in_book(db: State, shown: ShownSlot, use: SlotUse) -> Bool {
  db.slots.row(shown.id) == Slot { at: shown.at, is_held: shown.is_held, use }
}

// `booking` is the one slot in the book that's booked for this case, or none if there isn't one.
pub spec fn is_booking_of(db: State, number: Int, booking: ShownSlot?) -> Bool {
  (booking is not some(shown) or is_in_book(db, shown, :booked(number))) and every id: Text {
    if db.slots.row(id)?.use == :booked(number) { booking?.id == id }
  }
}
