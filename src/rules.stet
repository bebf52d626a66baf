// The tests that `State.rules` and `State.invariants` make of every change. Each compares the State
// before the change with the State after it. A row is none before it's added and once it's removed.
import server/members { Members }
import server/private_rows { Reader }
import ../share/roles { Role }
import ./office
import ./state { SlotUse, State }

// ## Settings and weather

pub fn same_settings(before: State, after: State) -> Bool {
  after.delivery_days == before.delivery_days
    and after.is_weekdays_only == before.is_weekdays_only
    and after.time_zone == before.time_zone
}

pub fn same_weather(before: State, after: State) -> Bool {
  after.weather.all_changes(before.weather, (_, _, _) => false)
}

pub fn same_past_weather(before: State, after: State, now: Moment) -> Bool {
  today = office.clock(before, now).date
  after.weather.all_changes(before.weather, (day, _, _) => day >= today)
}

// ## Slots

pub fn same_schedule(before: State, after: State) -> Bool {
  after.slots.all_changes(before.slots, (_, was, slot) => {
    was?.at == slot?.at and was?.is_held == slot?.is_held
  })
}

pub fn no_held_slot_given(before: State, after: State) -> Bool {
  after.slots.all_changes(before.slots, (_, was, slot) => {
    was?.is_held != true or slot?.given_to() is none or slot?.given_to() == was?.given_to()
  })
}

// A slot is given to a case, so a new name on that case would pass it to another household.
pub fn no_held_slot_renamed(before: State, after: State, now: Moment, reader: Reader) -> Bool {
  after.households.all_changes(before.households, (number, was, household) => {
    earlier = was else return true
    (_, slot) = after.slots.find(it => it.booked_case, number) else return true
    not slot.is_held
      or slot.at.is_over(office.clock(before, now))
      or household?.read(reader)?.name == earlier.read(reader)?.name
  })
}

pub fn no_slot_taken_away(before: State, after: State) -> Bool {
  after.slots.all_changes(before.slots, (_, was, slot) => {
    number = was?.given_to() else return true
    slot?.at == was?.at and (slot?.given_to() is none or slot?.given_to() == number)
  })
}

// Moving a household frees its own slot, so the only one that may be booked is the one that lost
// it.
pub fn nobody_is_bumped(before: State, after: State) -> Bool {
  after.slots.all_changes(before.slots, (_, was, slot) => {
    some(:booked(loser)) = was?.use else return true
    slot?.use == was?.use
      or after.slots.all_new_values(
        before.slots,
        other => other.use,
        use => use is not :booked(winner) or winner == loser,
      )
  })
}

pub fn attendance_is_kept(before: State, after: State) -> Bool {
  after.slots.all_old_rows(before.slots, was => was.use is :free | :booked(_))
}

pub fn attendance_follows_booking(before: State, after: State, now: Moment) -> Bool {
  clock = office.clock(before, now)
  after.slots.all_changes(before.slots, (_, was, slot) => match slot?.use {
    some(:attended(number)) | some(:missed(number)) =>
      was is some(booking) and booking.use == :booked(number) and booking.at.has_begun(clock)
    else => true
  })
}

pub fn no_past_slot_freed(before: State, after: State, now: Moment) -> Bool {
  clock = office.clock(before, now)
  after.slots.all_changes(before.slots, (_, was, slot) => {
    earlier = was else return true
    earlier.use is :free or slot?.use != :free or not earlier.at.is_over(clock)
  })
}

pub fn no_past_slot_booked(before: State, after: State, now: Moment) -> Bool {
  clock = office.clock(before, now)
  after.slots.all_new_values(
    before.slots,
    slot => (slot.use, slot.at),
    ((use, at)) => use is not :booked(_) or not at.is_over(clock),
  )
}

pub fn slots_are_apart(before: State, after: State) -> Bool {
  // A slot overlaps itself.
  after.slots.all_new_values(before.slots, slot => slot.at, at => after.count_overlapping(at) == 1)
}

// ## Trades

// `State.rules` lets a trade off the two rules against taking a slot, and relies on this instead.
pub fn trades_are_whole(before: State, after: State) -> Bool {
  after.trades.all_changes(before.trades, (helper, _, made) => {
    trade = made else return true
    had_fallback = before.slots.get(trade.fallback_id)?.use == :booked(trade.number)
    fallback_use: SlotUse = if had_fallback { :booked(trade.number) } else { :free }

    // Any other slot that changes is one that the household has given up.
    moves_nobody_else = after.slots.all_changes(before.slots, (id, was, slot) => {
      is_given_up = was?.use == :booked(trade.number)
        and (slot?.use == :free or slot?.use == :missed(trade.number))
      slot?.at == was?.at
        and slot?.is_held == was?.is_held
        and (id == trade.slot_id or id == trade.fallback_id or is_given_up)
    })

    trade.number != helper
      and passes(before, after, trade.slot_id, from: :booked(helper), to: trade.number)
      and passes(before, after, trade.fallback_id, from: fallback_use, to: helper)
      and moves_nobody_else
  })
}

// Whether this is an ordinary slot that the change has booked for case `to`.
fn passes(before: State, after: State, id: Str, from: SlotUse, to: Int) -> Bool {
  was = before.slots.get(id) else return false
  not was.is_held and was.use == from and after.slots.get(id)?.use == :booked(to)
}

// A helper's number is its trade's key, so a second trade would have to replace the first.
pub fn trades_are_kept(before: State, after: State) -> Bool {
  after.trades.all_old_rows(before.trades, _ => false)
}

// ## Cases

pub fn records_are_kept(before: State, after: State) -> Bool {
  after.cases.all_changes(before.cases, (_, _, case) => case is not none)
    and after.households.all_changes(before.households, (_, _, household) => household is not none)
    and after.history.all_old_rows(before.history, _ => false)
}

// Only an open case is booked or ranked, so a reading on any other would go unseen.
pub fn new_readings_are_open(before: State, after: State) -> Bool {
  after.cases.all_changes(before.cases, (_, was, case) => {
    case?.reading == was?.reading or case?.outcome is none
  })
}

// Closing a case relies on this and the next to notice a screen that's out of date.
pub fn case_changes_are_recorded(before: State, after: State) -> Bool {
  after.cases.all_changes(before.cases, (number, _, _) => history_grew(before, after, number))
    and after.households.all_changes(
      before.households,
      (number, _, _) => history_grew(before, after, number),
    )
}

pub fn slot_changes_are_recorded(before: State, after: State) -> Bool {
  for_who_had_it = after.slots.all_old_rows(before.slots, was => {
    number = was.given_to() else return true
    history_grew(before, after, number)
  })

  for_who_gets_it = after.slots.all_new_values(
    before.slots,
    slot => slot.given_to(),
    given_to => {
      number = given_to else return true
      history_grew(before, after, number)
    },
  )

  for_who_had_it and for_who_gets_it
}

fn history_grew(before: State, after: State, number: Int) -> Bool {
  after.history.count_under(number) > before.history.count_under(number)
}

// This can be broken from either side, by booking a slot or by closing a case.
pub fn only_open_cases_booked(before: State, after: State) -> Bool {
  bookings_are_open = after.slots.all_new_values(
    before.slots,
    slot => slot.use,
    use => if use is :booked(number) { is_open(after, number) } else { true },
  )
  closed_are_unbooked = after.cases.all_changes(before.cases, (number, was, _) => {
    was_closed_already = was?.outcome is not none
    was_closed_already
      or is_open(after, number)
      or after.slots.find(it => it.booked_case, number) is none
  })

  bookings_are_open and closed_are_unbooked
}

fn is_open(db: State, number: Int) -> Bool {
  db.cases.get(number) is some(case) and case.outcome is none
}

// ## Invitations

// This tests every row, since a change to an account isn't a change to the State.
pub fn senders_are_supervisors(after: State, accounts: Members) -> Bool {
  after.invited_by.all().values().all(id => {
    accounts.get(id) is some(sender)
      and not sender.disabled
      and sender.role >= Role.supervisor.rank()
  })
}
