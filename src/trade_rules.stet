// What a trade has to be, given what's saved. trades.stet claims these of each one that's
// confirmed, and board.stet of each one that's offered.
import time { Date }
import zone { LocalTime }
import server/backend { User }
import ./access
import ./board { Board }
import ./history
import ./offers { Offer }
import ./outlook { Outlook }
import ./saved_dates
import ./slots { ShownSlot }
import ./state { State }
import ./summary { Summary }
import ./trade_offers { Trade }

// The case's last useful date is at least `days` after `day`.
pub spec fn can_spare(db: State, number: Int, day: Date, days: Int) -> Bool {
  case = db.cases.row(number) else return false
  any dates: Outlook {
    saved_dates.are_right(db, case.reading, dates)
      and day.day_number() + days <= dates.last_useful.day_number()
  }
}

// Case `helper` has `slot`, and as far as the book and its fuel go, could move from there to `day`.
pub spec fn can_move(db: State, helper: Int, slot: ShownSlot, day: Date, clock: LocalTime) -> Bool {
  slots.is_in_book(db, slot, :booked(helper))
    and not slot.is_held
    and slot.at.minutes_away(clock) >= 30
    and slot.at.day < day
    and can_spare(db, helper, day, 2)
    and db.trades.row(helper) is none
}

// ## Confirming

// This reads the calls as the code does, so that part is only tested.
pub spec fn may_be_asked(db: State, user: User, helper: Int, today: Date) -> Bool {
  not access.household_of(db, user, helper).phone.is_blank()
    and not access.household_of(db, user, helper).is_vulnerable
    and not history.has_declined_to_move(access.history_of(db, user, helper))
    and not history.has_unanswered_call(db, access.history_of(db, user, helper), today)
}

pub spec fn is_open_with(db: State, user: User, number: Int, booking: ShownSlot?) -> Bool {
  db.cases.row(number) is some(case)
    and case.outcome is none
    and booking == slots.booking_of(db, user, number)
}

pub spec fn has_only_ordinary_slot(db: State, number: Int, slot_id: Str) -> Bool {
  db.slots.row(slot_id)?.is_held == false and every id: Text {
    (db.slots.row(id)?.use == :booked(number)) == (id == slot_id)
  }
}

// No slot is taken from a third household or given to one, and theirs are just as they were.
pub spec fn leaves_others_alone(before: State, after: State, number: Int, helper: Int) -> Bool {
  every id: Text {
    was = before.slots.row(id)?.given_to() else number
    now = after.slots.row(id)?.given_to() else number
    identical(after.slots.row(id), before.slots.row(id))
      or ((was == number or was == helper) and (now == number or now == helper))
  }
}

// ## Offering

// The fallback is too late for case `number`, and is its suggestion or else its own ordinary slot.
pub spec fn is_sound(
  trade: Trade,
  db: State,
  number: Int,
  suggestion: ShownSlot?,
  clock: LocalTime,
) -> Bool {
  is_own = slots.is_in_book(db, trade.fallback, :booked(number)) and not trade.fallback.is_held
  (suggestion == trade.fallback or (suggestion is none and is_own))
    and not can_spare(db, number, trade.fallback.at.day, 0)
    and can_move(db, trade.helper.case.number, trade.helper.slot, trade.fallback.at.day, clock)
}

pub spec fn are_apart(trade: Trade, other: Trade) -> Bool {
  trade.helper.case.number != other.helper.case.number
    and trade.helper.slot.id != other.helper.slot.id
    and trade.helper.slot.id != other.fallback.id
    and trade.fallback.id != other.fallback.id
}

// No helper or slot is in two trades, even if their households are on different lists.
pub spec fn has_sound_trades(lists: Board, db: State, clock: LocalTime) -> Bool {
  opaque

  every row in lists.waiting + lists.to_phone {
    if row.offer.trade is some(trade) {
      is_sound(trade, db, row.case.number, row.offer.open, clock)
        and every other in lists.waiting + lists.to_phone {
          other.case.number == row.case.number
            or other.offer.trade is not some(rival)
            or are_apart(trade, rival)
        }
    }
  }
}

// ## Lemmas

// Each of `trades` is for the case at its position in `queue`, and has a helper of its own.
pub spec fn are_sound(
  trades: [Trade?],
  db: State,
  queue: [Summary],
  open: [ShownSlot?],
  clock: LocalTime,
) -> Bool {
  every i, found in trades {
    found is not some(trade)
      or (i < queue.size
        and i < open.size
        and is_sound(trade, db, queue[i].number, open[i], clock)
        and offers.is_sooner_for(queue[i], trade.helper.slot, than: trade.fallback)
        and every j in 0..i { trades[j]?.helper.case.number != trade.helper.case.number })
  }
}

pub spec fn is_sound_plan(planned: Map<Int, Offer>, db: State, clock: LocalTime) -> Bool {
  opaque

  every number, offer in planned {
    offer.trade is not some(trade)
      or (is_sound(trade, db, number, offer.open, clock) and every other_number, other in planned {
        other_number == number or other.trade?.helper.case.number != trade.helper.case.number
      })
  }
}

pub proof fn summary_tells_days_to_spare(db: State, case: Summary, day: Date, days: Int) {
  require case.is_true_to(db)
  claim can_spare(db, case.number, day, days)
    == (day.day_number() + days <= case.outlook.last_useful.day_number())

  prove every dates: Outlook {
    if saved_dates.are_right(db, case.reading, dates) {
      dates.last_useful <= case.outlook.last_useful
    }
  } by {
    saved_dates.colder_is_never_later(case.reading, db, case.outlook, db, dates)
  }
}
