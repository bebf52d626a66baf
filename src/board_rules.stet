// What the lists have to hold, given what's saved. board.stet claims these of each reply.
import time { Date }
import zone { LocalTime }
import ./board { Board, Row }
import ./delivery_time
import ./offers { Offer }
import ./outlook { Outlook }
import ./ranking
import ./saved_dates
import ./slots { ShownSlot }
import ./state { State }
import ./summary { Summary }
import ./trade_rules

// ## The waiting list

pub spec fn has_interview(db: State, number: Int, today: Date) -> Bool {
  any id: Text {
    db.slots.row(id) is some(slot) and slot.use == :booked(number) and slot.at.day >= today
  }
}

pub spec fn waiting_numbers(db: State, today: Date) -> List<Int> {
  summary.open_numbers(db).filter(number => not has_interview(db, number, today))
}

// An open case is counted as booked if it has a slot today or later, and otherwise has one row.
pub spec fn has_each_case_once(lists: Board, db: State) -> Bool {
  lists.booked == summary.open_numbers(db).count(number => has_interview(db, number, lists.today))
    and is_permutation(lists.waiting.map(row => row.case.number), waiting_numbers(db, lists.today))
}

// Each row shows what's saved, and they're numbered from 1 in order of urgency.
pub spec fn are_ranked(rows: [Row], db: State) -> Bool {
  every i, row in rows {
    row.rank == i + 1
      and row.case.is_true_to(db)
      and every ahead in 0..i { not ranking.is_more_urgent(row.case, rows[ahead].case) }
  }
}

// ## The phone list

// Its slot in the book is after both today and its last useful date.
pub spec fn is_booked_late(db: State, number: Int, today: Date) -> Bool {
  case = db.cases.row(number) else return false
  any dates: Outlook {
    saved_dates.are_right(db, case.reading, dates) and any id: Text {
      db.slots.row(id) is some(slot)
        and slot.use == :booked(number)
        and slot.at.day > today
        and slot.at.day > dates.last_useful
    }
  }
}

pub spec fn late_numbers(db: State, today: Date) -> List<Int> {
  summary.open_numbers(db).filter(number => is_booked_late(db, number, today))
}

pub spec fn phones_each_late_case_once(lists: Board, db: State) -> Bool {
  is_permutation(lists.to_phone.map(row => row.case.number), late_numbers(db, lists.today))
}

// Nobody is taken to be keeping their time if they have less time left than when they said so.
pub spec fn has_no_outdated_answer(rows: [Row]) -> Bool {
  every row in rows {
    if row.last_call is some(call) and call.outcome is :declined {
      call.last_useful is some(told) and told <= row.case.outlook.last_useful
    }
  }
}

// ## Suggestions

// Each suggestion is free in the book, and only the emergency one is held.
pub spec fn can_be_booked(offer: Offer, db: State) -> Bool {
  (offer.open is not some(open) or (slots.is_in_book(db, open, :free) and not open.is_held))
    and (offer.emergency is not some(held) or (slots.is_in_book(db, held, :free) and held.is_held))
}

// No slot is suggested to two households, even if they're on different lists.
pub spec fn has_sound_offers(lists: Board, db: State) -> Bool {
  every row in lists.waiting + lists.to_phone {
    can_be_booked(row.offer, db) and every other in lists.waiting + lists.to_phone {
      other.case.number == row.case.number or row.offer.is_apart_from(other.offer)
    }
  }
}

// Nobody is offered a move that would get their fuel to them no sooner.
pub spec fn has_only_useful_moves(lists: Board) -> Bool {
  opaque

  every row in lists.waiting + lists.to_phone {
    row.offer.brings_fuel_forward(row.case, lists.today)
  }
}

// Nobody is left too late while one of `free` that would do is spare, or goes to someone less
// urgent. This leaves out a booked household that has said that it can't come sooner.
pub spec fn has_fair_offers(lists: Board, free: [ShownSlot], clock: LocalTime) -> Bool {
  opaque

  rows = lists.waiting + lists.to_phone
  every row in lists.waiting { is_served(row, rows, free, clock) } and every row in lists.to_phone {
    row.last_call?.outcome == :declined or is_served(row, rows, free, clock)
  }
}

pub spec fn is_served(row: Row, rows: [Row], free: [ShownSlot], clock: LocalTime) -> Bool {
  offers.is_in_time(row.offer.open, row.case.outlook.last_useful) or every slot in free {
    if offers.would_do(slot, row.case, clock) {
      any other in rows {
        other.offer.open == slot and not ranking.is_more_urgent(row.case, other.case)
      }
    }
  }
}
