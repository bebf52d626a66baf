// What the lists have to hold, given what's saved. board.stet claims these of each reply.
import time { Date }
import zone { LocalTime }
import ./board { Board, Row }
import ./delivery_time
import ./offers { Offer }
import ./outlook { Outlook }
import ./ranking
import ./saved_dates
import ./slots { ShownSlot }
import ./state { State }
import ./summary { Summary }
import ./trade_rules

// ## The waiting list

pub spec fn has_interview(db: State, number: Int, today: Date) -> Bool {
  any id: Text {
    db.slots.row(id) is some(slot) and slot.use == :booked(number) and slot.at.day >= today
  }
}

pub spec fn waiting_numbers(db: State, today: Date) -> List<Int> {
  summary.open_numbers(db).filter(number => not has_interview(db, number, today))
}

// An open case is counted as booked if it has a slot today or later, and otherwise has one row.
pub spec fn has_each_case_once(lists: Board, db: State) -> Bool {
  lists.booked == summary.open_numbers(db).count(number => has_interview(db, number, lists.today))
    and is_permutation(lists.waiting.map(row => row.case.number), waiting_numbers(db, lists.today))
}

// Each row shows what's saved, and they're numbered from 1 in order of urgency.
pub spec fn are_ranked(rows: [Row], db: State) -> Bool {
  every i, row in rows {
    row.rank == i + 1
      and row.case.is_true_to(db)
      and every ahead in 0..i { not ranking.is_more_urgent(row.case, rows[ahead].case) }
  }
}

// ## The phone list

// Its slot in the book is after both today and its last useful date.
pub spec fn is_booked_late(db: State, number: Int, today: Date) -> Bool {
  case = db.cases.row(number) else return false
  any dates: Outlook {
    saved_dates.are_right(db, case.reading, dates) and any id: Text {
      db.slots.row(id) is some(slot)
        and slot.use == :booked(number)
        and slot.at.day > today
        and slot.at.day > dates.last_useful
    }
  }
}

pub spec fn late_numbers(db: State, today: Date) -> List<Int> {
  summary.open_numbers(db).filter(number => is_booked_late(db, number, today))
}

pub spec fn phones_each_late_case_once(lists: Board, db: State) -> Bool {
  is_permutation(lists.to_phone.map(row => row.case.number), late_numbers(db, lists.today))
}

// Nobody is taken to be keeping their time if they have less time left than when they said so.
pub spec fn has_no_outdated_answer(rows: [Row]) -> Bool {
  every row in rows {
    if row.last_call is some(call) and call.outcome is :declined {
      call.last_useful is some(told) and told <= row.case.outlook.last_useful
    }
  }
}

// ## Suggestions

// Each suggestion is free in the book, and only the emergency one is held.
pub spec fn can_be_booked(offer: Offer, db: State) -> Bool {
  (offer.open is not some(open) or (slots.is_in_book(db, open, :free) and not open.is_held))
    and (offer.emergency is not some(held) or (slots.is_in_book(db, held, :free) and held.is_held))
}

// No slot is suggested to two households, even if they're on different lists.
pub spec fn has_sound_offers(lists: Board, db: State) -> Bool {
  every row in lists.waiting + lists.to_phone {
    can_be_booked(row.offer, db) and every other in lists.waiting + lists.to_phone {
      other.case.number == row.case.number or row.offer.is_apart_from(other.offer)
    }
  }
}

// Nobody is offered a move that would get their fuel to them no sooner.
pub spec fn has_only_useful_moves(lists: Board) -> Bool {
  opaque

  every row in lists.waiting + lists.to_phone {
    row.offer.brings_fuel_forward(row.case, lists.today)
  }
}

// Nobody is left too late while one of `free` that would do is spare, or goes to someone less
// urgent. This leaves out a booked household that has said that it can't come sooner.
pub spec fn has_fair_offers(lists: Board, free: [ShownSlot], clock: LocalTime) -> Bool {
  opaque

  rows = lists.waiting + lists.to_phone
  every row in lists.waiting { is_served(row, rows, free, clock) } and every row in lists.to_phone {
    row.last_call?.outcome == :declined or is_served(row, rows, free, clock)
  }
}

pub spec fn is_served(row: Row, rows: [Row], free: [ShownSlot], clock: LocalTime) -> Bool {
  offers.is_in_time(row.offer.open, row.case.outlook.last_useful) or every slot in free {
    if offers.would_do(slot, row.case, clock) {
      any other in rows {
        other.offer.open == slot and not ranking.is_more_urgent(row.case, other.case)
      }
    }
  }
}

// ## Lemmas

// `queue` has the listed cases in order of urgency, and only leaves out those that have declined.
pub spec fn is_queue_of(queue: [Summary], waiting: [Row], to_phone: [Row]) -> Bool {
  ranking.is_in_order(queue)
    and (every case in queue { any row in waiting + to_phone { row.case == case } })
    and (every row in waiting { queue.has(row.case) })
    and every row in to_phone { row.last_call?.outcome == :declined or queue.has(row.case) }
}

pub spec fn shows_plan(lists: Board, planned: Map<Int, Offer>) -> Bool {
  every row in lists.waiting + lists.to_phone {
    row.offer == (planned.get(row.case.number) else Offer {})
  }
}

pub proof fn sound_offers_are_shown(lists: Board, db: State, planned: Map<Int, Offer>) {
  require shows_plan(lists, planned)
  require offers.are_apart(planned), every _, offer in planned { can_be_booked(offer, db) }
  claim has_sound_offers(lists, db)
}

pub proof fn sound_trades_are_shown(
  lists: Board,
  db: State,
  planned: Map<Int, Offer>,
  clock: LocalTime,
) {
  require shows_plan(lists, planned)
  require trade_rules.is_sound_plan(planned, db, clock), has_sound_offers(lists, db)
  claim trade_rules.has_sound_trades(lists, db, clock)
}

pub proof fn useful_moves_are_shown(lists: Board, queue: [Summary], planned: Map<Int, Offer>) {
  require shows_plan(lists, planned), is_queue_of(queue, lists.waiting, lists.to_phone)
  require (lists.waiting + lists.to_phone).all_distinct(row => row.case.number)
  require offers.are_useful(planned, queue, lists.today)
  claim has_only_useful_moves(lists)
}

pub proof fn fair_offers_are_shown(
  lists: Board,
  queue: [Summary],
  planned: Map<Int, Offer>,
  free: [ShownSlot],
  clock: LocalTime,
) {
  require shows_plan(lists, planned), is_queue_of(queue, lists.waiting, lists.to_phone)
  require offers.are_fair(planned, queue, free, clock)
  claim has_fair_offers(lists, free, clock)
}

pub proof fn listed_is_unbooked_or_late(db: State, case: Summary, today: Date) {
  require case.is_true_to(db)
  require not has_interview(db, case.number, today) or ranking.is_late(case, today)
  claim offers.is_unbooked_or_late(case, today)

  if case.booking is some(slot) {
    Outlook { last_useful, delivery, .. } = case.outlook
    if slot.at.day > last_useful {
      delivery_time.is_never_sooner(
        delivery,
        last_useful.day_number() + 1,
        delivery,
        slot.at.day.day_number(),
      )
    }
  }
}

pub proof fn lists_are_apart(db: State, today: Date, waiting: [Row], to_phone: [Row]) {
  require is_permutation(waiting.map(row => row.case.number), waiting_numbers(db, today))
  require is_permutation(to_phone.map(row => row.case.number), late_numbers(db, today))
  claim (waiting + to_phone).all_distinct(row => row.case.number)

  prove db.cases.entries().all_distinct(entry => entry.0)
  prove summary.open_numbers(db).all_distinct(number => number)
  prove waiting_numbers(db, today).all_distinct(number => number)
  prove late_numbers(db, today).all_distinct(number => number)

  permutation_distinct(
    waiting.map(row => row.case.number),
    waiting_numbers(db, today),
    number => number,
  )
  permutation_distinct(
    to_phone.map(row => row.case.number),
    late_numbers(db, today),
    number => number,
  )
  permutation_all(
    waiting.map(row => row.case.number),
    waiting_numbers(db, today),
    number => not has_interview(db, number, today),
  )
  permutation_all(
    to_phone.map(row => row.case.number),
    late_numbers(db, today),
    number => has_interview(db, number, today),
  )
  prove waiting.all_distinct(row => row.case.number)
  prove to_phone.all_distinct(row => row.case.number)
  prove every row in waiting { not has_interview(db, row.case.number, today) }
  prove every row in to_phone { has_interview(db, row.case.number, today) }
}

pub proof fn summary_tells_if_late(db: State, case: Summary, today: Date) {
  require case.is_true_to(db)
  claim is_booked_late(db, case.number, today) == ranking.is_late(case, today)

  prove every dates: Outlook {
    if saved_dates.are_right(db, case.reading, dates) {
      dates.last_useful >= case.outlook.last_useful
    }
  } by {
    saved_dates.colder_is_never_later(case.reading, db, dates, db, case.outlook)
  }
}

pub proof fn splits_by(failing: [Int], passing: [Int], all: [Int], passes: fn(Int) -> Bool) {
  require is_permutation(failing + passing, all)
  require every number in failing { not passes(number) }
  require every number in passing { passes(number) }
  claim passing.size == all.count(passes)
  claim is_permutation(failing, all.filter(number => not passes(number)))

  permutation_filter(failing + passing, all, number => not passes(number))
  filter_join(failing, passing, number => not passes(number))
  filter_all(failing, number => not passes(number))
  filter_none(passing, number => not passes(number))
}

pub proof fn late_cases_are_booked(db: State, lists: ranking.Lists, today: Date) {
  require is_permutation(
    (lists.waiting + lists.booked).map(case => case.number),
    summary.open_numbers(db),
  )
  require every case in lists.waiting { not has_interview(db, case.number, today) }
  require every case in lists.booked { case.is_true_to(db) }
  claim is_permutation(
    lists.booked.filter(case => ranking.is_late(case, today)).map(case => case.number),
    late_numbers(db, today),
  )

  (waiting, booked) =
    (lists.waiting.map(case => case.number), lists.booked.map(case => case.number))
  prove every case in lists.booked {
    is_booked_late(db, case.number, today) == ranking.is_late(case, today)
  } by {
    summary_tells_if_late(db, case, today)
  }

  prove lists.booked.filter(case => ranking.is_late(case, today)).map(case => case.number)
    == booked.filter(number => is_booked_late(db, number, today))
  permutation_filter(
    waiting + booked,
    summary.open_numbers(db),
    number => is_booked_late(db, number, today),
  )
  filter_join(waiting, booked, number => is_booked_late(db, number, today))
  filter_none(waiting, number => is_booked_late(db, number, today))
}
