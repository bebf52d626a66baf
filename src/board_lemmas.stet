// The steps by which board.stet proves what board_rules.stet and trade_rules.stet state. Nothing
// here is a rule of its own.
import time { Date }
import zone { LocalTime }
import ./board { Board, Row }
import ./board_rules {
  can_be_booked, has_fair_offers, has_interview, has_only_useful_moves, has_sound_offers,
  is_booked_late, late_numbers, waiting_numbers,
}
import ./delivery_time
import ./offers { Offer }
import ./outlook { Outlook }
import ./ranking
import ./saved_dates
import ./slots { ShownSlot }
import ./state { State }
import ./summary { Summary }
import ./trade_rules

// ## Which list a case is on

pub proof fn lists_are_apart(db: State, today: Date, waiting: [Row], to_phone: [Row]) {
  require is_permutation(waiting.map(row => row.case.number), waiting_numbers(db, today))
  require is_permutation(to_phone.map(row => row.case.number), late_numbers(db, today))
  claim (waiting + to_phone).all_distinct(row => row.case.number)

  prove db.cases.entries().all_distinct(entry => entry.0)
  prove summary.open_numbers(db).all_distinct(number => number)
  prove waiting_numbers(db, today).all_distinct(number => number)
  prove late_numbers(db, today).all_distinct(number => number)

  permutation_distinct(
    waiting.map(row => row.case.number),
    waiting_numbers(db, today),
    number => number,
  )
  permutation_distinct(
    to_phone.map(row => row.case.number),
    late_numbers(db, today),
    number => number,
  )
  permutation_all(
    waiting.map(row => row.case.number),
    waiting_numbers(db, today),
    number => not has_interview(db, number, today),
  )
  permutation_all(
    to_phone.map(row => row.case.number),
    late_numbers(db, today),
    number => has_interview(db, number, today),
  )
  prove waiting.all_distinct(row => row.case.number)
  prove to_phone.all_distinct(row => row.case.number)
  prove every row in waiting { not has_interview(db, row.case.number, today) }
  prove every row in to_phone { has_interview(db, row.case.number, today) }
}

pub proof fn summary_tells_if_late(db: State, case: Summary, today: Date) {
  require case.is_true_to(db)
  claim is_booked_late(db, case.number, today) == ranking.is_late(case, today)

  prove every dates: Outlook {
    if saved_dates.are_right(db, case.reading, dates) {
      dates.last_useful >= case.outlook.last_useful
    }
  } by {
    saved_dates.colder_is_never_later(case.reading, db, dates, db, case.outlook)
  }
}

pub proof fn splits_by(failing: [Int], passing: [Int], all: [Int], passes: fn(Int) -> Bool) {
  require is_permutation(failing + passing, all)
  require every number in failing { not passes(number) }
  require every number in passing { passes(number) }
  claim passing.size == all.count(passes)
  claim is_permutation(failing, all.filter(number => not passes(number)))

  permutation_filter(failing + passing, all, number => not passes(number))
  filter_all(failing, number => not passes(number))
  filter_none(passing, number => not passes(number))
}

pub proof fn late_cases_are_booked(db: State, lists: ranking.Lists, today: Date) {
  require is_permutation(
    (lists.waiting + lists.booked).map(case => case.number),
    summary.open_numbers(db),
  )
  require every case in lists.waiting { not has_interview(db, case.number, today) }
  require every case in lists.booked { case.is_true_to(db) }
  claim is_permutation(
    lists.booked.filter(case => ranking.is_late(case, today)).map(case => case.number),
    late_numbers(db, today),
  )

  (waiting, booked) =
    (lists.waiting.map(case => case.number), lists.booked.map(case => case.number))
  prove every case in lists.booked {
    is_booked_late(db, case.number, today) == ranking.is_late(case, today)
  } by {
    summary_tells_if_late(db, case, today)
  }

  prove lists.booked.filter(case => ranking.is_late(case, today)).map(case => case.number)
    == booked.filter(number => is_booked_late(db, number, today))
  permutation_filter(
    waiting + booked,
    summary.open_numbers(db),
    number => is_booked_late(db, number, today),
  )
  filter_join(waiting, booked, number => is_booked_late(db, number, today))
  filter_none(waiting, number => is_booked_late(db, number, today))
}

// ## From the plan to the rows that show it

// `queue` has the listed cases in order of urgency, and only leaves out those that have declined.
pub spec fn is_queue_of(queue: [Summary], waiting: [Row], to_phone: [Row]) -> Bool {
  ranking.is_in_order(queue)
    and (every case in queue {
      any row in waiting + to_phone { row.case == case }
    })
    and (every row in waiting { queue.has(row.case) })
    and every row in to_phone { row.last_call?.outcome == :declined or queue.has(row.case) }
}

pub spec fn shows_plan(lists: Board, planned: Map<Int, Offer>) -> Bool {
  every row in lists.waiting + lists.to_phone {
    row.offer == (planned.get(row.case.number) else Offer {})
  }
}

pub proof fn sound_offers_are_shown(lists: Board, db: State, planned: Map<Int, Offer>) {
  require shows_plan(lists, planned)
  require offers.are_apart(planned), every _, offer in planned { can_be_booked(offer, db) }
  claim has_sound_offers(lists, db)
}

pub proof fn sound_trades_are_shown(
  lists: Board,
  db: State,
  planned: Map<Int, Offer>,
  clock: LocalTime,
) {
  require shows_plan(lists, planned)
  require trade_rules.is_sound_plan(planned, db, clock), has_sound_offers(lists, db)
  claim trade_rules.has_sound_trades(lists, db, clock)
}

pub proof fn useful_moves_are_shown(lists: Board, queue: [Summary], planned: Map<Int, Offer>) {
  require shows_plan(lists, planned), is_queue_of(queue, lists.waiting, lists.to_phone)
  require (lists.waiting + lists.to_phone).all_distinct(row => row.case.number)
  require offers.are_useful(planned, queue, lists.today)
  claim has_only_useful_moves(lists)
}

pub proof fn fair_offers_are_shown(
  lists: Board,
  queue: [Summary],
  planned: Map<Int, Offer>,
  free: [ShownSlot],
  clock: LocalTime,
) {
  require shows_plan(lists, planned), is_queue_of(queue, lists.waiting, lists.to_phone)
  require offers.are_fair(planned, queue, free, clock)
  claim has_fair_offers(lists, free, clock)
}

pub proof fn listed_is_unbooked_or_late(db: State, case: Summary, today: Date) {
  require case.is_true_to(db)
  require not has_interview(db, case.number, today) or ranking.is_late(case, today)
  claim offers.is_unbooked_or_late(case, today)

  if case.booking is some(slot) {
    Outlook { last_useful, delivery, .. } = case.outlook
    if slot.at.day > last_useful {
      delivery_time.is_never_sooner(
        delivery,
        last_useful.day_number() + 1,
        delivery,
        slot.at.day.day_number(),
      )
    }
  }
}
