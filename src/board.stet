// The lists that the office works from. Nothing here is saved, so none of it can fall behind the
// weather, the book or the clock.
import fields
import time { Date }
import server/backend { Now, User }
import ./board_lemmas
import ./board_rules {
  are_ranked, can_be_booked, has_each_case_once, has_fair_offers, has_interview,
  has_no_outdated_answer, has_only_useful_moves, has_sound_offers, late_numbers,
  phones_each_late_case_once, waiting_numbers,
}
import ./history { Call }
import ./offers { Offer }
import ./office { Conditions }
import ./ranking
import ./slots { ShownSlot }
import ./state { State }
import ./summary { Summary }
import ./trade_rules { has_sound_trades }

pub data Row { rank: Int, case: Summary, last_call: Call?, offer: Offer = Offer {} }

pub Row is fields.Fields

// Those in `to_phone` are also counted in `booked`.
pub data Board {
  today: Date,
  waiting: List<Row>,
  booked: Int,
  to_phone: List<Row>,
  open_slots: Int,
  held_slots: Int,
}

pub data Counts { waiting: Int, to_phone: Int }

export query get(user: User, db: State, now: Now) -> Board {
  spec clock = office.clock(db, now)
  claim succeeds and result.today == clock.date
  claim succeeds and has_each_case_once(result, db) and are_ranked(result.waiting, db)
  claim succeeds and phones_each_late_case_once(result, db) and are_ranked(result.to_phone, db)
  claim succeeds and has_sound_offers(result, db)
  claim succeeds and has_fair_offers(result, slots.all_free(db, user, clock), clock)
  claim succeeds and has_sound_trades(result, db, clock)
  claim succeeds and has_only_useful_moves(result)
  claim succeeds and has_no_outdated_answer(result.to_phone)

  Board(db, user, Conditions(db, now))
}

export query counts(user: User, db: State, now: Now) -> Counts {
  spec today = office.clock(db, now).date
  claim succeeds and result.waiting == waiting_numbers(db, today).size
  claim succeeds and result.to_phone == late_numbers(db, today).size

  conditions = Conditions(db, now)
  lists = ranked_cases(db, user, conditions)
  proof board_lemmas.late_cases_are_booked(db, lists, today)
  Counts {
    waiting: lists.waiting.size,
    to_phone: ranking.to_phone(lists.booked, conditions.clock.date).size,
  }
}

// Returns none for a case that doesn't need a slot.
export query offer_for(user: User, db: State, now: Now, number: Int) -> Offer? {
  claim succeeds and (result is not some(offer) or can_be_booked(offer, db))

  Board { waiting, to_phone, .. } = Board(db, user, Conditions(db, now))
  in_need(waiting, to_phone).first_where(row => row.case.number == number)?.offer
}

fn Board.new(db: State, user: User, conditions: Conditions) -> Board {
  proved require conditions.are_saved_in(db)
  claim result.today == conditions.clock.date
  claim has_each_case_once(result, db)
  claim phones_each_late_case_once(result, db)
  claim are_ranked(result.waiting, db) and are_ranked(result.to_phone, db)
  claim has_sound_offers(result, db)
  claim has_fair_offers(result, slots.all_free(db, user, conditions.clock), conditions.clock)
  claim has_sound_trades(result, db, conditions.clock)
  claim has_only_useful_moves(result)
  claim has_no_outdated_answer(result.to_phone)

  today = conditions.clock.date
  lists = ranked_cases(db, user, conditions)
  waiting = rows(db, user, lists.waiting)
  to_phone = rows(db, user, ranking.to_phone(lists.booked, today))
  proof board_lemmas.late_cases_are_booked(db, lists, today)
  proof board_lemmas.lists_are_apart(db, today, waiting, to_phone)
  prove every row in waiting + to_phone { offers.is_unbooked_or_late(row.case, today) } by {
    board_lemmas.listed_is_unbooked_or_late(db, row.case, today)
  }

  free = slots.all_free(db, user, conditions.clock)
  queue = queue_for_slots(waiting, to_phone)
  planned = offers.plan(db, user, queue, lists.booked, free, conditions.clock)
  board = Board {
    today,
    waiting: with_offers(waiting, planned),
    booked: lists.booked.size,
    to_phone: with_offers(to_phone, planned),
    open_slots: free.count(slot => not slot.is_held),
    held_slots: free.count(slot => slot.is_held),
  }

  proof {
    board_lemmas.sound_offers_are_shown(board, db, planned)
    board_lemmas.sound_trades_are_shown(board, db, planned, conditions.clock)
    board_lemmas.useful_moves_are_shown(board, queue, planned)
    board_lemmas.fair_offers_are_shown(board, queue, planned, free, conditions.clock)
  }

  board
}

pub fn ranked_cases(db: State, user: User, conditions: Conditions) -> ranking.Lists {
  proved require conditions.are_saved_in(db)

  // The two lists hold just the open cases that are saved, each of them once.
  claim is_permutation(
    (result.waiting + result.booked).map(case => case.number),
    summary.open_numbers(db),
  )

  // Which list a case is on depends only on whether it has a slot in the book.
  spec today = conditions.clock.date
  claim result.booked.size
    == summary.open_numbers(db).count(number => has_interview(db, number, today))
  claim is_permutation(result.waiting.map(case => case.number), waiting_numbers(db, today))

  claim every case in result.waiting {
    case.is_true_to(db) and not has_interview(db, case.number, today)
  }

  claim every case in result.booked { case.is_true_to(db) }
  claim ranking.is_in_order(result.waiting) and ranking.is_in_order(result.booked)

  cases = summary.of_open_cases(db, user, conditions)
  lists = ranking.split(cases, conditions.clock.date)
  prove every case in lists.waiting { not has_interview(db, case.number, today) }
  prove every case in lists.booked { has_interview(db, case.number, today) }
  proof board_lemmas.splits_by(
    lists.waiting.map(case => case.number),
    lists.booked.map(case => case.number),
    summary.open_numbers(db),
    number => has_interview(db, number, today),
  )
  lists
}

fn rows(db: State, user: User, cases: [Summary]) -> List<Row> {
  proved require ranking.is_in_order(cases) and every case in cases { case.is_true_to(db) }
  claim result.map(row => row.case.number) == cases.map(case => case.number)
  claim are_ranked(result, db) and has_no_outdated_answer(result)

  List.filled_by(cases.size, i => Row {
    rank: i + 1,
    case: cases[i],
    last_call: history.last_call(db, user, cases[i]),
  })
}

// A slot would be wasted on a household that has said that it can't come sooner.
fn in_need(waiting: [Row], to_phone: [Row]) -> List<Row> {
  claim every row in result {
    any listed in waiting + to_phone { listed == row }
  }

  claim if (waiting + to_phone).all_distinct(row => row.case.number) {
    result.all_distinct(row => row.case.number)
  }

  waiting + to_phone.filter(row => row.last_call?.outcome != :declined)
}

// Both lists want the same slots, so they queue for them together.
fn queue_for_slots(waiting: [Row], to_phone: [Row]) -> List<Summary> {
  proved require (waiting + to_phone).all_distinct(row => row.case.number)
  claim result.all_distinct(case => case.number)
  claim board_lemmas.is_queue_of(result, waiting, to_phone)

  needy = in_need(waiting, to_phone).map(row => row.case)
  queue = ranking.by_urgency(needy)
  proof permutation_distinct(queue, needy, case => case.number)
  proof permutation_has_same_items(queue, needy)
  queue
}

fn with_offers(listed: [Row], planned: Map<Int, Offer>) -> List<Row> {
  listed.map(row => Row { ..row, offer: planned.get(row.case.number) else Offer {} })
}
