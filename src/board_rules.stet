// What the lists have to hold, given what's saved. board.stet claims these of each reply.
import time { Date }
import ./board { Board, Row }
import ./offers { Offer }
import ./outlook { Outlook }
import ./ranking
import ./saved_dates
import ./slots
import ./state { State }
import ./summary { Summary }

// ## The waiting list

pub spec fn has_interview(db: State, number: Int, today: Date) -> Bool {
  any id: Text {
    db.slots.row(id) is some(slot) and slot.use == :booked(number) and slot.at.day >= today
  }
}

pub spec fn waiting_numbers(db: State, today: Date) -> List<Int> {
  summary.open_numbers(db).filter(number => not has_interview(db, number, today))
}

// An open case is counted as booked if it has a slot today or later, and otherwise has one row.
pub spec fn has_each_case_once(lists: Board, db: State) -> Bool {
  lists.booked == summary.open_numbers(db).count(number => has_interview(db, number, lists.today))
    and is_permutation(lists.waiting.map(row => row.case.number), waiting_numbers(db, lists.today))
}

// Each row shows what's saved, and they're numbered from 1 in order of urgency.
pub spec fn are_ranked(rows: [Row], db: State) -> Bool {
  every i, row in rows {
    row.rank == i + 1
      and row.case.is_true_to(db)
      and every ahead in 0..i { not ranking.is_more_urgent(row.case, rows[ahead].case) }
  }
}

// ## The phone list

// Its slot in the book is after both today and its last useful date.
pub spec fn is_booked_late(db: State, number: Int, today: Date) -> Bool {
  case = db.cases.row(number) else return false
  any dates: Outlook {
    saved_dates.are_right(db, case.reading, dates) and any id: Text {
      db.slots.row(id) is some(slot)
        and slot.use == :booked(number)
        and slot.at.day > today
        and slot.at.day > dates.last_useful
    }
  }
}

pub spec fn late_numbers(db: State, today: Date) -> List<Int> {
  summary.open_numbers(db).filter(number => is_booked_late(db, number, today))
}

pub spec fn phones_each_late_case_once(lists: Board, db: State) -> Bool {
  is_permutation(lists.to_phone.map(row => row.case.number), late_numbers(db, lists.today))
}

// ## Suggestions

// Each suggestion is free in the book, and only the emergency one is held.
pub spec fn can_be_booked(offer: Offer, db: State) -> Bool {
  (offer.open is not some(open) or (slots.is_in_book(db, open, :free) and not open.is_held))
    and (offer.emergency is not some(held) or (slots.is_in_book(db, held, :free) and held.is_held))
}

// No slot is suggested to two households, even if they're on different lists.
pub spec fn has_sound_offers(lists: Board, db: State) -> Bool {
  every row in lists.waiting + lists.to_phone {
    can_be_booked(row.offer, db) and every other in lists.waiting + lists.to_phone {
      other.case.number == row.case.number or row.offer.is_apart_from(other.offer)
    }
  }
}

// ## Lemmas

pub proof fn summary_tells_if_late(db: State, case: Summary, today: Date) {
  require case.is_true_to(db)
  claim is_booked_late(db, case.number, today) == ranking.is_late(case, today)

  prove every dates: Outlook {
    if saved_dates.are_right(db, case.reading, dates) {
      dates.last_useful >= case.outlook.last_useful
    }
  } by {
    saved_dates.colder_is_never_later(case.reading, db, dates, db, case.outlook)
  }
}

pub proof fn splits_by(failing: [Int], passing: [Int], all: [Int], passes: fn(Int) -> Bool) {
  require is_permutation(failing + passing, all)
  require every number in failing { not passes(number) }
  require every number in passing { passes(number) }
  claim passing.size == all.count(passes)
  claim is_permutation(failing, all.filter(number => not passes(number)))

  permutation_filter(failing + passing, all, number => not passes(number))
  filter_join(failing, passing, number => not passes(number))
  filter_all(failing, number => not passes(number))
  filter_none(passing, number => not passes(number))
}

pub proof fn late_cases_are_booked(db: State, lists: ranking.Lists, today: Date) {
  require is_permutation(
    (lists.waiting + lists.booked).map(case => case.number),
    summary.open_numbers(db),
  )
  require every case in lists.waiting { not has_interview(db, case.number, today) }
  require every case in lists.booked { case.is_true_to(db) }
  claim is_permutation(
    lists.booked.filter(case => ranking.is_late(case, today)).map(case => case.number),
    late_numbers(db, today),
  )

  (waiting, booked) =
    (lists.waiting.map(case => case.number), lists.booked.map(case => case.number))
  prove every case in lists.booked {
    is_booked_late(db, case.number, today) == ranking.is_late(case, today)
  } by {
    summary_tells_if_late(db, case, today)
  }

  prove lists.booked.filter(case => ranking.is_late(case, today)).map(case => case.number)
    == booked.filter(number => is_booked_late(db, number, today))
  permutation_filter(
    waiting + booked,
    summary.open_numbers(db),
    number => is_booked_late(db, number, today),
  )
  filter_join(waiting, booked, number => is_booked_late(db, number, today))
  filter_none(waiting, number => is_booked_late(db, number, today))
}
