// What the lists have to hold, given what's saved. board.stet claims these of each reply.
import time { Date }
import ./board { Board, Row }
import ./ranking
import ./state { State }
import ./summary { Summary }

// ## The waiting list

pub spec fn has_interview(db: State, number: Int, today: Date) -> Bool {
  any id: Text {
    db.slots.row(id) is some(slot) and slot.use == :booked(number) and slot.at.day >= today
  }
}

// An open case is counted as booked if it has a slot today or later, and otherwise has one row.
pub spec fn has_each_case_once(lists: Board, db: State) -> Bool {
  open = summary.open_numbers(db)
  lists.booked == open.count(number => has_interview(db, number, lists.today))
    and is_permutation(
      lists.waiting.map(row => row.case.number),
      open.filter(number => not has_interview(db, number, lists.today)),
    )
}

// Each row shows what's saved, and they're numbered from 1 in order of urgency.
pub spec fn are_ranked(rows: [Row], db: State) -> Bool {
  every i, row in rows {
    row.rank == i + 1
      and row.case.is_true_to(db)
      and every ahead in 0..i { not ranking.is_more_urgent(row.case, rows[ahead].case) }
  }
}

// ## Lemmas

pub proof fn splits_by(failing: [Int], passing: [Int], all: [Int], passes: fn(Int) -> Bool) {
  require is_permutation(failing + passing, all)
  require every number in failing { not passes(number) }
  require every number in passing { passes(number) }
  claim passing.size == all.count(passes)
  claim is_permutation(failing, all.filter(number => not passes(number)))

  permutation_filter(failing + passing, all, number => not passes(number))
  filter_join(failing, passing, number => not passes(number))
  filter_all(failing, number => not passes(number))
  filter_none(passing, number => not passes(number))
}
