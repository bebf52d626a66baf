// The lists that the office works from. Nothing here is saved, so none of it can fall behind the
// weather, the book or the clock.
import fields
import time { Date }
import server/backend { Now, User }
import ./offers { Offer }
import ./office { Conditions }
import ./ranking
import ./slots
import ./state { State }
import ./summary { Summary }

pub data Row { rank: Int, case: Summary, offer: Offer }

pub Row is fields.Fields

pub data Board { today: Date, waiting: List<Row>, booked: Int, open_slots: Int, held_slots: Int }

export query get(user: User, db: State, now: Now) -> Board { Board(db, user, now) }

// Returns none for a case that doesn't need a slot.
export query offer_for(user: User, db: State, now: Now, number: Int) -> Offer? {
  Board(db, user, now).waiting.first_where(row => row.case.number == number)?.offer
}

fn Board.new(db: State, user: User, now: Moment) -> Board {
  conditions = Conditions(db, now)
  today = conditions.clock.date
  lists = ranking.split(summary.of_open_cases(db, user, conditions), today)
  free = slots.all_free(db, user, conditions.clock)
  planned = offers.plan(lists.waiting, free, conditions.clock)
  Board {
    today,
    waiting: rows(lists.waiting, planned),
    booked: lists.booked.size,
    open_slots: free.count(slot => not slot.is_held),
    held_slots: free.count(slot => slot.is_held),
  }
}

fn rows(cases: [Summary], planned: Map<Int, Offer>) -> List<Row> {
  List.filled_by(cases.size, i => Row {
    rank: i + 1,
    case: cases[i],
    offer: planned.get(cases[i].number) else Offer {},
  })
}
