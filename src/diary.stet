// The appointment book, a day at a time.
import calls
import fields
import time { Date }
import zone { LocalTime }
import server/backend { Now, User }
import ../share/dates
import ./access
import ./office { Conditions }
import ./slots { ShownSlot }
import ./state { Slot, State }
import ./summary { Summary }

pub type Status = open | held | unused | booked | attended | missed

pub data Line { slot: ShownSlot, status: Status, has_begun: Bool, case: Summary? }

pub Line is fields.Fields

// `booked` includes the interviews that were attended or missed.
pub data DayTotals { date: Date, booked: Int, open: Int, held: Int }

pub data DiaryPage { today: Date, day: Date, week: List<DayTotals>, lines: List<Line> }

// With no day, this gives today.
export query page(user: User, db: State, now: Now, wanted: Date?) -> DiaryPage {
  conditions = Conditions(db, now)
  day = wanted else conditions.clock.date
  if day.year is not 2000..=2999 { fail calls.not_found("The book doesn't go that far.") }

  week = day.monday().through(dates.days_after(day.monday(), 6))
  DiaryPage {
    today: conditions.clock.date,
    day,
    week: week.map(date => DayTotals(db, user, conditions.clock, date)),
    lines: slots_on(db, user, day).map(((id, slot)) => Line(db, user, conditions, id, slot)),
  }
}

fn slots_on(db: State, user: User, day: Date) -> List<(Text, Slot)> {
  access.slots_from(db, user, day, before: dates.days_after(day, 1))
}

fn DayTotals.new(db: State, user: User, clock: LocalTime, date: Date) -> DayTotals {
  statuses = slots_on(db, user, date).map(((_, slot)) => status_of(slot, clock))
  DayTotals {
    date,
    booked: statuses.count(status => status is :booked | :attended | :missed),
    open: statuses.count(status => status is :open),
    held: statuses.count(status => status is :held),
  }
}

fn Line.new(db: State, user: User, conditions: Conditions, id: Str, slot: Slot) -> Line {
  proved require conditions.are_saved_in(db)

  Line {
    slot: ShownSlot(id, slot),
    status: status_of(slot, conditions.clock),
    has_begun: slot.at.has_begun(conditions.clock),
    case: slot.given_to()
      .map(number => Summary(db, user, conditions, number, access.case(db, user, number))),
  }
}

fn status_of(slot: Slot, clock: LocalTime) -> Status {
  match slot.use {
    :free if slot.at.is_over(clock) => :unused
    :free => if slot.is_held { :held } else { :open }
    :booked(_) => :booked
    :attended(_) => :attended
    :missed(_) => :missed
  }
}
