// The trades to offer. A household that would be seen too late takes a helper's slot, and the
// helper moves to that household's fallback.
import time { Date }
import zone { LocalTime }
import server/backend { User }
import ./access
import ./history
import ./offers
import ./outlook { Outlook }
import ./slots { ShownSlot }
import ./state { State }
import ./summary { Summary }
import ./trade_rules

pub data Helper { case: Summary, slot: ShownSlot }

pub data Trade { helper: Helper, fallback: ShownSlot }

// ## Who may help

// Each `reason` follows the helper's name.
pub table Obstacle | reason: Str {
  emergency_slot   | "is booked in an emergency slot"
  too_soon         | "is due in less than 30 minutes, or was due already"
  no_phone         | "has no phone"
  at_risk          | "is at risk"
  has_helped       | "has already moved once to help another household"
  declined         | "has said that they can't come later"
  unanswered       | "didn't answer a call today"
}

// What stops a household from helping with any trade.
pub fn Helper.obstacle(self, db: State, user: User, clock: LocalTime) -> Obstacle? {
  if @slot.is_held { return :emergency_slot }
  if @slot.at.minutes_away(clock) < offers.minutes_of_notice { return :too_soon }
  if @case.household.phone.is_blank() { return :no_phone }
  if @case.household.is_vulnerable { return :at_risk }
  if db.trades.has(@case.number) { return :has_helped }

  events = access.history_of(db, user, @case.number)
  if history.has_declined_to_move(events) { return :declined }
  if history.has_unanswered_call(db, events, clock.date) { return :unanswered }
  none
}

const min_days_to_spare = 2

pub fn Helper.can_wait_until(self, day: Date) -> Bool {
  time.days_between(day, @case.outlook.last_useful) >= min_days_to_spare
}

fn helpers_among(db: State, user: User, booked: [Summary], clock: LocalTime) -> List<Helper> {
  proved require every case in booked { case.is_true_to(db) }
  claim every helper in result {
    helper.case.is_true_to(db)
      and helper.case.booking == helper.slot
      and not helper.slot.is_held
      and helper.slot.at.minutes_away(clock) >= 30
      and db.trades.row(helper.case.number) is none
  }

  booked
    .filter_map(case => case.booking.map(slot => Helper { case, slot }))
    .filter(helper => helper.obstacle(db, user, clock) is none)
}

// ## Who gets which

// Returns a trade or none for each case in `queue`, where the most urgent comes first. `open` has
// their ordinary suggestions.
pub fn plan(
  db: State,
  user: User,
  queue: [Summary],
  open: [ShownSlot?],
  booked: [Summary],
  clock: LocalTime,
) -> List<Trade?> {
  proved require open.size == queue.size
  proved require every case in queue { case.is_true_to(db) }
  proved require every case in booked { case.is_true_to(db) }
  claim result.size == queue.size and trade_rules.are_sound(result, db, queue, open, clock)

  var trades = List<Trade?>(), asked = Set<Int>()
  helpers = helpers_among(db, user, booked, clock)
  for i, case in queue {
    invariant trades.size == i and trade_rules.are_sound(trades, db, queue, open, clock)
    invariant every made in trades {
      made is not some(trade) or asked.has(trade.helper.case.number)
    }

    found = trade_for(case, open[i], helpers, asked, clock.date)
    if found is some(trade) {
      prove trade_rules.is_sound(trade, db, case.number, open[i], clock) by {
        prove trade.helper.slot.at.day < trade.fallback.at.day
        prove slots.is_in_book(db, trade.helper.slot, :booked(trade.helper.case.number))
        trade_rules.summary_tells_days_to_spare(db, case, trade.fallback.at.day, 0)
        trade_rules.summary_tells_days_to_spare(db, trade.helper.case, trade.fallback.at.day, 2)
      }

      asked.add(trade.helper.case.number)
    }

    trades.push(found)
  }

  trades
}

// `asked` has the case numbers of the helpers who are already in a trade.
fn trade_for(
  case: Summary,
  suggestion: ShownSlot?,
  helpers: [Helper],
  asked: Set<Int>,
  today: Date,
) -> Trade? {
  claim result is not some(trade)
    or (helpers.has(trade.helper)
      and trade.helper.slot.at.day < trade.fallback.at.day
      and trade.helper.is_free_for(trade.fallback.at.day, asked))

  fallback = try fallback_of(case, suggestion, today)
  if fallback.at.day <= case.outlook.last_useful { return none }
  Trade { helper: helpers[try choose(helpers, asked, case.outlook, fallback.at.day)], fallback }
}

fn fallback_of(case: Summary, suggestion: ShownSlot?, today: Date) -> ShownSlot? {
  if suggestion is not none { return suggestion }
  booking = try case.standing_booking(today)
  if booking.is_held { none } else { booking }
}

// Returns a position in `helpers`. `outlook` is that of the household that needs one.
fn choose(helpers: [Helper], asked: Set<Int>, outlook: Outlook, fallback_day: Date) -> Size? {
  claim result is not some(found)
    or (found < helpers.size
      and helpers[found].slot.at.day < fallback_day
      and helpers[found].is_free_for(fallback_day, asked)
      and outlook.delivery.is_sooner(helpers[found].slot.at.day, than: fallback_day))

  no_sooner = outlook.delivery.first_day_no_sooner(than: fallback_day)
  var best: Size? = none
  for position, helper in helpers {
    invariant best is not some(found)
      or (found < helpers.size
        and helpers[found].is_free_for(fallback_day, asked)
        and helpers[found].slot.at.day < no_sooner)

    if helper.slot.at.day >= no_sooner or not helper.is_free_for(fallback_day, asked) { continue }
    if best is not some(rival) or helper.is_better_than(helpers[rival], outlook.last_useful) {
      best = position
    }
  }

  best
}

fn Helper.is_free_for(self, fallback_day: Date, asked: Set<Int>) -> Bool {
  @can_wait_until(fallback_day) and not asked.has(@case.number)
}

// Every day that's in time is as good as the last.
fn Helper.is_better_than(self, other: Helper, last_useful: Date) -> Bool {
  (day, other_day) = (max(@slot.at.day, last_useful), max(other.slot.at.day, last_useful))
  if day != other_day { return day < other_day }
  (@case.outlook.runs_out, @case.number) > (other.case.outlook.runs_out, other.case.number)
}
