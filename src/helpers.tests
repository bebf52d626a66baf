// What the scenes share. Each starts at 4:00 AM, office time, on Monday, March 1, 2027.
import calls { Edit, ExportCall, Seen }
import test_tabs { BrowserTab, css }
import time { Date, TimeOfDay }
import server/scenarios { TestClient }
import ../share/dates
import ../share/forecast { DeliveryDays }
import ../share/fuel { Quantity, Reading, TankSize }
import ../share/household { Household }
import ../share/outcomes { CallResult, HelperCallResult, Outcome }
import ./board
import ./bookings
import ./cases
import ./closing
import ./delivery_time { Delivery }
import ./history { Situation }
import ./office { Settings }
import ./slots { Hours, ShownSlot }
import ./trade_offers { Trade }
import ./trades

// Returns what the caller is told, or none if the call works.
pub fn refusal<T: Owned>(staff: TestClient, call: ExportCall<T>) -> Text? {
  _ = staff.send(call) catch error { return error.message }
  none
}

// ## Dates and settings

pub fn march(day: Int) -> Date { Date { year: 2027, month: 3, day } }

pub fn o_clock(hour: Int) -> TimeOfDay { TimeOfDay { hour, minute: 0, second: 0, ms: 0 } }

pub fn calendar_days(days: DeliveryDays) -> Delivery { Delivery { days, is_weekdays_only: false } }

pub fn set_weekdays_only(supervisor: TestClient, is_weekdays_only: Bool) {
  saved = supervisor.send(Server.office.settings())
  change = Edit.of(saved, Settings { ..saved, is_weekdays_only })
  _ = supervisor.send(Server.office.change_settings(change))
}

// ## Cases

// In the usual weather, this runs out on March `days + 1`, and its last useful date is March
// `days - 1`.
pub fn fuel_for(days: Int) -> Reading {
  Reading { left: Quantity(5 * days), daily_use: 5, read_on: march(1) }
}

pub fn open_case(staff: TestClient, name: Str, days: Int) -> Int {
  staff.send(Server.cases.open(Household { name, phone: "555-0100" }, fuel_for(days)))
}

pub fn edit_to(staff: TestClient, number: Int, changed: Household) -> ExportCall<Household> {
  saved = staff.send(Server.cases.get(number)).household
  Server.cases.change_household(number, Edit.of(saved, changed))
}

pub fn seen_revision(staff: TestClient, number: Int) -> Seen<Int> {
  Seen.of(staff.send(Server.cases.get(number)).revision)
}

pub fn closing_of(staff: TestClient, number: Int, outcome: Outcome) -> ExportCall<()> {
  Server.closing.close(number, seen_revision(staff, number), outcome)
}

pub fn reopening(
  staff: TestClient,
  number: Int,
  reading: Reading,
  tank_size: TankSize? = none,
) -> ExportCall<()> {
  Server.closing.reopen(number, seen_revision(staff, number), reading, tank_size)
}

pub fn call_to(staff: TestClient, number: Int, outcome: CallResult) -> ExportCall<()> {
  case = staff.send(Server.cases.get(number))
  seen = Seen.of(Situation { booking: case.booking, last_useful: case.outlook.last_useful })
  Server.history.add_call(number, seen, outcome)
}

// The two dates that intake and a case's screen show: the last useful one, and then the day that
// the fuel runs out.
pub fn dates_on(tab: BrowserTab) -> List<Text> { tab.texts(css(".dates b")) }

// ## Slots and bookings

// Slots at 9, 10 and 11 on the weekdays between two days in March.
pub fn mornings(first: Int, last: Int, held: Int = 0) -> Hours {
  Hours {
    first_day: march(first),
    last_day: march(last),
    opens: o_clock(9),
    closes: o_clock(12),
    minutes: 60,
    held_each_day: held,
  }
}

pub fn open_slots(supervisor: TestClient, hours: Hours) {
  _ = supervisor.send(Server.slots.open(hours))
}

// Opens one slot of an hour, even on a weekend.
pub fn open_one(supervisor: TestClient, day: Int, hour: Int = 9, is_held: Bool = false) {
  hours = mornings(day, day, held: if is_held { 1 } else { 0 })
  (opens, closes) = (o_clock(hour), o_clock(hour + 1))
  open_slots(supervisor, Hours { ..hours, includes_weekends: true, opens, closes })
}

pub fn free_at(staff: TestClient, day: Int, hour: Int) -> ShownSlot {
  free = staff.send(Server.bookings.free_slots())
  free.first_where(slot => slot.at.day == march(day) and slot.at.start == o_clock(hour))
    else panic("no slot is free then")
}

pub fn seen_booking(staff: TestClient, number: Int) -> Seen<ShownSlot?> {
  Seen.of(staff.send(Server.cases.get(number)).booking)
}

// The call that a screen would send to book this time, if it were drawn now.
pub fn booking(staff: TestClient, number: Int, day: Int, hour: Int) -> ExportCall<()> {
  Server.bookings.book(number, seen_booking(staff, number), free_at(staff, day, hour).id)
}

pub fn booked_at(staff: TestClient, number: Int) -> Text? {
  staff.send(Server.cases.get(number)).booking.map(slot => slot.at.when())
}

// Opens a case, and a slot at 9 that it's then booked in.
pub fn open_booked(
  supervisor: TestClient,
  name: Str,
  days: Int,
  on: Int,
  is_held: Bool = false,
) -> Int {
  number = open_case(supervisor, name, days)
  open_one(supervisor, on, is_held: is_held)
  supervisor.send(booking(supervisor, number, on, 9))
  number
}

// ## The lists

// Each household's name, last useful date, booking and suggestions on the phone list.
pub fn phone_rows(tab: BrowserTab) -> List<Text> {
  tab.texts(css(".name, .last-useful, .booked-for span, .when"))
}

// ## Trades

// These are cases 1 to 3. Their last useful dates are March 19, March 29 and April 8.
pub fn open_three_helpers(supervisor: TestClient) {
  for (name, days, day) in [("Ames", 20, 2), ("Bell", 30, 3), ("Cole", 40, 4)] {
    _ = open_booked(supervisor, name, days, on: day)
  }
}

// Returns Dunn's number. With 4 days of fuel, his last useful date is March 3.
pub fn open_the_full_book(supervisor: TestClient, days: Int = 4) -> Int {
  open_three_helpers(supervisor)
  open_booked(supervisor, "Dunn", days, on: 8)
}

// Says who would be moved for this household, and how.
pub fn trade_text(staff: TestClient, number: Int) -> Text? {
  Trade { helper, fallback } = try staff.send(Server.board.offer_for(number))?.trade
  (from, to) = (dates.month_and_day(helper.slot.at.day), dates.month_and_day(fallback.at.day))
  "{helper.case.household.name} from {from} to {to}"
}

// The call that a screen would send to confirm this household's trade, if it were opened now.
pub fn trading(staff: TestClient, number: Int) -> ExportCall<()> {
  Trade { helper, fallback } =
    staff.send(Server.board.offer_for(number))?.trade else panic("no trade is offered")
  (seen, helper_seen) = (seen_booking(staff, number), Seen.of(some(helper.slot)))
  Server.trades.confirm(number, seen, helper.case.number, helper_seen, fallback.id)
}

pub fn call_to_helper(staff: TestClient, number: Int, outcome: HelperCallResult) -> ExportCall<()> {
  Server.trades.add_call(number, seen_booking(staff, number), outcome)
}
