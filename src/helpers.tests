// What the scenes share. Each starts at 4:00 AM, office time, on Monday, March 1, 2027.
import calls { ExportCall }
import time { TimeOfDay }
import server/scenarios { TestClient }
import ./slots { Hours }
import ../share/fuel { Quantity, Reading }
import ../share/household { Household }
import ./cases
import ./outlook { march }

// In the usual weather, this runs out on March `days + 1`, and its last useful date is March
// `days - 1`.
pub fn fuel_for(days: Int) -> Reading {
  Reading { left: Quantity(5 * days), daily_use: 5, read_on: march(1) }
}

pub fn open_case(staff: TestClient, name: Str, days: Int) -> Int {
  staff.send(Server.cases.open(Household { name, phone: "555-0100" }, fuel_for(days)))
}

// Returns what the caller is told, or none if the call works.
pub fn refusal<T: Owned>(staff: TestClient, call: ExportCall<T>) -> Text? {
  _ = staff.send(call) catch error { return error.message }
  none
}

pub fn o_clock(hour: Int) -> TimeOfDay { TimeOfDay { hour, minute: 0, second: 0, ms: 0 } }

// Slots at 9, 10 and 11 on the weekdays between two days in March.
pub fn mornings(first: Int, last: Int, held: Int = 0) -> Hours {
  Hours {
    first_day: march(first),
    last_day: march(last),
    opens: o_clock(9),
    closes: o_clock(12),
    minutes: 60,
    held_each_day: held,
  }
}
