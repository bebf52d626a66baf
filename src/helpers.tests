// What the scenes share. Each starts at 4:00 AM, office time, on Monday, March 1, 2027.
import calls { ExportCall }
import server/scenarios { TestClient }
import ../share/fuel { Quantity, Reading }
import ../share/household { Household }
import ./cases
import ./outlook { march }

// In the usual weather, this runs out on March `days + 1`, and its last useful date is March
// `days - 1`.
pub fn fuel_for(days: Int) -> Reading {
  Reading { left: Quantity(5 * days), daily_use: 5, read_on: march(1) }
}

pub fn open_case(staff: TestClient, name: Str, days: Int) -> Int {
  staff.send(Server.cases.open(Household { name, phone: "555-0100" }, fuel_for(days)))
}

// Returns what the caller is told, or none if the call works.
pub fn refusal<T: Owned>(staff: TestClient, call: ExportCall<T>) -> Text? {
  _ = staff.send(call) catch error { return error.message }
  none
}
