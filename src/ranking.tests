import ../share/household { Household }
import ./helpers { calendar_days, fuel_for, march }
import ./outlook { Outlook }

pub fn waiting(number: Int, days: Int, is_vulnerable: Bool = false) -> Summary {
  Summary {
    number,
    household: Household { name: "Caller", is_vulnerable },
    reading: fuel_for(days),
    outlook: Outlook(fuel_for(days), Map(), calendar_days(2)),
    booking: none,
  }
}

test "fuel decides, then risk, and then who called first" {
  callers = [
    waiting(5, 4),
    waiting(1, 9, is_vulnerable: true),
    waiting(2, 4),
    waiting(4, 3),
    waiting(3, 4, is_vulnerable: true),
  ]
  expect split(callers, march(1)).waiting.map(case => case.number) == [4, 3, 2, 5, 1]
}
