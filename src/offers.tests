import ../share/slot_time { SlotTime }
import ./helpers { march, o_clock }
import ./ranking { waiting }

fn slot(id: Str, day: Int, is_held: Bool = false) -> ShownSlot {
  ShownSlot {
    id,
    at: SlotTime { day: march(day), start: o_clock(9), minutes: 60, desk: 1 },
    is_held,
  }
}

fn offered(cases: [Summary], free: [ShownSlot], after_eight: Duration = 0s) -> List<Text> {
  clock = LocalTime { date: march(1), time: o_clock(8).plus(after_eight) }
  open = ordinary_slots(cases, free, clock)
  emergency = emergency_slots(cases, open, free, clock)
  List.filled_by(cases.size, i => "{open[i]?.id else "-"} {emergency[i]?.id else "-"}")
}

test "an emergency slot is suggested only if it's sooner, and no open slot is in time" {
  free = [
    slot("held", 1, is_held: true),
    slot("tue", 2),
    slot("late-held", 2, is_held: true),
    slot("tue2", 2),
  ]
  expect offered([waiting(1, 3)], free) == ["tue -"]
  expect offered([waiting(1, 2), waiting(2, 2)], free) == ["tue held", "tue2 -"]
  expect offered([waiting(1, 2)], free[..1]) == ["- held"]
}

test "an emergency slot isn't suggested to a household that has a week to spare" {
  expect offered([waiting(1, 8)], [slot("held", 1, is_held: true)]) == ["- held"]
  expect offered([waiting(1, 9)], [slot("held", 1, is_held: true)]) == ["- -"]
}

test "a slot isn't suggested with less than half an hour's notice" {
  free = [slot("mon", 1), slot("tue", 2)]
  expect offered([waiting(1, 5)], free, after_eight: 30m) == ["mon -"]
  expect offered([waiting(1, 5)], free, after_eight: 31m) == ["tue -"]
}
