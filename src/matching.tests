import ./helpers { march }

fn suggested_days(last_useful: [Int], free: [Int]) -> List<Int?> {
  needs = last_useful.map(day => some(Need { last_useful: march(day) }))
  assign(needs, free.map(march), march(1)).map(choice => choice.map(slot => free[slot]))
}

test "the most urgent get the soonest slots, even if those are too late, until none are left" {
  expect suggested_days([1, 2, 3], [2, 4]) == [2, 4, none]
  expect suggested_days([3], []) == [none]
}

test "a household with a week to spare leaves the next three days, unless nothing else is in time" {
  expect suggested_days([7], [1, 3, 4]) == [1]
  expect suggested_days([8], [1, 3, 4]) == [4]
  expect suggested_days([8], [1, 9]) == [1]
}

test "a booked household is only offered an earlier day" {
  need = Need { last_useful: march(1), before: march(3) }
  expect assign([need, need], [march(2), march(3)], march(1)) == [0, none]
}

test "a household with no need is passed over" {
  expect assign([none, Need { last_useful: march(2) }], [march(2)], march(1)) == [none, 0]
}

type MarchDay = Int where 1 <= it <= 20

test "if there's any way to see everyone in time, the suggestions do" (
  pairs: List<(MarchDay, MarchDay)>,
  spare: List<MarchDay>,
) {
  // Each household brings one slot that's in time for it, so there is a way.
  last_useful = pairs.map(((a, b)) => Int(max(a, b))).sorted()
  free = (pairs.map(((a, b)) => Int(min(a, b))) + spare.map(day => Int(day))).sorted()
  for i, suggested in suggested_days(last_useful, free) {
    expect suggested is some(day) and day <= last_useful[i]
  }
}
