import test_tabs
import server/scenarios { TestClient }
import ../share/slot_time { SlotTime }
import ./account { supervisor, worker }
import ./board
import ./helpers {
  booked_at, booking, march, o_clock, open_booked, open_case, open_one, phone_rows,
  set_weekdays_only, trade_text, trading,
}
import ./main { play }
import ./ranking { waiting }

fn slot(id: Str, day: Int, is_held: Bool = false) -> ShownSlot {
  ShownSlot {
    id,
    at: SlotTime { day: march(day), start: o_clock(9), minutes: 60, desk: 1 },
    is_held,
  }
}

fn offered(cases: [Summary], free: [ShownSlot], after_eight: Duration = 0s) -> List<Text> {
  clock = LocalTime { date: march(1), time: o_clock(8).plus(after_eight) }
  open = ordinary_slots(cases, free, clock)
  emergency = emergency_slots(cases, open, free, clock)
  List.filled_by(cases.size, i => "{open[i]?.id else "-"} {emergency[i]?.id else "-"}")
}

test "an emergency slot is suggested only if it's sooner, and no open slot is in time" {
  free = [
    slot("held", 1, is_held: true),
    slot("tue", 2),
    slot("late-held", 2, is_held: true),
    slot("tue2", 2),
  ]
  expect offered([waiting(1, 3)], free) == ["tue -"]
  expect offered([waiting(1, 2), waiting(2, 2)], free) == ["tue held", "tue2 -"]
  expect offered([waiting(1, 2)], free[..1]) == ["- held"]
}

test "an emergency slot isn't suggested to a household that has a week to spare" {
  expect offered([waiting(1, 8)], [slot("held", 1, is_held: true)]) == ["- held"]
  expect offered([waiting(1, 9)], [slot("held", 1, is_held: true)]) == ["- -"]
}

test "a slot isn't suggested with less than half an hour's notice" {
  free = [slot("mon", 1), slot("tue", 2)]
  expect offered([waiting(1, 5)], free, after_eight: 30m) == ["mon -"]
  expect offered([waiting(1, 5)], free, after_eight: 31m) == ["tue -"]
}

// ## Moves that bring no fuel sooner

// The days of the ordinary suggestion and the emergency one, and then the trade.
fn offered_days(staff: TestClient, number: Int) -> (Date?, Date?, Text?) {
  offer = staff.send(Server.board.offer_for(number))
  (offer?.open?.at.day, offer?.emergency?.at.day, trade_text(staff, number))
}

// Returns Gray's number. Her last useful date is Thursday, and two weekend slots are free.
fn open_the_weekend(sue: TestClient, gray_on: Int, ames_on: Int) -> Int {
  set_weekdays_only(sue, true)
  _ = open_booked(sue, "Ames", 20, on: ames_on)
  open_one(sue, 6, hour: 10, is_held: true)
  open_one(sue, 7)
  open_booked(sue, "Gray", 7, on: gray_on)
}

test "a household that's late for Monday is offered no weekend slot, but can be booked in one"
    with scenarios, test_tabs {
  set_time_limit(2m)
  play(() => {
    (sue, ann) = (supervisor(), worker("ann"))
    gray = open_the_weekend(sue, gray_on: 8, ames_on: 6)
    expect offered_days(sue, gray) == (none, none, none)
    tab = ann.open_tab("/phone")
    expect phone_rows(tab) == ["Gray", "Thu, Mar 4", "Mon, Mar 8", "4 days late"]
    expect tab.is_visible("Nothing sooner is left")

    set_weekdays_only(sue, false)
    expect offered_days(sue, gray) == (march(7), march(6), "Ames from Mar 6 to Mar 7")
    trade = trading(ann, gray)

    set_weekdays_only(sue, true)
    is_traded = each(false, true)
    ann.send(if is_traded { trade } else { booking(ann, gray, 7, 9) })
    expect booked_at(sue, gray)
      == "{if is_traded { "Sat, Mar 6" } else { "Sun, Mar 7" }} at 9:00 AM"
  })
}

test "a household that's late for Tuesday is suggested Sunday, and beside it only a weekday"
    with scenarios {
  play(() => {
    sue = supervisor()
    (ames_on, trade) = each((6, none), (5, some("Ames from Mar 5 to Mar 7")))
    gray = open_the_weekend(sue, gray_on: 9, ames_on: ames_on)
    expect offered_days(sue, gray) == (march(7), none, trade.map(it => Text(it)))
  })
}

test "a waiting household is only suggested an emergency Saturday until Monday is open"
    with scenarios {
  play(() => {
    sue = supervisor()
    set_weekdays_only(sue, true)
    eddy = open_case(sue, "Eddy", 7)
    open_one(sue, 6, is_held: true)
    expect offered_days(sue, eddy) == (none, march(6), none)
    open_one(sue, 8)
    expect offered_days(sue, eddy) == (march(8), none, none)
  })
}
