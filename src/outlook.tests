import ../share/forecast { DeliveryDays }
import ../share/fuel { DailyUse, FuelLeft }
import ./helpers { calendar_days, march }

fn read_on_march_1(left: FuelLeft, daily_use: DailyUse) -> Reading {
  Reading { left, daily_use, read_on: march(1) }
}

fn cold_spell(from: Int, through: Int, extra: ExtraBurn) -> Weather {
  Map.of(march(from).through(march(through)), day => (Int(day.day_number()), extra))
}

test "fuel runs out on the first day that it can't last through" {
  expect Outlook(read_on_march_1(50, 5), Map(), calendar_days(2))
    == Outlook { runs_out: march(11), last_useful: march(9), delivery: calendar_days(2) }
  expect Outlook(read_on_march_1(49.99, 5), Map(), calendar_days(2)).runs_out == march(10)
  expect Outlook(read_on_march_1(0.25, 0.03), Map(), calendar_days(0)).last_useful == march(9)
}

test "cold burns extra only on the days that it lasts" {
  // Two days burn 5 each and four burn 7.5 each, which leaves 10 for two more.
  expect Outlook(read_on_march_1(50, 5), cold_spell(3, 6, 50), calendar_days(2)).runs_out
    == march(9)
  expect Outlook(read_on_march_1(50, 5), cold_spell(11, 20, 200), calendar_days(2)).runs_out
    == march(11)

  read_afterward = Reading { left: 50, daily_use: 5, read_on: march(7) }
  expect Outlook(read_afterward, cold_spell(3, 6, 50), calendar_days(2)).runs_out == march(17)
}

test "an empty tank's last useful date has already passed" {
  outlook = Outlook(read_on_march_1(0, 5), Map(), calendar_days(2))
  expect outlook.runs_out == march(1) and "{outlook.last_useful}" == "2027-02-27"
}

test "the extremes fit" {
  expect "{Outlook(read_on_march_1(99_999, 0.01), Map(), calendar_days(30)).runs_out}"
    == "2028-02-29"
  expect Outlook(read_on_march_1(99_999, 9_999), cold_spell(1, 31, 200), calendar_days(0)).runs_out
    == march(4)
}

test "fuel burns on weekends, though the dealers don't work then" {
  delivery = Delivery { days: 2, is_weekdays_only: true }
  expect Outlook(read_on_march_1(35, 5), Map(), delivery)
    == Outlook { runs_out: march(8), last_useful: march(4), delivery }
}
