import ../share/dates
import ./helpers { march }

fn last_interview_for(needed_on: Date, days: DeliveryDays) -> Text {
  day = Delivery { days, is_weekdays_only: true }.last_interview(needed_on.day_number())
  dates.day_text(Date.from_day_number(day))
}

test "only weekdays count toward a delivery" {
  days: List<DeliveryDays> = [0, 1, 2, 5, 6, 30]
  expect days.map(count => last_interview_for(march(8), count))
    == ["Mon, Mar 8", "Fri, Mar 5", "Thu, Mar 4", "Mon, Mar 1", "Fri, Feb 26", "Mon, Jan 25"]
}

test "fuel that runs out on a weekend has to arrive by Friday" {
  runs_out = march(each(6, 7))
  expect last_interview_for(runs_out, 0) == "Fri, Mar 5"
  expect last_interview_for(runs_out, 2) == "Wed, Mar 3"
}

test "a holiday is an ordinary day" {
  expect last_interview_for(Date { year: 2029, month: 12, day: 26 }, 2) == "Mon, Dec 24"
}
