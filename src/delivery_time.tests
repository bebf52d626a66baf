import calls { Edit }
import tasks
import test_tabs { BrowserTab, css }
import time { Date }
import server/scenarios { TestClient, kill, start, wait }
import ../share/dates
import ./account { supervisor, worker }
import ./board
import ./cases
import ./helpers {
  booked_at, booking, call_to, dates_on, march, open_booked, open_case, open_one, refusal,
  set_weekdays_only, trade_text, trading,
}
import ./main { play }
import ./office { Settings }
import ./weather

fn last_interview_for(needed_on: Date, days: DeliveryDays) -> Text {
  day = Delivery { days, is_weekdays_only: true }.last_interview(needed_on.day_number())
  dates.day_text(Date.from_day_number(day))
}

test "only weekdays count toward a delivery" {
  days: List<DeliveryDays> = [0, 1, 2, 5, 6, 30]
  expect days.map(count => last_interview_for(march(8), count))
    == ["Mon, Mar 8", "Fri, Mar 5", "Thu, Mar 4", "Mon, Mar 1", "Fri, Feb 26", "Mon, Jan 25"]
}

test "fuel that runs out on a weekend has to arrive by Friday" {
  runs_out = march(each(6, 7))
  expect last_interview_for(runs_out, 0) == "Fri, Mar 5"
  expect last_interview_for(runs_out, 2) == "Wed, Mar 3"
}

test "a holiday is an ordinary day" {
  expect last_interview_for(Date { year: 2029, month: 12, day: 26 }, 2) == "Mon, Dec 24"
}

// ## The setting

const checkbox = "Dealers work weekdays only"

fn allows_for(tab: BrowserTab, delivery: Str) -> Bool {
  tab.is_visible("This allows for the weather, and {delivery} for delivery.")
}

test "the supervisor turns weekdays on, a worker can't turn them off, and they outlast a restart"
    with scenarios, test_tabs {
  set_time_limit(2m)
  play(() => {
    (sue, ann) = (supervisor(), worker("ann"))
    tab = sue.open_tab("/settings")
    expect not tab.is_checked(checkbox)
    tab.click(checkbox)
    tab.click("Save")
    saved = sue.send(Server.office.settings())
    expect saved
      == Settings { delivery_days: 2, is_weekdays_only: true, time_zone: "America/New_York" }

    change = Edit.of(saved, Settings { ..saved, is_weekdays_only: false })
    expect ann.send(Server.office.change_settings(change)) fails e and e.kind is :forbidden
    kill()
    start([])
    tab.reload()
    expect tab.is_checked(checkbox)

    tab.click(checkbox)
    tab.click("Save")
    expect not sue.send(Server.office.settings()).is_weekdays_only
  })
}

test "a save from a form that was opened earlier doesn't turn weekdays back off" with scenarios {
  play(() => {
    sue = supervisor()
    seen = sue.send(Server.office.settings())
    set_weekdays_only(sue, true)
    change = Edit.of(seen, Settings { ..seen, delivery_days: 3 })
    expect sue.send(Server.office.change_settings(change)) fails e and e.code == "changed_elsewhere"
    expect sue.send(Server.office.settings()).is_weekdays_only
  })
}

test "the dates at intake and on a case's screen skip weekends as soon as the setting is on"
    with scenarios, test_tabs {
  set_time_limit(2m)
  (gallons, runs_out, when_off, when_on) = each(
    (0, "Mon, Mar 1", "Sat, Feb 27", "Thu, Feb 25"),
    (20, "Fri, Mar 5", "Wed, Mar 3", "Wed, Mar 3"),
    (35, "Mon, Mar 8", "Sat, Mar 6", "Thu, Mar 4"),
    (40, "Tue, Mar 9", "Sun, Mar 7", "Fri, Mar 5"),
    (45, "Wed, Mar 10", "Mon, Mar 8", "Mon, Mar 8"),
  )
  play(() => {
    (sue, ann) = (supervisor(), worker("ann"))
    case = ann.open_tab("/cases/{open_case(ann, "Gray", gallons / 5)}")
    intake = ann.open_tab("/intake")
    intake.type("Fuel left (gal)", "{gallons}")
    intake.type("Daily use (gal)", "5")
    wait(3s)
    for tab in [case, intake] {
      expect dates_on(tab) == [when_off, runs_out] and allows_for(tab, "2 days")
    }

    set_weekdays_only(sue, true)
    wait(3s)
    for tab in [case, intake] {
      expect dates_on(tab) == [when_on, runs_out] and allows_for(tab, "2 weekdays")
    }
  })
}

test "a case's screen counts the delivery in weekdays, and its strip has the weekend as too late"
    with scenarios, test_tabs {
  set_time_limit(2m)
  play(() => {
    sue = supervisor()
    set_weekdays_only(sue, true)
    tab = sue.open_tab("/cases/{open_case(sue, "Gray", 7)}")
    expect allows_for(tab, "2 weekdays")
    expect tab.texts(css("li .stage-useful")) == ["1", "2", "3", "4"]
    expect tab.texts(css("li .stage-late")) == ["5", "6", "7"]
    expect tab.texts(css("li .stage-unheated")) == ["8", "9", "10", "11", "12", "13", "14"]

    for (delivery_days, delivery, last_useful) in [
      (0, "0 weekdays", "Mon, Mar 8"),
      (1, "1 weekday", "Fri, Mar 5"),
      (5, "5 weekdays", "Mon, Mar 1"),
      (6, "6 weekdays", "Fri, Feb 26"),
    ] {
      saved = sue.send(Server.office.settings())
      _ = sue.send(Server.office.change_settings(Edit.of(saved, Settings {
        ..saved,
        delivery_days,
      })))

      wait(3s)
      expect dates_on(tab) == [last_useful, "Mon, Mar 8"] and allows_for(tab, delivery)
    }
  })
}

// ## The lists

fn phone_rows(tab: BrowserTab) -> List<Text> {
  tab.texts(css(".name, .last-useful, .booked-for span, .when"))
}

test "a Friday booking is on the phone list while weekdays are on, and doesn't move"
    with scenarios, test_tabs {
  set_time_limit(2m)
  play(() => {
    sue = supervisor()
    gray = open_booked(sue, "Gray", 7, on: 5)
    open_one(sue, 4)
    tab = worker("ann").open_tab("/phone")
    expect tab.has_text(css(".empty"), "Nobody needs to come sooner.")

    set_weekdays_only(sue, true)
    wait(3s)
    expect phone_rows(tab)
      == ["Gray", "Thu, Mar 4", "Fri, Mar 5", "1 day late", "Thu, Mar 4 at 9:00 AM"]
    expect booked_at(sue, gray) == "Fri, Mar 5 at 9:00 AM"

    set_weekdays_only(sue, false)
    wait(3s)
    expect tab.has_text(css(".empty"), "Nobody needs to come sooner.")
  })
}

test "a Saturday interview counts as Monday's, and a cold day can cost a weekend too"
    with scenarios, test_tabs {
  set_time_limit(2m)
  play(() => {
    sue = supervisor()
    set_weekdays_only(sue, true)
    _ = open_booked(sue, "Hale", 8, on: 6)
    expect phone_rows(sue.open_tab("/phone")) == ["Hale", "Fri, Mar 5", "Sat, Mar 6", "1 day late"]

    _ = open_case(sue, "Ives", 9)
    waiting = sue.open_tab("/")
    expect waiting.texts(css(".last-useful")) == ["Mon, Mar 8"]
    sue.send(Server.weather.set(100, march(1), march(1)))
    wait(3s)
    expect waiting.texts(css(".last-useful")) == ["Fri, Mar 5"]
  })
}

test "households that share a last useful date still rank by when their fuel runs out"
    with scenarios {
  play(() => {
    sue = supervisor()
    set_weekdays_only(sue, true)
    for (name, days) in [("Ames", 6), ("Bell", 5), ("Cole", 4)] { _ = open_case(sue, name, days) }
    expect sue.send(Server.board.get()).waiting
        .map(row => (row.case.number, row.case.outlook.last_useful))
      == [(3, march(3)), (2, march(3)), (1, march(3))]
  })
}

fn suggested_day(staff: TestClient, number: Int) -> Date? {
  staff.send(Server.board.offer_for(number))?.open?.at.day
}

test "“Can't come sooner” is set aside while weekdays make the last useful date earlier"
    with scenarios {
  play(() => {
    sue = supervisor()
    gray = open_booked(sue, "Gray", 7, on: 9)
    open_one(sue, 4)
    sue.send(call_to(sue, gray, :declined))
    expect suggested_day(sue, gray) is none
    set_weekdays_only(sue, true)
    expect suggested_day(sue, gray) == march(4)
    set_weekdays_only(sue, false)
    expect suggested_day(sue, gray) is none
  })
}

// ## Trades

const no_days_to_spare =
  "Ames wouldn't have two days to spare. Their last useful date is now Fri, Mar 12."

test "an open trade is refused if weekdays have since cost its helper their days to spare"
    with scenarios, test_tabs {
  set_time_limit(2m)
  play(() => {
    sue = supervisor()
    (dunn, ames) = (open_booked(sue, "Dunn", 4, on: 11), open_booked(sue, "Ames", 15, on: 2))
    tab = worker("ann").open_tab("/phone")
    tab.click("Trade for Dunn")
    expect tab.is_visible("3 days to spare")

    set_weekdays_only(sue, true)
    expect sue.send(Server.cases.get(ames)).outlook.last_useful == march(12)
    wait(3s)
    tab.click("Confirm the trade")
    expect tab.has_text(css(".trade-dialog"), no_days_to_spare)
    expect trade_text(sue, dunn) is none and booked_at(sue, ames) == "Tue, Mar 2 at 9:00 AM"
  })
}

test "a trade that's confirmed just as weekdays are turned on is made whole, or refused"
    with scenarios {
  play(() => {
    (sue, ann) = (supervisor(), worker("ann"))
    (dunn, ames) = (open_booked(sue, "Dunn", 4, on: 11), open_booked(sue, "Ames", 15, on: 2))
    (attempt, saved) = (trading(ann, dunn), sue.send(Server.office.settings()))
    turning_on =
      Server.office.change_settings(Edit.of(saved, Settings { ..saved, is_weekdays_only: true }))
    simulate(only: [], () => {
      told = tasks.map_index(2, i => if i == 0 {
        refusal(ann, attempt)
      } else {
        refusal(sue, turning_on)
      })

      (sooner, later) = (some("Tue, Mar 2 at 9:00 AM"), some("Thu, Mar 11 at 9:00 AM"))
      expect told[1] is none and (told[0] is none or told[0] == no_days_to_spare)
      expect (booked_at(sue, dunn), booked_at(sue, ames))
        == if told[0] is none { (sooner, later) } else { (later, sooner) }
    })
  })
}

test "a helper's days to spare are calendar days, even over a weekend" with scenarios, test_tabs {
  set_time_limit(2m)
  play(() => {
    sue = supervisor()
    set_weekdays_only(sue, true)
    (dunn, ames) = (open_booked(sue, "Dunn", 4, on: 12), open_booked(sue, "Ames", 16, on: 2))
    expect sue.send(Server.cases.get(ames)).outlook.last_useful == march(15)
    tab = worker("ann").open_tab("/phone")
    tab.click("Trade for Dunn")
    expect tab.is_visible("3 days to spare")
    tab.click("Confirm the trade")
    expect booked_at(sue, dunn) == "Tue, Mar 2 at 9:00 AM"
    expect booked_at(sue, ames) == "Fri, Mar 12 at 9:00 AM"
  })
}

// ## Moves that bring no fuel sooner

// The days of the ordinary suggestion and the emergency one, and then the trade.
fn offered(staff: TestClient, number: Int) -> (Date?, Date?, Text?) {
  offer = staff.send(Server.board.offer_for(number))
  (offer?.open?.at.day, offer?.emergency?.at.day, trade_text(staff, number))
}

// Returns Gray's number. Her last useful date is Thursday, and two weekend slots are free.
fn open_the_weekend(sue: TestClient, gray_on: Int, ames_on: Int) -> Int {
  set_weekdays_only(sue, true)
  _ = open_booked(sue, "Ames", 20, on: ames_on)
  open_one(sue, 6, hour: 10, is_held: true)
  open_one(sue, 7)
  open_booked(sue, "Gray", 7, on: gray_on)
}

test "a household that's late for Monday is offered no weekend slot, but can be booked in one"
    with scenarios, test_tabs {
  set_time_limit(2m)
  play(() => {
    (sue, ann) = (supervisor(), worker("ann"))
    gray = open_the_weekend(sue, gray_on: 8, ames_on: 6)
    expect offered(sue, gray) == (none, none, none)
    tab = ann.open_tab("/phone")
    expect phone_rows(tab) == ["Gray", "Thu, Mar 4", "Mon, Mar 8", "4 days late"]
    expect tab.is_visible("Nothing sooner is left")

    set_weekdays_only(sue, false)
    expect offered(sue, gray) == (march(7), march(6), "Ames from Mar 6 to Mar 7")
    trade = trading(ann, gray)

    set_weekdays_only(sue, true)
    is_traded = each(false, true)
    ann.send(if is_traded { trade } else { booking(ann, gray, 7, 9) })
    expect booked_at(sue, gray)
      == "{if is_traded { "Sat, Mar 6" } else { "Sun, Mar 7" }} at 9:00 AM"
  })
}

test "a household that's late for Tuesday is suggested Sunday, and beside it only a weekday"
    with scenarios {
  play(() => {
    sue = supervisor()
    (ames_on, trade) = each((6, none), (5, some("Ames from Mar 5 to Mar 7")))
    gray = open_the_weekend(sue, gray_on: 9, ames_on: ames_on)
    expect offered(sue, gray) == (march(7), none, trade.map(it => Text(it)))
  })
}

test "a waiting household is only suggested an emergency Saturday until Monday is open"
    with scenarios {
  play(() => {
    sue = supervisor()
    set_weekdays_only(sue, true)
    eddy = open_case(sue, "Eddy", 7)
    open_one(sue, 6, is_held: true)
    expect offered(sue, eddy) == (none, march(6), none)
    open_one(sue, 8)
    expect offered(sue, eddy) == (march(8), none, none)
  })
}
