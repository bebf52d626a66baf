import calls { Edit }
import test_tabs { BrowserTab, css }
import time { Date }
import server/scenarios { kill, start, wait }
import ../share/dates
import ./account { supervisor, worker }
import ./helpers { open_case, set_weekdays_only }
import ./main { play }
import ./office { Settings }
import ./outlook { march }

fn last_interview_for(needed_on: Date, days: DeliveryDays) -> Text {
  day = Delivery { days, is_weekdays_only: true }.last_interview(needed_on.day_number())
  dates.day_text(Date.from_day_number(day))
}

test "only weekdays count toward a delivery" {
  days: List<DeliveryDays> = [0, 1, 2, 5, 6, 30]
  expect days.map(count => last_interview_for(march(8), count))
    == ["Mon, Mar 8", "Fri, Mar 5", "Thu, Mar 4", "Mon, Mar 1", "Fri, Feb 26", "Mon, Jan 25"]
}

test "fuel that runs out on a weekend has to arrive by Friday" {
  runs_out = march(each(6, 7))
  expect last_interview_for(runs_out, 0) == "Fri, Mar 5"
  expect last_interview_for(runs_out, 2) == "Wed, Mar 3"
}

test "a holiday is an ordinary day" {
  expect last_interview_for(Date { year: 2029, month: 12, day: 26 }, 2) == "Mon, Dec 24"
}

// ## The setting

const checkbox = "Dealers work weekdays only"

// The last useful date, and then the day that the fuel runs out.
fn dates_on(tab: BrowserTab) -> List<Text> { tab.texts(css(".dates b")) }

fn allows_for(tab: BrowserTab, delivery: Str) -> Bool {
  tab.is_visible("This allows for the weather, and {delivery} for delivery.")
}

test "the supervisor turns weekdays on, a worker can't turn them off, and they outlast a restart"
    with scenarios, test_tabs {
  set_time_limit(2m)
  play(() => {
    (sue, ann) = (supervisor(), worker("ann"))
    tab = sue.open_tab("/settings")
    expect not tab.is_checked(checkbox)
    tab.click(checkbox)
    tab.click("Save")
    saved = sue.send(Server.office.settings())
    expect saved
      == Settings { delivery_days: 2, is_weekdays_only: true, time_zone: "America/New_York" }

    change = Edit.of(saved, Settings { ..saved, is_weekdays_only: false })
    expect ann.send(Server.office.change_settings(change)) fails e and e.kind is :forbidden
    kill()
    start([])
    tab.reload()
    expect tab.is_checked(checkbox)

    tab.click(checkbox)
    tab.click("Save")
    expect not sue.send(Server.office.settings()).is_weekdays_only
  })
}

test "a save from a form that was opened earlier doesn't turn weekdays back off" with scenarios {
  play(() => {
    sue = supervisor()
    seen = sue.send(Server.office.settings())
    set_weekdays_only(sue, true)
    change = Edit.of(seen, Settings { ..seen, delivery_days: 3 })
    expect sue.send(Server.office.change_settings(change)) fails e and e.code == "changed_elsewhere"
    expect sue.send(Server.office.settings()).is_weekdays_only
  })
}

test "the dates at intake and on a case's screen skip weekends as soon as the setting is on"
    with scenarios, test_tabs {
  set_time_limit(2m)
  (gallons, runs_out, when_off, when_on) = each(
    (0, "Mon, Mar 1", "Sat, Feb 27", "Thu, Feb 25"),
    (20, "Fri, Mar 5", "Wed, Mar 3", "Wed, Mar 3"),
    (35, "Mon, Mar 8", "Sat, Mar 6", "Thu, Mar 4"),
    (40, "Tue, Mar 9", "Sun, Mar 7", "Fri, Mar 5"),
    (45, "Wed, Mar 10", "Mon, Mar 8", "Mon, Mar 8"),
  )
  play(() => {
    (sue, ann) = (supervisor(), worker("ann"))
    case = ann.open_tab("/cases/{open_case(ann, "Gray", gallons / 5)}")
    intake = ann.open_tab("/intake")
    intake.type("Fuel left (gal)", "{gallons}")
    intake.type("Daily use (gal)", "5")
    wait(3s)
    for tab in [case, intake] {
      expect dates_on(tab) == [when_off, runs_out] and allows_for(tab, "2 days")
    }

    set_weekdays_only(sue, true)
    wait(3s)
    for tab in [case, intake] {
      expect dates_on(tab) == [when_on, runs_out] and allows_for(tab, "2 weekdays")
    }
  })
}

test "a case's screen counts the delivery in weekdays, and its strip has the weekend as too late"
    with scenarios, test_tabs {
  set_time_limit(2m)
  play(() => {
    sue = supervisor()
    set_weekdays_only(sue, true)
    tab = sue.open_tab("/cases/{open_case(sue, "Gray", 7)}")
    expect allows_for(tab, "2 weekdays")
    expect tab.texts(css("li .stage-useful")) == ["1", "2", "3", "4"]
    expect tab.texts(css("li .stage-late")) == ["5", "6", "7"]
    expect tab.texts(css("li .stage-unheated")) == ["8", "9", "10", "11", "12", "13", "14"]

    for (delivery_days, delivery, last_useful) in [
      (0, "0 weekdays", "Mon, Mar 8"),
      (1, "1 weekday", "Fri, Mar 5"),
      (5, "5 weekdays", "Mon, Mar 1"),
      (6, "6 weekdays", "Fri, Feb 26"),
    ] {
      saved = sue.send(Server.office.settings())
      _ = sue.send(Server.office.change_settings(Edit.of(saved, Settings {
        ..saved,
        delivery_days,
      })))

      wait(3s)
      expect dates_on(tab) == [last_useful, "Mon, Mar 8"] and allows_for(tab, delivery)
    }
  })
}
