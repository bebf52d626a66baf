import calls { Edit }
import test_tabs { BrowserTab, css }
import server/scenarios { wait }
import ../share/fuel { DailyUse, FuelLeft }
import ./account { supervisor, worker }
import ./cases
import ./helpers { calendar_days, dates_on, march, open_case, set_weekdays_only }
import ./main { play }
import ./office { Settings }
import ./weather

fn read_on_march_1(left: FuelLeft, daily_use: DailyUse) -> Reading {
  Reading { left, daily_use, read_on: march(1) }
}

fn cold_spell(from: Int, through: Int, extra: ExtraBurn) -> Weather {
  Map.of(march(from).through(march(through)), day => (Int(day.day_number()), extra))
}

test "fuel runs out on the first day that it can't last through" {
  expect Outlook(read_on_march_1(50, 5), Map(), calendar_days(2))
    == Outlook { runs_out: march(11), last_useful: march(9), delivery: calendar_days(2) }
  expect Outlook(read_on_march_1(49.99, 5), Map(), calendar_days(2)).runs_out == march(10)
  expect Outlook(read_on_march_1(0.25, 0.03), Map(), calendar_days(0)).last_useful == march(9)
}

test "cold burns extra only on the days that it lasts" {
  // Two days burn 5 each and four burn 7.5 each, which leaves 10 for two more.
  expect Outlook(read_on_march_1(50, 5), cold_spell(3, 6, 50), calendar_days(2)).runs_out
    == march(9)
  expect Outlook(read_on_march_1(50, 5), cold_spell(11, 20, 200), calendar_days(2)).runs_out
    == march(11)

  read_afterward = Reading { left: 50, daily_use: 5, read_on: march(7) }
  expect Outlook(read_afterward, cold_spell(3, 6, 50), calendar_days(2)).runs_out == march(17)
}

test "an empty tank's last useful date has already passed" {
  outlook = Outlook(read_on_march_1(0, 5), Map(), calendar_days(2))
  expect outlook.runs_out == march(1) and "{outlook.last_useful}" == "2027-02-27"
}

test "the extremes fit" {
  expect "{Outlook(read_on_march_1(99_999, 0.01), Map(), calendar_days(30)).runs_out}"
    == "2028-02-29"
  expect Outlook(read_on_march_1(99_999, 9_999), cold_spell(1, 31, 200), calendar_days(0)).runs_out
    == march(4)
}

test "fuel burns on weekends, though the dealers don't work then" {
  delivery = Delivery { days: 2, is_weekdays_only: true }
  expect Outlook(read_on_march_1(35, 5), Map(), delivery)
    == Outlook { runs_out: march(8), last_useful: march(4), delivery }
}

// ## Through the server and the page

test "cold brings the last useful date forward, and a thaw doesn't give back what was burned"
    with scenarios {
  play(() => {
    sue = supervisor()
    get_ames = Server.cases.get(open_case(sue, "Ames", 10))
    expect sue.send(get_ames).outlook.last_useful == march(9)
    sue.send(Server.weather.set(100, march(1), march(31)))
    expect sue.send(get_ames).outlook.last_useful == march(4)

    wait(48h)
    sue.send(Server.weather.set(0, march(3), march(31)))
    expect sue.send(get_ames).outlook.last_useful == march(7)
  })
}

test "a longer delivery time brings the last useful date forward" with scenarios {
  play(() => {
    sue = supervisor()
    (ames, settings) = (open_case(sue, "Ames", 10), sue.send(Server.office.settings()))
    slower = Settings { ..settings, delivery_days: 5 }
    _ = sue.send(Server.office.change_settings(Edit.of(settings, slower)))
    expect sue.send(Server.cases.get(ames)).outlook
      == Outlook { runs_out: march(11), last_useful: march(6), delivery: calendar_days(5) }
  })
}

test "a case's screen shows its dates, and draws them on the next two weeks"
    with scenarios, test_tabs {
  play(() => {
    ann = worker("ann")
    tab = ann.open_tab("/cases/{open_case(ann, "Ames", 4)}")
    expect tab.is_visible("20 gal on Mar 1, using 5 a day") and tab.is_visible("in 2 days")
    expect dates_on(tab) == ["Wed, Mar 3", "Fri, Mar 5"]
    expect tab.texts(css("li .stage-useful")) == ["1", "2", "3"]
    expect tab.texts(css("li .stage-late")) == ["4"]
    expect tab.count(css("li .stage-unheated")) == 10
  })
}

fn allows_for(tab: BrowserTab, delivery: Str) -> Bool {
  tab.is_visible("This allows for the weather, and {delivery} for delivery.")
}

test "the dates at intake and on a case's screen skip weekends as soon as the setting is on"
    with scenarios, test_tabs {
  set_time_limit(2m)
  (gallons, runs_out, when_off, when_on) = each(
    (0, "Mon, Mar 1", "Sat, Feb 27", "Thu, Feb 25"),
    (20, "Fri, Mar 5", "Wed, Mar 3", "Wed, Mar 3"),
    (35, "Mon, Mar 8", "Sat, Mar 6", "Thu, Mar 4"),
    (40, "Tue, Mar 9", "Sun, Mar 7", "Fri, Mar 5"),
    (45, "Wed, Mar 10", "Mon, Mar 8", "Mon, Mar 8"),
  )
  play(() => {
    (sue, ann) = (supervisor(), worker("ann"))
    case = ann.open_tab("/cases/{open_case(ann, "Gray", gallons / 5)}")
    intake = ann.open_tab("/intake")
    intake.type("Fuel left (gal)", "{gallons}")
    intake.type("Daily use (gal)", "5")
    wait(3s)
    for tab in [case, intake] {
      expect dates_on(tab) == [when_off, runs_out] and allows_for(tab, "2 days")
    }

    set_weekdays_only(sue, true)
    wait(3s)
    for tab in [case, intake] {
      expect dates_on(tab) == [when_on, runs_out] and allows_for(tab, "2 weekdays")
    }
  })
}

test "a case's screen counts the delivery in weekdays, and its strip has the weekend as too late"
    with scenarios, test_tabs {
  set_time_limit(2m)
  play(() => {
    sue = supervisor()
    set_weekdays_only(sue, true)
    tab = sue.open_tab("/cases/{open_case(sue, "Gray", 7)}")
    expect allows_for(tab, "2 weekdays")
    expect tab.texts(css("li .stage-useful")) == ["1", "2", "3", "4"]
    expect tab.texts(css("li .stage-late")) == ["5", "6", "7"]
    expect tab.texts(css("li .stage-unheated")) == ["8", "9", "10", "11", "12", "13", "14"]

    for (delivery_days, delivery, last_useful) in [
      (0, "0 weekdays", "Mon, Mar 8"),
      (1, "1 weekday", "Fri, Mar 5"),
      (5, "5 weekdays", "Mon, Mar 1"),
      (6, "6 weekdays", "Fri, Feb 26"),
    ] {
      saved = sue.send(Server.office.settings())
      _ = sue.send(Server.office.change_settings(Edit.of(saved, Settings {
        ..saved,
        delivery_days,
      })))

      wait(3s)
      expect dates_on(tab) == [last_useful, "Mon, Mar 8"] and allows_for(tab, delivery)
    }
  })
}
