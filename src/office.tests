import test_tabs { role }
import time
import server/scenarios { kill, start, wait }
import ./account { supervisor, worker }
import ./board
import ./helpers { booking, mornings, open_case, open_slots, set_weekdays_only }
import ./main { play }

test "the office's day ends at its own midnight" {
  evening = time.parse("2027-03-02T04:59:00Z") else never
  expect "{clock(State {}, evening).date}" == "2027-03-01"
  expect "{clock(State {}, evening + 1m).date}" == "2027-03-02"
}

test "slots end and bookings lapse by the office's clock after it goes forward on March 14"
    with scenarios {
  set_time_limit(2m)
  play(() => {
    open_slots(supervisor(), mornings(15, 15))
    wait((time.parse("2027-03-15T10:00:00-04:00") else never) - Clock.now())
    sue = supervisor()
    expect sue.send(Server.board.get()).open_slots == 2
    sue.send(booking(sue, open_case(sue, "Ames", 30), 15, 10))

    wait(13h + 59m)
    expect sue.send(Server.board.counts()).waiting == 0
    wait(1m)
    expect sue.send(Server.board.counts()).waiting == 1
  })
}

test "the supervisor sets the delivery time and picks a time zone" with scenarios, test_tabs {
  play(() => {
    sue = supervisor()
    tab = sue.open_tab("/settings")
    tab.type("Days for delivery", "3")
    tab.type("Time zone", "los ang")
    tab.click("Save")
    expect tab.is_visible("Choose a time zone from the list.")

    tab.type("Time zone", "los angeles")
    tab.click(role(:option, "America/Los_Angeles"))
    tab.click("Save")
    expect sue.send(Server.office.settings())
      == Settings { delivery_days: 3, is_weekdays_only: false, time_zone: "America/Los_Angeles" }
  })
}

test "a worker can't change the settings" with scenarios {
  play(() => {
    change = Edit.of(Settings(State {}), Settings {
      delivery_days: 0,
      is_weekdays_only: false,
      time_zone: "UTC",
    })

    expect worker("ann").send(Server.office.change_settings(change)) fails e
      and e.kind is :forbidden
  })
}

// ## Dealers who work weekdays only

const checkbox = "Dealers work weekdays only"

test "the supervisor turns weekdays on, a worker can't turn them off, and they outlast a restart"
    with scenarios, test_tabs {
  set_time_limit(2m)
  play(() => {
    (sue, ann) = (supervisor(), worker("ann"))
    tab = sue.open_tab("/settings")
    expect not tab.is_checked(checkbox)
    tab.click(checkbox)
    tab.click("Save")
    saved = sue.send(Server.office.settings())
    expect saved
      == Settings { delivery_days: 2, is_weekdays_only: true, time_zone: "America/New_York" }

    change = Edit.of(saved, Settings { ..saved, is_weekdays_only: false })
    expect ann.send(Server.office.change_settings(change)) fails e and e.kind is :forbidden
    kill()
    start([])
    tab.reload()
    expect tab.is_checked(checkbox)

    tab.click(checkbox)
    tab.click("Save")
    expect not sue.send(Server.office.settings()).is_weekdays_only
  })
}

test "a save from a form that was opened earlier doesn't turn weekdays back off" with scenarios {
  play(() => {
    sue = supervisor()
    seen = sue.send(Server.office.settings())
    set_weekdays_only(sue, true)
    change = Edit.of(seen, Settings { ..seen, delivery_days: 3 })
    expect sue.send(Server.office.change_settings(change)) fails e and e.code == "changed_elsewhere"
    expect sue.send(Server.office.settings()).is_weekdays_only
  })
}
