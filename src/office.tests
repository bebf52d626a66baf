import test_tabs { role }
import time
import server/scenarios { wait }
import ./account { supervisor, worker }
import ./board
import ./helpers { booking, mornings, open_case, open_slots }
import ./main { play }

test "the office's day ends at its own midnight" {
  evening = time.parse("2027-03-02T04:59:00Z") else never
  expect "{clock(State {}, evening).date}" == "2027-03-01"
  expect "{clock(State {}, evening + 1m).date}" == "2027-03-02"
}

test "slots end and bookings lapse by the office's clock after it goes forward on March 14"
    with scenarios {
  set_time_limit(2m)
  play(() => {
    open_slots(supervisor(), mornings(15, 15))
    wait((time.parse("2027-03-15T10:00:00-04:00") else never) - Clock.now())
    sue = supervisor()
    expect sue.send(Server.board.get()).open_slots == 2
    sue.send(booking(sue, open_case(sue, "Ames", 30), 15, 10))

    wait(13h + 59m)
    expect sue.send(Server.board.counts()).waiting == 0
    wait(1m)
    expect sue.send(Server.board.counts()).waiting == 1
  })
}

test "the supervisor sets the delivery time and picks a time zone" with scenarios, test_tabs {
  play(() => {
    sue = supervisor()
    tab = sue.open_tab("/settings")
    tab.type("Days for delivery", "3")
    tab.type("Time zone", "los ang")
    tab.click("Save")
    expect tab.is_visible("Choose a time zone from the list.")

    tab.type("Time zone", "los angeles")
    tab.click(role(:option, "America/Los_Angeles"))
    tab.click("Save")
    expect sue.send(Server.office.settings())
      == Settings { delivery_days: 3, is_weekdays_only: false, time_zone: "America/Los_Angeles" }
  })
}

test "a worker can't change the settings" with scenarios {
  play(() => {
    change = Edit.of(Settings(State {}), Settings {
      delivery_days: 0,
      is_weekdays_only: false,
      time_zone: "UTC",
    })

    expect worker("ann").send(Server.office.change_settings(change)) fails e
      and e.kind is :forbidden
  })
}
