import test_tabs { role }
import time
import server/scenarios
import ./account { supervisor, worker }
import ./main { play }

test "the office's day ends at its own midnight" {
  evening = time.parse("2027-03-02T04:59:00Z") else never
  expect "{clock(State {}, evening).date}" == "2027-03-01"
  expect "{clock(State {}, evening + 1m).date}" == "2027-03-02"
}

test "the supervisor sets the delivery time and picks a time zone" with scenarios, test_tabs {
  play(() => {
    sue = supervisor()
    tab = sue.open_tab("/settings")
    tab.type("Days for delivery", "3")
    tab.type("Time zone", "los ang")
    tab.click("Save")
    expect tab.is_visible("Choose a time zone from the list.")

    tab.type("Time zone", "los angeles")
    tab.click(role(:option, "America/Los_Angeles"))
    tab.click("Save")
    expect sue.send(Server.office.settings())
      == Settings { delivery_days: 3, time_zone: "America/Los_Angeles" }
  })
}

test "a worker can't change the settings" with scenarios {
  play(() => {
    change = Edit.of(Settings(State {}), Settings { delivery_days: 0, time_zone: "UTC" })
    expect worker("ann").send(Server.office.change_settings(change)) fails e
      and e.kind is :forbidden
  })
}
