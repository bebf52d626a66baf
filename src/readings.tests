import calls { Seen }
import test_tabs
import server/scenarios { wait }
import ../share/dates
import ./account { worker }
import ./cases
import ./helpers { dates_on, fuel_for, march, open_case, refusal }
import ./main { play }

with scenarios

test "a reading has to be recent, and doesn't replace one that the worker hasn't seen" {
  play(() => {
    ann = worker("ann")
    (ames, seen) = (open_case(ann, "Ames", 10), Seen.of(fuel_for(10)))
    early = Reading { ..fuel_for(3), read_on: march(2) }
    stale = Reading { ..fuel_for(3), read_on: dates.days_after(march(1), -61) }
    expect refusal(ann, Server.cases.add_reading(ames, seen, early))
      == "A reading can't be from the future."
    expect refusal(ann, Server.cases.add_reading(ames, seen, stale))
      == "Ask for a reading from the last 60 days."

    ann.send(Server.cases.add_reading(ames, seen, fuel_for(4)))
    expect ann.send(Server.cases.add_reading(ames, seen, fuel_for(20))) fails e
      and e.code == "changed_elsewhere"
    expect ann.send(Server.cases.get(ames)).outlook.last_useful == march(3)
  })
}

test "a new reading is dated today, and moves the dates" with test_tabs {
  play(() => {
    ann = worker("ann")
    _ = open_case(ann, "Ames", 4)
    wait(24h)
    tab = ann.open_tab("/cases/1")
    tab.click("New reading")
    expect tab.value("Fuel left (gal)") == ""
    tab.type("Fuel left (gal)", "50")
    tab.click("Save")
    expect dates_on(tab) == ["Wed, Mar 10", "Fri, Mar 12"]
  })
}
