import test_tabs { css }
import server/scenarios { kill, start, wait }
import ../share/dates
import ./account { supervisor, worker }
import ./helpers {
  booked_at, booking, calendar_days, dates_on, edit_to, free_at, fuel_for, march, mornings,
  open_case, open_slots, refusal,
}
import ./main { play }
import ./plain_form { FormStep, PlainForm }
import ./weather

with scenarios

test "a case is opened once, even if it's sent again after the server is killed" {
  play(() => {
    ann = worker("ann")
    same_call = ann.with_header("idempotency-key", "k1")
    expect open_case(same_call, "Ames", 10) == 1
    kill()
    start([])
    expect open_case(same_call, "Ames", 10) == 1
    expect refusal(ann, Server.cases.get(2)) == "There's no case with that number."
  })
}

test "a household that calls again doesn't get a second case, but a neighbor does" {
  play(() => {
    ann = worker("ann")
    (_, neighbor) = (open_case(ann, "Ames", 10), open_case(ann, "Bell", 10))
    again = Household { name: " AMES", phone: "(207) 555 0100" }
    told = "Ames already has an open case, number 1."
    expect refusal(ann, Server.cases.open(again, fuel_for(3))) == told

    renaming = Edit.of(ann.send(Server.cases.get(neighbor)).household, again)
    expect refusal(ann, Server.cases.change_household(neighbor, renaming)) == told
  })
}

test "a second space doesn't get a household a second case" {
  play(() => {
    ann = worker("ann")
    _ = open_case(ann, "Mary Ames", 10)
    again = Household { name: "Mary  Ames", phone: "555-0100" }
    expect refusal(ann, Server.cases.open(again, fuel_for(3)))
      == "Mary Ames already has an open case, number 1."
  })
}

test "a household is known by its name and address, whatever its phone" {
  play(() => {
    ann = worker("ann")
    al = Household { name: "Al Dunn", address: "4 Pine Rd" }
    expect ann.send(Server.cases.open(al, fuel_for(3))) == 1
    told = "Al Dunn already has an open case, number 1."
    for phone in ["", "555-0142"] {
      again = Household { name: "al  dunn", phone, address: "4 PINE  RD" }
      expect refusal(ann, Server.cases.open(again, fuel_for(3))) == told
    }

    expect ann.send(Server.cases.open(Household { ..al, address: "6 Pine Rd" }, fuel_for(3))) == 2
    expect ann.send(Server.cases.open(Household { ..al, name: "Bea Dunn" }, fuel_for(3))) == 3
    expect refusal(ann, edit_to(ann, 2, al)) == told
    for number in [4, 5] {
      expect ann.send(Server.cases.open(Household { name: "Cy Fox" }, fuel_for(3))) == number
    }
  })
}

test "a reading has to be recent, and doesn't replace one that the worker hasn't seen" {
  play(() => {
    ann = worker("ann")
    (ames, seen) = (open_case(ann, "Ames", 10), Seen.of(fuel_for(10)))
    early = Reading { ..fuel_for(3), read_on: march(2) }
    stale = Reading { ..fuel_for(3), read_on: dates.days_after(march(1), -61) }
    expect refusal(ann, Server.cases.add_reading(ames, seen, early))
      == "A reading can't be from the future."
    expect refusal(ann, Server.cases.add_reading(ames, seen, stale))
      == "Ask for a reading from the last 60 days."

    ann.send(Server.cases.add_reading(ames, seen, fuel_for(4)))
    expect ann.send(Server.cases.add_reading(ames, seen, fuel_for(20))) fails e
      and e.code == "changed_elsewhere"
    expect ann.send(Server.cases.get(ames)).outlook.last_useful == march(3)
  })
}

test "cold brings the last useful date forward, and a thaw doesn't give back what was burned" {
  play(() => {
    sue = supervisor()
    get_ames = Server.cases.get(open_case(sue, "Ames", 10))
    expect sue.send(get_ames).outlook.last_useful == march(9)
    sue.send(Server.weather.set(100, march(1), march(31)))
    expect sue.send(get_ames).outlook.last_useful == march(4)

    wait(48h)
    sue.send(Server.weather.set(0, march(3), march(31)))
    expect sue.send(get_ames).outlook.last_useful == march(7)
  })
}

test "a longer delivery time brings the last useful date forward" {
  play(() => {
    sue = supervisor()
    (ames, settings) = (open_case(sue, "Ames", 10), sue.send(Server.office.settings()))
    slower = office.Settings { ..settings, delivery_days: 5 }
    _ = sue.send(Server.office.change_settings(Edit.of(settings, slower)))
    expect sue.send(Server.cases.get(ames)).outlook
      == Outlook { runs_out: march(11), last_useful: march(6), delivery: calendar_days(5) }
  })
}

test "a household's details can still be read after they've been typed over" {
  play(() => {
    ann = worker("ann")
    ames = open_case(ann, "Ames", 4)
    change = Edit.of(ann.send(Server.cases.get(ames)).household, Household { name: "Bell" })
    _ = ann.send(Server.cases.change_household(ames, change))
    expect ann.send(Server.history.of_case(ames))[0].text
      == "Changed the name from “Ames” to “Bell”. Removed the phone, “555-0100”."
  })
}

const ask_the_supervisor =
  "This household has an emergency slot. Ask the supervisor to change its name."

test "only a supervisor can rename a household that has an emergency slot" {
  play(() => {
    (sue, ann) = (supervisor(), worker("ann"))
    open_slots(sue, mornings(2, 2, held: 1))
    ida = open_case(ann, "Ida Ames", 2)
    sue.send(booking(sue, ida, 2, 11))

    (case, lines) = (ann.send(Server.cases.get(ida)), ann.send(Server.history.of_case(ida)))
    bo = Household { name: "Bo Carr", phone: "555-0199" }
    expect refusal(ann, edit_to(ann, ida, bo)) == ask_the_supervisor
    expect ann.send(Server.cases.get(ida)) == case
    expect ann.send(Server.history.of_case(ida)) == lines

    _ = ann.send(edit_to(ann, ida, Household { ..bo, name: "Ida Ames" }))
    expect ann.send(Server.cases.get(ida)).household.phone == "555-0199"
    _ = sue.send(edit_to(sue, ida, Household { ..bo, name: "Ida Eames" }))
    expect ann.send(Server.cases.get(ida)).household.name == "Ida Eames"
    expect booked_at(ann, ida) == "Tue, Mar 2 at 11:00 AM"
  })
}

type Choice = Int where 0 <= it <= 2

test "no edits lose anything that was once saved about a household" (
  edits: [(Choice, Choice, Choice, Bool); 5],
) {
  households = edits.map(((name, phone, address, is_vulnerable)) => Household {
    name: ["Ames", "Bell", "Cole"][name],
    phone: ["", "555-0101", "555-0102"][phone],
    address: ["", "1 Elm St", "2 Oak St"][address],
    is_vulnerable,
  })

  play(() => {
    ann = worker("ann")
    number = ann.send(Server.cases.open(households[0], fuel_for(4)))
    for i in 1..households.size {
      earlier_lines = ann.send(Server.history.of_case(number)).size
      now = ann.send(
        Server.cases.change_household(number, Edit.of(households[i - 1], households[i]))
      )
      added =
        ann.send(Server.history.of_case(number)).reversed()[earlier_lines..].map(it => copy it.text)
      expect added.is_empty() == (now == households[i - 1])
      line = added.join(" ")

      // A new field won't compile until it's listed here.
      Household { name, phone, address, is_vulnerable } = households[i - 1]
      expect name == now.name or line.contains(name)
      expect phone == now.phone or line.contains(phone)
      expect address == now.address or line.contains(address)
      expect (is_vulnerable and not now.is_vulnerable) == line.contains("no longer at risk")
    }
  })
}

// ## Through the page

test "a case's screen shows its dates, and draws them on the next two weeks" with test_tabs {
  play(() => {
    ann = worker("ann")
    tab = ann.open_tab("/cases/{open_case(ann, "Ames", 4)}")
    expect tab.is_visible("20 gal on Mar 1, using 5 a day") and tab.is_visible("in 2 days")
    expect dates_on(tab) == ["Wed, Mar 3", "Fri, Mar 5"]
    expect tab.texts(css("li .stage-useful")) == ["1", "2", "3"]
    expect tab.texts(css("li .stage-late")) == ["4"]
    expect tab.count(css("li .stage-unheated")) == 10
  })
}

test "a case's title, which the browser's history keeps, doesn't name the household"
    with test_tabs {
  play(() => {
    ann = worker("ann")
    expect ann.open_tab("/cases/{open_case(ann, "Ames", 4)}").title() == "Case 1"
  })
}

test "an edit doesn't undo a colleague's, and the history says who did what" with test_tabs {
  play(() => {
    (ann, bo) = (worker("ann"), worker("bo"))
    ames = open_case(ann, "Ames", 4)
    (first, second) = (ann.open_tab("/cases/1"), bo.open_tab("/cases/1"))
    first.click("Edit details")
    first.type("Address", "1 Elm St")
    second.click("Edit details")
    second.type("Address", "2 Oak St")
    first.click("Save")
    second.click("Save")
    expect second.has_text(css("dialog"), "This changed to “1 Elm St” while you were editing")
    expect ann.send(Server.cases.get(ames)).household.address == "1 Elm St"

    second.click("Cancel")
    second.type("Note", "Needs a ride.")
    second.click("Add note")
    expect second.texts(css(".history li p")) == [
      "Needs a ride.",
      "Added the address, “1 Elm St”.",
      "Opened the case. Heating oil: 20 gal on Mar 1, using 5 a day.",
    ]
    expect second.texts(css(".history li small"))[0] == "bo · Mon, Mar 1 at 4:00 AM"
  })
}

test "a form that was open before an emergency booking can't rename the household until it's moved"
    with test_tabs {
  play(() => {
    (sue, ann) = (supervisor(), worker("ann"))
    open_slots(sue, mornings(2, 2, held: 1))
    ida = open_case(ann, "Ida Ames", 2)
    tab = ann.open_tab("/cases/1")
    tab.click("Edit details")
    sue.send(booking(sue, ida, 2, 11))
    tab.type("Name", "Bo Carr")
    tab.click("Save")
    expect tab.has_text(css("dialog"), ask_the_supervisor)
    expect ann.send(Server.cases.get(ida)).household.name == "Ida Ames"

    ann.send(booking(ann, ida, 2, 9))
    tab.click("Save")
    expect tab.texts(css("h1")) == ["Bo Carr"] and free_at(ann, 2, 11).is_held
  })
}

test "intake shows the dates before saving, and saves once whatever the network does"
    with test_tabs {
  play(() => {
    ann = worker("ann")
    tab = ann.open_tab("/")
    tab.click("New case")
    tab.type("Name", "Ames")
    tab.click("Someone here is elderly, very young or ill")
    tab.click("⅛")
    tab.type("Daily use (gal)", "5")
    expect tab.value("Fuel left (gal)") == "34.37"
    expect dates_on(tab) == ["Fri, Mar 5", "Sun, Mar 7"]

    tab.set_network(each(:ok, :lost_request(1), :lost_reply(1), :repeat(5s)))
    tab.click("Open the case")
    wait(20s)
    expect tab.address() == "/cases/1" and refusal(ann, Server.cases.get(2)) is not none
    expect tab.is_visible("At risk")
  })
}

test "intake explains each mistake, and points to a case with the same phone" with test_tabs {
  play(() => {
    ann = worker("ann")
    _ = open_case(ann, "Ames", 4)
    tab = ann.open_tab("/intake")
    tab.type("Name", "Ames")
    tab.type("Phone", "555")
    tab.type("Fuel", "Wood pellets")
    tab.type("Fuel left (bags)", "12")
    tab.type("Daily use (bags)", "0")
    tab.click("Open the case")
    expect tab.texts(css(".field-error"))
      == [how_to_write_a_phone, "Enter an amount above 0, up to 9,999."]

    tab.type("Phone", "5550100")
    tab.type("Daily use (bags)", "1.5")
    expect tab.is_visible("Ames already has an open case with this phone number.")
    tab.click("Open the case")
    expect tab.is_visible("Ames already has an open case, number 1.")
  })
}

test "a household that has no phone and burns firewood is entered with no tank" with test_tabs {
  play(() => {
    tab = worker("ann").open_tab("/intake")
    tab.type("Name", "Cole")
    tab.type("Fuel", "Firewood")
    expect not tab.is_visible("Tank size (gal)")
    tab.type("Fuel left (cords)", "0.5")
    tab.type("Daily use (cords)", "0.03")
    expect dates_on(tab) == ["Mon, Mar 15", "Wed, Mar 17"]

    tab.click("Open the case")
    tab.click("Heating Aid")
    expect tab.texts(css(".last-useful, .runs-out")) == ["Wed, Mar 17", "Mon, Mar 15"]
    expect tab.texts(css("td small")) == ["No phone", "Firewood, 0.5 cords on Mar 1"]
  })
}

test "a new reading is dated today, and moves the dates" with test_tabs {
  play(() => {
    ann = worker("ann")
    _ = open_case(ann, "Ames", 4)
    wait(24h)
    tab = ann.open_tab("/cases/1")
    tab.click("New reading")
    expect tab.value("Fuel left (gal)") == ""
    tab.type("Fuel left (gal)", "50")
    tab.click("Save")
    expect dates_on(tab) == ["Wed, Mar 10", "Fri, Mar 12"]
  })
}

test "the fuel left follows a tank size that's entered after the gauge's mark" with test_tabs {
  play(() => {
    tab = worker("ann").open_tab("/intake")
    tab.click("¼")
    tab.type("Tank size (gal)", "100")
    expect tab.value("Fuel left (gal)") == "25.00"
  })
}

test "a daily use in gallons isn't carried over as pounds of coal" with test_tabs {
  play(() => {
    ann = worker("ann")
    tab = ann.open_tab("/cases/{open_case(ann, "Ames", 4)}")
    tab.click("New reading")
    tab.type("Fuel", "Coal")
    expect tab.value("Daily use (lb)") == ""
  })
}

test "intake is as it was after a look at a neighbor's case" with test_tabs {
  play(() => {
    ann = worker("ann")
    _ = open_case(ann, "Ames", 4)
    tab = ann.open_tab("/intake")
    entries = [("Name", "Bell"), ("Phone", "5550100"), ("Fuel", "coal"), ("Fuel left (lb)", "12")]
    for (field, text) in entries { tab.type(field, text) }
    tab.click("Ames")
    tab.back()
    for (field, text) in entries { expect tab.value(field) == text }
  })
}

test "intake is as it was after a look at a neighbor's case, though the gauge or the fuel has set an amount"
    with test_tabs {
  is_coal = each(false, true)
  play(() => {
    ann = worker("ann")
    _ = open_case(ann, "Ames", 4)
    (tab, at_risk) = (ann.open_tab("/intake"), "Someone here is elderly, very young or ill")
    details = [("Name", "Bell"), ("Phone", "555-0100"), ("Address", "4 Elm St")]
    for (field, text) in details { tab.type(field, text) }
    tab.type("Daily use (gal)", "5")
    tab.click(at_risk)
    if is_coal {
      tab.type("Fuel", "Coal")
    } else {
      tab.type("Tank size (gal)", "100")
      tab.click("¼")
    }

    tab.click("Ames")
    expect tab.address() == "/cases/1"
    tab.back()
    for (field, text) in details { expect tab.value(field) == text }
    expect tab.is_checked(at_risk) and not tab.has_text(css("body"), "may not have been saved")
    if is_coal {
      expect tab.value("Fuel") == "coal" and tab.value("Daily use (lb)") == ""
      return
    }

    expect ["Fuel left (gal)", "Daily use (gal)", "Tank size (gal)"].map(field => tab.value(field))
      == ["25.00", "5", "100"]
    tab.click("Open the case")
    bell = ann.send(Server.cases.get(2))
    expect bell.household
      == Household { name: "Bell", phone: "555-0100", address: "4 Elm St", is_vulnerable: true }
    expect bell.reading == fuel_for(5) and bell.tank_size == 100

    // A form that has been saved doesn't come back.
    tab.back()
    expect tab.value("Name") == ""
    PlainForm("275").compare(tab)
  })
}

test "in whatever order a reading is entered, its amounts are for the tank and the unit shown" (
  steps: [FormStep; 10],
) with test_tabs {
  set_time_limit(2m)
  play(() => {
    tab = worker("ann").open_tab("/intake")
    var plain = PlainForm("275")
    for step in steps {
      plain.take_step(tab, step)
      plain.compare(tab)
    }
  })
}

test "amounts that a change of unit clears after Back stay cleared" with test_tabs {
  play(() => {
    tab = worker("ann").open_tab("/intake")
    tab.type("Daily use (gal)", "5")
    tab.click("Heating Aid")
    tab.back()
    tab.type("Fuel", "Coal")
    tab.type("Fuel", "Propane")
    expect tab.value("Daily use (gal)") == ""
  })
}

test "Back doesn't return to a caller's details after a sign-out" with test_tabs {
  play(() => {
    tab = supervisor().open_tab("/intake")
    tab.type("Name", "Bell")
    tab.click("¼")
    tab.click("Heating Aid")
    tab.click("Sign out")
    tab.back()
    tab.type("Email", "sue@example.com")
    tab.type("Password", "a-password")
    tab.click("Sign in")
    expect tab.value("Name") == "" and not tab.has_text(css("body"), "Bell")
    PlainForm("275").compare(tab)
  })
}

// The links that lead away from intake.
const detours: List<Text> = ["Ames", "Heating Aid", "Cases"]

test "whatever has been entered at intake, Back returns to it as it was, and New case doesn't" (
  rounds: [([FormStep; 2], Choice); 4],
) with test_tabs {
  set_time_limit(5m)
  play(() => {
    ann = worker("ann")
    _ = open_case(ann, "Ames", 4)
    tab = ann.open_tab("/intake")

    // The name is left for later, and the date is too old, so this could never be saved.
    details = [("Phone", "555-0100"), ("Address", "4 Elm St"), ("Checked on", "1999-03-01")]
    for (field, text) in details { tab.type(field, text) }
    var plain = PlainForm("275")
    for (steps, detour) in rounds {
      for step in steps { plain.take_step(tab, step) }
      tab.click(detours[detour])
      tab.back()
      plain.compare(tab)
      for (field, text) in details { expect tab.value(field) == text }
      expect not tab.has_text(css("body"), "may not have been saved")
    }

    tab.click("Heating Aid")
    tab.click("New case")
    PlainForm("275").compare(tab)
    expect details.map(((field, _)) => tab.value(field)) == ["", "", "2027-03-01"]
  })
}
