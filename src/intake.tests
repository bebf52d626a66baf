// The form for a new case. gauge.tests has its fields for a reading.
import test_tabs { css }
import server/scenarios { wait }
import ../share/household { Household }
import ../share/phones { how_to_write_a_phone }
import ./account { supervisor, worker }
import ./cases
import ./helpers { dates_on, fuel_for, open_case, refusal }
import ./main { play }
import ./plain_form { FormStep, PlainForm }

with scenarios

test "intake shows the dates before saving, and saves once whatever the network does"
    with test_tabs {
  play(() => {
    ann = worker("ann")
    tab = ann.open_tab("/")
    tab.click("New case")
    tab.type("Name", "Ames")
    tab.click("Someone here is elderly, very young or ill")
    tab.click("⅛")
    tab.type("Daily use (gal)", "5")
    expect tab.value("Fuel left (gal)") == "34.37"
    expect dates_on(tab) == ["Fri, Mar 5", "Sun, Mar 7"]

    tab.set_network(each(:ok, :lost_request(1), :lost_reply(1), :repeat(5s)))
    tab.click("Open the case")
    wait(20s)
    expect tab.address() == "/cases/1" and refusal(ann, Server.cases.get(2)) is not none
    expect tab.is_visible("At risk")
  })
}

test "intake explains each mistake, and points to a case with the same phone" with test_tabs {
  play(() => {
    ann = worker("ann")
    _ = open_case(ann, "Ames", 4)
    tab = ann.open_tab("/intake")
    tab.type("Name", "Ames")
    tab.type("Phone", "555")
    tab.type("Fuel", "Wood pellets")
    tab.type("Fuel left (bags)", "12")
    tab.type("Daily use (bags)", "0")
    tab.click("Open the case")
    expect tab.texts(css(".field-error"))
      == [how_to_write_a_phone, "Enter an amount above 0, up to 9,999."]

    tab.type("Phone", "5550100")
    tab.type("Daily use (bags)", "1.5")
    expect tab.is_visible("Ames already has an open case with this phone number.")
    tab.click("Open the case")
    expect tab.is_visible("Ames already has an open case, number 1.")
  })
}

test "a household that has no phone and burns firewood is entered with no tank" with test_tabs {
  play(() => {
    tab = worker("ann").open_tab("/intake")
    tab.type("Name", "Cole")
    tab.type("Fuel", "Firewood")
    expect not tab.is_visible("Tank size (gal)")
    tab.type("Fuel left (cords)", "0.5")
    tab.type("Daily use (cords)", "0.03")
    expect dates_on(tab) == ["Mon, Mar 15", "Wed, Mar 17"]

    tab.click("Open the case")
    tab.click("Heating Aid")
    expect tab.texts(css(".last-useful, .runs-out")) == ["Wed, Mar 17", "Mon, Mar 15"]
    expect tab.texts(css("td small")) == ["No phone", "Firewood, 0.5 cords on Mar 1"]
  })
}

// ## Back

test "intake is as it was after a look at a neighbor's case" with test_tabs {
  play(() => {
    ann = worker("ann")
    _ = open_case(ann, "Ames", 4)
    tab = ann.open_tab("/intake")
    entries = [("Name", "Bell"), ("Phone", "5550100"), ("Fuel", "coal"), ("Fuel left (lb)", "12")]
    for (field, text) in entries { tab.type(field, text) }
    tab.click("Ames")
    tab.back()
    for (field, text) in entries { expect tab.value(field) == text }
  })
}

test "intake is as it was after a look at a neighbor's case, though the gauge or the fuel has set an amount"
    with test_tabs {
  is_coal = each(false, true)
  play(() => {
    ann = worker("ann")
    _ = open_case(ann, "Ames", 4)
    (tab, at_risk) = (ann.open_tab("/intake"), "Someone here is elderly, very young or ill")
    details = [("Name", "Bell"), ("Phone", "555-0100"), ("Address", "4 Elm St")]
    for (field, text) in details { tab.type(field, text) }
    tab.type("Daily use (gal)", "5")
    tab.click(at_risk)
    if is_coal {
      tab.type("Fuel", "Coal")
    } else {
      tab.type("Tank size (gal)", "100")
      tab.click("¼")
    }

    tab.click("Ames")
    expect tab.address() == "/cases/1"
    tab.back()
    for (field, text) in details { expect tab.value(field) == text }
    expect tab.is_checked(at_risk) and not tab.has_text(css("body"), "may not have been saved")
    if is_coal {
      expect tab.value("Fuel") == "coal" and tab.value("Daily use (lb)") == ""
      return
    }

    expect ["Fuel left (gal)", "Daily use (gal)", "Tank size (gal)"].map(field => tab.value(field))
      == ["25.00", "5", "100"]
    tab.click("Open the case")
    bell = ann.send(Server.cases.get(2))
    expect bell.household
      == Household { name: "Bell", phone: "555-0100", address: "4 Elm St", is_vulnerable: true }
    expect bell.reading == fuel_for(5) and bell.tank_size == 100

    // A form that has been saved doesn't come back.
    tab.back()
    expect tab.value("Name") == ""
    PlainForm("275").compare(tab)
  })
}

test "amounts that a change of unit clears after Back stay cleared" with test_tabs {
  play(() => {
    tab = worker("ann").open_tab("/intake")
    tab.type("Daily use (gal)", "5")
    tab.click("Heating Aid")
    tab.back()
    tab.type("Fuel", "Coal")
    tab.type("Fuel", "Propane")
    expect tab.value("Daily use (gal)") == ""
  })
}

test "Back doesn't return to a caller's details after a sign-out" with test_tabs {
  play(() => {
    tab = supervisor().open_tab("/intake")
    tab.type("Name", "Bell")
    tab.click("¼")
    tab.click("Heating Aid")
    tab.click("Sign out")
    tab.back()
    tab.type("Email", "sue@example.com")
    tab.type("Password", "a-password")
    tab.click("Sign in")
    expect tab.value("Name") == "" and not tab.has_text(css("body"), "Bell")
    PlainForm("275").compare(tab)
  })
}

type Detour = Int where 0 <= it <= 2

// The links that lead away from intake.
const detours: List<Text> = ["Ames", "Heating Aid", "Cases"]

test "whatever has been entered at intake, Back returns to it as it was, and New case doesn't" (
  rounds: [([FormStep; 2], Detour); 4],
) with test_tabs {
  set_time_limit(5m)
  play(() => {
    ann = worker("ann")
    _ = open_case(ann, "Ames", 4)
    tab = ann.open_tab("/intake")

    // The name is left for later, and the date is too old, so this could never be saved.
    details = [("Phone", "555-0100"), ("Address", "4 Elm St"), ("Checked on", "1999-03-01")]
    for (field, text) in details { tab.type(field, text) }
    var plain = PlainForm("275")
    for (steps, detour) in rounds {
      for step in steps { plain.take_step(tab, step) }
      tab.click(detours[detour])
      tab.back()
      plain.compare(tab)
      for (field, text) in details { expect tab.value(field) == text }
      expect not tab.has_text(css("body"), "may not have been saved")
    }

    tab.click("Heating Aid")
    tab.click("New case")
    PlainForm("275").compare(tab)
    expect details.map(((field, _)) => tab.value(field)) == ["", "", "2027-03-01"]
  })
}
