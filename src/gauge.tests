// The fields for a reading: the gauge's marks, the tank's size that they're multiplied by, and the
// fuel's unit.
import test_tabs { BrowserTab }
import server/scenarios { TestClient, kill, start }
import ./account { worker }
import ./helpers { closing_of, dates_on, open_case }
import ./main { play }
import ./plain_form { FormStep, PlainForm }

with scenarios

const size = "Tank size (gal)"
const left = "Fuel left (gal)"
const marks: List<Text> = ["⅛", "¼", "⅜", "½", "¾"]

// Fills in all of intake but the fuel left.
fn begin_intake(staff: TestClient, name: Str) -> BrowserTab {
  tab = staff.open_tab("/intake")
  tab.type("Name", name)
  tab.type("Daily use (gal)", "5")
  tab
}

// ## In one form

test "the fuel left follows a tank size that's entered after the gauge's mark" with test_tabs {
  play(() => {
    tab = worker("ann").open_tab("/intake")
    tab.click("¼")
    tab.type("Tank size (gal)", "100")
    expect tab.value("Fuel left (gal)") == "25.00"
  })
}

test "a size that no tank has empties the amount, and isn't kept when one is typed" with test_tabs {
  play(() => {
    tab = begin_intake(worker("ann"), "Ames")
    tab.click("⅜")
    expect tab.value(left) == "103.12"
    tab.type(size, "10000")
    expect tab.value(left) == "" and marks.all(mark => tab.is_disabled(mark))

    tab.type(left, "40")
    tab.click("Open the case")
    expect tab.is_visible("40 gal on Mar 1, using 5 a day")
    tab.click("New reading")
    expect tab.value(size) == ""
  })
}

test "a daily use in gallons isn't carried over as pounds of coal" with test_tabs {
  play(() => {
    ann = worker("ann")
    tab = ann.open_tab("/cases/{open_case(ann, "Ames", 4)}")
    tab.click("New reading")
    tab.type("Fuel", "Coal")
    expect tab.value("Daily use (lb)") == ""
  })
}

test "in whatever order a reading is entered, its amounts are for the tank and the unit shown" (
  steps: [FormStep; 10],
) with test_tabs {
  set_time_limit(2m)
  play(() => {
    tab = worker("ann").open_tab("/intake")
    var plain = PlainForm("275")
    for step in steps {
      plain.take_step(tab, step)
      plain.compare(tab)
    }
  })
}

// ## From one reading to the next

test "a case keeps its tank's size through a restart, a typed amount and closing" with test_tabs {
  play(() => {
    (ann, bo) = (worker("ann"), worker("bo"))
    intake = begin_intake(ann, "Ames")
    intake.type(size, "100")
    intake.click("½")
    intake.click("Open the case")
    expect dates_on(intake)[0] == "Tue, Mar 9"

    kill()
    start([])
    tab = bo.open_tab("/cases/1")
    tab.click("New reading")
    expect tab.value(size) == "100"
    tab.click("½")
    expect tab.value(left) == "50.00"
    tab.type(left, "30")
    tab.click("Save")
    expect dates_on(tab)[0] == "Fri, Mar 5"

    ann.send(closing_of(ann, 1, :interviewed))
    tab.reload()
    tab.click("Reopen")
    expect tab.value(size) == "100" and tab.value(left) == ""
  })
}

test "with no size kept, the marks wait for one, and the next intake still starts at 275"
    with test_tabs {
  play(() => {
    tab = begin_intake(worker("ann"), "Bell")
    tab.type(left, "40")
    tab.click("Open the case")
    tab.click("New reading")
    expect tab.value(size) == "" and marks.all(mark => tab.is_disabled(mark))
    tab.type(size, "120")
    tab.click("¼")
    expect tab.value(left) == "30.00"
    tab.click("Save")

    tab.click("New reading")
    expect tab.value(size) == "120"
    tab.click("Cancel")
    tab.click("Heating Aid")
    tab.click("New case")
    expect tab.value(size) == "275"
  })
}

// A worker takes a reading for one of two households.
data Visit { is_second: Bool, closes_first: Bool, steps: [FormStep; 4], cancels: Bool }

test "whatever readings are taken, a form only has a size that was saved for its case or typed" (
  intakes: [[FormStep; 3]; 2],
  visits: [Visit; 4],
) with test_tabs {
  set_time_limit(5m)
  play(() => {
    ann = worker("ann")
    tab = ann.open_tab("/")

    // How each case's next form should start.
    var starts = List<PlainForm>()
    for i, steps in intakes {
      tab.click("New case")
      tab.type("Name", "Caller {i + 1}")
      filled = fill_in(tab, PlainForm("275"), steps)
      tab.click("Open the case")
      starts.push(start_after(filled, kept_size: ""))
      tab.click("Heating Aid")
    }

    for Visit { is_second, closes_first, steps, cancels } in visits {
      i = if is_second { 1 } else { 0 }
      tab.visit("/cases/{i + 1}")
      if closes_first and tab.is_visible("New reading") {
        tab.click("Close the case")
        tab.click("Withdrew")
      }

      (opener, saver) = if tab.is_visible("Reopen") {
        ("Reopen", "Reopen the case")
      } else {
        ("New reading", "Save")
      }

      tab.click(opener)
      filled = fill_in(tab, starts[i], steps)
      tab.click(if cancels { "Cancel" } else { saver })
      if not cancels {
        starts[i] = start_after(filled, kept_size: starts[i].first_size)
      }

      tab.click(if cancels { opener } else { "New reading" })
      starts[i].compare(tab)
      tab.click("Cancel")
    }
  })
}

// Takes the steps, and then types whatever is still needed to save the form.
fn fill_in(tab: BrowserTab, start: PlainForm, steps: [FormStep]) -> PlainForm {
  var plain = copy start
  plain.compare(tab)
  for step in steps { plain.take_step(tab, step) }
  plain.compare(tab)
  if plain.left == "" { plain.take_step(tab, :type_amounts) }
  tab.type("Daily use ({plain.fuel.unit})", "4.25")
  plain
}

fn start_after(saved: PlainForm, kept_size: Str) -> PlainForm {
  first_size: Text = if saved.quarters is none { kept_size } else { saved.size }
  PlainForm { ..PlainForm(first_size), fuel: saved.fuel, daily_use: "4.25" }
}
