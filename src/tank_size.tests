// The tank's size, which a gauge's mark is multiplied by.
import test_tabs { BrowserTab, css }
import server/scenarios { TestClient, kill, start }
import ./account { worker }
import ./helpers { closing_of }
import ./main { play }

with scenarios

const size = "Tank size (gal)"
const left = "Fuel left (gal)"
const marks: List<Text> = ["⅛", "¼", "⅜", "½", "¾"]

// Fills in all of intake but the fuel left.
fn begin_intake(staff: TestClient, name: Str) -> BrowserTab {
  tab = staff.open_tab("/intake")
  tab.type("Name", name)
  tab.type("Daily use (gal)", "5")
  tab
}

fn last_useful(tab: BrowserTab) -> Text { tab.texts(css(".dates b"))[0] }

test "a case keeps its tank's size through a restart, a typed amount and closing" with test_tabs {
  play(() => {
    (ann, bo) = (worker("ann"), worker("bo"))
    intake = begin_intake(ann, "Ames")
    intake.type(size, "100")
    intake.click("½")
    intake.click("Open the case")
    expect last_useful(intake) == "Tue, Mar 9"

    kill()
    start([])
    tab = bo.open_tab("/cases/1")
    tab.click("New reading")
    expect tab.value(size) == "100"
    tab.click("½")
    expect tab.value(left) == "50.00"
    tab.type(left, "30")
    tab.click("Save")
    expect last_useful(tab) == "Fri, Mar 5"

    ann.send(closing_of(ann, 1, :interviewed))
    tab.reload()
    tab.click("Reopen")
    expect tab.value(size) == "100" and tab.value(left) == ""
  })
}

test "with no size kept, the marks wait for one, and the next intake still starts at 275"
    with test_tabs {
  play(() => {
    tab = begin_intake(worker("ann"), "Bell")
    tab.type(left, "40")
    tab.click("Open the case")
    tab.click("New reading")
    expect tab.value(size) == "" and marks.all(mark => tab.is_disabled(mark))
    tab.type(size, "120")
    tab.click("¼")
    expect tab.value(left) == "30.00"
    tab.click("Save")

    tab.click("New reading")
    expect tab.value(size) == "120"
    tab.click("Cancel")
    tab.click("Heating Aid")
    tab.click("New case")
    expect tab.value(size) == "275"
  })
}
