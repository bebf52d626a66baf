import test_tabs { css }
import server/scenarios { kill, start }
import ./account { supervisor, worker }
import ./helpers {
  booked_at, booking, edit_to, free_at, fuel_for, mornings, open_case, open_slots, refusal,
}
import ./main { play }

with scenarios

test "a case is opened once, even if it's sent again after the server is killed" {
  play(() => {
    ann = worker("ann")
    same_call = ann.with_header("idempotency-key", "k1")
    expect open_case(same_call, "Ames", 10) == 1
    kill()
    start([])
    expect open_case(same_call, "Ames", 10) == 1
    expect refusal(ann, Server.cases.get(2)) == "There's no case with that number."
  })
}

test "a household's details can still be read after they've been typed over" {
  play(() => {
    ann = worker("ann")
    ames = open_case(ann, "Ames", 4)
    change = Edit.of(ann.send(Server.cases.get(ames)).household, Household { name: "Bell" })
    _ = ann.send(Server.cases.change_household(ames, change))
    expect ann.send(Server.history.of_case(ames))[0].text
      == "Changed the name from “Ames” to “Bell”. Removed the phone, “555-0100”."
  })
}

const ask_the_supervisor =
  "This household has an emergency slot. Ask the supervisor to change its name."

test "only a supervisor can rename a household that has an emergency slot" {
  play(() => {
    (sue, ann) = (supervisor(), worker("ann"))
    open_slots(sue, mornings(2, 2, held: 1))
    ida = open_case(ann, "Ida Ames", 2)
    sue.send(booking(sue, ida, 2, 11))

    (case, lines) = (ann.send(Server.cases.get(ida)), ann.send(Server.history.of_case(ida)))
    bo = Household { name: "Bo Carr", phone: "555-0199" }
    expect refusal(ann, edit_to(ann, ida, bo)) == ask_the_supervisor
    expect ann.send(Server.cases.get(ida)) == case
    expect ann.send(Server.history.of_case(ida)) == lines

    _ = ann.send(edit_to(ann, ida, Household { ..bo, name: "Ida Ames" }))
    expect ann.send(Server.cases.get(ida)).household.phone == "555-0199"
    _ = sue.send(edit_to(sue, ida, Household { ..bo, name: "Ida Eames" }))
    expect ann.send(Server.cases.get(ida)).household.name == "Ida Eames"
    expect booked_at(ann, ida) == "Tue, Mar 2 at 11:00 AM"
  })
}

type Choice = Int where 0 <= it <= 2

test "no edits lose anything that was once saved about a household" (
  edits: [(Choice, Choice, Choice, Bool); 5],
) {
  households = edits.map(((name, phone, address, is_vulnerable)) => Household {
    name: ["Ames", "Bell", "Cole"][name],
    phone: ["", "555-0101", "555-0102"][phone],
    address: ["", "1 Elm St", "2 Oak St"][address],
    is_vulnerable,
  })

  play(() => {
    ann = worker("ann")
    number = ann.send(Server.cases.open(households[0], fuel_for(4)))
    for i in 1..households.size {
      earlier_lines = ann.send(Server.history.of_case(number)).size
      now = ann.send(
        Server.cases.change_household(number, Edit.of(households[i - 1], households[i]))
      )
      added =
        ann.send(Server.history.of_case(number)).reversed()[earlier_lines..].map(it => copy it.text)
      expect added.is_empty() == (now == households[i - 1])
      line = added.join(" ")

      // A new field won't compile until it's listed here.
      Household { name, phone, address, is_vulnerable } = households[i - 1]
      expect name == now.name or line.contains(name)
      expect phone == now.phone or line.contains(phone)
      expect address == now.address or line.contains(address)
      expect (is_vulnerable and not now.is_vulnerable) == line.contains("no longer at risk")
    }
  })
}

// ## Through the page

test "a case's title, which the browser's history keeps, doesn't name the household"
    with test_tabs {
  play(() => {
    ann = worker("ann")
    expect ann.open_tab("/cases/{open_case(ann, "Ames", 4)}").title() == "Case 1"
  })
}

test "an edit doesn't undo a colleague's, and the history says who did what" with test_tabs {
  play(() => {
    (ann, bo) = (worker("ann"), worker("bo"))
    ames = open_case(ann, "Ames", 4)
    (first, second) = (ann.open_tab("/cases/1"), bo.open_tab("/cases/1"))
    first.click("Edit details")
    first.type("Address", "1 Elm St")
    second.click("Edit details")
    second.type("Address", "2 Oak St")
    first.click("Save")
    second.click("Save")
    expect second.has_text(css("dialog"), "This changed to “1 Elm St” while you were editing")
    expect ann.send(Server.cases.get(ames)).household.address == "1 Elm St"

    second.click("Cancel")
    second.type("Note", "Needs a ride.")
    second.click("Add note")
    expect second.texts(css(".history li p")) == [
      "Needs a ride.",
      "Added the address, “1 Elm St”.",
      "Opened the case. Heating oil: 20 gal on Mar 1, using 5 a day.",
    ]
    expect second.texts(css(".history li small"))[0] == "bo · Mon, Mar 1 at 4:00 AM"
  })
}

test "a form that was open before an emergency booking can't rename the household until it's moved"
    with test_tabs {
  play(() => {
    (sue, ann) = (supervisor(), worker("ann"))
    open_slots(sue, mornings(2, 2, held: 1))
    ida = open_case(ann, "Ida Ames", 2)
    tab = ann.open_tab("/cases/1")
    tab.click("Edit details")
    sue.send(booking(sue, ida, 2, 11))
    tab.type("Name", "Bo Carr")
    tab.click("Save")
    expect tab.has_text(css("dialog"), ask_the_supervisor)
    expect ann.send(Server.cases.get(ida)).household.name == "Ida Ames"

    ann.send(booking(ann, ida, 2, 9))
    tab.click("Save")
    expect tab.texts(css("h1")) == ["Bo Carr"] and free_at(ann, 2, 11).is_held
  })
}
