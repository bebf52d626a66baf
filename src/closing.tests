import tasks
import test_tabs { css }
import time { Date }
import server/saved_state
import server/scenarios { TestClient, wait }
import ../share/fuel { Reading }
import ../share/household { Household }
import ../share/slot_time { SlotTime }
import ./account { supervisor, worker }
import ./board
import ./helpers {
  booking, closing_of, dates_on, fuel_for, march, mornings, o_clock, open_case, open_slots, refusal,
  reopening,
}
import ./main { play }
import ./slots { Hours }
import ./state { Slot }
import ./cases

with scenarios

test "closing a case frees its slot, and reopening it puts it back on the list" with test_tabs {
  play(() => {
    sue = supervisor()
    open_slots(sue, mornings(1, 1))
    sue.send(booking(sue, open_case(sue, "Ames", 5), 1, 9))
    tab = worker("ann").open_tab("/cases/1")
    tab.click("Close the case")
    tab.click("Got fuel elsewhere")
    expect tab.is_visible("This case is closed. Got fuel elsewhere.")
    expect not tab.is_visible("Choose another time")
    closed = sue.send(Server.board.get())
    expect (closed.waiting.size, closed.booked, closed.open_slots) == (0, 0, 3)

    tab.click("Reopen")
    tab.type("Fuel left (gal)", "25")
    tab.click("Reopen the case")
    expect sue.send(Server.board.get()).waiting.size == 1
  })
}

test "a case that has just been closed can't be booked, nor one that's just been booked closed" {
  play(() => {
    sue = supervisor()
    open_slots(sue, mornings(1, 1))
    (ames, bell) = (open_case(sue, "Ames", 5), open_case(sue, "Bell", 5))
    (late_booking, late_closing) = (booking(sue, ames, 1, 9), closing_of(sue, bell, :unreachable))
    sue.send(closing_of(sue, ames, :withdrew))
    sue.send(booking(sue, bell, 1, 10))
    expect refusal(sue, late_booking) == "This case has been closed."
    expect sue.send(late_closing) fails e and e.message.starts_with("Someone else has just updated")
  })
}

test "a household can call again after its case is closed, and the old case then stays closed" {
  play(() => {
    ann = worker("ann")
    first = open_case(ann, "Ames", 5)
    ann.send(closing_of(ann, first, :interviewed))
    _ = open_case(ann, "Ames", 2)
    expect refusal(ann, reopening(ann, first, fuel_for(5)))
      == "Ames already has an open case, number 2."
  })
}

test "a case isn't reopened while one with the same name and address is open" {
  play(() => {
    (ann, al) = (worker("ann"), Household { name: "Al Dunn", address: "4 Pine Rd" })
    first = ann.send(Server.cases.open(al, fuel_for(2)))
    ann.send(closing_of(ann, first, :interviewed))
    _ = ann.send(Server.cases.open(al, fuel_for(3)))
    expect refusal(ann, reopening(ann, first, fuel_for(10)))
      == "Al Dunn already has an open case, number 2."
    expect refusal(ann, reopening(ann, first, Reading { ..fuel_for(10), read_on: march(2) }))
      == "A reading can't be from the future."
    case = ann.send(Server.cases.get(first))
    expect case.reading == fuel_for(2) and case.outcome == :interviewed and case.revision == 2
  })
}

// No call can make such a pair now, so this writes the rows itself.
test "two saved cases that are the same household can each be booked and closed" {
  var db = State {}, tx = saved_state.fake_tx("ann", march(1).start_of_day() + 9h)
  for number in 1..=2 {
    db.cases.insert(number, Case { reading: fuel_for(3) })
    db.households.insert(number, access.seal(Household { name: "Al Dunn", address: "4 Pine Rd" }))
    at = SlotTime { day: march(2), start: o_clock(9), minutes: 60, desk: number }
    db.slots.insert("desk {number}", Slot { at })
  }

  ann = backend.fake_user("ann")
  for number in 1..=2 {
    before = copy db
    bookings.book(ann, edit db, edit tx, number, Seen.of(none), "desk {number}")
    saved_state.run_rules(before, db, edit tx)
  }

  for number in 1..=2 {
    before = copy db
    close(ann, edit db, edit tx, number, Seen.of(1), :mistaken)
    saved_state.run_rules(before, db, edit tx)
  }

  expect tx.broken_rule is none and access.open_cases(db, ann).is_empty()
}

// ## A household that calls back

const old_reading = Reading { ..fuel_for(2), read_on: Date { year: 2027, month: 1, day: 20 } }
const one_gallon = Reading { ..fuel_for(0), left: 1 }
const reopen_first = "This case is closed. Reopen it to enter a new reading."

fn old_case(staff: TestClient) -> Int {
  staff.send(Server.cases.open(Household { name: "Ames" }, old_reading))
}

fn closed_case(staff: TestClient) -> Int {
  number = old_case(staff)
  staff.send(closing_of(staff, number, :interviewed))
  number
}

test "a closed case takes no new reading, and its screen offers none" with test_tabs {
  play(() => {
    ann = worker("ann")
    ames = closed_case(ann)
    lines = ann.send(Server.history.of_case(ames))
    expect refusal(ann, Server.cases.add_reading(ames, Seen.of(old_reading), one_gallon))
      == reopen_first
    expect ann.send(Server.cases.get(ames)).reading == old_reading
    expect ann.send(Server.history.of_case(ames)) == lines

    tab = ann.open_tab("/cases/1")
    expect tab.is_visible("Reopen") and not tab.is_visible("New reading")
  })
}

test "a reading stays on the screen if a colleague closes its case meanwhile" with test_tabs {
  play(() => {
    (ann, bo) = (worker("ann"), worker("bo"))
    ames = old_case(ann)
    tab = ann.open_tab("/cases/1")
    tab.click("New reading")
    tab.type("Fuel left (gal)", "1")
    bo.send(closing_of(bo, ames, :interviewed))
    lines = bo.send(Server.history.of_case(ames))
    wait(each(0s, 10s))

    tab.click("Save")
    expect tab.has_text(css("dialog"), reopen_first) and tab.value("Fuel left (gal)") == "1"
    expect bo.send(Server.cases.get(ames)).reading == old_reading
    expect bo.send(Server.history.of_case(ames)) == lines
  })
}

test "a reopened case ranks by the reading that it's reopened with" with test_tabs {
  play(() => {
    (sue, ann) = (supervisor(), worker("ann"))
    open_slots(sue, Hours { ..mornings(2, 3), closes: o_clock(10) })
    (ames, bell) = (closed_case(ann), open_case(ann, "Bell", 3))
    tab = ann.open_tab("/cases/1")
    tab.click("Reopen")
    expect ann.send(Server.board.get()).waiting.map(row => row.case.number) == [bell]

    tab.type("Fuel left (gal)", "100")
    tab.click("Reopen the case")
    expect dates_on(tab) == ["Fri, Mar 19", "Sun, Mar 21"]
    expect tab.texts(css(".history li p"))[0]
      == "Reopened the case. Heating oil: 100 gal on Mar 1, using 5 a day."
    expect ann.send(Server.board.get()).waiting
        .map(row => (row.case.number, row.case.outlook.last_useful, row.offer.open?.at.day))
      == [(bell, march(2), some(march(2))), (ames, march(19), some(march(3)))]
  })
}

fn is_still_closed(staff: TestClient, number: Int) -> Bool {
  case = staff.send(Server.cases.get(number))
  case.outcome == :interviewed and case.reading == old_reading
}

test "reopening starts from the old fuel and daily use, and needs an amount that's recent"
    with test_tabs {
  play(() => {
    ann = worker("ann")
    coal = Reading { ..old_reading, fuel: :coal, daily_use: 30 }
    ann.send(
      closing_of(ann, ann.send(Server.cases.open(Household { name: "Bell" }, coal)), :withdrew)
    )
    tab = ann.open_tab("/cases/1")
    tab.click("Reopen")
    expect ["Fuel", "Checked on", "Fuel left (lb)", "Daily use (lb)"].map(field => tab.value(field))
      == ["coal", "2027-03-01", "", "30.00"]

    ames = closed_case(ann)
    tab.visit("/cases/{ames}")
    tab.click("Reopen")
    tab.click("Reopen the case")
    expect tab.is_focused("Fuel left (gal)") and is_still_closed(ann, ames)

    tab.type("Fuel left (gal)", "100")
    for (day, told) in [
      ("2027-03-02", "A reading can't be from the future."),
      ("2026-12-30", "Ask for a reading from the last 60 days."),
    ] {
      tab.type("Checked on", day)
      tab.click("Reopen the case")
      expect tab.has_text(css("dialog"), told) and is_still_closed(ann, ames)
    }
  })
}

test "a note that the worker hasn't seen stops a reopening once, and its reading with it"
    with test_tabs {
  play(() => {
    (ann, bo) = (worker("ann"), worker("bo"))
    ames = closed_case(ann)
    (tab, unseen) = (ann.open_tab("/cases/1"), reopening(ann, ames, fuel_for(20)))
    is_form_open = each(false, true)
    if is_form_open { tab.click("Reopen") }
    bo.send(Server.history.add_note(ames, "Has moved away."))
    wait(each(0s, 10s))
    expect ann.send(unseen) fails e and e.code == "changed_elsewhere"

    if not is_form_open { tab.click("Reopen") }
    tab.type("Fuel left (gal)", "100")
    tab.click("Reopen the case")
    expect is_still_closed(ann, ames) and tab.value("Fuel left (gal)") == "100"
    tab.click("Reopen the case")
    expect ann.send(Server.cases.get(ames)).reading == fuel_for(20)
  })
}

test "of two workers who reopen a case at once, one saves their reading and the other is told" {
  play(() => {
    workers = [worker("ann"), worker("bo")]
    ames = closed_case(workers[0])
    attempts = [0, 1].map(i => reopening(workers[i], ames, fuel_for(10 + i)))
    simulate(only: [], () => {
      told = tasks.map_index(2, i => refusal(workers[i], attempts[i]))
      winner = if told[0] is none { 0 } else { 1 }
      expect told[winner] is none and told[1 - winner] == "This case is already open."
      expect workers[0].send(Server.cases.get(ames)).reading == fuel_for(10 + winner)
    })
  })
}
