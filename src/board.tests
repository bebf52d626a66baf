import calls { Seen }
import test_tabs { BrowserTab, css }
import server/scenarios { TestClient, wait }
import ./account { supervisor, worker }
import ./cases
import ./helpers {
  booked_at, booking, call_to, fuel_for, march, mornings, open_booked, open_case, open_one,
  open_slots, phone_rows, set_weekdays_only,
}
import ./main { play }
import ./weather

with scenarios, test_tabs

fn totals(tab: BrowserTab) -> List<Text> { tab.texts(css(".stats dt + dd")) }

test "a new office has no cases, and a sign-out clears every tab" {
  play(() => {
    ann = worker("ann")
    tab = ann.open_tab("/")
    expect totals(tab) == ["0", "0", "0"] and tab.has_text(css(".empty"), "Nobody is waiting.")
    ann.open_tab("/").click("Sign out")
    expect tab.is_visible("Sign in") and not tab.is_visible("Waiting list")
  })
}

test "the menu leads back to the waiting list" {
  play(() => {
    tab = worker("ann").open_tab("/phone")
    tab.click("Waiting")
    expect tab.address() == "/" and tab.title() == "Waiting list"
  })
}

test "the list ranks the unbooked, and follows what colleagues do" {
  play(() => {
    (sue, tab) = (supervisor(), worker("ann").open_tab("/"))
    open_slots(sue, mornings(1, 3, held: 1))
    for (name, days) in [("Ames", 9), ("Bell", 0), ("Cole", 4)] { _ = open_case(sue, name, days) }
    sue.send(booking(sue, open_case(sue, "Dunn", 3), 1, 9))
    wait(3s)
    expect tab.texts(css(".name")) == ["Bell", "Cole", "Ames"]
    expect tab.texts(css(".runs-out")) == ["Mon, Mar 1", "Fri, Mar 5", "Wed, Mar 10"]
    expect tab.texts(css(".last-useful")) == ["Sat, Feb 27", "Wed, Mar 3", "Mon, Mar 8"]
    expect tab.is_visible("2 days ago") and tab.is_visible("1 out of fuel by tonight")
    expect totals(tab) == ["3", "1", "5"] and tab.is_visible("3 more held for emergencies")
    expect tab.texts(css("nav .badge")) == ["3"]

    tab.type("Find a name or phone", "ames")
    wait(1s)
    expect tab.texts(css(".rank")) == ["3"]
  })
}

test "with no slots, each screen says so, and only the supervisor is asked to open some" {
  play(() => {
    (sue, ann) = (supervisor(), worker("ann"))
    _ = open_case(ann, "Ames", 4)
    for (staff, is_told) in [(sue, true), (ann, false)] {
      tab = staff.open_tab("/")
      expect tab.has_text(css("body"), "Workers have no slots to offer.") == is_told
      expect tab.texts(css(".suggestions")) == ["No slot is free"]
      tab.click("Ames")
      expect tab.texts(css(".suggestions")) == ["No slot is left to suggest"]
      tab.click("Choose another time")
      expect tab.is_visible("No slot is free. The supervisor can open more.")
    }
  })
}

test "a household goes back on the list when its interview's day ends with nothing recorded" {
  play(() => {
    sue = supervisor()
    open_slots(sue, mornings(1, 2))
    ames = open_case(sue, "Ames", 9)
    sue.send(booking(sue, ames, 1, 9))
    wait(19h + 59m)
    tab = sue.open_tab("/")
    expect totals(tab)[..2] == ["0", "1"]
    wait(70s)
    expect totals(tab)[..2] == ["1", "0"] and tab.texts(css(".name")) == ["Ames"]
    expect tab.is_visible("Was due Mar 1") and tab.texts(css(".when")) == ["Tue, Mar 2 at 9:00 AM"]
    expect sue.open_tab("/cases/{ames}").has_text(css(".alert"), "back on the waiting list")

    sue.send(booking(sue, ames, 2, 9))
    wait(3s)
    expect totals(tab)[..2] == ["0", "1"]
  })
}

test "cold weather puts a booked household on the phone list, and a move takes it off" {
  play(() => {
    (sue, tab) = (supervisor(), worker("ann").open_tab("/phone"))
    open_slots(sue, mornings(1, 9))
    for (name, days, day) in [("Ames", 10, 9), ("Bell", 20, 8), ("Cole", 0, 1)] {
      sue.send(booking(sue, open_case(sue, name, days), day, 9))
    }

    wait(3s)
    expect tab.has_text(css(".empty"), "Nobody needs to come sooner.")
    sue.send(Server.weather.set(100, march(1), march(31)))
    wait(3s)
    expect tab.texts(css(".name")) == ["Ames"] and tab.texts(css("nav .badge")) == ["1"]
    expect tab.texts(css(".last-useful")) == ["Thu, Mar 4"]
    expect tab.texts(css(".booked-for span")) == ["Tue, Mar 9", "5 days late"]
    expect sue.open_tab("/").is_visible("1 to phone about coming sooner")
    expect sue.open_tab("/weather").is_visible("1 booked household")

    tab.click("Book Ames for Mon, Mar 1 at 10:00 AM")
    tab.click("Book it")
    expect tab.count(css(".name")) == 0
  })
}

test "both lists share the slots by urgency, and someone who can't come sooner passes theirs on" {
  play(() => {
    (sue, ann) = (supervisor(), worker("ann"))
    open_slots(sue, mornings(1, 5))
    _ = open_case(sue, "Ames", 6)
    sue.send(booking(sue, open_case(sue, "Bell", 3), 5, 9))
    (phone, list) = (ann.open_tab("/phone"), sue.open_tab("/"))
    expect phone.texts(css(".when")) == ["Mon, Mar 1 at 9:00 AM"]
    expect list.texts(css(".when")) == ["Mon, Mar 1 at 10:00 AM"]

    for (outcome, for_ames) in [("No answer", "10:00"), ("Can't come sooner", "9:00")] {
      phone.click("Record a call to Bell")
      phone.click(outcome)
      wait(3s)
      expect phone.texts(css(".last-call button")) == [outcome]
        and phone.has_text(css(".last-call"), "ann, ")
      expect list.texts(css(".when")) == ["Mon, Mar 1 at {for_ames} AM"]
    }
  })
}

test "a call still shows after a note, but not once the booking has changed" {
  play(() => {
    sue = supervisor()
    open_slots(sue, mornings(4, 5))
    ames = open_case(sue, "Ames", 3)
    sue.send(booking(sue, ames, 5, 9))
    sue.send(call_to(sue, ames, :declined))
    sue.send(Server.history.add_note(ames, "Works until Thursday."))
    expect sue.send(Server.board.get()).to_phone[0].last_call?.outcome == :declined
    sue.send(booking(sue, ames, 4, 9))
    expect sue.send(Server.board.get()).to_phone[0].last_call is none
  })
}

test "a household that couldn't come sooner is offered a slot again when a cold snap comes" {
  play(() => {
    sue = supervisor()
    open_slots(sue, mornings(1, 12))
    sue.send(booking(sue, open_case(sue, "Ames", 12), 12, 9))
    tab = worker("ann").open_tab("/phone")
    tab.click("Record a call to Ames")
    tab.click("Can't come sooner")
    expect tab.is_visible("1 day late") and tab.is_visible("Keeping their time")

    sue.send(Server.weather.set(100, march(1), march(31)))
    wait(3s)
    expect tab.is_visible("7 days late")
    expect tab.texts(css(".when")) == ["Mon, Mar 1 at 9:00 AM"]
    expect tab.texts(css(".last-call button")) == ["Record a call"]
  })
}

test "a worker is told if the dates or the booking changed while they were on the phone" {
  play(() => {
    sue = supervisor()
    open_slots(sue, mornings(1, 15))
    ames = open_case(sue, "Ames", 8)
    sue.send(booking(sue, ames, 12, 9))
    tab = worker("ann").open_tab("/phone")
    tab.click("Record a call to Ames")
    sue.send(
      each(
        Server.weather.set(100, march(1), march(31)),
        Server.cases.add_reading(ames, Seen.of(fuel_for(8)), fuel_for(4)),
        booking(sue, ames, 15, 9),
      )
    )
    wait(each(0s, 3s))
    tab.click("Can't come sooner")
    expect sue.send(Server.board.get()).to_phone[0].offer.open?.at.day == march(1)
    expect tab.has_text(css("body"), "changed")

    wait(3s)
    tab.click("Record a call to Ames")
    tab.click("Can't come sooner")
    expect tab.is_visible("Keeping their time")
  })
}

// ## Dealers who work weekdays only

test "a Friday booking is on the phone list while weekdays are on, and doesn't move" {
  set_time_limit(2m)
  play(() => {
    sue = supervisor()
    gray = open_booked(sue, "Gray", 7, on: 5)
    open_one(sue, 4)
    tab = worker("ann").open_tab("/phone")
    expect tab.has_text(css(".empty"), "Nobody needs to come sooner.")

    set_weekdays_only(sue, true)
    wait(3s)
    expect phone_rows(tab)
      == ["Gray", "Thu, Mar 4", "Fri, Mar 5", "1 day late", "Thu, Mar 4 at 9:00 AM"]
    expect booked_at(sue, gray) == "Fri, Mar 5 at 9:00 AM"

    set_weekdays_only(sue, false)
    wait(3s)
    expect tab.has_text(css(".empty"), "Nobody needs to come sooner.")
  })
}

test "a Saturday interview counts as Monday's, and a cold day can cost a weekend too" {
  set_time_limit(2m)
  play(() => {
    sue = supervisor()
    set_weekdays_only(sue, true)
    _ = open_booked(sue, "Hale", 8, on: 6)
    expect phone_rows(sue.open_tab("/phone")) == ["Hale", "Fri, Mar 5", "Sat, Mar 6", "1 day late"]

    _ = open_case(sue, "Ives", 9)
    waiting = sue.open_tab("/")
    expect waiting.texts(css(".last-useful")) == ["Mon, Mar 8"]
    sue.send(Server.weather.set(100, march(1), march(1)))
    wait(3s)
    expect waiting.texts(css(".last-useful")) == ["Fri, Mar 5"]
  })
}

test "households that share a last useful date still rank by when their fuel runs out" {
  play(() => {
    sue = supervisor()
    set_weekdays_only(sue, true)
    for (name, days) in [("Ames", 6), ("Bell", 5), ("Cole", 4)] { _ = open_case(sue, name, days) }
    expect sue.send(Server.board.get()).waiting
        .map(row => (row.case.number, row.case.outlook.last_useful))
      == [(3, march(3)), (2, march(3)), (1, march(3))]
  })
}

fn suggested_day(staff: TestClient, number: Int) -> Date? {
  staff.send(Server.board.offer_for(number))?.open?.at.day
}

test "“Can't come sooner” is set aside while weekdays make the last useful date earlier" {
  play(() => {
    sue = supervisor()
    gray = open_booked(sue, "Gray", 7, on: 9)
    open_one(sue, 4)
    sue.send(call_to(sue, gray, :declined))
    expect suggested_day(sue, gray) is none
    set_weekdays_only(sue, true)
    expect suggested_day(sue, gray) == march(4)
    set_weekdays_only(sue, false)
    expect suggested_day(sue, gray) is none
  })
}
