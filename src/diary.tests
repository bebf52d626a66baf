import test_tabs { BrowserTab, css }
import server/scenarios { wait }
import ./account { supervisor, worker }
import ./bookings
import ./helpers {
  booking, closing_of, dates_on, mornings, open_booked, open_case, open_one, open_slots,
  seen_booking,
}
import ./main { play }

with scenarios, test_tabs

fn statuses(tab: BrowserTab) -> List<Text> { tab.texts(css(".slot-status > span")) }

test "the book shows each day's totals and slots" {
  play(() => {
    sue = supervisor()
    open_slots(sue, mornings(2, 9, held: 1))
    sue.send(booking(sue, open_case(sue, "Ames", 2), 2, 10))
    tab = worker("ann").open_tab("/book")
    expect tab.is_visible("No slots have been opened on this day.")
    untouched = "0 booked, 2 open, 1 held"
    expect tab.texts(css(".week small"))
      == ["1 booked, 1 open, 1 held", untouched, untouched, untouched]

    tab.click(css("[role=tab]", showing: "Tue 2"))
    expect tab.texts(css(".start")) == ["9:00 AM", "10:00 AM", "11:00 AM"]
    expect statuses(tab) == ["Open", "Booked", "1 day late", "Held", "Emergency"]
    expect tab.texts(css(".name")) == ["Ames"] and tab.count(css(".slot-actions button")) == 0

    tab.click("Next week")
    expect tab.is_visible("Tue, Mar 9") and statuses(tab) == ["Open", "Open", "Held", "Emergency"]
    tab.visit("/book?day=9999-12-31")
    expect tab.is_visible("The book doesn't go that far.")
  })
}

test "a day's totals never wrap between a number and its word" {
  set_time_limit(2m)
  play(() => {
    sue = supervisor()
    open_slots(sue, mornings(1, 1, held: 1))
    tab = sue.open_tab("/book")
    expect tab.texts(css(".week small span")) == ["0 booked,", "2 open,", "1 held"]
    for width in 800..=1400 by 50 {
      tab.resize(width, 800)
      heights = tab.bounding_boxes(css(".week small span")).map(box => box.height)
      expect heights.size == 3 and heights.all(height => 0.0 < height < 20.0)
    }
  })
}

test "an interview closes its case, and a missed one puts the household back on the list" {
  play(() => {
    sue = supervisor()
    open_slots(sue, mornings(1, 1))
    sue.send(booking(sue, open_case(sue, "Ames", 5), 1, 10))
    sue.send(booking(sue, open_case(sue, "Bell", 5), 1, 11))
    wait(7h)
    tab = worker("ann").open_tab("/book")
    tab.click("Ames was interviewed")
    wait(1s)
    tab.click("Bell didn't come")
    expect statuses(tab) == ["Not used", "Interviewed", "Missed"]
    tab.visit("/")
    expect tab.texts(css(".name")) == ["Bell"]
  })
}

test "a missed interview and the reading that's taken afterward are both told in the history" {
  play(() => {
    sue = supervisor()
    _ = open_booked(sue, "Ames", 4, on: 1)
    wait(5h)
    tab = worker("ann").open_tab("/book")
    tab.click("Ames didn't come")
    tab.click("Ames")
    tab.click("New reading")
    tab.type("Fuel left (gal)", "12.5")
    tab.click("Save")
    expect tab.texts(css(".history li p"))[..2] == [
      "Took a new reading. Heating oil: 12.5 gal on Mar 1, using 5 a day.",
      "Missed the interview on Mon, Mar 1 at 9:00 AM.",
    ]
    expect dates_on(tab) == ["Mon, Mar 1", "Wed, Mar 3"]
  })
}

test "the form for slots starts with a morning of half hours, and says how many it skipped" {
  play(() => {
    sue = supervisor()
    open_one(sue, 1)
    tab = sue.open_tab("/book")
    tab.click("Open slots")
    tab.click("Open them")
    expect tab.is_visible("Opened 4 slots. Skipped 2 that had passed or overlapped another.")
    expect tab.texts(css(".start")) == ["9:00 AM", "10:00 AM", "10:30 AM", "11:00 AM", "11:30 AM"]
    expect statuses(tab) == ["Open", "Open", "Open", "Open", "Held", "Emergency"]
  })
}

test "the supervisor opens a morning, releases, holds and removes slots, and clears the day" {
  play(() => {
    sue = supervisor()
    tab = sue.open_tab("/book")
    tab.click("Open slots")
    tab.type("Minutes each", "60")
    tab.click("Open them")
    expect tab.has_text(css("body"), "Opened 3 slots.")
    expect statuses(tab) == ["Open", "Open", "Held", "Emergency"]

    wait(6s)
    tab.click("Release 11:00 AM, desk 1")
    tab.click("Hold 9:00 AM, desk 1")
    tab.click("Remove 10:00 AM, desk 1")
    tab.click(css("dialog .danger"))
    expect statuses(tab) == ["Held", "Emergency", "Open"]

    sue.send(booking(sue, open_case(sue, "Ames", 2), 1, 11))
    wait(3s)
    tab.click("Remove the day's free slots")
    tab.click(css("dialog .danger"))
    expect statuses(tab) == ["Booked", "In time"]
  })
}

test "a slot that isn't over goes back in the book if it's canceled, or its household came early" {
  play(() => {
    sue = supervisor()
    open_slots(sue, mornings(1, 1))
    for hour in 9..=11 {
      sue.send(booking(sue, open_case(sue, "Caller {hour}", 5), 1, hour))
    }

    wait(6h + 10m)
    for number in [1, 2] {
      sue.send(Server.bookings.cancel(number, seen_booking(sue, number)))
    }

    sue.send(closing_of(sue, 3, :interviewed))
    expect statuses(sue.open_tab("/book")) == ["Missed", "Open", "Open"]
  })
}

test "a day's bar is in proportion to its booked, open and held slots" {
  play(() => {
    sue = supervisor()
    open_slots(sue, slots.Hours { ..mornings(1, 1, held: 2), desks: 2 })
    sue.send(booking(sue, open_case(sue, "Ames", 5), 1, 9))
    widths = sue.open_tab("/book").bounding_boxes(css(".load i")).map(part => part.width)
    expect widths.map(width => (width / widths[0]).round()) == [1.0, 3.0, 2.0]
  })
}
