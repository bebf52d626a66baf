// Confirming a trade, and phoning its helper. trade_offers.tests has who is offered one.
import calls { Edit }
import tasks
import test_tabs { css }
import server/scenarios { TestClient, kill, start, wait }
import ../share/fuel { Reading }
import ../share/household { Household }
import ../share/outcomes { CallResult, HelperCallResult }
import ./account { supervisor, worker }
import ./board
import ./cases
import ./diary
import ./helpers {
  booked_at, booking, call_to, call_to_helper, closing_of, edit_to, free_at, fuel_for, march,
  mornings, o_clock, open_booked, open_case, open_one, open_slots, open_the_full_book,
  open_three_helpers, refusal, reopening, seen_booking, set_weekdays_only, trade_text, trading,
}
import ./main { play }
import ./office { Settings }
import ./slots { Hours }
import ./weather

with scenarios

// The day in March that each of the first `count` cases is booked on, or 0.
fn booked_days(staff: TestClient, count: Int) -> List<Int> {
  List.filled_by(count, i => Int(staff.send(Server.cases.get(i + 1)).booking?.at.day.day else 0))
}

// Each case's lines, with the newest first.
fn histories(staff: TestClient, count: Int) -> List<List<Text>> {
  List.filled_by(count, i => staff.send(Server.history.of_case(i + 1)).map(it => copy it.text))
}

// Ames is case 1, with just two days to spare, and Dunn is case 2.
fn open_ames_and_dunn(sue: TestClient) -> (Int, Int) {
  (open_booked(sue, "Ames", 11, on: 2), open_booked(sue, "Dunn", 4, on: 8))
}

test "a trade moves both households, and adds a line to each history" {
  play(() => {
    (sue, ann) = (supervisor(), worker("ann"))
    ann.send(trading(ann, open_the_full_book(sue)))
    expect booked_days(ann, 4) == [2, 8, 4, 3] and ann.send(Server.board.get()).to_phone == []

    lines = histories(ann, 4)
    expect lines.map(it => Int(it.size)) == [2, 3, 2, 3]
    expect lines[3][0]
      == "Traded with case 2. Booked Wed, Mar 3 at 9:00 AM, desk 1, in place of Mon, Mar 8 at 9:00 AM."
    expect lines[1][0]
      == "Traded to help case 4. Booked Mon, Mar 8 at 9:00 AM, desk 1, in place of Wed, Mar 3 at 9:00 AM."
  })
}

test "when three workers confirm a trade at once, it's saved once and the others are told" {
  play(() => {
    sue = supervisor()
    (attempt, workers) =
      (trading(sue, open_the_full_book(sue)), ["ann", "bo", "cy"].map(it => worker(it)))
    simulate(only: [], () => {
      told = tasks.map_index(3, i => refusal(workers[i], attempt))
      expect told.count(it => it is none) == 1
      expect told.count(it => it == "Someone has just changed the interview for Dunn.") == 2
      expect booked_days(sue, 4) == [2, 8, 4, 3]
      expect histories(sue, 4).map(it => Int(it.size)) == [2, 3, 2, 3]
    })
  })
}

test "of a trade and a change that rules it out, sent at once, just one is made" {
  play(() => {
    (sue, ann) = (supervisor(), worker("ann"))
    (ames, dunn) = open_ames_and_dunn(sue)
    open_one(sue, 5)
    fallback = free_at(sue, 5, 9)
    rival = each(
      Server.slots.set_held(fallback.id, true),
      Server.slots.remove([fallback.id]),
      booking(sue, open_case(sue, "Fox", 40), 5, 9),
      Server.bookings.cancel(ames, seen_booking(sue, ames)),
      closing_of(sue, dunn, :supplied),
    )
    attempts = [(ann, trading(ann, dunn)), (sue, rival)]
    simulate(only: [], () => {
      was_made = tasks.map_index(2, i => refusal(attempts[i].0, attempts[i].1) is none)
      expect was_made[0] != was_made[1] and was_made[0] == (booked_days(sue, 2) == [5, 2])
    })
  })
}

test "a trade is made whole or not at all, even if the server crashes or its disk fails" {
  play(() => {
    sue = supervisor()
    (_, dunn) = open_ames_and_dunn(sue)
    (same_call, attempt) = (sue.with_header("idempotency-key", "trade"), trading(sue, dunn))
    _ = simulate(() => same_call.post_call(attempt))
    expect booked_days(sue, 2) == [2, 8] or booked_days(sue, 2) == [8, 2]
    same_call.send(attempt)
    expect booked_days(sue, 2) == [8, 2] and histories(sue, 2).all(lines => lines.size == 3)
  })
}

test "a slot that the helper doesn't take is freed, and stays held if it was" {
  play(() => {
    (sue, ann, is_held) = (supervisor(), worker("ann"), each(false, true))
    open_three_helpers(sue)
    dunn = open_booked(sue, "Dunn", 4, on: 8, is_held: is_held)
    open_one(sue, 5)
    open_one(sue, 2, hour: 10, is_held: true)
    ann.send(trading(ann, dunn))
    expect booked_days(ann, 4) == [2, 5, 4, 3] and free_at(ann, 8, 9).is_held == is_held
  })
}

test "a booking that has lapsed is no fallback, and a trade marks it as missed" {
  play(() => {
    sue = supervisor()
    (_, dunn) = (open_booked(sue, "Ames", 20, on: 3), open_booked(sue, "Dunn", 1, on: 1))
    wait(24h)
    expect trade_text(sue, dunn) is none
    open_one(sue, 8)
    sue.send(trading(sue, dunn))
    expect booked_days(sue, 2) == [8, 3]
    expect sue.send(Server.diary.page(march(1))).lines[0].status is :missed
  })
}

// Returns the numbers of Dunn and Eddy.
fn open_two_waiting(sue: TestClient) -> (Int, Int) {
  open_three_helpers(sue)
  for day in [8, 9] { open_one(sue, day) }
  (open_case(sue, "Dunn", 4), open_case(sue, "Eddy", 3))
}

test "two waiting households' trades can both be confirmed, in either order" {
  play(() => {
    sue = supervisor()
    (dunn, eddy) = open_two_waiting(sue)
    expect trade_text(sue, eddy) == "Ames from Mar 2 to Mar 8"
    expect trade_text(sue, dunn) == "Bell from Mar 3 to Mar 9"
    for attempt in each([dunn, eddy], [eddy, dunn]).map(number => trading(sue, number)) {
      sue.send(attempt)
    }

    expect booked_days(sue, 5) == [8, 9, 4, 3, 2]
  })
}

test "a trade is refused if its fallback is held, removed or taken, even for a supervisor" {
  play(() => {
    sue = supervisor()
    (dunn, eddy) = open_two_waiting(sue)
    (attempt, fallback) = (trading(sue, eddy), free_at(sue, 8, 9))
    (change, why) = each(
      (
        Server.slots.set_held(fallback.id, true),
        "Mon, Mar 8 at 9:00 AM, desk 1 is held for emergencies.",
      ),
      (Server.slots.remove([fallback.id]), "That slot has been removed."),
      (booking(sue, dunn, 8, 9), "Someone has just booked Mon, Mar 8 at 9:00 AM, desk 1."),
    )
    sue.send(change)
    expect refusal(sue, attempt) == why and booked_at(sue, eddy) is none
    expect booked_days(sue, 3) == [2, 3, 4]
  })
}

test "a trade is refused whole, saying why, if either case has changed since it was opened" {
  play(() => {
    (sue, ann) = (supervisor(), worker("ann"))
    (ames, dunn) = open_ames_and_dunn(sue)
    attempt = trading(ann, dunn)
    open_one(sue, 9)
    (change, why) = each(
      (
        Server.weather.set(10, march(1), march(1)),
        "Ames wouldn't have two days to spare. Their last useful date is now Tue, Mar 9.",
      ),
      (
        Server.bookings.cancel(ames, seen_booking(sue, ames)),
        "Someone has just changed the interview for Ames.",
      ),
      (booking(sue, dunn, 9, 9), "Someone has just changed the interview for Dunn."),
      (closing_of(sue, dunn, :supplied), "The case for Dunn has been closed."),
      (closing_of(sue, ames, :supplied), "The case for Ames has been closed."),
      (call_to_helper(sue, ames, :declined), "Ames has said that they can't come later."),
      (call_to_helper(sue, ames, :left_message), "Ames didn't answer a call today."),
    )
    sue.send(change)
    before = (booked_days(sue, 2), histories(sue, 2))
    expect refusal(ann, attempt) == why and (booked_days(sue, 2), histories(sue, 2)) == before
  })
}

test "a trade is refused if its helper has lost their phone, or is now at risk" {
  play(() => {
    sue = supervisor()
    (ames, dunn) = open_ames_and_dunn(sue)
    attempt = trading(sue, dunn)
    (changed, why) = each(
      (Household { name: "Ames" }, "Ames has no phone."),
      (Household { name: "Ames", phone: "555-0100", is_vulnerable: true }, "Ames is at risk."),
    )
    _ = sue.send(edit_to(sue, ames, changed))
    expect refusal(sue, attempt) == why and booked_days(sue, 2) == [2, 8]
  })
}

test "a trade is saved even if the list would by now offer another, or none" {
  play(() => {
    sue = supervisor()
    dunn = open_the_full_book(sue)
    attempt = trading(sue, dunn)
    sue.send(
      each(
        Server.cases.add_reading(1, Seen.of(fuel_for(20)), fuel_for(50)),
        Server.cases.add_reading(dunn, Seen.of(fuel_for(4)), fuel_for(50)),
        call_to(sue, dunn, :declined),
      )
    )
    expect trade_text(sue, dunn) != "Bell from Mar 3 to Mar 8"
    sue.send(attempt)
    expect booked_days(sue, 4) == [2, 8, 4, 3]
  })
}

test "a household helps once, even if its case is closed and reopened" {
  play(() => {
    sue = supervisor()
    (ames, dunn) = open_ames_and_dunn(sue)
    sue.send(trading(sue, dunn))
    if each(false, true) {
      sue.send(closing_of(sue, ames, :mistaken))
      sue.send(reopening(sue, ames, fuel_for(40)))
      sue.send(booking(sue, ames, 8, 9))
    } else {
      sue.send(Server.cases.add_reading(ames, Seen.of(fuel_for(11)), fuel_for(40)))
    }

    open_one(sue, 15)
    fox = open_case(sue, "Fox", 10)
    expect sue.send(Server.board.offer_for(fox))?.open?.at.day == march(15)
    expect trade_text(sue, fox) is none

    (unbooked, fallback) = (seen_booking(sue, fox), free_at(sue, 15, 9))
    expect refusal(
      sue,
      Server.trades.confirm(fox, unbooked, ames, seen_booking(sue, ames), fallback.id),
    ) == "Ames has already moved once to help another household."
  })
}

test "a helper needs 30 minutes' notice" {
  play(() => {
    sue = supervisor()
    dunn = open_the_full_book(sue, days: 0)
    wait(28h + 30m)
    expect trade_text(sue, dunn) == "Ames from Mar 2 to Mar 8"
    attempt = trading(sue, dunn)
    wait(1m)
    expect trade_text(sue, dunn) == "Bell from Mar 3 to Mar 8"
    expect refusal(sue, attempt) == "Ames is due in less than 30 minutes, or was due already."
  })
}

test "a trade that no list could have offered is refused" {
  play(() => {
    sue = supervisor()
    (ames, dunn) = open_ames_and_dunn(sue)
    (bell, cole) = (open_booked(sue, "Bell", 30, on: 3, is_held: true), open_case(sue, "Cole", 30))
    open_one(sue, 2, hour: 10)
    open_one(sue, 5)
    for (number, helper, fallback, why) in [
      (ames, ames, free_at(sue, 5, 9), "A household can't trade with itself."),
      (dunn, bell, free_at(sue, 5, 9), "Bell is booked in an emergency slot."),
      (dunn, cole, free_at(sue, 5, 9), "Cole has no interview booked."),
      (dunn, ames, free_at(sue, 2, 10), "A trade has to move Ames to a later day."),
    ] {
      (seen, helper_seen) = (seen_booking(sue, number), seen_booking(sue, helper))
      expect refusal(sue, Server.trades.confirm(number, seen, helper, helper_seen, fallback.id))
        == why
    }
  })
}

// ## Calls to a helper

test "a helper who doesn't answer is left for the day, and one who declines until they're moved" {
  play(() => {
    (sue, ann) = (supervisor(), worker("ann"))
    (ames, bell, dunn) = (1, 2, open_the_full_book(sue))
    ann.send(call_to_helper(ann, bell, :declined))
    expect histories(ann, 2)[1][0] == "Phoned about coming later. Can't come later."
    expect trade_text(ann, dunn) == "Ames from Mar 2 to Mar 8"
    ann.send(call_to_helper(ann, ames, :no_answer))
    expect trade_text(ann, dunn) == "Cole from Mar 4 to Mar 8"

    kill()
    start([])
    wait(19h + 59m)
    expect trade_text(ann, dunn) == "Cole from Mar 4 to Mar 8"
    wait(4h + 1m)
    expect trade_text(ann, dunn) == "Ames from Mar 2 to Mar 8"

    reading = Reading { ..fuel_for(30), read_on: march(2) }
    ann.send(Server.cases.add_reading(bell, Seen.of(fuel_for(30)), reading))
    expect trade_text(ann, dunn) == "Ames from Mar 2 to Mar 8"

    open_one(sue, 3, hour: 10)
    ann.send(booking(ann, bell, 3, 10))
    sue.send(Server.slots.remove([free_at(sue, 3, 9).id]))
    expect trade_text(ann, dunn) == "Bell from Mar 3 to Mar 8"
  })
}

test "a later call doesn't end “Can't come later”, but booking the same slot again does" {
  play(() => {
    sue = supervisor()
    (ames, dunn) = (open_booked(sue, "Ames", 20, on: 3), open_booked(sue, "Dunn", 4, on: 8))
    for outcome in HelperCallResult.all { sue.send(call_to_helper(sue, ames, outcome)) }
    wait(24h)
    expect trade_text(sue, dunn) is none
    sue.send(Server.bookings.cancel(ames, seen_booking(sue, ames)))
    sue.send(booking(sue, ames, 3, 9))
    expect trade_text(sue, dunn) == "Ames from Mar 3 to Mar 8"
  })
}

test "an unanswered call about coming sooner counts too, even once the booking has changed" {
  play(() => {
    (sue, outcome) = (supervisor(), each(CallResult.all))
    (ames, dunn) = open_ames_and_dunn(sue)
    sue.send(call_to(sue, ames, outcome))
    sue.send(Server.bookings.cancel(ames, seen_booking(sue, ames)))
    sue.send(booking(sue, ames, 2, 9))
    expect (trade_text(sue, dunn) is not none) == (outcome is :declined)
  })
}

test "a helper who can't come later is still suggested a sooner slot when a cold snap comes" {
  play(() => {
    sue = supervisor()
    ames = open_booked(sue, "Ames", 11, on: 5)
    sue.send(call_to_helper(sue, ames, each(HelperCallResult.all)))
    open_one(sue, 1)
    sue.send(Server.weather.set(200, march(1), march(31)))
    row = sue.send(Server.board.get()).to_phone[0]
    expect row.case.number == ames and row.last_call is none and row.offer.open?.at.day == march(1)
  })
}

test "a call to a helper is refused if their booking has changed since the worker saw it" {
  play(() => {
    sue = supervisor()
    (ames, dunn) = open_ames_and_dunn(sue)
    call = call_to_helper(sue, ames, :declined)
    sue.send(trading(sue, dunn))
    expect refusal(sue, call) == "Someone has just changed the interview for Ames."
  })
}

// ## Through the page

test "a worker opens a trade from the phone list or the case, and confirms it" with test_tabs {
  set_time_limit(2m)
  play(() => {
    sue = supervisor()
    dunn = open_the_full_book(sue)
    _ = sue.send(edit_to(sue, 2, Household { name: "Bell", phone: "555-0122" }))
    tab = worker("ann").open_tab(each("/phone", "/cases/{dunn}"))
    expect tab.texts(css(".trade :is(.when, .status, .helper)"))
      == ["Wed, Mar 3 at 9:00 AM", "In time", "Bell's slot"]
    expect tab.count(css(".suggestions > *")) == 1

    tab.click("Trade for Dunn")
    (sooner, later) = ("Wed, Mar 3 at 9:00 AM, desk 1", "Mon, Mar 8 at 9:00 AM, desk 1")
    expect tab.texts(css(".move :is(.who, .phone, dd, .status)")) == [
      "Dunn",
      "555-0100",
      later,
      sooner,
      "In time",
      "Bell",
      "555-0122",
      sooner,
      later,
      "21 days to spare",
    ]

    tab.set_network(:lost_reply(1))
    tab.click("Confirm the trade")
    wait(4s)
    expect tab.has_text(
      css("body"),
      "Dunn is booked for Wed, Mar 3 at 9:00 AM, and Bell for Mon, Mar 8",
    )
    expect tab.count(css(".move, .trade")) == 0 and booked_days(sue, 4) == [2, 8, 4, 3]
  })
}

test "the waiting list shows each trade beside its suggestion, and confirms it" with test_tabs {
  set_time_limit(2m)
  play(() => {
    sue = supervisor()
    _ = open_two_waiting(sue)
    tab = worker("ann").open_tab("/")
    expect tab.texts(css(".suggestion .status"))
      == ["In time", "6 days late", "In time", "6 days late"]
    expect tab.texts(css(".helper")) == ["Ames's slot", "Bell's slot"]

    tab.click("Trade for Dunn")
    expect tab.texts(css(".move dd"))[0] == "Not booked"
    tab.click("Confirm the trade")
    expect tab.texts(css(".name")) == ["Eddy"] and booked_days(sue, 5) == [2, 9, 4, 3, 0]
  })
}

test "a household's suggestions and trade are listed soonest first, and the trade wins a tie"
    with test_tabs {
  set_time_limit(2m)
  (trade, friday) = ("Tue, Mar 2 at 9:00 AM; Ames's slot", "Fri, Mar 5 at 9:00 AM")
  (day, hour, expected) = each(
    (2, 10, "{trade}; Tue, Mar 2 at 10:00 AM; Emergency; {friday}"),
    (2, 9, "{trade}; Tue, Mar 2 at 9:00 AM; Emergency; {friday}"),
    (2, 8, "Tue, Mar 2 at 8:00 AM; Emergency; {trade}; {friday}"),
    (1, 10, "Mon, Mar 1 at 10:00 AM; Emergency; {trade}; {friday}"),
  )
  play(() => {
    (sue, ann) = (supervisor(), worker("ann"))
    (ames, eddy) = (open_case(sue, "Ames", 20), open_case(sue, "Eddy", 3))

    // Ames is at desk 2, so that the emergency slot can start with hers at an earlier desk.
    open_slots(sue, Hours { ..mornings(2, 2), closes: o_clock(10), desks: 2 })
    sue.send(Server.slots.remove([free_at(sue, 2, 9).id]))
    sue.send(booking(sue, ames, 2, 9))
    open_one(sue, 5)
    open_one(sue, day, hour: hour, is_held: true)
    shown = css(".suggestion :is(.when, .helper, .badge)")
    for path in ["/", "/cases/{eddy}"] {
      expect ann.open_tab(path).texts(shown).join("; ") == expected
    }

    open_one(sue, 8)
    sue.send(booking(sue, eddy, 8, 9))
    expect ann.open_tab("/phone").texts(shown).join("; ") == expected
  })
}

test "recording a call closes the trade, and the next helper is offered" with test_tabs {
  set_time_limit(2m)
  play(() => {
    sue = supervisor()
    _ = open_the_full_book(sue)
    tab = worker("ann").open_tab("/phone")
    for (label, helper, status, next) in [
      ("Can't come later", 2, "In time", "Ames's slot"),
      ("No answer", 1, "1 day late", "Cole's slot"),
    ] {
      tab.click("Trade for Dunn")
      tab.click(label)
      expect tab.count(css(".move")) == 0
        and tab.texts(css(".trade :is(.status, .helper)")) == [status, next]
      expect histories(sue, 3)[helper - 1][0] == "Phoned about coming later. {label}."
    }

    tab.click("Trade for Dunn")
    tab.click("Left a message")
    expect tab.is_visible("Nothing sooner is left")
    expect tab.texts(css(".last-call button")) == ["Record a call"]
  })
}

test "an open trade keeps its helper when the list moves on, and is then refused" with test_tabs {
  set_time_limit(2m)
  play(() => {
    sue = supervisor()
    _ = open_the_full_book(sue, days: 0)
    wait(28h + 20m)
    tab = sue.open_tab("/phone")
    tab.click("Trade for Dunn")
    wait(11m)
    expect sue.open_tab("/phone").texts(css(".helper")) == ["Bell's slot"]
    wait(1m)
    expect tab.has_text(css("table"), "Bell's slot") and tab.texts(css(".who")) == ["Dunn", "Ames"]

    tab.click("Confirm the trade")
    expect tab.has_text(css(".trade-dialog"), "Ames is due in less than 30 minutes")
    expect booked_days(sue, 4) == [2, 3, 4, 8]
  })
}

test "an open trade outlasts its row, and says why it's refused" with test_tabs {
  set_time_limit(2m)
  play(() => {
    sue = supervisor()
    (_, dunn) = open_ames_and_dunn(sue)
    tab = worker("ann").open_tab(each("/phone", "/cases/{dunn}"))
    tab.click("Trade for Dunn")
    (change, button, why) = each(
      (closing_of(sue, dunn, :supplied), "Confirm the trade", "The case for Dunn has been closed."),
      (trading(sue, dunn), "Confirm the trade", "Someone has just changed the interview for Dunn."),
      (trading(sue, dunn), "No answer", "Someone has just changed the interview for Ames."),
    )
    sue.send(change)
    wait(3s)
    tab.click(button)
    expect tab.has_text(css(".trade-dialog"), why) and tab.texts(css(".who")) == ["Dunn", "Ames"]
    tab.click("Close")
    expect tab.count(css(".move, .trade")) == 0
  })
}

test "an open trade outlasts the whole waiting list, but not its screen" with test_tabs {
  set_time_limit(2m)
  play(() => {
    sue = supervisor()
    _ = open_booked(sue, "Ames", 20, on: 2)
    open_one(sue, 8)
    dunn = open_case(sue, "Dunn", 4)
    tab = worker("ann").open_tab("/cases/{dunn}")
    tab.click("Heating Aid")
    tab.click("Trade for Dunn")
    sue.send(closing_of(sue, dunn, :supplied))
    wait(3s)
    expect tab.count(css(".name")) == 0 and tab.texts(css(".who")) == ["Dunn", "Ames"]
    tab.back()
    expect tab.title() == "Case {dunn}" and tab.count(css(".move")) == 0
  })
}

// ## Dealers who work weekdays only

const no_days_to_spare =
  "Ames wouldn't have two days to spare. Their last useful date is now Fri, Mar 12."

test "an open trade is refused if weekdays have since cost its helper their days to spare"
    with test_tabs {
  set_time_limit(2m)
  play(() => {
    sue = supervisor()
    (dunn, ames) = (open_booked(sue, "Dunn", 4, on: 11), open_booked(sue, "Ames", 15, on: 2))
    tab = worker("ann").open_tab("/phone")
    tab.click("Trade for Dunn")
    expect tab.is_visible("3 days to spare")

    set_weekdays_only(sue, true)
    expect sue.send(Server.cases.get(ames)).outlook.last_useful == march(12)
    wait(3s)
    tab.click("Confirm the trade")
    expect tab.has_text(css(".trade-dialog"), no_days_to_spare)
    expect trade_text(sue, dunn) is none and booked_at(sue, ames) == "Tue, Mar 2 at 9:00 AM"
  })
}

test "a trade that's confirmed just as weekdays are turned on is made whole, or refused" {
  play(() => {
    (sue, ann) = (supervisor(), worker("ann"))
    (dunn, ames) = (open_booked(sue, "Dunn", 4, on: 11), open_booked(sue, "Ames", 15, on: 2))
    (attempt, saved) = (trading(ann, dunn), sue.send(Server.office.settings()))
    turning_on =
      Server.office.change_settings(Edit.of(saved, Settings { ..saved, is_weekdays_only: true }))
    simulate(only: [], () => {
      told = tasks.map_index(2, i => if i == 0 {
        refusal(ann, attempt)
      } else {
        refusal(sue, turning_on)
      })

      (sooner, later) = (some("Tue, Mar 2 at 9:00 AM"), some("Thu, Mar 11 at 9:00 AM"))
      expect told[1] is none and (told[0] is none or told[0] == no_days_to_spare)
      expect (booked_at(sue, dunn), booked_at(sue, ames))
        == if told[0] is none { (sooner, later) } else { (later, sooner) }
    })
  })
}

test "a helper's days to spare are calendar days, even over a weekend" with test_tabs {
  set_time_limit(2m)
  play(() => {
    sue = supervisor()
    set_weekdays_only(sue, true)
    (dunn, ames) = (open_booked(sue, "Dunn", 4, on: 12), open_booked(sue, "Ames", 16, on: 2))
    expect sue.send(Server.cases.get(ames)).outlook.last_useful == march(15)
    tab = worker("ann").open_tab("/phone")
    tab.click("Trade for Dunn")
    expect tab.is_visible("3 days to spare")
    tab.click("Confirm the trade")
    expect booked_at(sue, dunn) == "Tue, Mar 2 at 9:00 AM"
    expect booked_at(sue, ames) == "Fri, Mar 12 at 9:00 AM"
  })
}
