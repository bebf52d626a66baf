import calls { Edit, Seen }
import test_tabs { BrowserTab, TabStorageArea, css }
import server/access_test { Customer }
import server/scenarios { TestClient, anonymous, wait }
import server/two_worlds
import ../share/household { Household }
import ./account { supervisor, worker }
import ./bookings
import ./cases
import ./closing
import ./helpers {
  booking, closing_of, free_at, fuel_for, march, mornings, open_booked, open_one, open_slots,
  open_the_full_book, seen_booking,
}
import ./history { Situation }
import ./main { play }
import ./people { invited }
import ./slots { ShownSlot }
import ./trades

// This finds each export by itself. Workers share the office's cases, so what it tests is that
// visitors, leavers and workers are each kept to what their role allows.
test "each route refuses those who may not use it" with scenarios {
  set_time_limit(5m)
  access_test.run(play, set_up_users, [:shared("/*")])
}

// This plays a scene twice, changing only a secret, and fails if any route then sends an outsider
// something different.
test "only a supervisor can tell what a worker's email address is" with scenarios {
  set_time_limit(5m)
  two_worlds.run(play, worlds => {
    (sue, bo) = (supervisor(), worker("bo"))
    day = start_the_day(sue)
    _ = worlds.secretly_either(
      owner: sue,
      outsiders: [bo, anonymous()],
      () => sue.post_call(Server.people.invite("Ann", "ann@example.com", :worker)),
      () => sue.post_call(Server.people.invite("Ann", "amy@example.com", :worker)),
    )
    for outsider in [anonymous(), bo] { _ = probe(outsider, day, known_case, "Ann") }
  })
}

test "nobody outside the office can tell that a household has called" with scenarios {
  set_time_limit(5m)
  two_worlds.run(play, worlds => {
    (sue, (leaver, leaver_id)) = (supervisor(), invited("bo"))
    day = start_the_day(sue)
    sue.send(Server.people.set_disabled(leaver_id, true))
    _ = worlds.secretly(owner: sue, outsiders: [leaver, anonymous()], () => {
      sue.post_call(Server.cases.open(Household { name: "Ames", phone: "555-0100" }, fuel_for(3)))
    })

    for outsider in [anonymous(), leaver] { _ = probe(outsider, day, known_case + 1, "Ames") }
  })
}

test "no screen leaves a household's details in the browser's history or storage"
    with scenarios, test_tabs {
  set_time_limit(2m)
  play(() => {
    sue = supervisor()
    open_slots(sue, mornings(1, 5))
    caller = Household { name: "Zwick", phone: "555-0100", address: "Quarry Rd" }
    sue.send(booking(sue, sue.send(Server.cases.open(caller, fuel_for(3))), 5, 9))

    tab = sue.open_tab("/cases/1")
    tab.type("Note", "Zwick needs a ride.")
    expect keeps_nothing(tab)
    tab.visit("/intake")
    tab.type("Name", "Zwick")
    expect keeps_nothing(tab)

    // This follows the menu, so that it finds any screen that's added there.
    for position in 1..=tab.count(css("header nav a")) {
      tab.click(css("header nav a:nth-child({position})"))
      search = css("input[type=search]")
      if tab.is_visible(search) { tab.type(search, "Zwick") }
      expect keeps_nothing(tab)
    }
  })
}

fn keeps_nothing(tab: BrowserTab) -> Bool {
  wait(3s)
  var kept: Text = "{tab.title()} {tab.address()}"
  for area in TabStorageArea.all {
    for key in tab.stored_keys(area) { kept += tab.stored(area, key) else "" }
  }

  not ["Zwick", "555-0100", "Quarry"].any(detail => kept.contains(detail))
}

// A browser saves what's in any other field to its own files, for autofill and to restore a
// session. test/shared_computer.py reads those files.
const remembered_field = ":is(input, textarea, select):not([aria-label='Rows per page'])"
  + ":not([autocomplete=off], form[autocomplete=off] :not([autocomplete]))"

const not_about_households: List<Text> = ["/weather", "/people", "/settings"]

test "no screen or dialog about households has a field that the browser would save"
    with scenarios, test_tabs {
  set_time_limit(2m)
  play(() => {
    sue = supervisor()
    dunn = open_the_full_book(sue)
    closed = helpers.open_case(sue, "Eddy", 3)
    sue.send(closing_of(sue, closed, :withdrew))
    _ = helpers.open_case(sue, "Fox", 3)

    // This follows the menu, so that it finds any screen that's added there.
    tab = sue.open_tab("/intake")
    var saving = fields_saved(tab, "/intake")
    for position in 1..=tab.count(css("header nav a")) {
      tab.click(css("header nav a:nth-child({position})"))
      if not not_about_households.has(tab.address()) { saving += fields_saved(tab, tab.address()) }
    }

    for (number, opener) in [
      (dunn, "Edit details"),
      (dunn, "New reading"),
      (dunn, "Choose another time"),
      (dunn, "Trade for Dunn"),
      (closed, "Reopen"),
    ] {
      tab.visit("/cases/{number}")
      tab.click(opener)
      saving += fields_saved(tab, opener)
    }

    expect saving == []
  })
}

fn fields_saved(tab: BrowserTab, place: Str) -> List<Text> {
  count = tab.count(css(remembered_field))
  if count == 0 { [] } else { ["{count} in {place}"] }
}

const known_helper = 1
const known_case = 2

// `slot` has just begun, and the other two would make a trade.
type Day { slot: ShownSlot, helper_seen: Seen<ShownSlot?>, fallback: ShownSlot }

// Adds two cases that are in both worlds.
fn start_the_day(sue: TestClient) -> Day {
  open_slots(sue, mornings(1, 1))
  open_one(sue, 4)
  expect open_booked(sue, "Cole", 30, on: 3) == known_helper
  expect helpers.open_case(sue, "Bell", 5) == known_case
  wait(5h)
  Day {
    slot: free_at(sue, 1, 9),
    helper_seen: seen_booking(sue, known_helper),
    fallback: free_at(sue, 4, 9),
  }
}

// Sends the calls whose arguments have to agree, which two_worlds can't make up. They're aimed at
// the case `number` and a household called `name`. Returns each reply's status.
fn probe(outsider: TestClient, day: Day, number: Int, name: Str) -> List<Int> {
  Day { slot, helper_seen, fallback } = day
  (unbooked, booked) = (Seen<ShownSlot?>.of(none), Seen.of(some(slot)))
  (known, sought) =
    (Household { name: "Bell", phone: "555-0100" }, Household { name, phone: "555-0100" })
  told = Seen.of(Situation { booking: none, last_useful: march(4) })
  [
    outsider.post_call(Server.bookings.book(number, unbooked, slot.id)),
    outsider.post_call(Server.bookings.cancel(number, booked)),
    outsider.post_call(Server.bookings.book(number, unbooked, slot.id)),
    outsider.post_call(Server.bookings.mark_missed(number, booked)),
    outsider.post_call(Server.closing.close(number, Seen.of(5), :withdrew)),
    outsider.post_call(Server.closing.reopen(number, Seen.of(6), fuel_for(5))),
    outsider.post_call(Server.history.add_call(number, told, :no_answer)),
    outsider.post_call(
      Server.trades.confirm(number, unbooked, known_helper, helper_seen, fallback.id)
    ),
    outsider.post_call(Server.trades.add_call(number, helper_seen, :no_answer)),
    outsider.post_call(Server.slots.open(mornings(2, 2))),
    outsider.post_call(Server.cases.change_household(known_case, Edit.of(known, sought))),
    outsider.post_call(Server.cases.change_household(known_case, Edit.of(sought, known))),
    outsider.post_call(Server.cases.open(sought, fuel_for(3))),
    outsider.post_call(Server.cases.estimate(fuel_for(3))),
  ].map(reply => Int(reply.status()))
}

test "the leak tests' calls work for someone who may make them" with scenarios {
  play(() => {
    sue = supervisor()
    expect probe(sue, start_the_day(sue), known_case, "Ann").all(status => status is 200 | 204)
  })
}

const for_visitors = "/_calls/account/sign_in /_calls/reset/* /_calls/sign_out"

fn set_up_users(name: Str) -> Customer {
  (user, signed_out, sue) = (worker(name), worker("old-{name}"), supervisor())
  expect signed_out.post("/_calls/sign_out", "").status() == 204
  (leaver, leaver_id) = invited("left-{name}")

  // `leavers` may use whatever is shared, so only `refused` shows that someone is shut out.
  ((disabled, disabled_id), (demoted, demoted_id)) =
    (invited("gone-{name}"), invited("was-{name}", :supervisor))
  sue.send(Server.people.set_disabled(disabled_id, true))
  sue.send(Server.people.set_role(demoted_id, :worker))

  day = if name == access_test.names[0] { 1 } else { 2 }
  _ = sue.send(Server.slots.open(mornings(day, day, held: 1)))
  user.send(booking(user, helpers.open_case(leaver, name, 5), day, 9))
  Customer {
    people: [user],
    staff: [copy sue],
    staff_only: [
      "/_calls/people/*",
      "/_calls/office/* except /_calls/office/today",
      "/_calls/slots/*",
      "/_calls/weather/set",
    ],
    refused: [
      (signed_out, "/_calls/* except {for_visitors}"),
      (disabled, "/_calls/* except {for_visitors}"),
      (
        demoted,
        "/_calls/people/* /_calls/slots/* /_calls/weather/set /_calls/office/change_settings",
      ),
    ],
    leavers: [(leaver, sue.new_call(Server.people.set_disabled(leaver_id, true)))],
  }
}
