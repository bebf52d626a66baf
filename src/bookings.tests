import tasks
import test_tabs { css }
import server/scenarios { wait }
import ./account { supervisor, worker }
import ./helpers {
  booked_at, booking, closing_of, free_at, mornings, open_booked, open_case, open_one, open_slots,
  refusal, seen_booking,
}
import ./main { play }

with scenarios

test "when five workers book one slot at once, one gets it and the rest are told" {
  play(() => {
    sue = supervisor()
    open_slots(sue, mornings(1, 1))
    workers = ["ann", "bo", "cy", "di", "ed"].map(name => worker(name))
    attempts = List.filled_by(5, i => booking(sue, open_case(sue, "Caller {i}", 5), 1, 9))
    simulate(only: [], () => {
      told = tasks.map_index(5, i => refusal(workers[i], attempts[i]))
      expect told.count(it => it == "Someone has just booked Mon, Mar 1 at 9:00 AM, desk 1.") == 4
      for i in 0..5 {
        expect (told[i] is none) == (booked_at(sue, i + 1) is not none)
      }

      expect told.count(it => it is none) == 1
    })
  })
}

test "of a booking and a change that rules it out, sent at once, just one is made" {
  play(() => {
    (sue, ann) = (supervisor(), worker("ann"))
    open_slots(sue, mornings(1, 1))
    (ames, slot) = (open_case(sue, "Ames", 5), free_at(sue, 1, 9))
    rival = each(
      Server.slots.set_held(slot.id, true),
      Server.slots.remove([slot.id]),
      closing_of(sue, ames, :unreachable),
      booking(sue, ames, 1, 10),
    )
    attempts = [(ann, booking(ann, ames, 1, 9)), (sue, rival)]
    simulate(only: [], () => {
      was_made = tasks.map_index(2, i => refusal(attempts[i].0, attempts[i].1) is none)
      expect was_made[0] != was_made[1]
      expect was_made[0] == (booked_at(sue, ames) == "Mon, Mar 1 at 9:00 AM")
    })
  })
}

test "two workers who both see a household as waiting don't both book it" {
  play(() => {
    (sue, ann) = (supervisor(), worker("ann"))
    open_slots(sue, mornings(1, 1))
    ames = open_case(ann, "Ames", 5)
    (first, second) = (booking(sue, ames, 1, 9), booking(ann, ames, 1, 10))
    sue.send(first)
    expect ann.send(second) fails e and e.message.starts_with("Someone else has just changed")
    expect booked_at(ann, ames) == "Mon, Mar 1 at 9:00 AM"
  })
}

test "a move frees the old slot, and a late cancel doesn't undo it" {
  play(() => {
    sue = supervisor()
    open_slots(sue, mornings(1, 2))
    ames = open_case(sue, "Ames", 5)
    sue.send(booking(sue, ames, 2, 9))
    late_cancel = Server.bookings.cancel(ames, seen_booking(sue, ames))
    sue.send(booking(sue, ames, 1, 9))
    expect sue.send(late_cancel) fails e and e.code == "changed_elsewhere"
    expect booked_at(sue, ames) == "Mon, Mar 1 at 9:00 AM"
    sue.send(booking(sue, open_case(sue, "Bell", 5), 2, 9))
  })
}

test "a move is made whole or not at all, even if the server crashes or its disk fails" {
  play(() => {
    sue = supervisor()
    open_slots(sue, mornings(1, 1))
    ames = open_case(sue, "Ames", 5)
    sue.send(booking(sue, ames, 1, 11))
    (same_call, move) = (sue.with_header("idempotency-key", "move"), booking(sue, ames, 1, 9))
    _ = simulate(() => same_call.post_call(move))
    expect booked_at(sue, ames) is not none and sue.send(Server.bookings.free_slots()).size == 2
    same_call.send(move)
    expect booked_at(sue, ames) == "Mon, Mar 1 at 9:00 AM"
  })
}

test "a worker gets an emergency slot only once the supervisor has released it" {
  play(() => {
    (sue, ann) = (supervisor(), worker("ann"))
    open_slots(sue, mornings(1, 1, held: 1))
    (held, attempt) = (free_at(ann, 1, 11), booking(ann, open_case(ann, "Ames", 1), 1, 11))
    expect refusal(ann, attempt)
      == "That slot is held for emergencies. Ask the supervisor to release it."
    expect ann.send(Server.slots.set_held(held.id, false)) fails e and e.kind is :forbidden
    expect ann.send(Server.slots.remove([held.id])) fails e and e.kind is :forbidden

    sue.send(Server.slots.set_held(held.id, false))
    ann.send(attempt)
  })
}

test "canceling or moving an emergency booking leaves its slot held" {
  play(() => {
    (sue, ann) = (supervisor(), worker("ann"))
    open_slots(sue, mornings(1, 1, held: 1))
    ames = open_case(ann, "Ames", 1)
    sue.send(booking(sue, ames, 1, 11))
    ann.send(each(Server.bookings.cancel(ames, seen_booking(ann, ames)), booking(ann, ames, 1, 9)))
    expect free_at(ann, 1, 11).is_held
  })
}

test "a booked slot can't be held or removed, and one that's removed or over can't be booked" {
  play(() => {
    sue = supervisor()
    open_slots(sue, mornings(1, 1))
    (ames, bell) = (open_case(sue, "Ames", 5), open_case(sue, "Bell", 5))
    (at_ten, at_eleven) = (free_at(sue, 1, 10), free_at(sue, 1, 11))
    (too_late, removed) = (booking(sue, bell, 1, 9), booking(sue, bell, 1, 10))
    sue.send(booking(sue, ames, 1, 11))

    taken = "Someone has just booked Mon, Mar 1 at 11:00 AM, desk 1."
    expect refusal(sue, Server.slots.set_held(at_eleven.id, true)) == taken
    expect refusal(sue, Server.slots.remove([at_ten.id, at_eleven.id])) == taken
    sue.send(Server.slots.remove([at_ten.id]))
    expect refusal(sue, removed) == "That slot has been removed."
    wait(6h)
    expect refusal(sue, too_late) == "Mon, Mar 1 at 9:00 AM has passed."
  })
}

test "an interview can't be missed before it begins" {
  play(() => {
    sue = supervisor()
    open_slots(sue, mornings(1, 1))
    ames = open_case(sue, "Ames", 5)
    sue.send(booking(sue, ames, 1, 9))
    no_show = Server.bookings.mark_missed(ames, seen_booking(sue, ames))
    expect sue.send(no_show) fails e and e.message.starts_with("That interview hasn't begun.")
    wait(5h)
    sue.send(no_show)
    expect booked_at(sue, ames) is none
  })
}

// ## Through the page

test "of two workers who confirm the same slot, the second is told and offered the next"
    with test_tabs {
  play(() => {
    sue = supervisor()
    open_slots(sue, mornings(1, 1))
    (ames, bell) = (open_case(sue, "Ames", 3), open_case(sue, "Bell", 5))
    (ann, bo) = (worker("ann").open_tab("/"), worker("bo").open_tab("/cases/{bell}"))
    expect ann.texts(css(".when")) == ["Mon, Mar 1 at 9:00 AM", "Mon, Mar 1 at 10:00 AM"]

    ann.click("Book Ames for Mon, Mar 1 at 9:00 AM")
    bo.click("Choose another time")
    bo.click("9:00 AM")
    bo.click("Book it")
    wait(3s)
    ann.click("Book it")
    expect bo.is_visible("Mon, Mar 1 at 9:00 AM, desk 1") and not bo.is_visible("Choose a time")
    expect ann.has_text(css("body"), "Someone has just booked Mon, Mar 1 at 9:00 AM, desk 1.")
    expect booked_at(sue, ames) is none

    ann.click("Book Ames for Mon, Mar 1 at 10:00 AM")
    ann.set_network(:lost_reply(1))
    ann.click("Book it")
    wait(4s)
    expect ann.has_text(css("body"), "Ames is booked for Mon, Mar 1 at 10:00 AM, desk 1.")
  })
}

test "a worker is told if a colleague books the household while they're confirming" with test_tabs {
  play(() => {
    sue = supervisor()
    open_slots(sue, mornings(1, 1))
    ames = open_case(sue, "Ames", 3)
    tab = worker("ann").open_tab("/")
    tab.click("Book Ames for Mon, Mar 1 at 9:00 AM")
    sue.send(booking(sue, ames, 1, 11))
    wait(3s)
    expect not tab.is_visible("Book it")
    expect tab.has_text(css("body"), "This page changed before you could answer")
    expect booked_at(sue, ames) == "Mon, Mar 1 at 11:00 AM"
  })
}

test "both roles see an emergency suggestion, and only the supervisor can book it" with test_tabs {
  play(() => {
    sue = supervisor()
    open_slots(sue, mornings(1, 1, held: 3))
    open_slots(sue, mornings(3, 3))
    _ = open_case(sue, "Ames", 2)
    (office, ann) = (sue.open_tab("/"), worker("ann").open_tab("/cases/1"))
    expect ann.texts(css(".suggestion .status")) == ["In time", "2 days late"]
    expect ann.is_visible("Ask the supervisor") and ann.count(css(".suggestion button")) == 1

    office.click("Book Ames for Mon, Mar 1 at 9:00 AM")
    office.click("Book it")
    wait(3s)
    ann.click("Cancel the interview")
    ann.click("Cancel it")
    expect ann.is_visible("They aren't booked yet.") and ann.is_visible("Ask the supervisor")
  })
}

test "the picker locks held times for a worker, and warns of one that's too late" with test_tabs {
  play(() => {
    sue = supervisor()
    open_slots(sue, slots.Hours { ..mornings(2, 2, held: 2), desks: 2 })
    tab = worker("ann").open_tab("/cases/{open_case(sue, "Ames", 2)}")
    tab.click("Choose another time")
    expect tab.texts(css(".picker-day button:not([disabled])")) == ["9:00 AM", "10:00 AM"]
    tab.click("10:00 AM")
    expect tab.is_visible("Desk 1, for 60 minutes. It's after their last useful date, Mon, Mar 1.")
  })
}

test "a move to an emergency slot and its canceling each ask first, and are told in the history"
    with test_tabs {
  play(() => {
    sue = supervisor()
    ames = open_booked(sue, "Ames", 4, on: 2)
    open_one(sue, 1, hour: 10, is_held: true)
    (tab, history) = (sue.open_tab("/cases/{ames}"), css(".history li p"))
    tab.click("Choose another time")
    tab.click(css(".picker-day button"))
    expect tab.is_visible(
      "Desk 1, for 60 minutes. This replaces Tue, Mar 2 at 9:00 AM. It's held for emergencies."
    )
    tab.click("Book it")
    lines = tab.texts(history)
    expect lines[0]
      == "Booked the emergency slot on Mon, Mar 1 at 10:00 AM, desk 1, in place of Tue, Mar 2 at 9:00 AM."

    tab.click("Cancel the interview")
    tab.click("Keep it")
    wait(3s)
    expect booked_at(sue, ames) == "Mon, Mar 1 at 10:00 AM" and tab.texts(history) == lines

    tab.click("Cancel the interview")
    tab.click("Cancel it")
    expect booked_at(sue, ames) is none
    expect tab.texts(history) == ["Canceled the interview on Mon, Mar 1 at 10:00 AM."] + lines
  })
}
