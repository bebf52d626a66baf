import test_tabs
import server/scenarios
import ./account { supervisor, worker }
import ./board
import ./helpers { booking, closing_of, mornings, open_case, open_slots, refusal, seen_revision }
import ./main { play }

with scenarios

test "closing a case frees its slot, and reopening it puts it back on the list" with test_tabs {
  play(() => {
    sue = supervisor()
    open_slots(sue, mornings(1, 1))
    sue.send(booking(sue, open_case(sue, "Ames", 5), 1, 9))
    tab = worker("ann").open_tab("/cases/1")
    tab.click("Close the case")
    tab.click("Got fuel elsewhere")
    expect tab.is_visible("This case is closed. Got fuel elsewhere.")
    expect not tab.is_visible("Choose another time")
    closed = sue.send(Server.board.get())
    expect (closed.waiting.size, closed.booked, closed.open_slots) == (0, 0, 3)

    tab.click("Reopen")
    expect sue.send(Server.board.get()).waiting.size == 1
  })
}

test "a case that has just been closed can't be booked, nor one that's just been booked closed" {
  play(() => {
    sue = supervisor()
    open_slots(sue, mornings(1, 1))
    (ames, bell) = (open_case(sue, "Ames", 5), open_case(sue, "Bell", 5))
    (late_booking, late_closing) = (booking(sue, ames, 1, 9), closing_of(sue, bell, :unreachable))
    sue.send(closing_of(sue, ames, :withdrew))
    sue.send(booking(sue, bell, 1, 10))
    expect refusal(sue, late_booking) == "This case has been closed."
    expect sue.send(late_closing) fails e and e.message.starts_with("Someone else has just updated")
  })
}

test "a household can call again after its case is closed, and the old case then stays closed" {
  play(() => {
    ann = worker("ann")
    first = open_case(ann, "Ames", 5)
    ann.send(closing_of(ann, first, :interviewed))
    _ = open_case(ann, "Ames", 2)
    reopening = Server.closing.reopen(first, seen_revision(ann, first))
    expect refusal(ann, reopening) == "Ames already has an open case, number 2."
  })
}
