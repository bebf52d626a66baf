// The part of a case's screen where its interview is booked or changed.
import calls { Seen }
import time { Date }
import widgets/dialog
import ../../src/bookings
import ../../src/offers { Offer }
import ../../src/slots { ShownSlot }
import ../../src/summary { Summary }
import ./booking { Suggestions }
import ./slot_badges { EmergencyBadge, Timeliness }
import ./slot_picker { SlotPicker }
import ./trade_dialog { trade_opener }

// `offer` is none if the household doesn't need another slot.
pub view InterviewCard(
  case: Summary,
  offer: Offer?,
  today: Date,
  is_supervisor: Bool,
  opener: trade_opener,
) {
  var is_picking = false

  <section class="card stack">
    <h2>"Interview"</h2>
    if case.booking is some(slot) {
      <Booked case={case} slot={slot} today={today}/>
    } else {
      <p class="muted">"They aren't booked yet."</p>
    }
    if offer is some(suggested) {
      <div class="offer">
        <h3>"Suggested"</h3>
        <Suggestions
          case={case}
          offer={suggested}
          is_supervisor={is_supervisor}
          nothing="No slot is left to suggest"
          opener={opener}
        />
      </div>
    }
    <div class="row">
      <button on.click={@is_picking = true}>"Choose another time"</button>
      if case.booking is some(slot) {
        <button class="ghost" on.click={await confirm_and_cancel(case.number, slot)}>
          "Cancel the interview"
        </button>
      }
    </div>
  </section>
  if @is_picking {
    <SlotPicker case={case} is_supervisor={is_supervisor} on.close={@is_picking = false}/>
  }
}

view Booked(case: Summary, slot: ShownSlot, today: Date) {
  if slot.at.has_lapsed(today) {
    <p class="alert warning">
      "Nobody recorded whether they came on {slot.at.when()}, so they're back on the waiting list. If they did, close the case."
    </p>
  } else {
    <p class="facts">
      <b class="booked-time">{slot.at.when_and_where()}</b>
      <Timeliness case={case} slot={slot}/>
      if slot.is_held { <EmergencyBadge/> }
    </p>
  }
}

fn confirm_and_cancel(number: Int, take slot: ShownSlot) {
  is_sure = await dialog.confirm(
    "Cancel {slot.at.when()}?",
    detail: "The household goes back on the waiting list.",
    accept: "Cancel it",
    decline: "Keep it",
    is_destructive: true,
  )

  // allow(unchecked-edit): The question has just named this copy of the booking.
  if is_sure { await Server.bookings.cancel(number, Seen.of(some(slot))) }
}
