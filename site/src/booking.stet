// Booking a slot, from a suggestion or from all that are free.
import calls { Seen }
import widgets/dialog
import widgets/toasts
import ../../share/dates
import ../../src/bookings
import ../../src/offers { Offer }
import ../../src/slots { ShownSlot }
import ../../src/summary { Summary }
import ../../src/trade_offers { Trade }
import ./slot_badges { EmergencyBadge, Timeliness }
import ./trade_dialog { trade_opener }

// This takes its own copies, since suggestions change as colleagues book. What's sent is then just
// what the worker has read out and confirmed.
pub fn confirm_and_book(take case: Summary, take slot: ShownSlot) -> Bool {
  question = "Book {case.household.name} for {slot.at.when()}?"
  if not await dialog.confirm(question, detail: booking_details(case, slot), accept: "Book it") {
    return false
  }

  // allow(unchecked-edit): The question has just named this copy of the booking.
  await Server.bookings.book(case.number, Seen.of(case.booking), slot.id)
  toasts.show("{case.household.name} is booked for {slot.at.when_and_where()}.", kind: :success)
  true
}

fn booking_details(case: Summary, slot: ShownSlot) -> Text {
  var details: Text = "Desk {slot.at.desk}, for {slot.at.minutes} minutes."
  if case.booking is some(earlier) { details += " This replaces {earlier.at.when()}." }
  if slot.is_held { details += " It's held for emergencies." }
  if slot.at.day > case.outlook.last_useful {
    details += " It's after their last useful date, {dates.day_text(case.outlook.last_useful)}."
  }

  details
}

// A slot that a household could have, along with the trade that it takes, if it isn't free.
data Choice { slot: ShownSlot, trade: Trade? = none }

// Of two that start together, the trade comes first, whatever their desks.
fn soonest_first(offer: Offer) -> List<Choice> {
  choices = [
    offer.trade.map(trade => Choice { slot: trade.helper.slot, trade }),
    offer.emergency.map(slot => Choice { slot }),
    offer.open.map(slot => Choice { slot }),
  ].filter_map(it => it)
  choices.sorted_by(choice => (choice.slot.at.day, choice.slot.at.start, choice.trade is none))
}

pub view Suggestions(
  case: Summary,
  offer: Offer,
  is_supervisor: Bool,
  nothing: Str = "No slot is free",
  opener: trade_opener,
) {
  live choices = soonest_first(offer)

  <div class="suggestions">
    // Each kind keeps its row when its slot changes, so that a question that it has asked stays
    // open.
    for choice in @choices key (choice.trade is none, choice.slot.is_held) {
      if choice.trade is some(trade) {
        <OfferedTrade case={case} trade={trade} on.open={opener.open(case, trade)}/>
      } else {
        <Suggestion
          case={case}
          slot={choice.slot}
          may_book={is_supervisor or not choice.slot.is_held}
        />
      }
    }
    if @choices.is_empty() { <span class="status warning">{nothing}</span> }
  </div>
}

view Suggestion(case: Summary, slot: ShownSlot, may_book: Bool) {
  <div class="suggestion">
    <div class="two-lines">
      <span class="when">{slot.at.when()}</span>
      <span>
        <Timeliness case={case} slot={slot}/>
        if slot.is_held { <EmergencyBadge/> }
      </span>
    </div>
    if may_book {
      <button
        class="small"
        aria-label="Book {case.household.name} for {slot.at.when()}"
        on.click={_ = await confirm_and_book(case, slot)}
      >
        "Book"
      </button>
    } else {
      <small class="muted ask">"Ask the supervisor"</small>
    }
  </div>
}

view OfferedTrade(case: Summary, trade: Trade, on.open) {
  <div class="suggestion trade">
    <div class="two-lines">
      <span class="when">{trade.helper.slot.at.when()}</span>
      <span>
        <Timeliness case={case} slot={trade.helper.slot}/>
        <small class="helper">"{trade.helper.case.household.name}'s slot"</small>
      </span>
    </div>
    <button class="small" aria-label="Trade for {case.household.name}" on.click={on.open()}>
      "Trade"
    </button>
  </div>
}
