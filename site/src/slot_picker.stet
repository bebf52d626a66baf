// A dialog with every free time, for a household that can't come when it's suggested.
import icons { Icon }
import time { Date }
import widgets/dialog
import ../../share/dates
import ../../src/bookings
import ../../src/slots { ShownSlot }
import ../../src/summary { Summary }
import ./booking { confirm_and_book }
import ./slot_badges { Timeliness }

pub view SlotPicker(case: Summary, is_supervisor: Bool, on.close) {
  live free = Server.bookings.free_slots()

  <dialog.Dialog class="picker" aria-label="Choose a time" on.close={on.close()}>
    <header class="row">
      <h2>"Choose a time"</h2>
      <button class="ghost icon end" aria-label="Close" on.click={on.close()}>
        <Icon name={icons.x}/>
      </button>
    </header>
    if @free is some(slots) {
      if slots.is_empty() {
        <p class="empty">"No slot is free. The supervisor can open more."</p>
      }
      for day in choices_by_day(slots) key day[0].at.day {
        <div class="picker-day" role="group">
          <div class="two-lines">
            <b>{dates.day_text(day[0].at.day)}</b><Timeliness case={case} slot={day[0]}/>
          </div>
          <div class="row">
            for slot in day {
              <button
                class="small"
                disabled={slot.is_held and not is_supervisor}
                on.click={if await confirm_and_book(case, slot) { await on.close() }}
              >
                {dates.time_text(slot.at.start)}
                if slot.is_held {
                  <Icon name={icons.lock}/><span class="sr-only">", held for emergencies"</span>
                }
              </button>
            }
          </div>
        </div>
      }
    }
  </dialog.Dialog>
}

// A caller doesn't care about the desk, so each time is offered once.
fn choices_by_day(slots: [ShownSlot]) -> List<List<ShownSlot>> {
  var days = Map<Date, List<ShownSlot>>()
  for slot in slots {
    edit day = days.get_or_insert(slot.at.day, [])
    if not day.any(other => other.at.start == slot.at.start and other.is_held == slot.is_held) {
      day.push(slot)
    }
  }

  days.values()
}
