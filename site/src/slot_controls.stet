// What only the supervisor does in the book.
import icons { Icon }
import router
import time { Date }
import widgets/dialog
import widgets/toasts
import ../../share/dates
import ../../src/slots { Hours, ShownSlot }
import ./layout { Field }

pub view OpenSlotsDialog(day: Date, on.close) {
  fn open_slots(hours: Hours) {
    opened = await Server.slots.open(hours)
    skipped = if opened.skipped > 0 {
      " Skipped {opened.skipped} that had passed or overlapped another."
    } else {
      ""
    }

    toasts.show("Opened {opened.count.with_noun("slot", "slots")}.{skipped}", kind: :success)
    router.replace("/book?day={hours.first_day}")
    await on.close()
  }

  <dialog.Dialog aria-label="Open interview slots" on.close={on.close()}>
    // allow(unchecked-edit): This only adds slots, and its dates are suggestions.
    <form key={1} on.submit={await open_slots(form)}>
      <h2>"Open interview slots"</h2>
      <div class="fields">
        <Field label="First day" name="first_day" type="date" value={day} required/>
        <Field label="Last day" name="last_day" type="date" value={day} required/>
      </div>
      <label><input type="checkbox" name="includes_weekends"/>"Include weekends"</label>
      <div class="fields">
        <Field label="From" name="opens" type="time" value="09:00" required/>
        <Field label="Until" name="closes" type="time" value="12:00" required/>
      </div>
      <div class="fields">
        <Field label="Minutes each" name="minutes" inputmode="numeric" value="30" required/>
        <Field label="Desks" name="desks" inputmode="numeric" value="1" required/>
      </div>
      <Field
        label="Emergency slots each day"
        hint="The day's last slots are held, and only a supervisor can release them."
        name="held_each_day"
        inputmode="numeric"
        value="1"
        required
      />
      <footer>
        <button type="button" on.click={on.close()}>"Cancel"</button>
        <button class="primary">"Open them"</button>
      </footer>
    </form>
  </dialog.Dialog>
}

pub view FreeSlotButtons(slot: ShownSlot) {
  live name = "{dates.time_text(slot.at.start)}, desk {slot.at.desk}"

  if slot.is_held {
    <button
      class="small"
      aria-label="Release {@name}"
      data-tip="Let any worker book it"
      on.click={await Server.slots.set_held(slot.id, false)}
    >
      "Release"
    </button>
  } else {
    <button
      class="small ghost"
      aria-label="Hold {@name}"
      data-tip="Keep it for an emergency"
      on.click={await Server.slots.set_held(slot.id, true)}
    >
      "Hold"
    </button>
  }
  <button
    class="small ghost icon"
    aria-label="Remove {@name}"
    data-tip="Remove"
    on.click={await confirm_and_remove([slot.id], "Remove {@name}?")}
  >
    <Icon name={icons.trash_2}/>
  </button>
}

// This is for a snow day, or hours that were opened by mistake.
pub view ClearDayButton(day: Date, free_ids: List<Text>) {
  live question =
    "Remove {free_ids.size.with_noun("free slot", "free slots")} on {dates.day_text(day)}?"

  if not free_ids.is_empty() {
    <button
      class="small ghost end screen-only"
      on.click={await confirm_and_remove(free_ids, @question)}
    >
      "Remove the day's free slots"
    </button>
  }
}

fn confirm_and_remove(take ids: List<Text>, take question: Text) {
  if await dialog.confirm(question, accept: "Remove", is_destructive: true) {
    await Server.slots.remove(ids)
  }
}
