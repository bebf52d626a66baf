// The fields for a fuel reading, and the dialogs that take a new one.
import calls
import editing { Draft }
import time { Date }
import widgets/dialog
import ../../share/fuel { Fuel, Quantity, Reading, TankSize }
import ../../src/cases
import ../../src/summary { Summary }
import ./layout { Field }

// `size` is as it was typed, and needn't be valid if the amount is typed too. `eighths` is the mark
// that the amount came from, if it did.
pub data Gauge { size: Text, eighths: Int? }

pub data ReadingEntry { reading: Reading, gauge: Gauge }

// Returns none if the amount was typed.
pub fn ReadingEntry.tank_size(self) -> TankSize? {
  if @gauge.eighths is none { none } else { parse_size(@gauge.size) }
}

fn parse_size(typed: Str) -> TankSize? { TankSize.of(try typed.trim().to_int()) }

// `first_size` is the tank size that the form started with.
pub view ReadingFields(edit entry: Draft<ReadingEntry>, first_size: Str) {
  live fuel = @entry.reading.fuel.value() else Fuel.oil
  var amounts_unit: Text = @fuel.unit

  // An amount means nothing in another unit, so it has to be asked for again.
  fn follow_unit() {
    if @fuel.unit == @amounts_unit { return }
    @amounts_unit = @fuel.unit
    editing.enter(edit @entry.reading.left, "")
    editing.enter(edit @entry.reading.daily_use, "")
    @entry.gauge.set(Gauge { size: first_size, eighths: none })
  }

  <div class="fields">
    <label>
      "Fuel"
      <select value={edit @entry.reading.fuel} on.change={follow_unit()}>
        for choice in Fuel.all { <option value={choice.name}>{choice.label}</option> }
      </select>
    </label>
    <Field label="Checked on" type="date" value={edit @entry.reading.read_on} required/>
  </div>
  <div class="fields">
    <Field
      label="Fuel left ({@fuel.unit})"
      inputmode="decimal"
      value={edit @entry.reading.left}
      on.input={@entry.gauge.eighths.set(none)}
      required
    />
    <Field
      label="Daily use ({@fuel.unit})"
      hint="In ordinary winter weather."
      inputmode="decimal"
      value={edit @entry.reading.daily_use}
      required
    />
  </div>
  if @fuel is :oil | :propane | :kerosene { <GaugeFields entry={edit @entry}/> }
}

const gauge_marks: [(Str, Int); 5] = [("⅛", 1), ("¼", 2), ("⅜", 3), ("½", 4), ("¾", 6)]

// Most callers know what their gauge says, and not how many gallons that is.
view GaugeFields(edit entry: Draft<ReadingEntry>) {
  live tank_size = parse_size(@entry.gauge.size.text())

  fn read_mark(eighths: Int) {
    amount = @tank_size.map(gallons => Quantity(gallons * eighths).div(8, :down).text()) else ""
    editing.enter(edit @entry.reading.left, amount)
    @entry.gauge.eighths.set(eighths)
  }

  // The amount follows the tank's size, unless the worker has typed over it.
  fn follow_size() {
    if @entry.gauge.eighths.value() is some(eighths) { read_mark(eighths) }
  }

  <div class="row gauge" role="group" aria-label="Work out the fuel left from a gauge">
    <label>
      "Tank size (gal)"
      <input inputmode="numeric" value={edit @entry.gauge.size} on.input={follow_size()}/>
    </label>
    <div>
      <small class="hint">"Only know the gauge? Press its mark."</small>
      <div class="row">
        for (mark, eighths) in gauge_marks key eighths {
          <button type="button" disabled={@tank_size is none} on.click={read_mark(eighths)}>
            {mark}
          </button>
        }
      </div>
    </div>
  </div>
}

pub view NewReadingDialog(case: Summary, today: Date, on.close) {
  live decision = calls.deciding_on(case.reading)

  <ReadingDialog
    title="New fuel reading"
    accept="Save"
    case={case}
    today={today}
    on.save={
      await Server.cases.add_reading(case.number, @decision.seen, value.reading, value.tank_size())
    }
    on.close={on.close()}
  />
}

// The amount starts blank, so that an old one can't be saved again under today's date.
pub view ReadingDialog(
  title: Str,
  accept: Str,
  case: Summary,
  today: Date,
  on.save: ReadingEntry,
  on.close,
) {
  live kept_size = case.tank_size.map(gallons => "{gallons}") else ""
  var draft = Draft<ReadingEntry>.blank().preset((edit new) => {
    new.reading.fuel.set(case.reading.fuel)
    new.reading.daily_use.set(case.reading.daily_use)
    new.reading.read_on.set(today)
    new.gauge.size.set(@kept_size)
  })

  <dialog.Dialog aria-label={title} on.close={on.close()}>
    <form
      autocomplete="off"
      edits={edit @draft}
      key={case.number}
      on.submit={
        await on.save(form)
        on.close()
      }
    >
      <h2>{title}</h2>
      <p class="muted">"The last one was {case.reading.amounts_text()}."</p>
      <ReadingFields entry={edit @draft} first_size={@kept_size}/>
      <footer>
        <button type="button" on.click={on.close()}>"Cancel"</button>
        <button class="primary">{accept}</button>
      </footer>
    </form>
  </dialog.Dialog>
}
