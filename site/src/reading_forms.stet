// The fields for a fuel reading, and the dialogs that take a new one.
import calls
import editing { Draft }
import time { Date }
import widgets/dialog
import ../../share/fuel { Fuel, FuelLeft, Quantity, Reading }
import ../../src/cases
import ../../src/summary { Summary }
import ./layout { Field }

pub view ReadingFields(edit reading: Draft<Reading>) {
  live fuel = @reading.fuel.value() else Fuel.oil
  var amounts_unit: Text = @fuel.unit

  // An amount means nothing in another unit, so it has to be asked for again.
  fn follow_unit() {
    if @fuel.unit == @amounts_unit { return }
    @amounts_unit = @fuel.unit

    // Back can't refill a form once a handler has edited its draft, so blanks are left alone.
    if @reading.left.text() != "" { editing.enter(edit @reading.left, "") }
    if @reading.daily_use.text() != "" { editing.enter(edit @reading.daily_use, "") }
  }

  <div class="fields">
    <label>
      "Fuel"
      <select value={edit @reading.fuel} on.change={follow_unit()}>
        for choice in Fuel.all { <option value={choice.name}>{choice.label}</option> }
      </select>
    </label>
    <Field label="Checked on" type="date" value={edit @reading.read_on} required/>
  </div>
  <div class="fields">
    <Field
      label="Fuel left ({@fuel.unit})"
      inputmode="decimal"
      value={edit @reading.left}
      required
    />
    <Field
      label="Daily use ({@fuel.unit})"
      hint="In ordinary winter weather."
      inputmode="decimal"
      value={edit @reading.daily_use}
      required
    />
  </div>
  if @fuel is :oil | :propane | :kerosene { <Gauge left={edit @reading.left}/> }
}

type TankSize = Int where 1 <= it <= 9_999

const gauge_marks: [(Str, Int); 5] = [("⅛", 1), ("¼", 2), ("⅜", 3), ("½", 4), ("¾", 6)]

// Most callers know what their gauge says, and not how many gallons that is.
view Gauge(edit left: Draft<FuelLeft>) {
  var typed_size = "275"
  live tank_size = TankSize.of(@typed_size.trim().to_int() else 0)
  var last_read: (Int, Text)? = none  // the mark's eighths, and the amount that it gave

  fn read_mark(eighths: Int) {
    amount = @tank_size.map(gallons => Quantity(gallons * eighths).div(8, :down).text()) else ""
    editing.enter(edit @left, amount)
    @last_read = (eighths, amount)
  }

  // The amount follows the tank's size, unless the worker has typed over it.
  fn resize(typed: Str) {
    @typed_size = typed
    if @last_read is some((eighths, amount)) and @left.text() == amount { read_mark(eighths) }
  }

  <div class="row gauge" role="group" aria-label="Work out the fuel left from a gauge">
    <label>
      "Tank size (gal)" <input inputmode="numeric" value={@typed_size} on.input={resize(value)}/>
    </label>
    <div>
      <small class="hint">"Only know the gauge? Press its mark."</small>
      <div class="row">
        for (mark, eighths) in gauge_marks key eighths {
          <button type="button" disabled={@tank_size is none} on.click={read_mark(eighths)}>
            {mark}
          </button>
        }
      </div>
    </div>
  </div>
}

pub view NewReadingDialog(case: Summary, today: Date, on.close) {
  live decision = calls.deciding_on(case.reading)

  <ReadingDialog
    title="New fuel reading"
    accept="Save"
    case={case}
    today={today}
    on.save={await Server.cases.add_reading(case.number, @decision.seen, value)}
    on.close={on.close()}
  />
}

// The amount starts blank, so that an old one can't be saved again under today's date.
pub view ReadingDialog(
  title: Str,
  accept: Str,
  case: Summary,
  today: Date,
  on.save: Reading,
  on.close,
) {
  var draft = Draft<Reading>.blank().preset((edit new) => {
    new.fuel.set(case.reading.fuel)
    new.daily_use.set(case.reading.daily_use)
    new.read_on.set(today)
  })

  <dialog.Dialog aria-label={title} on.close={on.close()}>
    <form
      edits={edit @draft}
      key={case.number}
      on.submit={
        await on.save(form)
        on.close()
      }
    >
      <h2>{title}</h2>
      <p class="muted">"The last one was {case.reading.amounts_text()}."</p>
      <ReadingFields reading={edit @draft}/>
      <footer>
        <button type="button" on.click={on.close()}>"Cancel"</button>
        <button class="primary">{accept}</button>
      </footer>
    </form>
  </dialog.Dialog>
}
