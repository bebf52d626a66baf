// What the fields for a reading should show, as NOTES.md describes them, for tests that fill them
// in by generated steps.
import test_tabs { BrowserTab }
import ../share/fuel { Fuel }

type Choice = Int where 0 <= it <= 2
pub type FormStep = press_mark(Choice) | type_size(Choice) | type_amounts | choose(Fuel)

// `quarters` is the mark that the amount came from.
pub data PlainForm {
  first_size: Text,
  size: Text,
  fuel: Fuel = :oil,
  quarters: Int? = none,
  left: Text = "",
  daily_use: Text = "",
}

pub fn PlainForm.new(size: Str) -> PlainForm { PlainForm { first_size: size, size } }

fn PlainForm.gallons(self) -> Int { @size.to_int() else 0 }

// Takes the step on the screen too, if it can be taken there.
pub fn PlainForm.take_step(edit self, tab: BrowserTab, step: FormStep) {
  match step {
    :press_mark(_) | :type_size(_) if @fuel.unit != "gal" => return
    :press_mark(_) if @gallons() == 0 => return
    :press_mark(choice) => {
      tab.click(["¼", "½", "¾"][choice])
      @quarters = choice + 1
    }
    :type_size(choice) => {
      @size = "{100 * choice}"
      tab.type("Tank size (gal)", @size)
    }
    :type_amounts => {
      // The gauge can give this amount too.
      (@left, @daily_use, @quarters) = ("50", "3", none)
      tab.type("Fuel left ({@fuel.unit})", @left)
      tab.type("Daily use ({@fuel.unit})", @daily_use)
    }
    :choose(fuel) => {
      tab.type("Fuel", fuel.label)
      if fuel.unit != @fuel.unit { self = PlainForm(@first_size) }
      @fuel = fuel
    }
  }

  if @quarters is some(count) {
    @left = if @gallons() == 0 { "" } else { (F64(@gallons() * count) / 4).to_fixed(2) }
  }
}

pub fn PlainForm.compare(self, tab: BrowserTab) {
  expect tab.value("Fuel") == @fuel.name
  expect tab.value("Fuel left ({@fuel.unit})") == @left
  expect tab.value("Daily use ({@fuel.unit})") == @daily_use
  if @fuel.unit == "gal" {
    expect tab.value("Tank size (gal)") == @size and tab.is_disabled("½") == (@gallons() == 0)
  }
}
