// What a household tells the office about its fuel.
import json { Json }
import time { Date }
import ./dates

pub table Fuel | label: Str     | unit: Str {
  oil          | "Heating oil"  | "gal"
  propane      | "Propane"      | "gal"
  kerosene     | "Kerosene"     | "gal"
  pellets      | "Wood pellets" | "bags"
  firewood     | "Firewood"     | "cords"
  coal         | "Coal"         | "lb"
}

// An amount of fuel, in that fuel's unit.
pub type Quantity = Decimal(2)

pub type FuelLeft = Quantity where 0 <= it <= 99_999, "Enter an amount from 0 to 99,999."
pub type DailyUse = Quantity where 0 < it <= 9_999, "Enter an amount above 0, up to 9,999."

pub type TankSize = Int where 1 <= it <= 9_999  // in gallons

pub type ReadingDate = Date where 2000 <= it.year <= 2999, "Check the year."

// `left` is what there was on the day `read_on`. `daily_use` is for ordinary winter weather.
pub data Reading { fuel: Fuel = :oil, left: FuelLeft, daily_use: DailyUse, read_on: ReadingDate }

pub Reading is Json

pub fn Reading.amounts_text(self) -> Text {
  "{quantity_text(@left)} {@fuel.unit} on {dates.month_and_day(@read_on)}, using {quantity_text(@daily_use)} a day"
}

pub fn quantity_text(amount: Quantity) -> Text {
  written = amount.text()
  written.strip_suffix(".00") else written.strip_suffix("0") else written
}

expect quantity_text(40) == "40" and quantity_text(4.5) == "4.5" and quantity_text(0.03) == "0.03"
