// What the supervisor tells the app about the days ahead.

// How much more fuel than usual a day burns, in percent.
pub type ExtraBurn = Int where 0 <= it <= 200, "Enter a whole percentage from 0 to 200."

// The days from an interview until the fuel arrives.
pub type DeliveryDays = Int where 0 <= it <= 30, "Enter a number of days from 0 to 30."
