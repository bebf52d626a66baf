// Shares out free slots among households. A slot is known here by its position in `days`, which has
// the day of each, soonest first.
import time { Date }

// `before` is the day of the interview that the household could already have.
pub data Need { last_useful: Date, before: Date? = none }

fn Need.is_helped_by(self, day: Date) -> Bool {
  if @before is some(limit) { day < limit } else { true }
}

fn Need.is_met_by(self, day: Date) -> Bool { @is_helped_by(day) and day <= @last_useful }

// A household with a week to spare leaves the next three days for callers who can't wait.
const days_to_spare = 7
const days_left_free = 3

pub fn Need.can_wait(self, today: Date) -> Bool {
  time.days_between(today, @last_useful) >= days_to_spare
}

// Gives each need a slot, or none. The most urgent need comes first.
pub fn assign(needs: [Need], days: [Date], today: Date) -> List<Size?> {
  claim result.size == needs.size
  claim every i in 0..needs.size {
    if result[i] is some(slot) {
      slot < days.size and (needs[i].before is not some(limit) or days[slot] < limit)
    }
  }

  // No slot is suggested to two households.
  claim every i in 0..needs.size {
    every j in 0..i { result[i] is none or result[i] != result[j] }
  }

  // Nobody is left too late while a slot that's in time for them is spare, or goes to someone less
  // urgent.
  claim every i in 0..needs.size {
    (result[i] is some(own) and days[own] <= needs[i].last_useful) or every slot in 0..days.size {
      if needs[i].is_met_by(days[slot]) {
        any j in 0..i { result[j] == slot }
      }
    }
  }

  var chosen = List<Size?>(), taken = Set<Size>()
  for need in needs {
    choice = choose(need, days, taken, today)
    if choice is some(slot) { taken.add(slot) }
    chosen.push(choice)
  }

  chosen
}

fn choose(need: Need, days: [Date], taken: Set<Size>, today: Date) -> Size? {
  if need.can_wait(today) {
    unhurried = first_free(
      days,
      taken,
      day => need.is_met_by(day) and time.days_between(today, day) >= days_left_free,
    )
    if unhurried is not none { return unhurried }
  }

  in_time = first_free(days, taken, day => need.is_met_by(day))
  if in_time is not none { return in_time }
  first_free(days, taken, day => need.is_helped_by(day))
}

fn first_free(days: [Date], taken: Set<Size>, suits: fn(Date) -> Bool) -> Size? {
  for slot, day in days {
    if suits(day) and not taken.has(slot) { return slot }
  }

  none
}
