// Shares out free slots among households. A slot is known here by its position in `days`, which has
// the day of each, soonest first.
import time { Date }

// From the day `before` on, a slot is no better than one that the household could already have.
pub data Need { last_useful: Date, before: Date? = none }

fn Need.is_helped_by(self, day: Date) -> Bool {
  if @before is some(limit) { day < limit } else { true }
}

fn Need.is_met_by(self, day: Date) -> Bool { @is_helped_by(day) and day <= @last_useful }

// A household with a week to spare leaves the next three days for callers who can't wait.
const days_to_spare = 7
const days_left_free = 3

pub fn Need.can_wait(self, today: Date) -> Bool {
  time.days_between(today, @last_useful) >= days_to_spare
}

// Gives each household a slot, or none. The most urgent comes first, and one with no need gets
// none.
pub fn assign(needs: [Need?], days: [Date], today: Date) -> List<Size?> {
  claim result.size == needs.size
  claim every i in 0..needs.size {
    if result[i] is some(slot) {
      slot < days.size
        and needs[i] is some(need)
        and (need.before is not some(limit) or days[slot] < limit)
    }
  }

  // No slot is suggested to two households.
  claim every i in 0..needs.size {
    every j in 0..i { result[i] is none or result[i] != result[j] }
  }

  // Nobody is left too late while a slot that's in time for them is spare, or goes to someone less
  // urgent.
  claim every i in 0..needs.size {
    needs[i] is not some(need) or is_in_time(result[i], need, days) or every slot in 0..days.size {
      if would_do(days[slot], need) {
        any j in 0..i { result[j] == slot }
      }
    }
  }

  var chosen = List<Size?>(), taken = Set<Size>()
  for done, next in needs {
    invariant every slot in taken {
      any j in 0..done { chosen[j] == slot }
    }

    invariant every i in 0..done {
      if chosen[i] is some(slot) { taken.has(slot) }
    }

    invariant every i in 0..done {
      every j in 0..i { chosen[i] is none or chosen[i] != chosen[j] }
    }

    // Whoever has been left too late found every slot that would do already taken.
    invariant every i in 0..done {
      needs[i] is not some(need)
        or is_in_time(chosen[i], need, days)
        or every slot in 0..days.size {
          if would_do(days[slot], need) {
            any j in 0..i { chosen[j] == slot }
          }
        }
    }

    choice = if next is some(need) { choose(need, days, taken, today) } else { none }
    if choice is some(slot) { taken.add(slot) }
    chosen.push(choice)
  }

  chosen
}

fn choose(need: Need, days: [Date], taken: Set<Size>, today: Date) -> Size? {
  claim if result is some(slot) {
    slot < days.size and not taken.has(slot) and need.is_helped_by(days[slot])
  }

  claim is_in_time(result, need, days) or every slot in 0..days.size {
    if would_do(days[slot], need) { taken.has(slot) }
  }

  if need.can_wait(today) {
    unhurried = first_free(
      days,
      taken,
      day => need.is_met_by(day) and time.days_between(today, day) >= days_left_free,
    )
    if unhurried is not none { return unhurried }
  }

  in_time = first_free(days, taken, day => need.is_met_by(day))
  if in_time is not none { return in_time }
  first_free(days, taken, day => need.is_helped_by(day))
}

fn first_free(days: [Date], taken: Set<Size>, suits: fn(Date) -> Bool) -> Size? {
  for slot, day in days {
    if suits(day) and not taken.has(slot) { return slot }
  }

  none
}

// ## Proofs

// This is kept apart from `is_met_by`, so that a slip there can't change the claims too.
pub spec fn would_do(day: Date, need: Need) -> Bool {
  day <= need.last_useful and (need.before is not some(limit) or day < limit)
}

spec fn is_in_time(choice: Size?, need: Need, days: [Date]) -> Bool {
  choice is some(slot) and slot < days.size and days[slot] <= need.last_useful
}
