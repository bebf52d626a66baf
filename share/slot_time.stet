// When and where an interview slot is, by the office's clock.
import json { Json }
import time { Date, TimeOfDay }
import zone { LocalTime }
import ./dates

pub type Minutes = Int where 10 <= it <= 240, "Enter from 10 to 240 minutes."
pub type Desk = Int where 1 <= it <= 20, "Enter a number from 1 to 20."

pub data SlotTime { day: Date, start: TimeOfDay, minutes: Minutes, desk: Desk }

pub SlotTime is Json

pub fn minute_of_day(at: TimeOfDay) -> Int { at.hour * 60 + at.minute }

// This is negative once the slot has begun.
pub fn SlotTime.minutes_away(self, clock: LocalTime) -> Int {
  claim result == @begins() - minute_number(clock.date, clock.time)

  time.days_between(clock.date, @day) * 24 * 60 + minute_of_day(@start) - minute_of_day(clock.time)
}

pub fn SlotTime.has_begun(self, clock: LocalTime) -> Bool {
  claim result == (minute_number(clock.date, clock.time) >= @begins())

  @minutes_away(clock) <= 0
}

pub fn SlotTime.is_over(self, clock: LocalTime) -> Bool {
  claim result == (minute_number(clock.date, clock.time) >= @ends())

  @minutes_away(clock) + @minutes <= 0
}

// A booking lapses at the end of its day, so that a household isn't forgotten if nobody records
// that they didn't come.
pub fn SlotTime.has_lapsed(self, today: Date) -> Bool { @day < today }

pub fn SlotTime.overlaps(self, other: SlotTime) -> Bool {
  claim result
    == (@day == other.day
      and @desk == other.desk
      and max(@begins(), other.begins()) < min(@ends(), other.ends()))

  gap = minute_of_day(other.start) - minute_of_day(@start)
  @day == other.day and @desk == other.desk and -other.minutes < gap < @minutes
}

pub fn SlotTime.when(self) -> Text { dates.day_and_time(LocalTime { date: @day, time: @start }) }

pub fn SlotTime.when_and_where(self) -> Text { "{@when()}, desk {@desk}" }

// ## Proofs

// The store's rules share some functions above with the code that they judge, so those have claims.
spec fn minute_number(day: Date, at: TimeOfDay) -> Int {
  (day.day_number() * 24 + at.hour) * 60 + at.minute
}

spec fn SlotTime.begins(self) -> Int { minute_number(@day, @start) }

spec fn SlotTime.ends(self) -> Int { @begins() + @minutes }
