// When and where an interview slot is, by the office's clock.
import json { Json }
import time { Date, TimeOfDay }
import zone { LocalTime }
import ./dates

pub type Minutes = Int where 10 <= it <= 240, "Enter from 10 to 240 minutes."
pub type Desk = Int where 1 <= it <= 20, "Enter a number from 1 to 20."

pub data SlotTime { day: Date, start: TimeOfDay, minutes: Minutes, desk: Desk }

pub SlotTime is Json

pub fn minute_of_day(at: TimeOfDay) -> Int { at.hour * 60 + at.minute }

// This is negative once the slot has begun.
pub fn SlotTime.minutes_away(self, clock: LocalTime) -> Int {
  time.days_between(clock.date, @day) * 24 * 60 + minute_of_day(@start) - minute_of_day(clock.time)
}

pub fn SlotTime.has_begun(self, clock: LocalTime) -> Bool { @minutes_away(clock) <= 0 }

pub fn SlotTime.is_over(self, clock: LocalTime) -> Bool { @minutes_away(clock) + @minutes <= 0 }

pub fn SlotTime.overlaps(self, other: SlotTime) -> Bool {
  gap = minute_of_day(other.start) - minute_of_day(@start)
  @day == other.day and @desk == other.desk and -other.minutes < gap < @minutes
}

pub fn SlotTime.when(self) -> Text { dates.day_and_time(LocalTime { date: @day, time: @start }) }

pub fn SlotTime.when_and_where(self) -> Text { "{@when()}, desk {@desk}" }
