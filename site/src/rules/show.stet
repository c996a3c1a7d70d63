// The show's settings, and the day on which parts are judged for it.
import time { Date }
import ./memory { FreshDays, days_between }
import ./water_break { BreakMinutes }

pub type SlotMinutes = Int where 1 <= it <= 240, "Give a number of minutes from 1 to 240."

pub data Show {
  name: Text = "Next show",
  date: Date? = none,
  slot_minutes: SlotMinutes = 20,
  fresh_days: FreshDays = 14,
  break_minutes: BreakMinutes = 0,
}

// Whether even a sharp run today would be rusty again by the show.
pub fn Show.is_far_off(self, today: Date) -> Bool {
  @date is some(date) and days_between(today, date) > @fresh_days
}

// The day on which parts have to be fresh. It's the show's, unless that is undated, over or far
// off.
pub fn Show.day(self, today: Date) -> Date {
  claim result >= today
  claim if @date is some(date) and 0 <= date.day_number() - today.day_number() <= @fresh_days {
    result == date
  } else {
    result == today
  }

  if @date is some(date) and date > today and not @is_far_off(today) { date } else { today }
}

pub fn Show.is_judged_on_its_day(self, today: Date) -> Bool { @date == @day(today) }
