// Days, which begin at midnight UTC.
import time

// A count of days from 1970-01-01.
pub type Day = time.DayNumber

pub fn day_of(moment: Moment) -> Day { time.date(moment).day_number() }

// A day of the week, of which 0 is Thursday.
pub type Weekday = Int where 0 <= it < 7

pub fn weekday_of(day: Day) -> Weekday { Int(day).floor_mod(7) }

pub fn date_of(day: Int) -> time.Date {
  time.Date.from_day_number(Day.of(day) else panic("no visit is planned after the year 9999"))
}
