// How figures are written on the page. Times are in UTC, as crawlers record them.
import time

pub fn day(moment: Moment) -> Text {
  date = time.date(moment)
  "{date.day} {time.month_names[date.month - 1][..3]} {date.year}"
}

pub fn day_and_time(moment: Moment) -> Text {
  clock = time.time_of_day(moment)
  "{day(moment)}, {clock.hour.zero_pad(2)}:{clock.minute.zero_pad(2)}"
}

pub fn period(first: Moment, last: Moment) -> Text {
  if day(first) == day(last) { day(first) } else { "{day(first)} to {day(last)}" }
}

test "a time is written in UTC" {
  moment = time.parse("2004-03-01T23:05:00-02:00") else panic("that's a time")
  expect day_and_time(moment) == "2 Mar 2004, 01:05"
  expect period(moment, moment + 1h) == "2 Mar 2004"
  expect period(moment, moment + 24h) == "2 Mar 2004 to 3 Mar 2004"
}
