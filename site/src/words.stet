// How figures are written on the page. Times are in UTC, as crawlers record them.
import time
import ./rules/health { Sign }

pub fn day(moment: Moment) -> Text {
  date = time.date(moment)
  "{date.day} {time.month_names[date.month - 1][..3]} {date.year}"
}

pub fn day_and_time(moment: Moment) -> Text {
  clock = time.time_of_day(moment)
  "{day(moment)}, {clock.hour.zero_pad(2)}:{clock.minute.zero_pad(2)}"
}

pub fn period(first: Moment, last: Moment) -> Text {
  if day(first) == day(last) { day(first) } else { "{day(first)} to {day(last)}" }
}

const units: List<(Duration, Text)> = [(24h, "day"), (1h, "hour"), (1m, "minute"), (1s, "second")]

// Two units are given, so that a page just over a limit of 30 days doesn't read as "30 days".
pub fn length(duration: Duration) -> Text {
  var left = duration.ms()
  var parts = List<Text>()
  for (unit, name) in units {
    count = left / unit.ms()
    left %= unit.ms()
    if count > 0 and parts.size < 2 { parts.push(count.with_noun(name, "{name}s")) }
  }

  if parts.is_empty() { "a second" } else { parts.join(" ") }
}

// Names one page, and counts several.
pub fn pages(addresses: [Text]) -> Text {
  if addresses.size == 1 { addresses[0] } else { addresses.size.with_noun("page", "pages") }
}

// What gave a capture away, as a sentence.
pub fn evidence(sign: Sign, title: Str) -> Text {
  match sign {
    :marked_by_hand => "You marked it as an error page."
    :earlier_error => "An earlier merge marked it as an error page."
    :earlier_suspect => "An earlier merge marked it as a suspect."
    :status(206) => "The server sent only part of it."
    :status(304) => "The server said that it hadn't changed, and may have sent nothing."
    :status(code) if 300 <= code < 400 => "The server sent a redirect ({code})."
    :status(code) => "The request failed with status {code}."
    :title => "Its title is “{title}”."
    :page_as_picture => "It's a web page, at a picture's address."
    :page_as_asset => "Its type is text/html, but its address is that of another kind of file."
    :same_as_error(address) => "It's identical to the error page at {address}."
    :repeated(count) => "The very same content is at {count.with_commas()} addresses."
    :empty => "It's empty."
    :shrunken(size) =>
      "It's under a quarter of another copy's {size.with_commas()} bytes, so it may be cut short."
  }
}

test "a time is written in UTC" {
  moment = time.parse("2004-03-01T23:05:00-02:00") else panic("that's a time")
  expect day_and_time(moment) == "2 Mar 2004, 01:05"
  expect period(moment, moment + 1h) == "2 Mar 2004"
  expect period(moment, moment + 24h) == "2 Mar 2004 to 3 Mar 2004"
}

expect length(720h + 5s) == "30 days 5 seconds"
expect length(25h + 61s) == "1 day 1 hour"
