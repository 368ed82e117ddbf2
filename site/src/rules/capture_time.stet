// Reads a capture's time, in the forms that crawlers write it. A time with no zone is in UTC.
import time
import zone

pub fn read(written: Str) -> Moment? {
  if written.parse_digits(10) is some(number) {
    if written.size == 14 { return read_iso("{written[..8]}T{written[8..]}") }
    if is_unix_time(written) { return Moment.checked_from_ms(number * 1000) }
    if written.size != 8 { return none }
  }

  if read_iso(written.strip_suffix(" UTC") else written) is some(moment) { return moment }

  // An old HTTP date has a two-digit year, which is taken to be near 2000.
  time.parse_http(written, try read_iso("2000-01-01"))
}

// Ten digits that begin with 19 or 20 could as well be a date and an hour, so they're refused.
fn is_unix_time(digits: Str) -> Bool { digits.size == 9 or (digits.size == 10 and digits < "19") }

fn read_iso(written: Str) -> Moment? {
  var parsed = try zone.parse_iso8601(written)
  parsed.offset = parsed.offset else 0
  parsed.moment()
}

test "every form of one instant reads alike" {
  for written in [
    "20040301123005",
    "2004-03-01T12:30:05Z",
    "2004-03-01 12:30:05",
    "2004-03-01 12:30:05 UTC",
    "2004-03-01T14:30:05+02:00",
    "1078144205",
    "Mon, 01 Mar 2004 12:30:05 GMT",
  ] {
    expect read(written) == Moment.checked_from_ms(1_078_144_205_000)
  }
}

expect read("2004-03-01") == Moment.checked_from_ms(1_078_099_200_000)

test "a time that's impossible or ambiguous is refused" {
  for written in ["", "yesterday", "20040231120000", "2004030112", "03/01/2004", "2004"] {
    expect read(written) is none
  }
}
