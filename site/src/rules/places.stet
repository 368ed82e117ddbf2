// Where the site lived. A place is a folder, spelled with its host and its last slash, as in
// "//old.example/ann/". So one address lies under a place just when it begins with it.
import url
import ./address as addresses

// The last three name an earlier place.
pub type Refusal = no_host | has_query | equals(Text) | contains(Text) | lies_inside(Text)
pub type Reading = place(Text) | refused(Refusal)
pub data Line { written: Text, reading: Reading }

// Reads "Where the site lived", leaving out its blank lines.
pub fn read(text: Str) -> List<Line> {
  // No place equals, contains or lies inside another.
  claim every i, one in result {
    every j, other in result { i == j or are_apart(one.reading, other.reading) }
  }

  var lines = List<Line>()
  for line in text.lines() {
    if line.is_blank() { continue }
    lines.push(Line { written: line.trim(), reading: read_line(line.trim(), lines) })
  }

  lines
}

spec fn are_apart(one: Reading, other: Reading) -> Bool {
  not (one is :place(inner) and other is :place(outer) and inner.starts_with(outer))
}

fn read_line(written: Str, earlier: [Line]) -> Reading {
  (path, query) = written.cut('#').0.cut('?')
  has_slash = path.ends_with("/") or path.ends_with(`\`)
  place = addresses.spell(if has_slash { Text(path) } else { "{path}/" }, "")
  if (url.parse(place)?.raw_host else "").is_empty() { return :refused(:no_host) }
  if not (query else "").is_empty() { return :refused(:has_query) }

  for line in earlier {
    :place(other) = line.reading else continue
    if place == other { return :refused(:equals(other)) }
    if other.starts_with(place) { return :refused(:contains(other)) }
    if place.starts_with(other) { return :refused(:lies_inside(other)) }
  }

  :place(place)
}
