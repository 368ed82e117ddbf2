// Where the site lived. A place is a folder, spelled with its host and its last slash, as in
// "//old.example/ann/". So one address lies under a place just when it begins with it.
import url
import ./address as addresses

// The last three name an earlier place.
pub type Refusal = no_host | has_query | equals(Text) | contains(Text) | lies_inside(Text)
pub type Reading = place(Text) | refused(Refusal)
pub data Line { written: Text, reading: Reading }

// Addresses leave out `host`, which is "" if it has no name or isn't on the web. `home` is spelled
// as they are, and the mirrors keep their hosts.
pub data Places {
  host: Text = "",
  home: Text = "/",
  mirrors: List<Text> = [],
  moves_index_pages: Bool = false,
}

// The first place is the home, and the rest are mirrors.
pub fn of(text: Str, moves_index_pages: Bool = false) -> Places {
  places =
    read(text).filter_map(line => if line.reading is :place(place) { Text(place) } else { none })
  first = places.first() else return Places { moves_index_pages }
  host = first.strip_prefix("//")?.cut('/').0 else ""
  Places {
    host,
    home: addresses.without_host(first, host),
    mirrors: places[1..],
    moves_index_pages,
  }
}

// With no home, the site's name is guessed from each inventory's addresses.
pub fn Places.or_guess(self, inventories: [List<Text>]) -> Places {
  claim result == Places { ..self, host: result.host }
  claim if not @host.is_empty() { result == self }

  has_home = not @host.is_empty() or @home != "/"
  if has_home { self } else { Places { ..self, host: addresses.guess_host(inventories) } }
}

// Where a line with this address was captured.
pub fn Places.spell(self, written: Str) -> Text { @from_the_top(addresses.as_listed(written)) }

// Follows a reference from the top of the site.
pub fn Places.from_the_top(self, written: Str) -> Text { @spell_without(@host, written) }

// The same, but with just the host that it's written with, or as a path if it has none.
pub fn Places.as_written(self, written: Str) -> Text { @spell_without("", written) }

// A mirror's bare name isn't taken for a file's.
fn Places.spell_without(self, host: Str, written: Str) -> Text {
  if @has_mirror_on(written) { return addresses.spell("//{written}", host) }
  addresses.spell(written, host, top: @home)
}

pub fn Places.has_mirror_on(self, host: Str) -> Bool {
  @mirrors.any(mirror => mirror.starts_with("//{host.lower_ascii()}/"))
}

// The address that a line stands for.
pub fn Places.address_of(self, written: Str) -> Text { @moved(@spell(written)) }

// This is the only way in which two addresses become one.
pub fn Places.moved(self, address: Str) -> Text {
  // Nothing moves unless it's under a mirror, or is an index page while the switch is on.
  claim result == address
    or (any mirror in @mirrors { lies_under(address, mirror, @host) })
    or (@moves_index_pages and is_index_page(address))
  claim result
    == if @moves_index_pages { without_index_page(@at_home(address)) } else { @at_home(address) }

  at_home = @at_home(address)
  if @moves_index_pages { without_index_page(at_home) } else { at_home }
}

pub fn Places.at_home(self, address: Str) -> Text {
  claim if any mirror in @mirrors { lies_under(address, mirror, @host) } {
    any mirror in @mirrors {
      @path_under(mirror, address) is some(path) and result == addresses.under(@home, path, @host)
    }
  } else {
    result == address
  }

  for mirror in @mirrors {
    if @path_under(mirror, address) is some(path) { return addresses.under(@home, path, @host) }
  }

  address
}

// The same address under each mirror, if it's under the home.
pub fn Places.at_mirrors(self, address: Str) -> List<Text> {
  path = @path_under(@home, address) else return []
  @mirrors.map(mirror => addresses.under(mirror, path, @host))
}

// What follows the place in an address that lies under it.
pub fn Places.path_under(self, place: Str, address: Str) -> Text? {
  claim (result is not none) == lies_under(address, place, @host)
  claim if result is some(path) {
    addresses.with_host(address, @host) == addresses.with_host(place, @host) + path
  }

  in_full = addresses.with_host(address, @host)
  Text(try in_full.strip_prefix(addresses.with_host(place, @host)))
}

spec fn lies_under(address: Str, place: Str, host: Str) -> Bool {
  addresses.with_host(address, host).starts_with(addresses.with_host(place, host))
}

spec fn is_index_page(address: Str) -> Bool { address.cut('?').0.ends_with("/index.html") }

pub fn without_index_page(address: Str) -> Text {
  // An index page loses its name, and nothing else.
  spec end = address.cut('?').0.size
  claim if is_index_page(address) {
    result.bytes == address.bytes[..end - "index.html".size] + address.bytes[end..]
  } else {
    result == address
  }

  path = addresses.without_query(address)
  folder = path.strip_suffix("/index.html") else return address
  "{folder}/{address[path.size..]}"
}

// Reads "Where the site lived", leaving out its blank lines.
pub fn read(text: Str) -> List<Line> {
  // No place equals, contains or lies inside another.
  claim every i, one in result {
    every j, other in result { i == j or are_apart(one.reading, other.reading) }
  }

  var lines = List<Line>()
  for line in text.lines() {
    if line.is_blank() { continue }
    lines.push(Line { written: line.trim(), reading: read_line(line.trim(), lines) })
  }

  lines
}

spec fn are_apart(one: Reading, other: Reading) -> Bool {
  not (one is :place(inner) and other is :place(outer) and inner.starts_with(outer))
}

fn read_line(written: Str, earlier: [Line]) -> Reading {
  (path, query) = written.cut('#').0.cut('?')
  has_slash = path.ends_with("/") or path.ends_with(`\`)
  place = addresses.spell(if has_slash { Text(path) } else { "{path}/" }, "")
  if (url.parse(place)?.raw_host else "").is_empty() { return :refused(:no_host) }
  if not (query else "").is_empty() { return :refused(:has_query) }

  for line in earlier {
    :place(other) = line.reading else continue
    if place == other { return :refused(:equals(other)) }
    if other.starts_with(place) { return :refused(:contains(other)) }
    if place.starts_with(other) { return :refused(:lies_inside(other)) }
  }

  :place(place)
}
