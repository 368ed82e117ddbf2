// The addresses that have a copy, which show where a name with spaces in it ends.
import url

// `openings` has each address up to each of its separators, such as "/my" for "/my%20photo.jpg".
pub type Catalog { addresses: Set<Text>, openings: Set<Text> }

// A name may begin with one of the `mirrors`, though no listed address does once it's moved.
pub fn Catalog.new(addresses: [Text], mirrors: [Text] = []) -> Catalog {
  Catalog {
    addresses: Set.of(addresses),
    openings: Set.of(
      addresses.flat_map(it => openings_of(it)) + mirrors.flat_map(it => openings_of(it))
    ),
  }
}

pub fn Catalog.has(self, address: Str) -> Bool { @addresses.has(address) }

// Some listed address begins with this one, and goes on after a separator.
pub fn Catalog.goes_on_from(self, address: Str) -> Bool { @openings.has(as_opening(address)) }

fn openings_of(address: Str) -> List<Text> {
  var openings = List<Text>()
  for at, byte in address.bytes {
    is_escaped = byte == '%' and address[at..].first_bytes(3) is "%20" | "%2C" | "%7C"
    if is_escaped or byte is ',' | ';' | '|' { openings.push(as_opening(address[..at])) }
  }

  openings
}

// A query's bar is only escaped in an address that has a space too, and an empty query is dropped.
fn as_opening(start: Str) -> Text {
  escaped = url.repair(start) else Text(start)
  escaped.strip_suffix("?") else escaped
}

expect openings_of("/a%20b,c%7Cd?%20e") == ["/a", "/a%20b", "/a%20b,c", "/a%20b,c%7Cd"]
expect openings_of("/a%2Cb%2F") == ["/a"]
expect Catalog(["/a%7Cb%20c"]).goes_on_from("/a|b") and not Catalog(["/ab"]).goes_on_from("/a")
