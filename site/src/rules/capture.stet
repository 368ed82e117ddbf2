// Turns the entries of both inventories into captures, whose addresses can be compared.
import ./address
import ./health { Health }
import ./inventory { Entry, Inventory }
import ./kind
import ./verdicts { Reach, Subject }

pub table Side | letter: Str {
  a            | "A"
  b            | "B"
}

// One copy of one file. `content` is its fingerprint, spelled so that two can be compared.
pub data Capture {
  side: Side,
  entry: Entry,
  address: Text,
  content: Text,
  embeds: List<Text>,
  health: Health = :good,
  reach: Reach = :everywhere,
}

// `unread` has the addresses that are named on lines which couldn't be read.
pub data Crawls { home: Text, captures: List<Capture>, unread: List<Text> }

pub fn collect(a: Inventory, b: Inventory) -> Crawls {
  // No line of either inventory is left out, even one that couldn't be read.
  claim is_covered(a, :a, result) and is_covered(b, :b, result)

  (in_a, in_b) = (a.entries.map(entry => entry.address), b.entries.map(entry => entry.address))
  home = address.guess_home([in_a, in_b])
  listed = Set.of((in_a + in_b).map(it => address.spell(it, home)))
  embeds = embeds_by_version(a.entries + b.entries, home, listed)
  Crawls {
    home,
    captures: a.entries.map(entry => capture_of(entry, :a, home, embeds))
      + b.entries.map(entry => capture_of(entry, :b, home, embeds)),
    unread: unread_addresses(a, home, listed) + unread_addresses(b, home, listed),
  }
}

spec fn is_covered(inventory: Inventory, side: Side, crawls: Crawls) -> Bool {
  (every entry in inventory.entries {
    any it in crawls.captures {
      it.side == side
        and it.entry == entry
        and it.address == address.spell(entry.address, crawls.home)
    }
  })
    and (every problem in inventory.problems {
      if problem.address is some(written) { crawls.unread.has(address.spell(written, crawls.home)) }
    })
}

// An address and a content.
type Version = (Text, Text)

fn capture_of(entry: Entry, side: Side, home: Str, embeds: Map<Version, Set<Text>>) -> Capture {
  (spelled, content) = (address.spell(entry.address, home), content_of(entry))
  var pieces = List<Text>()
  if embeds.get((spelled, content)) is some(named) {
    for piece in named { pieces.push(piece) }
  }

  Capture { side, entry, address: spelled, content, embeds: pieces }
}

// Identical copies embed the same files, even if only one inventory lists them. Without this, a
// page could avoid being marked as mixed by being kept from the crawl that says less about it.
fn embeds_by_version(entries: [Entry], home: Str, listed: Set<Text>) -> Map<Version, Set<Text>> {
  var embeds = Map<Version, Set<Text>>()
  for entry in entries {
    base = address.spell(entry.address, home)
    edit named = embeds.get_or_insert((base, content_of(entry)), Set())
    for piece in locate_all(entry.embeds, base, home, listed) { named.add(piece) }
  }

  embeds
}

const most_words_in_a_name = 5

// Spaces part the references, so "my photo.jpg" arrives as two. They're joined if that's listed.
fn locate_all(words: [Text], base: Str, home: Str, listed: Set<Text>) -> List<Text> {
  var found = List<Text>()
  var at = 0
  while at < words.size {
    var located = locate(words[at], base, home, listed), next = at + 1
    for end in at + 2..=min(at + most_words_in_a_name, words.size) {
      if listed.has(located) { break }
      joined = locate(words[at..end].join(" "), base, home, listed)
      if listed.has(joined) and is_one_name(words[at..end], base, home) {
        (located, next) = (joined, end)
      }
    }

    found.push(located)
    at = next
  }

  found
}

// Every gap between the words has to end up in the address, so widening them all must lengthen it.
// Read as one name, "lost.gif ../../a.css" would be just "a.css".
fn is_one_name(words: [Text], base: Str, home: Str) -> Bool {
  (narrow, wide, gaps) = (words.join("_"), words.join("__"), words.size - 1)
  address.resolve(wide, base, home).size == address.resolve(narrow, base, home).size + gaps
    and address.spell(wide, home).size == address.spell(narrow, home).size + gaps
}

// A reference is read as a browser would read it. If that finds nothing, the inventory may have
// written it as it writes addresses, from the top of the site.
fn locate(reference: Str, base: Str, home: Str, listed: Set<Text>) -> Text {
  followed = address.resolve(reference, base, home)
  if listed.has(followed) { return followed }
  as_address = address.spell(reference, home)
  names_home =
    not home.is_empty() and reference.contains("{home}/") and not as_address.starts_with("//")
  if listed.has(as_address) or names_home { as_address } else { followed }
}

fn unread_addresses(inventory: Inventory, home: Str, listed: Set<Text>) -> List<Text> {
  claim every problem in inventory.problems {
    if problem.address is some(written) { result.has(address.spell(written, home)) }
  }

  var addresses = List<Text>()
  for problem in inventory.problems {
    base = address.spell(problem.address else continue, home)
    addresses.extend(locate_all(problem.embeds, base, home, listed))
    addresses.push(base)
  }

  addresses
}

// One crawler writes "sha1:ABC" where another writes "abc".
fn content_of(entry: Entry) -> Text {
  lowered = entry.fingerprint.lower_ascii()
  (method, some(digits)) = lowered.cut(':') else return lowered
  if method.starts_with("sha") or method == "md5" { digits } else { lowered }
}

// What a verdict on this copy is about.
pub fn Capture.subject(self) -> Subject { Subject { content: @content, reach: @reach } }

pub fn Capture.is_served_as_page(self) -> Bool { @entry.media_type.starts_with("text/html") }

// Whatever its ending, a file that embeds others is a page, unless it's a stylesheet or a script.
pub fn Capture.is_page(self) -> Bool {
  match kind.of(@address) {
    :page => true
    :style | :script => false
    :picture | :other => not @embeds.is_empty()
  }
}
