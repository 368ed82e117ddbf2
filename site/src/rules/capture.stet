// Turns the entries of both inventories into captures, whose addresses can be compared.
import ./address { Base }
import ./health { Health }
import ./inventory { Entry, Inventory, Problem, Word }
import ./kind
import ./listing { Listed }
import ./verdicts { Reach, Subject }

pub table Side | letter: Str {
  a            | "A"
  b            | "B"
}

// One copy of one file. `content` is its fingerprint, spelled so that two can be compared.
pub data Capture {
  side: Side,
  entry: Entry,
  address: Text,
  content: Text,
  embeds: List<Text>,
  health: Health = :good,
  reach: Reach = :everywhere,
}

// `unread` has the addresses that are named on lines which couldn't be read.
pub data Crawls { home: Text, captures: List<Capture>, unread: List<Text> }

pub fn collect(a: Inventory, b: Inventory) -> Crawls {
  // No line of either inventory is left out, even one that couldn't be read.
  claim is_covered(a, :a, result) and is_covered(b, :b, result)

  // Nor is any file that a line embeds.
  claim if listed_in(a, b, result.home) returns listed {
    (every it in result.captures {
      names_all(
        it.embeds,
        it.entry.embeds,
        address.base_of(it.entry.address, result.home),
        result.home,
        listed,
      )
    })
      and has_unread_embeds(result.unread, a.problems, result.home, listed)
      and has_unread_embeds(result.unread, b.problems, result.home, listed)
  }

  // Identical copies embed the same files, whichever of their lines lists them.
  claim every one in result.captures {
    every other in result.captures {
      if one.address == other.address and one.content == other.content {
        every piece in one.embeds { other.embeds.has(piece) }
      }
    }
  }

  // No capture is made up.
  claim every it in result.captures { is_from_a_line(it, a, b, result.home) }

  (in_a, in_b) = (a.entries.map(entry => entry.address), b.entries.map(entry => entry.address))
  home = address.guess_home([in_a, in_b])
  listed = listed_in(a, b, home)
  embeds = embeds_by_version(a.entries + b.entries, home, listed)
  captures = a.entries.map(entry => capture_of(entry, :a, home, embeds))
    + b.entries.map(entry => capture_of(entry, :b, home, embeds))
  prove every it in captures { has_pieces_from(it, embeds) }
  prove every it in captures {
    it.address == address.spell(it.entry.address, home) and it.content == content_of(it.entry)
  }

  prove every it in captures { has_embeds_of(it.entry, embeds, home, listed) }
  prove every it in captures {
    names_all(it.embeds, it.entry.embeds, address.base_of(it.entry.address, home), home, listed)
  } by {
    embeds_reach_their_capture(it, embeds, home, listed)
  }

  Crawls { home, captures, unread: unread_addresses(a.problems + b.problems, home, listed) }
}

pub fn listed_in(a: Inventory, b: Inventory, home: Str) -> Listed {
  Listed((a.entries + b.entries).map(entry => address.spell(entry.address, home)))
}

spec fn is_covered(inventory: Inventory, side: Side, crawls: Crawls) -> Bool {
  (every entry in inventory.entries {
    any it in crawls.captures {
      it.side == side
        and it.entry == entry
        and it.address == address.spell(entry.address, crawls.home)
    }
  })
    and (every problem in inventory.problems {
      if problem.address is some(written) { crawls.unread.has(address.spell(written, crawls.home)) }
    })
}

pub spec fn is_from_a_line(it: Capture, a: Inventory, b: Inventory, home: Str) -> Bool {
  (if it.side == :a { a.entries.has(it.entry) } else { b.entries.has(it.entry) })
    and it.address == address.spell(it.entry.address, home)
    and it.content == content_of(it.entry)
}

pub spec fn has_unread_embeds(
  found: [Text],
  problems: [Problem],
  home: Str,
  listed: Listed,
) -> Bool {
  every problem in problems {
    names_all(found, problem.embeds, address.base_of(problem.address else "/", home), home, listed)
  }
}

// Each word is part of a reference whose address was found.
pub spec fn names_all(found: [Text], words: [Word], base: Base, home: Str, listed: Listed) -> Bool {
  opaque

  every i in 0..words.size {
    any piece in found { is_named_at(piece, i, words, base, home, listed) }
  }
}

// The word at `i` names this piece, alone or as part of a longer name.
spec fn is_named_at(
  piece: Str,
  i: Int,
  words: [Word],
  base: Base,
  home: Str,
  listed: Listed,
) -> Bool {
  0 <= i < words.size
    and (piece == locate(words[i].text, base, home, listed) or any from in 0..=i {
      any to in i + 1..=words.size { locate_joined(words, from, to, base, home, listed) == piece }
    })
}

// An address and a content.
type Version = (Text, Text)

fn capture_of(entry: Entry, side: Side, home: Str, embeds: Map<Version, Set<Text>>) -> Capture {
  claim result.side == side and result.entry == entry
  claim result.address == address.spell(entry.address, home) and result.content == content_of(entry)
  claim has_pieces_from(result, embeds)

  (spelled, content) = (address.spell(entry.address, home), content_of(entry))
  var pieces = List<Text>()
  if embeds.get((spelled, content)) is some(named) {
    for piece in named { pieces.push(piece) }
  }

  Capture { side, entry, address: spelled, content, embeds: pieces }
}

spec fn has_pieces_from(it: Capture, embeds: Map<Version, Set<Text>>) -> Bool {
  named = embeds.get((it.address, it.content)) else return it.embeds.is_empty()
  (every piece in named { it.embeds.has(piece) }) and every piece in it.embeds { named.has(piece) }
}

// Identical copies embed the same files, even if only one inventory lists them. Without this, a
// page could avoid being marked as mixed by being kept from the crawl that says less about it.
fn embeds_by_version(entries: [Entry], home: Str, listed: Listed) -> Map<Version, Set<Text>> {
  claim every entry in entries { has_embeds_of(entry, result, home, listed) }

  var embeds = Map<Version, Set<Text>>()
  for at, entry in entries {
    invariant every done in entries[..at] { has_embeds_of(done, embeds, home, listed) }

    base = address.base_of(entry.address, home)
    edit named = embeds.get_or_insert((base.address, content_of(entry)), Set())
    add_all(edit named, locate_all(entry.embeds, base, home, listed))
  }

  embeds
}

fn add_all(edit named: Set<Text>, pieces: [Text]) {
  claim every piece in pieces { named.has(piece) }
  claim every piece in old named { named.has(piece) }

  for piece in pieces { named.add(piece) }
}

spec fn has_embeds_of(
  entry: Entry,
  embeds: Map<Version, Set<Text>>,
  home: Str,
  listed: Listed,
) -> Bool {
  base = address.base_of(entry.address, home)
  embeds.get((base.address, content_of(entry))) is some(named)
    and locate_all(entry.embeds, base, home, listed) returns _
    and every piece in locate_all(entry.embeds, base, home, listed) { named.has(piece) }
}

proof fn embeds_reach_their_capture(
  it: Capture,
  embeds: Map<Version, Set<Text>>,
  home: Str,
  listed: Listed,
) {
  require it.address == address.spell(it.entry.address, home) and it.content == content_of(it.entry)
  require has_embeds_of(it.entry, embeds, home, listed) and has_pieces_from(it, embeds)
  claim names_all(it.embeds, it.entry.embeds, address.base_of(it.entry.address, home), home, listed)

  located = locate_all(it.entry.embeds, address.base_of(it.entry.address, home), home, listed)
  prove names_all(located, it.entry.embeds, address.base_of(it.entry.address, home), home, listed)
}

// Spaces part the references, so "my photo.jpg" arrives as two. The longest listed name wins.
fn locate_all(words: [Word], base: Base, home: Str, listed: Listed) -> List<Text> {
  claim names_all(result, words, base, home, listed)

  var found = List<Text>()
  var at = 0
  while at < words.size {
    invariant 0 <= at <= words.size
    invariant every i in 0..at {
      any piece in found { is_named_at(piece, i, words, base, home, listed) }
    }

    var located = locate(words[at].text, base, home, listed), next = at + 1
    for end in at + 2..=words.size {
      invariant at < next <= words.size

      if not may_go_on(as_written(words[at..end - 1]), base, home, listed) { break }
      if locate_joined(words, at, end, base, home, listed) is some(joined) {
        (located, next) = (joined, end)
      }
    }

    found.push(located)
    at = next
  }

  found
}

fn as_written(words: [Word]) -> Text {
  var name = ""
  for i, word in words {
    name.add(if i == 0 { word.text } else { "{word.gap}{word.text}" })
  }

  name
}

fn may_go_on(start: Str, base: Base, home: Str, listed: Listed) -> Bool {
  listed.goes_on_from(address.resolve(start, base.address, home))
    or listed.goes_on_from(address.spell(start, home))
}

fn locate_joined(
  words: [Word],
  from: Int,
  to: Int,
  base: Base,
  home: Str,
  listed: Listed,
) -> Text? {
  claim if result is some(joined) { listed.has(joined) }

  joined = locate(as_written(words[from..to]), base, home, listed)
  if listed.has(joined) and is_one_name(words[from..to], base, home) { joined } else { none }
}

// Every gap between the words has to end up in the address, so widening them all must lengthen it.
// Read as one name, "lost.gif ../../a.css" would be just "a.css".
fn is_one_name(words: [Word], base: Base, home: Str) -> Bool {
  texts = words.map(word => word.text)
  (narrow, wide, gaps) = (texts.join("_"), texts.join("__"), words.size - 1)
  address.resolve(wide, base.address, home).size
      == address.resolve(narrow, base.address, home).size + gaps
    and address.spell(wide, home).size == address.spell(narrow, home).size + gaps
}

// A reference is read as a browser would read it. If that finds nothing, it may be written as the
// inventory's addresses are: from its host, or in a listing of a folder, from the top of the site.
// But none of those begins with "..".
fn locate(reference: Str, base: Base, home: Str, listed: Listed) -> Text {
  spec in_browser = address.resolve(reference, base.address, home)
  claim result == in_browser
    or (not listed.has(in_browser) and result == address.spell(reference, home))
  claim if base.is_rooted and not address.has_bare_host(reference, home) { result == in_browser }

  followed = address.resolve(reference, base.address, home)
  if listed.has(followed) or reference.starts_with("..") { return followed }
  if base.is_rooted and not address.has_bare_host(reference, home) { return followed }
  as_address = address.spell(reference, home)
  names_home =
    not home.is_empty() and reference.contains("{home}/") and not as_address.starts_with("//")
  if listed.has(as_address) or names_home { as_address } else { followed }
}

// On a line that has no address, references are followed from the top of the site.
fn unread_addresses(problems: [Problem], home: Str, listed: Listed) -> List<Text> {
  claim every problem in problems {
    if problem.address is some(written) { result.has(address.spell(written, home)) }
  }

  claim has_unread_embeds(result, problems, home, listed)

  var addresses = List<Text>()
  for problem in problems {
    base = address.base_of(problem.address else "/", home)
    addresses.extend(locate_all(problem.embeds, base, home, listed))
    if problem.address is not none { addresses.push(base.address) }
  }

  addresses
}

// One crawler writes "sha1:ABC" where another writes "abc".
fn content_of(entry: Entry) -> Text {
  claim result == entry.fingerprint.lower_ascii()
    or entry.fingerprint.lower_ascii().cut(':').1 == result

  lowered = entry.fingerprint.lower_ascii()
  (method, some(digits)) = lowered.cut(':') else return lowered
  if method.starts_with("sha") or method == "md5" { digits } else { lowered }
}

// What a verdict on this copy is about.
pub fn Capture.subject(self) -> Subject { Subject { content: @content, reach: @reach } }

pub fn Capture.is_served_as_page(self) -> Bool { @entry.media_type.starts_with("text/html") }

// Whatever its ending, a file that embeds others is a page, unless it's a stylesheet or a script
// that wasn't served as HTML.
pub fn Capture.is_page(self) -> Bool {
  claim result or kind.of(@address) != :page
  claim result or @embeds.is_empty() or kind.of(@address) is :style | :script
  claim if @is_served_as_page() and not @embeds.is_empty() { result }

  match kind.of(@address) {
    :page => true
    :style | :script => @is_served_as_page() and not @embeds.is_empty()
    :picture | :other => not @embeds.is_empty()
  }
}
