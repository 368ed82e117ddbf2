// Turns the entries of both inventories into captures, whose addresses can be compared.
import time { Date }
import ./address { Base }
import ./catalog { Catalog }
import ./health { Health }
import ./inventory { Entry, Inventory, Problem, Word }
import ./kind
import ./places { Places }
import ./verdicts { Reach, Subject }

pub table Side | letter: Str {
  a            | "A"
  b            | "B"
}

// One copy of one file. It was captured at `origin`, which stands for `address`. `content` is its
// fingerprint, spelled so that two can be compared.
pub data Capture {
  side: Side,
  entry: Entry,
  origin: Text,
  address: Text,
  content: Text,
  embeds: List<Text>,
  health: Health = :good,
  reach: Reach = :everywhere,
}

// Twins are identical copies at one address, and this is what they share.
pub data TwinKey { address: Text, content: Text }

// `unread` has the addresses that are named on lines which couldn't be read.
pub data Crawls { places: Places, captures: List<Capture>, unread: List<Text> }

// Whatever was captured after `last_day` is late.
pub fn collect(
  a: Inventory,
  b: Inventory,
  given: Places = Places {},
  last_day: Date? = none,
) -> Crawls {
  // The places and the switch are those that were given, and only a missing home is guessed.
  claim result.places == Places { ..given, host: result.places.host }
  claim if not given.host.is_empty() { result.places == given }

  // No line of either inventory is left out, even one that couldn't be read.
  claim is_covered(a, :a, result) and is_covered(b, :b, result)

  // Nor is any file that a line embeds.
  claim if catalog_of(a, b, result.places, last_day) returns catalog {
    (every it in result.captures {
      names_all(
        it.embeds,
        it.entry.embeds,
        result.places.base_of(it.entry.address),
        result.places,
        catalog,
      )
    })
      and has_unread_embeds(result.unread, a.problems, result.places, catalog)
      and has_unread_embeds(result.unread, b.problems, result.places, catalog)
  }

  // Identical copies embed the same files, whichever of their lines lists them.
  claim every one in result.captures {
    every other in result.captures {
      if one.address == other.address and one.content == other.content {
        every piece in one.embeds { other.embeds.has(piece) }
      }
    }
  }

  // No capture is made up.
  claim every it in result.captures { is_from_a_line(it, a, b, result.places) }

  // A capture is late just if its day is after the last. With no last day, none is.
  claim every it in result.captures { it.is_late() == is_on_a_later_day(it.entry.time, last_day) }

  places = places_for(a, b, given)
  catalog = catalog_of(a, b, places, last_day)
  embeds = embeds_of_twins(a.entries + b.entries, places, catalog)
  captures = a.entries.map(entry => capture_of(entry, :a, places, embeds, last_day))
    + b.entries.map(entry => capture_of(entry, :b, places, embeds, last_day))
  prove every i, entry in a.entries { captures[i].side == :a and captures[i].entry == entry }
  prove every i, entry in b.entries {
    captures[a.entries.size + i].side == :b and captures[a.entries.size + i].entry == entry
  }

  prove every it in captures { has_pieces_from(it, embeds) }
  proof twins_share_their_pieces(captures, embeds)
  prove every it in captures {
    it.address == places.address_of(it.entry.address) and it.content == content_of(it.entry)
  }

  prove every it in captures { has_embeds_of(it.entry, embeds, places, catalog) }
  prove every it in captures {
    names_all(it.embeds, it.entry.embeds, places.base_of(it.entry.address), places, catalog)
  } by {
    embeds_reach_their_capture(it, embeds, places, catalog)
  }

  prove every entry in a.entries {
    any it in captures { it.side == :a and it.entry == entry }
  }

  prove every entry in b.entries {
    any it in captures { it.side == :b and it.entry == entry }
  }

  Crawls { places, captures, unread: unread_addresses(a.problems + b.problems, places, catalog) }
}

pub fn places_for(a: Inventory, b: Inventory, given: Places) -> Places {
  given.or_guess([a.entries.map(entry => entry.address), b.entries.map(entry => entry.address)])
}

// A late line doesn't change where a reference leads.
pub fn catalog_of(a: Inventory, b: Inventory, places: Places, last_day: Date?) -> Catalog {
  in_time = (a.entries + b.entries).filter(entry => not is_after(entry.time, last_day))
  Catalog(
    in_time.map(entry => places.address_of(entry.address)),
    mirrors: places.mirrors.map(mirror => address.without_host(mirror, places.host)),
  )
}

// Days are numbered from the start of 1970, in UTC.
pub spec fn is_on_a_later_day(moment: Moment, last_day: Date?) -> Bool {
  opaque

  last_day is some(day) and moment.ms().floor_div(86_400_000) > day.day_number()
}

fn is_after(moment: Moment, last_day: Date?) -> Bool {
  claim result == is_on_a_later_day(moment, last_day)

  last_day is some(day) and moment - day.start_of_day() >= 24h
}

spec fn is_covered(inventory: Inventory, side: Side, crawls: Crawls) -> Bool {
  (every entry in inventory.entries {
    any it in crawls.captures {
      it.side == side
        and it.entry == entry
        and it.address == crawls.places.address_of(entry.address)
    }
  })
    and (every problem in inventory.problems {
      if problem.address is some(written) { crawls.unread.has(crawls.places.address_of(written)) }
    })
}

pub spec fn is_from_a_line(it: Capture, a: Inventory, b: Inventory, places: Places) -> Bool {
  (if it.side == :a { a.entries.has(it.entry) } else { b.entries.has(it.entry) })
    and it.address == places.address_of(it.entry.address)
    and it.content == content_of(it.entry)
}

pub spec fn has_unread_embeds(
  found: [Text],
  problems: [Problem],
  places: Places,
  catalog: Catalog,
) -> Bool {
  every problem in problems {
    names_all(
      found,
      problem.embeds,
      places.base_of(problem.address else places.home),
      places,
      catalog,
    )
  }
}

// Each word is part of a reference whose address was found.
pub spec fn names_all(
  found: [Text],
  words: [Word],
  base: Base,
  places: Places,
  catalog: Catalog,
) -> Bool {
  opaque

  every i in 0..words.size {
    any piece in found { is_named_at(piece, i, words, base, places, catalog) }
  }
}

// The word at `i` names this piece, alone or as part of a longer name.
spec fn is_named_at(
  piece: Str,
  i: Int,
  words: [Word],
  base: Base,
  places: Places,
  catalog: Catalog,
) -> Bool {
  opaque

  0 <= i < words.size
    and (piece == locate_word(words[i], base, places, catalog) or any from in 0..=i {
      any to in i + 1..=words.size {
        locate_joined(words, from, to, base, places, catalog) == piece
      }
    })
}

fn capture_of(
  entry: Entry,
  side: Side,
  places: Places,
  embeds: Map<TwinKey, Set<Text>>,
  last_day: Date?,
) -> Capture {
  claim result.side == side and result.entry == entry
  claim result.address == places.address_of(entry.address) and result.content == content_of(entry)
  claim places.address_of(entry.address) returns _ and content_of(entry) returns _
  claim has_pieces_from(result, embeds)
  claim result.is_late() == is_on_a_later_day(entry.time, last_day)

  origin = places.spell(entry.address)
  (moved, content) = (places.moved(origin), content_of(entry))
  pieces = embeds.get(TwinKey { address: moved, content })?.keys() else []
  health: Health = if is_after(entry.time, last_day) { :late } else { :good }
  Capture { side, entry, origin, address: moved, content, embeds: pieces, health }
}

spec fn has_pieces_from(it: Capture, embeds: Map<TwinKey, Set<Text>>) -> Bool {
  named = embeds.get(it.twin_key()) else return it.embeds.is_empty()
  (every piece in named { it.embeds.has(piece) }) and every piece in it.embeds { named.has(piece) }
}

proof fn twins_share_their_pieces(captures: [Capture], embeds: Map<TwinKey, Set<Text>>) {
  require every it in captures { has_pieces_from(it, embeds) }
  claim every one in captures {
    every other in captures {
      if one.address == other.address and one.content == other.content {
        every piece in one.embeds { other.embeds.has(piece) }
      }
    }
  }
}

// Identical copies embed the same files, even if only one inventory lists them. Without this, a
// page could avoid being marked as mixed by being kept from the crawl that says less about it.
fn embeds_of_twins(entries: [Entry], places: Places, catalog: Catalog) -> Map<TwinKey, Set<Text>> {
  claim every entry in entries { has_embeds_of(entry, result, places, catalog) }

  var embeds = Map<TwinKey, Set<Text>>()
  for at, entry in entries {
    invariant every done in entries[..at] { has_embeds_of(done, embeds, places, catalog) }

    base = places.base_of(entry.address)
    edit named = embeds.get_or_insert(
      TwinKey { address: places.moved(base.address), content: content_of(entry) },
      Set(),
    )
    add_all(edit named, locate_all(entry.embeds, base, places, catalog))
  }

  embeds
}

fn add_all(edit named: Set<Text>, pieces: [Text]) {
  claim every piece in pieces { named.has(piece) }
  claim every piece in old named { named.has(piece) }

  for piece in pieces { named.add(piece) }
}

spec fn has_embeds_of(
  entry: Entry,
  embeds: Map<TwinKey, Set<Text>>,
  places: Places,
  catalog: Catalog,
) -> Bool {
  base = places.base_of(entry.address)
  embeds.get(TwinKey { address: places.moved(base.address), content: content_of(entry) })
      is some(named)
    and locate_all(entry.embeds, base, places, catalog) returns _
    and every piece in locate_all(entry.embeds, base, places, catalog) { named.has(piece) }
}

proof fn embeds_reach_their_capture(
  it: Capture,
  embeds: Map<TwinKey, Set<Text>>,
  places: Places,
  catalog: Catalog,
) {
  require it.address == places.address_of(it.entry.address) and it.content == content_of(it.entry)
  require has_embeds_of(it.entry, embeds, places, catalog) and has_pieces_from(it, embeds)
  claim names_all(it.embeds, it.entry.embeds, places.base_of(it.entry.address), places, catalog)

  located = locate_all(it.entry.embeds, places.base_of(it.entry.address), places, catalog)
  more_pieces_name_all(
    located,
    it.embeds,
    it.entry.embeds,
    places.base_of(it.entry.address),
    places,
    catalog,
  )
}

proof fn more_pieces_name_all(
  found: [Text],
  more: [Text],
  words: [Word],
  base: Base,
  places: Places,
  catalog: Catalog,
) {
  require names_all(found, words, base, places, catalog)
    and every piece in found { more.has(piece) }
  claim names_all(more, words, base, places, catalog)
}

// Spaces part the references, so "my photo.jpg" arrives as two. The longest listed name wins.
fn locate_all(words: [Word], base: Base, places: Places, catalog: Catalog) -> List<Text> {
  claim names_all(result, words, base, places, catalog)

  var found = List<Text>()
  var at = 0
  while at < words.size {
    invariant every i in 0..at {
      any piece in found { is_named_at(piece, i, words, base, places, catalog) }
    }

    var located = locate_word(words[at], base, places, catalog), next = at + 1
    for end in at + 2..=words.size {
      if not may_go_on(as_written(words[at..end - 1]), base, places, catalog) { break }
      if locate_joined(words, at, end, base, places, catalog) is some(joined) {
        prove every i in at..end { is_named_at(joined, i, words, base, places, catalog) } by {
          words_name_their_file(joined, i, at, end, words, base, places, catalog)
        }

        (located, next) = (joined, end)
      }
    }

    found.push(located)
    at = next
  }

  found
}

proof fn words_name_their_file(
  piece: Str,
  i: Int,
  from: Int,
  to: Int,
  words: [Word],
  base: Base,
  places: Places,
  catalog: Catalog,
) {
  require 0 <= from <= i < to <= words.size
  require locate_joined(words, from, to, base, places, catalog) == piece
  claim is_named_at(piece, i, words, base, places, catalog)

  prove any end in i + 1..=words.size {
    locate_joined(words, from, end, base, places, catalog) == piece
  }
}

fn as_written(words: [Word]) -> Text {
  var name = ""
  for i, word in words {
    name.add(if i == 0 { word.text } else { "{word.gap}{word.text}" })
  }

  name
}

fn may_go_on(start: Str, base: Base, places: Places, catalog: Catalog) -> Bool {
  name = as_a_name(start, base)
  is_an_opening(address.resolve(name, base.address, places.host), places, catalog)
    or is_an_opening(places.from_the_top(name), places, catalog)
}

// In a listing of a folder, a "#" may be part of a file's name.
fn as_a_name(reference: Str, base: Base) -> Text {
  if base.is_rooted { reference } else { address.with_hashes_escaped(reference) }
}

// It's one if the whole name is listed, and otherwise it begins a fragment.
fn as_meant(reference: Str, base: Base, places: Places, catalog: Catalog) -> Text {
  claim result == reference
    or (not base.is_rooted and catalog.has(locate(result, base, places, catalog)))

  name = as_a_name(reference, base)
  if name != reference and catalog.has(locate(name, base, places, catalog)) {
    name
  } else {
    reference
  }
}

fn locate_word(word: Word, base: Base, places: Places, catalog: Catalog) -> Text {
  locate(as_meant(word.text, base, places, catalog), base, places, catalog)
}

// The start of a name may move though the whole doesn't, as in "index.html old.gif".
fn is_an_opening(start: Str, places: Places, catalog: Catalog) -> Bool {
  moved = places.moved(start)
  catalog.goes_on_from(moved) or (moved != start and catalog.goes_on_from(places.at_home(start)))
}

fn locate_joined(
  words: [Word],
  from: Int,
  to: Int,
  base: Base,
  places: Places,
  catalog: Catalog,
) -> Text? {
  claim if result is some(joined) { catalog.has(joined) }

  written = as_written(words[from..to])
  meant = as_meant(written, base, places, catalog)
  joined = locate(meant, base, places, catalog)
  is_whole = meant != written
  if catalog.has(joined) and is_one_name(words[from..to], is_whole, base, places) {
    joined
  } else {
    none
  }
}

// Every gap between the words has to end up in the address, so widening them all must lengthen it.
// Read as one name, "lost.gif ../../a.css" would be just "a.css". With `is_whole`, a "#" is part of
// the name.
fn is_one_name(words: [Word], is_whole: Bool, base: Base, places: Places) -> Bool {
  texts = words.map(word => word.text)
  var narrow = texts.join("_"), wide = texts.join("__")
  if is_whole {
    (narrow, wide) = (as_a_name(narrow, base), as_a_name(wide, base))
  }

  gaps = words.size - 1
  address.resolve(wide, base.address, places.host).size
      == address.resolve(narrow, base.address, places.host).size + gaps
    and places.from_the_top(wide).size == places.from_the_top(narrow).size + gaps
}

// A reference is read as a browser would read it, and then moved. If that finds nothing, it may be
// written as the inventory's addresses are: from its host, or in a listing of a folder, from the
// top of the site. But none of those begins with "..".
fn locate(reference: Str, base: Base, places: Places, catalog: Catalog) -> Text {
  spec in_browser = places.moved(address.resolve(reference, base.address, places.host))
  claim result == in_browser
    or (not catalog.has(in_browser) and result == places.moved(places.from_the_top(reference)))
  claim if base.is_rooted and not address.has_bare_host(reference, places.host) {
    result == in_browser
  }

  followed = places.moved(address.resolve(reference, base.address, places.host))
  if catalog.has(followed) or reference.starts_with("..") { return followed }
  if base.is_rooted and not address.has_bare_host(reference, places.host) { return followed }
  spelled = places.from_the_top(reference)
  as_address = places.moved(spelled)
  if catalog.has(as_address) or names_the_site(reference, spelled, places) {
    as_address
  } else {
    followed
  }
}

// It names the home's host or a mirror's, so that's no folder, even if the file is missing.
fn names_the_site(reference: Str, spelled: Str, places: Places) -> Bool {
  if spelled.strip_prefix("//") is some(rest) { return places.has_mirror_on(rest.cut('/').0) }
  not places.host.is_empty() and reference.contains("{places.host}/")
}

// On a line that has no address, references are followed from the top of the site.
fn unread_addresses(problems: [Problem], places: Places, catalog: Catalog) -> List<Text> {
  claim every problem in problems {
    if problem.address is some(written) { result.has(places.address_of(written)) }
  }

  claim has_unread_embeds(result, problems, places, catalog)

  var addresses = List<Text>()
  for problem in problems {
    base = places.base_of(problem.address else places.home)
    addresses.extend(locate_all(problem.embeds, base, places, catalog))
    if problem.address is some(written) { addresses.push(places.address_of(written)) }
  }

  addresses
}

// One crawler writes "sha1:ABC" where another writes "abc".
fn content_of(entry: Entry) -> Text {
  claim result == entry.fingerprint.lower_ascii()
    or entry.fingerprint.lower_ascii().cut(':').1 == result

  lowered = entry.fingerprint.lower_ascii()
  (method, some(digits)) = lowered.cut(':') else return lowered
  if method.starts_with("sha") or method == "md5" { digits } else { lowered }
}

// How many of one crawl's captures were made under a place.
pub fn Crawls.count_under(self, place: Str, side: Side) -> Int {
  @captures.count(it => it.side == side and @places.path_under(place, it.origin) is not none)
}

pub fn Crawls.count_late(self, side: Side) -> Int {
  @captures.count(it => it.side == side and it.is_late())
}

pub fn Capture.is_late(self) -> Bool { @health is :late }

pub fn Capture.is_moved(self) -> Bool { @origin != @address }

pub fn Capture.twin_key(self) -> TwinKey { TwinKey { address: @address, content: @content } }

// What a verdict on this copy is about.
pub fn Capture.subject(self) -> Subject { Subject { content: @content, reach: @reach } }

pub fn Capture.is_served_as_page(self) -> Bool { @entry.media_type.starts_with("text/html") }

// Whatever its ending, a file that embeds others is a page, unless it's a stylesheet or a script
// that wasn't served as HTML.
pub fn Capture.is_page(self) -> Bool {
  claim result or kind.of(@address) != :page
  claim result or @embeds.is_empty() or kind.of(@address) is :style | :script
  claim if @is_served_as_page() and not @embeds.is_empty() { result }

  match kind.of(@address) {
    :page => true
    :style | :script => @is_served_as_page() and not @embeds.is_empty()
    :picture | :other => not @embeds.is_empty()
  }
}
