// Turns the entries of both inventories into captures, whose addresses can be compared.
import time { Date }
import ./address
import ./catalog { Catalog }
import ./health { Health }
import ./inventory { Entry, Inventory, Problem }
import ./kind
import ./places { Places }
import ./references { Finder }
import ./verdicts { Reach, Subject }

pub table Side | letter: Str {
  a            | "A"
  b            | "B"
}

// One copy of one file. It was captured at `origin`, which stands for `address`. `content` is its
// fingerprint, spelled so that two can be compared.
pub data Capture {
  side: Side,
  entry: Entry,
  origin: Text,
  address: Text,
  content: Text,
  embeds: List<Text>,
  health: Health = :good,
  reach: Reach = :everywhere,
}

// Twins are identical copies at one address, and this is what they share.
pub data TwinKey { address: Text, content: Text }

// `unread` has the addresses that are named on lines which couldn't be read.
pub data Crawls { places: Places, captures: List<Capture>, unread: List<Text> }

// Whatever was captured after `last_day` is late.
pub fn collect(
  a: Inventory,
  b: Inventory,
  given: Places = Places {},
  last_day: Date? = none,
) -> Crawls {
  // The places and the switch are those that were given, and only a missing home is guessed.
  claim result.places == Places { ..given, host: result.places.host }
  claim if not given.host.is_empty() { result.places == given }

  // No line of either inventory is left out, even one that couldn't be read.
  claim is_covered(a, :a, result) and is_covered(b, :b, result)

  // Nor is any file that a line embeds.
  claim if catalog_of(a, b, result.places, last_day) returns catalog {
    (every it in result.captures { has_its_embeds(it, result.places, catalog) })
      and has_unread_embeds(result.unread, a.problems, result.places, catalog)
      and has_unread_embeds(result.unread, b.problems, result.places, catalog)
  }

  // Identical copies embed the same files, whichever of their lines lists them.
  claim every one in result.captures {
    every other in result.captures {
      if one.address == other.address and one.content == other.content {
        every piece in one.embeds { other.embeds.has(piece) }
      }
    }
  }

  // No capture is made up.
  claim every it in result.captures { is_from_a_line(it, a, b, result.places) }

  // A capture is late just if its day is after the last. With no last day, none is.
  claim every it in result.captures { it.is_late() == is_on_a_later_day(it.entry.time, last_day) }

  places = places_for(a, b, given)
  catalog = catalog_of(a, b, places, last_day)
  embeds = embeds_of_twins(a.entries + b.entries, places, catalog)
  captures = a.entries.map(entry => capture_of(entry, :a, places, embeds, last_day))
    + b.entries.map(entry => capture_of(entry, :b, places, embeds, last_day))
  prove every i, entry in a.entries { captures[i].side == :a and captures[i].entry == entry }
  prove every i, entry in b.entries {
    captures[a.entries.size + i].side == :b and captures[a.entries.size + i].entry == entry
  }

  prove every it in captures { has_pieces_from(it, embeds) }
  proof twins_share_their_pieces(captures, embeds)
  prove every it in captures {
    it.address == places.address_of(it.entry.address) and it.content == content_of(it.entry)
  }

  prove every it in captures { has_embeds_of(it.entry, embeds, places, catalog) }
  prove every it in captures { has_its_embeds(it, places, catalog) } by {
    embeds_reach_their_capture(it, embeds, places, catalog)
  }

  prove every entry in a.entries {
    any it in captures { it.side == :a and it.entry == entry }
  }

  prove every entry in b.entries {
    any it in captures { it.side == :b and it.entry == entry }
  }

  Crawls { places, captures, unread: unread_addresses(a.problems + b.problems, places, catalog) }
}

pub fn places_for(a: Inventory, b: Inventory, given: Places) -> Places {
  given.or_guess([a.entries.map(entry => entry.address), b.entries.map(entry => entry.address)])
}

// A late line doesn't change where a reference leads.
pub fn catalog_of(a: Inventory, b: Inventory, places: Places, last_day: Date?) -> Catalog {
  in_time = (a.entries + b.entries).filter(entry => not is_after(entry.time, last_day))
  Catalog(
    in_time.map(entry => places.address_of(entry.address)),
    mirrors: places.mirrors.map(mirror => address.without_host(mirror, places.host)),
  )
}

// Days are numbered from the start of 1970, in UTC.
pub spec fn is_on_a_later_day(moment: Moment, last_day: Date?) -> Bool {
  opaque

  last_day is some(day) and moment.ms().floor_div(86_400_000) > day.day_number()
}

fn is_after(moment: Moment, last_day: Date?) -> Bool {
  claim result == is_on_a_later_day(moment, last_day)

  last_day is some(day) and moment - day.start_of_day() >= 24h
}

spec fn is_covered(inventory: Inventory, side: Side, crawls: Crawls) -> Bool {
  (every entry in inventory.entries {
    any it in crawls.captures {
      it.side == side
        and it.entry == entry
        and it.address == crawls.places.address_of(entry.address)
    }
  })
    and (every problem in inventory.problems {
      if problem.address is some(written) { crawls.unread.has(crawls.places.address_of(written)) }
    })
}

pub spec fn is_from_a_line(it: Capture, a: Inventory, b: Inventory, places: Places) -> Bool {
  (if it.side == :a { a.entries.has(it.entry) } else { b.entries.has(it.entry) })
    and it.address == places.address_of(it.entry.address)
    and it.content == content_of(it.entry)
}

// It embeds every file that its line names.
pub spec fn has_its_embeds(it: Capture, places: Places, catalog: Catalog) -> Bool {
  Finder(it.entry.address, places, catalog).names_all(it.embeds, it.entry.embeds)
}

pub spec fn has_unread_embeds(
  found: [Text],
  problems: [Problem],
  places: Places,
  catalog: Catalog,
) -> Bool {
  every problem in problems {
    Finder(problem.address else places.home, places, catalog).names_all(found, problem.embeds)
  }
}

fn capture_of(
  entry: Entry,
  side: Side,
  places: Places,
  embeds: Map<TwinKey, Set<Text>>,
  last_day: Date?,
) -> Capture {
  claim result.side == side and result.entry == entry
  claim result.address == places.address_of(entry.address) and result.content == content_of(entry)
  claim places.address_of(entry.address) returns _ and content_of(entry) returns _
  claim has_pieces_from(result, embeds)
  claim result.is_late() == is_on_a_later_day(entry.time, last_day)

  origin = places.spell(entry.address)
  (moved, content) = (places.moved(origin), content_of(entry))
  pieces = embeds.get(TwinKey { address: moved, content })?.keys() else []
  health: Health = if is_after(entry.time, last_day) { :late } else { :good }
  Capture { side, entry, origin, address: moved, content, embeds: pieces, health }
}

spec fn has_pieces_from(it: Capture, embeds: Map<TwinKey, Set<Text>>) -> Bool {
  named = embeds.get(it.twin_key()) else return it.embeds.is_empty()
  (every piece in named { it.embeds.has(piece) }) and every piece in it.embeds { named.has(piece) }
}

proof fn twins_share_their_pieces(captures: [Capture], embeds: Map<TwinKey, Set<Text>>) {
  require every it in captures { has_pieces_from(it, embeds) }
  claim every one in captures {
    every other in captures {
      if one.address == other.address and one.content == other.content {
        every piece in one.embeds { other.embeds.has(piece) }
      }
    }
  }
}

// Identical copies embed the same files, even if only one inventory lists them. Without this, a
// page could avoid being marked as mixed by being kept from the crawl that says less about it.
fn embeds_of_twins(entries: [Entry], places: Places, catalog: Catalog) -> Map<TwinKey, Set<Text>> {
  claim every entry in entries { has_embeds_of(entry, result, places, catalog) }

  var embeds = Map<TwinKey, Set<Text>>()
  for at, entry in entries {
    invariant every done in entries[..at] { has_embeds_of(done, embeds, places, catalog) }

    finder = Finder(entry.address, places, catalog)
    edit named = embeds.get_or_insert(
      TwinKey { address: places.moved(finder.base), content: content_of(entry) },
      Set(),
    )
    add_all(edit named, finder.locate_all(entry.embeds))
  }

  embeds
}

fn add_all(edit named: Set<Text>, pieces: [Text]) {
  claim every piece in pieces { named.has(piece) }
  claim every piece in old named { named.has(piece) }

  for piece in pieces { named.add(piece) }
}

spec fn has_embeds_of(
  entry: Entry,
  embeds: Map<TwinKey, Set<Text>>,
  places: Places,
  catalog: Catalog,
) -> Bool {
  finder = Finder(entry.address, places, catalog)
  embeds.get(TwinKey { address: places.moved(finder.base), content: content_of(entry) })
      is some(named)
    and finder.locate_all(entry.embeds) returns _
    and every piece in finder.locate_all(entry.embeds) { named.has(piece) }
}

proof fn embeds_reach_their_capture(
  it: Capture,
  embeds: Map<TwinKey, Set<Text>>,
  places: Places,
  catalog: Catalog,
) {
  require it.address == places.address_of(it.entry.address) and it.content == content_of(it.entry)
  require has_embeds_of(it.entry, embeds, places, catalog) and has_pieces_from(it, embeds)
  claim has_its_embeds(it, places, catalog)

  finder = Finder(it.entry.address, places, catalog)
  located = finder.locate_all(it.entry.embeds)
  references.more_pieces_name_all(finder, located, it.embeds, it.entry.embeds)
}

// On a line that has no address, references are followed from the top of the site.
fn unread_addresses(problems: [Problem], places: Places, catalog: Catalog) -> List<Text> {
  claim every problem in problems {
    if problem.address is some(written) { result.has(places.address_of(written)) }
  }

  claim every problem in problems {
    Finder(problem.address else places.home, places, catalog) returns _
  }

  claim has_unread_embeds(result, problems, places, catalog)

  var addresses = List<Text>()
  for problem in problems {
    finder = Finder(problem.address else places.home, places, catalog)
    addresses.extend(finder.locate_all(problem.embeds))
    if problem.address is some(written) { addresses.push(places.address_of(written)) }
  }

  addresses
}

// One crawler writes "sha1:ABC" where another writes "abc".
fn content_of(entry: Entry) -> Text {
  claim result == entry.fingerprint.lower_ascii()
    or entry.fingerprint.lower_ascii().cut(':').1 == result

  lowered = entry.fingerprint.lower_ascii()
  (method, some(digits)) = lowered.cut(':') else return lowered
  if method.starts_with("sha") or method == "md5" { digits } else { lowered }
}

// How many of one crawl's captures were made under a place.
pub fn Crawls.count_under(self, place: Str, side: Side) -> Int {
  @captures.count(it => it.side == side and @places.path_under(place, it.origin) is not none)
}

pub fn Crawls.count_late(self, side: Side) -> Int {
  @captures.count(it => it.side == side and it.is_late())
}

pub fn Capture.is_late(self) -> Bool { @health is :late }

pub fn Capture.is_moved(self) -> Bool { @origin != @address }

pub fn Capture.twin_key(self) -> TwinKey { TwinKey { address: @address, content: @content } }

// What a verdict on this copy is about.
pub fn Capture.subject(self) -> Subject { Subject { content: @content, reach: @reach } }

pub fn Capture.is_served_as_page(self) -> Bool { @entry.media_type.starts_with("text/html") }

// Whatever its ending, a file that embeds others is a page, unless it's a stylesheet or a script
// that wasn't served as HTML.
pub fn Capture.is_page(self) -> Bool {
  claim result or kind.of(@address) != :page
  claim result or @embeds.is_empty() or kind.of(@address) is :style | :script
  claim if @is_served_as_page() and not @embeds.is_empty() { result }

  match kind.of(@address) {
    :page => true
    :style | :script => @is_served_as_page() and not @embeds.is_empty()
    :picture | :other => not @embeds.is_empty()
  }
}
