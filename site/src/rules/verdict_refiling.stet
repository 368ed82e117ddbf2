// A verdict that's apart from the rest of its content is filed by address, or under the front page.
// A change of places can alter both, so each line takes its verdict along, and they're filed anew.
import ./address as addresses
import ./capture { Capture }
import ./kind
import ./places { Places }
import ./recognize
import ./refiling { Change }
import ./verdicts { Apart, Reach, Said, Subject, Verdict, Verdicts }

pub fn refiled(verdicts: Verdicts, captures: [Capture], change: Change) -> Verdicts {
  var copies = Map.of(
    verdicts.at_front_page.keys() + verdicts.apart.keys(),
    content => (content, List<Capture>()),
  )
  for it in captures {
    if edit copies.get(it.content) is some(same) { same.push(it) }
  }

  var filed = Verdicts { by_content: copy verdicts.by_content, at_front_page: Map(), apart: Map() }
  for content, same in copies {
    // If the lines have been rewritten, they can only be read under the new name.
    is_rewritten = change.cause == :rename and not front_pages(same, change.was).values().has(true)
    said = said_of(content, same, verdicts, if is_rewritten { change.now } else { change.was })
    file(edit filed, content, said, same, change.now)
  }

  filed
}

// The addresses of these copies that are the front page by name, and whether each is judged as it.
// One that the server only ever refused isn't.
fn front_pages(copies: [Capture], places: Places) -> Map<Text, Bool> {
  var found = Map<Text, Bool>()
  for it in copies {
    address = places.address_of(it.entry.address)
    if not kind.is_front_page(address, places.home) { continue }
    found[address] = (found.get(address) else false) or not recognize.by_own_line(it).is_error()
  }

  found
}

// What's been said of each line that has this content, or that had it.
fn said_of(content: Str, copies: [Capture], verdicts: Verdicts, places: Places) -> Said {
  apart = verdicts.apart.get(content) else Map()
  var said = Said()
  for _, it in apart {
    for written, verdict in it.by_line { said[written] = verdict }
  }

  front = front_pages(copies, places)
  for it in copies {
    address = places.address_of(it.entry.address)
    reach: Reach = if apart.has(address) {
      :only_at(address)
    } else if front.get(address) == true {
      :front_page
    } else {
      :other_addresses
    }

    _ = said.get_or_insert(it.entry.address, verdicts.on(Subject { content, reach }))
  }

  // A front page that isn't listed just now may be pasted back, most likely under these names.
  if verdicts.at_front_page.get(content) is some(verdict) and front.is_empty() {
    home = addresses.full_url(places.home, places.host) else places.home
    for written in [home, "{home}index.html"] { _ = said.get_or_insert(written, verdict) }
  }

  said
}

fn file(edit filed: Verdicts, content: Str, said: Said, copies: [Capture], places: Places) {
  var by_address = Map<Text, Said>()
  for written, verdict in said {
    by_address.get_or_insert(places.address_of(written), Said())[written] = verdict
  }

  // The front page has one row, unless different things have been said of its lines.
  usual = filed.by_content.get(content)
  listed = front_pages(copies, places)
  front = by_address.keys().filter(it => listed.get(it) else kind.is_front_page(it, places.home))
  at_front = front.flat_map(address => by_address[address].values())
  if at_front.first() is some(verdict) and at_front.all(it => it == verdict) {
    if verdict != usual { filed.at_front_page[content] = verdict }
    by_address.retain((address, _) => not front.has(address))
  }

  for address, by_line in by_address {
    if by_line.all((_, verdict) => verdict == usual) { continue }
    filed.apart.get_or_insert(content, Map())[address] = Apart {
      verdict: strongest(by_line),
      by_line,
    }
  }
}

// Where verdicts meet, the safer one holds.
fn strongest(said: Said) -> Verdict? {
  given = said.values().filter_map(verdict => verdict)
  if given.has(:error) { :error } else { given.first() }
}
