// Choices are filed by address, and what an address means depends on the places. A choice at one
// that's now moved stays filed there, where the merge doesn't look, until it's no longer moved.
import ./address as addresses
import ./capture { Capture, Crawls }
import ./merge { Choice, Choices, CopyId }
import ./places { Places }

// A choice whose copy has left its inventory has lapsed, so it isn't counted.
pub fn count_set_aside(choices: Choices, crawls: Crawls) -> Int {
  moved = choices.keys().filter(address => crawls.places.moved(address) != address)
  if moved.is_empty() { return 0 }
  copies = by_id(crawls.captures)
  moved.count(address => copies.has(copy_named_by(choices[address])))
}

// `own` is a choice's address, as that will be spelled. The choice is `wanted` at another if its
// copy's line has no host, since such a line goes wherever the home does.
data Filing { choice: Choice, own: Text, wanted: Text, standing: Standing }

// If two choices want one address, the earlier of these gets it, and the other waits at its own.
type Standing = staying | changing_host | changing_folder | lapsed

table standing_of(is_lapsed: Bool, keeps_its_address: Bool, keeps_its_path: Bool) -> Standing {
  true  | _     | _     => :lapsed
  false | true  | _     => :staying
  false | false | true  => :changing_host
  false | false | false => :changing_folder
}

// The same choices, for when the crawls' places give way to `then`.
pub fn refiled(choices: Choices, crawls: Crawls, then: Places) -> Choices {
  copies = by_id(crawls.captures)
  filings = choices.map((address, choice) => {
    filing_of(address, choice, copies.get(copy_named_by(choice)) else [], crawls.places, then)
  })

  var filed = Choices()
  for it in filings.sorted_by(it => Int(it.standing)) {
    address = if filed.has(it.wanted) { it.own } else { it.wanted }
    if not filed.has(address) { filed[address] = it.choice }
  }

  filed
}

fn filing_of(address: Str, choice: Choice, named: [Capture], now: Places, then: Places) -> Filing {
  own = addresses.without_host(addresses.with_host(address, now.host), then.host)
  wanted = named.filter_map(it => with_its_line(address, it, then)).first() else own

  // A choice may have been left behind when an edit changed the guess at the site's name.
  is_lapsed = named.is_empty() or addresses.without_host(address, now.host) != address
  standing = standing_of(is_lapsed, wanted == own, wanted == address)

  Filing { choice, own, wanted, standing }
}

// What this address becomes, if the copy was captured there or is its index page.
fn with_its_line(address: Str, it: Capture, then: Places) -> Text? {
  origin = then.spell(it.entry.address)
  if address == it.origin { return origin }
  if address == places.without_index_page(it.origin) {
    places.without_index_page(origin)
  } else {
    none
  }
}

fn copy_named_by(choice: Choice) -> CopyId {
  match choice {
    :keep(id) | :give_up(id) => id
  }
}

fn by_id(captures: [Capture]) -> Map<CopyId, List<Capture>> {
  var copies = Map<CopyId, List<Capture>>()
  for it in captures { copies.get_or_insert(merge.id_of(it), []).push(it) }
  copies
}
