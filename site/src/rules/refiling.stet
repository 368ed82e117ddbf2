// Choices are filed by address, and what an address means depends on the places and on the site's
// name. A choice at one that's now moved stays filed there, where the merge doesn't look, until
// it's no longer moved.
import ./address as addresses
import ./capture { Capture, Crawls }
import ./merge { Choice, Choices, CopyId }
import ./places { Places }

// The places that the decisions were filed under, and those that take over. `as_read` gives a
// line's address as it was read at the time.
pub data Change {
  was: Places,
  now: Places,
  cause: Cause = :by_hand,
  as_read: fn(Str) -> Text = addresses.as_listed,
}

// After a `rename`, no line is written with the old name, so the lines may have been rewritten.
pub type Cause = by_hand | new_guess | rename

// What has changed since the decisions were saved under this name.
pub fn since(site_name: Str, crawls: Crawls) -> Change {
  now = crawls.places
  is_renamed =
    site_name != now.host and not crawls.captures.any(it => it.origin.starts_with("//{site_name}/"))
  Change {
    was: Places { ..now, host: site_name },
    now,
    cause: if is_renamed { :rename } else { :new_guess },
  }
}

// Where a line was taken to have been captured, before the change.
pub fn Change.old_origin(self, line: Capture) -> Text {
  @was.from_the_top(@as_read(line.entry.address))
}

// A choice whose copy has left its inventory has lapsed, so it isn't counted.
pub fn count_set_aside(choices: Choices, crawls: Crawls) -> Int {
  moved = choices.keys().filter(address => crawls.places.moved(address) != address)
  if moved.is_empty() { return 0 }
  copies = copies_named_in(choices, crawls.captures)
  moved.count(address => not copies[copy_named_by(choices[address])].is_empty())
}

// A choice that has lost its address to another waits where the merge doesn't look: under the
// site's own host, or under an empty one if its line has none.
pub fn is_waiting(address: Str, host: Str) -> Bool {
  address.starts_with("//{host}/") or address.starts_with("///")
}

// The choice goes to the first of `addresses` that's free.
data Filing { choice: Choice, addresses: List<Text>, standing: Standing }

// If two choices want one address, the earlier of these gets it.
type Standing = staying | changing_host | changing_folder | waiting | lapsed

table standing_of(is_waiting: Bool, keeps_its_address: Bool, keeps_its_path: Bool) -> Standing {
  true  | _     | _     => :waiting
  false | true  | _     => :staying
  false | false | true  => :changing_host
  false | false | false => :changing_folder
}

// The same choices, for after the change.
pub fn refiled(choices: Choices, captures: [Capture], change: Change) -> Choices {
  refiled_by(choices, captures, change, (address, own, named) => match change.cause {
    // The copy may be a mirror's.
    :by_hand => if named.is_empty() { none } else { Text(own) }
    :new_guess => none
    :rename => if address == path_of(address) { namesake(address, named) } else { none }
  })
}

// `seek` says where a choice's copy is, if no line of it was captured at the choice's address.
pub fn refiled_by(
  choices: Choices,
  captures: [Capture],
  change: Change,
  seek: fn(Str, Str, [Capture]) -> Text?,
) -> Choices {
  if choices.is_empty() { return choices }
  copies = copies_named_in(choices, captures)
  filings = choices.map(
    (address, choice) => filing_of(address, choice, copies[copy_named_by(choice)], change, seek)
  )

  var filed = Choices()
  for it in filings.sorted_by(it => Int(it.standing)) {
    address = it.addresses.first_where(address => not filed.has(address)) else continue
    filed[address] = it.choice
  }

  filed
}

// `own` is the choice's address, as that will be spelled. The choice is `wanted` at another if its
// copy's line has no host, since such a line goes wherever the home does.
fn filing_of(
  address: Str,
  choice: Choice,
  named: [Capture],
  change: Change,
  seek: fn(Str, Str, [Capture]) -> Text?,
) -> Filing {
  in_full = addresses.with_host(address, change.was.host)
  own = addresses.without_host(in_full, change.now.host)
  found = named.filter_map(it => with_its_line(in_full, it, change)).first()
    else seek(address, own, named)
  wanted = found else return Filing { choice, addresses: [own, in_full], standing: :lapsed }

  standing = standing_of(is_waiting(address, change.was.host), wanted == own, wanted == address)
  if standing == :changing_host {
    Filing { choice, addresses: [wanted, addresses.with_host(wanted, ""), own], standing }
  } else {
    Filing { choice, addresses: [wanted, own, in_full], standing }
  }
}

// What this address becomes, if the copy was captured there or is its index page. A choice that's
// waiting under an empty host is known by its line's path, before the change or after it.
fn with_its_line(in_full: Str, it: Capture, change: Change) -> Text? {
  origin = change.now.spell(it.entry.address)
  for earlier in [
    addresses.with_host(change.old_origin(it), change.was.host),
    addresses.with_host(
      Places { ..change.was, host: "" }.from_the_top(change.as_read(it.entry.address)),
      "",
    ),
    addresses.with_host(Places { ..change.now, host: "" }.spell(it.entry.address), ""),
  ] {
    if in_full == earlier { return origin }
    if in_full == places.without_index_page(earlier) { return places.without_index_page(origin) }
  }

  none
}

// The address of a copy that has the same path, on any host.
pub fn namesake(address: Str, named: [Capture]) -> Text? {
  path = path_of(address)
  named.first_where(it => path_of(it.address) == path)?.address
}

fn path_of(address: Str) -> Text {
  addresses.without_host(address, address.strip_prefix("//")?.cut('/').0 else "")
}

fn copy_named_by(choice: Choice) -> CopyId {
  match choice {
    :keep(id) | :give_up(id) => id
  }
}

fn copies_named_in(choices: Choices, captures: [Capture]) -> Map<CopyId, List<Capture>> {
  var copies = Map.of(choices.values(), choice => (copy_named_by(choice), List<Capture>()))
  for it in captures {
    if edit copies.get(merge.id_of(it)) is some(same) { same.push(it) }
  }

  copies
}
