// What an address means depends on the places and on the site's name. When those change, each
// choice is traced to where its copy now is, and then they take their new slots in turn.
//
// Say that a site with no name has a choice at "/a.pdf", and another at "//club.org/a.pdf". An edit
// names it club.org, so `with_its_line` traces both to "/a.pdf". The second has always meant that
// file, so `turn_of` lets it go first, and `free_slot` has the other wait by its path. Once the
// name is gone again, each is traced to an address of its own.
import ./address as addresses
import ./capture { Capture, Crawls }
import ./merge { Choice, CopyId }
import ./places { Places }
import ./slots { Filed, InFull, Slot }

// The places that the decisions were filed under, and those that take over. `as_read` gives a
// line's address as it was read at the time.
pub data Change {
  was: Places,
  now: Places,
  cause: Cause = :by_hand,
  as_read: fn(Str) -> Text = addresses.as_listed,
}

// After a `rename`, no line is written with the old name, so the lines may have been rewritten.
pub type Cause = by_hand | new_guess | rename

// What has changed since the decisions were saved under this name.
pub fn since(site_name: Str, crawls: Crawls) -> Change {
  now = crawls.places
  is_renamed =
    site_name != now.host and not crawls.captures.any(it => it.origin.starts_with("//{site_name}/"))
  Change {
    was: Places { ..now, host: site_name },
    now,
    cause: if is_renamed { :rename } else { :new_guess },
  }
}

// Where a line was taken to have been captured, before the change.
pub fn Change.old_origin(self, line: Capture) -> Text {
  @was.from_the_top(@as_read(line.entry.address))
}

// A choice at an address that's now moved stays filed there, where the merge doesn't look, until
// it's no longer moved. One whose copy has left its inventory has lapsed, so it isn't counted.
pub fn count_set_aside(filed: Filed, crawls: Crawls) -> Int {
  moved = filed.keys().filter(slot => crawls.places.moved(slot.key()) != slot.key())
  if moved.is_empty() { return 0 }
  copies = copies_named_in(filed, crawls.captures)
  moved.count(slot => not copies[filed[slot].copy_id()].is_empty())
}

// One choice on its way. It's going `to` the slot where its copy now is, unless it has lapsed.
data Filing { choice: Choice, from: Slot, to: Slot?, turn: Turn }

// The choices take their slots in this order, so of two that want one, the less disturbed gets it.
type Turn = staying | changing_host | changing_folder | waiting | lapsed

// The same choices, for after the change.
pub fn refiled(filed: Filed, captures: [Capture], change: Change) -> Filed {
  refiled_by(filed, captures, change, (slot, copies) => match change.cause {
    // The copy may be a mirror's, which was moved to this address.
    :by_hand => if copies.is_empty() { none } else { change.same_address(slot) }
    // The lines that were on the site may have been rewritten with its new name.
    :rename if slot is :holding(address) and address == path_of(address) =>
      at_a_namesake(slot, copies, change)
    :rename | :new_guess => none
  })
}

// A choice's copy is traced by its line if it can be, and otherwise by `seek`.
pub fn refiled_by(
  filed: Filed,
  captures: [Capture],
  change: Change,
  seek: fn(Slot, [Capture]) -> Slot?,
) -> Filed {
  if filed.is_empty() { return filed }
  named = copies_named_in(filed, captures)
  filings = filed.map((from, choice) => {
    copies = named[choice.copy_id()]
    to = copies.filter_map(it => with_its_line(from, it, change)).first() else seek(from, copies)
    Filing { choice, from, to, turn: turn_of(from, to, change) }
  })

  var taken = Filed()
  for filing in filings.sorted_by(it => Int(it.turn)) {
    if free_slot(filing, taken, change) is some(slot) { taken[slot] = filing.choice }
  }

  taken
}

// The slot that has the same address after the change.
pub fn Change.same_address(self, slot: Slot) -> Slot { slot.in_full(@was.host).slot(@now.host) }

// Where this line has gone, if it was captured at the slot's address.
fn with_its_line(slot: Slot, line: Capture, change: Change) -> Slot? {
  filed_at = slot.in_full(change.was.host)
  written = line.entry.address
  origin = change.now.spell(written)

  // A choice that waits by its path may have its line's from before the change, or from after it.
  address = follow(filed_at, change.old_origin(line), change.was.host, origin)
    else follow(filed_at, change.was.as_written(change.as_read(written)), "", origin)
    else follow(filed_at, change.now.as_written(addresses.as_listed(written)), "", origin)
  slots.of(try address, change.now.host)
}

// A line has gone `from` one address, which leaves out `host`, `to` another. A choice goes along if
// it was at the first, or at the folder that an index page there stands for.
fn follow(filed_at: InFull, from: Str, host: Str, to: Str) -> Text? {
  if filed_at == slots.in_full(from, host) { return to }
  is_at_folder = filed_at == slots.in_full(places.without_index_page(from), host)
  if is_at_folder { places.without_index_page(to) } else { none }
}

fn turn_of(from: Slot, to: Slot?, change: Change) -> Turn {
  wanted = to else return :lapsed
  if from is :waiting(_) { return :waiting }
  if wanted == change.same_address(from) { return :staying }

  // A line with no host goes wherever the home does.
  if wanted == from { :changing_host } else { :changing_folder }
}

fn free_slot(filing: Filing, taken: Filed, change: Change) -> Slot? {
  if filing.to is some(wanted) and not taken.has(wanted) { return wanted }

  // Another choice has that address. If this one's line has no host, it waits by that line's path.
  if filing.turn == :changing_host and filing.from is :holding(path) and addresses.is_path(path) {
    by_path = Slot.waiting(:path_only(path))
    if not taken.has(by_path) { return by_path }
  }

  // Otherwise it stays at its old address, in case its copy comes back there.
  as_before = change.same_address(filing.from)
  if not taken.has(as_before) { return as_before }

  // If that's taken too, it waits there, and with nowhere to wait it's dropped.
  filed_at = filing.from.in_full(change.was.host)
  waiting = Slot.waiting(filed_at)
  if filed_at.can_wait(change.now.host) and not taken.has(waiting) { waiting } else { none }
}

// The slot of a copy that has the same path, on any host.
pub fn at_a_namesake(slot: Slot, copies: [Capture], change: Change) -> Slot? {
  path = path_of(slot.key())
  namesake = try copies.first_where(it => path_of(it.address) == path)
  slots.of(namesake.address, change.now.host)
}

fn path_of(address: Str) -> Text {
  addresses.without_host(address, address.strip_prefix("//")?.cut('/').0 else "")
}

fn copies_named_in(filed: Filed, captures: [Capture]) -> Map<CopyId, List<Capture>> {
  var copies = Map.of(filed.values(), choice => (choice.copy_id(), List<Capture>()))
  for it in captures {
    if edit copies.get(merge.id_of(it)) is some(same) { same.push(it) }
  }

  copies
}
