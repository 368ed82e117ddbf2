// Where each choice is filed. An address has room for one, so if a change of the places or of the
// site's name brings two together, one of them waits.
import ./address as addresses
import ./merge { Choice, Choices }
import ./places { Places }

// The merge only sees a choice that's `holding` its address. One that's `waiting` remembers the
// address with its host, as in "//club.org/a.pdf", or just the path if its line has no host.
pub type Slot = holding(address: Text) | waiting(in_full: Text) | waiting_by_path(path: Text)
pub type Filed = Map<Slot, Choice>

pub fn holding(filed: Filed) -> Choices {
  claim every address: Text { result.get(address) == filed.get(:holding(address)) }

  var choices = Choices()
  for slot, choice in filed {
    if slot is :holding(address) { choices[address] = choice }
  }

  choices
}

pub fn Slot.address(self) -> Text {
  match self {
    :holding(address) | :waiting(address) | :waiting_by_path(address) => address
  }
}

// The address with its host, which means the same whatever the site is called. It's a path if no
// host is known.
pub fn Slot.in_full(self, site_host: Str) -> Text {
  if self is :holding(address) { addresses.in_full(address, site_host) } else { @address() }
}

// The slot for an address in full. A path isn't known to be on a site that has a name, so it waits.
pub fn at(in_full: Str, site_host: Str) -> Slot {
  if addresses.is_path(in_full) and not site_host.is_empty() { return :waiting_by_path(in_full) }
  :holding(addresses.without_host(in_full, site_host))
}

// Where a choice waits if that slot is taken. Only the site's own addresses have such a slot.
pub fn behind(in_full: Str, site_host: Str) -> Slot? {
  if addresses.is_path(in_full) { return :waiting_by_path(in_full) }
  if in_full.starts_with("//{site_host}/") { :waiting(in_full) } else { none }
}

pub fn Slot.is_moved(self, given: Places) -> Bool {
  match self {
    :holding(address) | :waiting(address) => given.moved(address) != address
    // With no host, it's under no mirror.
    :waiting_by_path(path) => given.moves_index_pages and places.without_index_page(path) != path
  }
}
