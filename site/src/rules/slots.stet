// Where each choice is filed. An address has room for one, so if a change of the places or of the
// site's name brings two together, one of them waits.
import ./address as addresses
import ./merge { Choice, Choices }
import ./site { Files }

pub type Slot = holding(address: Text) | waiting(InFull)
pub type Filed = Map<Slot, Choice>

// An address in a form that means the same whatever the site is called. That's with its host, as in
// "//club.org/a.pdf", or as a path if no host is known.
pub type InFull = with_host(Text) | path_only(Text)

pub fn in_full(address: Str, site_host: Str) -> InFull {
  whole = addresses.with_host(address, site_host)
  if whole.starts_with("///") {
    :path_only(addresses.without_host(whole, ""))
  } else {
    :with_host(whole)
  }
}

pub fn Slot.in_full(self, site_host: Str) -> InFull {
  match self {
    :holding(address) => in_full(address, site_host)
    :waiting(address) => address
  }
}

// The slot at this address. A path isn't known to be on a site that has a name, so there it waits.
pub fn InFull.slot(self, site_host: Str) -> Slot {
  match self {
    :with_host(address) => :holding(addresses.without_host(address, site_host))
    :path_only(path) => if site_host.is_empty() { :holding(path) } else { :waiting(self) }
  }
}

// Another host's address has no slot to wait in.
pub fn InFull.can_wait(self, site_host: Str) -> Bool {
  match self {
    :with_host(address) => address.starts_with("//{site_host}/")
    :path_only(_) => true
  }
}

// What a slot is saved under. A waiting one has the host that the site's addresses leave out, or an
// empty one.
pub fn Slot.key(self) -> Text {
  match self {
    :holding(address) | :waiting(:with_host(address)) => address
    :waiting(:path_only(path)) => "//{path}"
  }
}

// The slot for a saved key, or for one of the site's addresses. Such an address only gets a waiting
// slot if it's malformed, and so was left as it was written.
pub fn of(key: Str, site_host: Str) -> Slot {
  if key.starts_with("///") or key.starts_with("//{site_host}/") {
    :waiting(in_full(key, site_host))
  } else {
    :holding(key)
  }
}

// The choices that the merge goes by. One that waits isn't among them, unless its slot is that of a
// malformed address.
pub fn in_force(filed: Filed, files: Files) -> Choices {
  claim every address, choice in result {
    any slot, it in filed { slot.key() == address and it == choice }
  }

  var choices = Choices()
  for slot, choice in filed {
    if slot is :holding(_) or files.has(slot.key()) { choices[slot.key()] = choice }
  }

  choices
}
