// Works out each copy's reach, which says what other copies a verdict on it is about.
import ./capture { Capture, TwinKey }
import ./health { Health }
import ./kind
import ./recognize
import ./verdicts { Reach, Verdicts }

// The copies whose address is a front page's by its name, and whether each is judged as the front
// page. An /index.html that the server only ever refused is just one more missing address.
pub type FrontPages = Map<TwinKey, Bool>

// `address_of` lets this be asked under other places than the copies were collected with. A late
// copy counts, so that a verdict is about the same copies whatever the date.
pub fn front_pages(copies: [Capture], home: Str, address_of: fn(Capture) -> Text) -> FrontPages {
  claim every it in copies {
    if kind.is_front_page(address_of(it), home) and not recognize.is_plainly_an_error(it) {
      result.get(TwinKey { address: address_of(it), content: it.content }) == true
    }
  }

  claim every twins, is_judged_so in result {
    kind.is_front_page(twins.address, home)
      and if is_judged_so {
        any it in copies {
          address_of(it) == twins.address
            and it.content == twins.content
            and not recognize.is_plainly_an_error(it)
        }
      }
  }

  var found = FrontPages()
  for it in copies {
    address = address_of(it)
    if not kind.is_front_page(address, home) { continue }
    edit is_judged_so = found.get_or_insert(TwinKey { address, content: it.content }, false)
    if not recognize.by_own_line(it).is_error() { is_judged_so = true }
  }

  found
}

// The front page is judged apart from its content's other copies if that's a suspect there. If
// their verdicts differ, it stays apart however the inventories are edited.
pub fn of(
  twins: TwinKey,
  front: FrontPages,
  verdicts: Verdicts,
  is_suspect_at_front: Bool = false,
) -> Reach {
  if verdicts.has_exception(twins.content, :address(twins.address)) {
    return :only(:address(twins.address))
  }

  if not is_suspect_at_front and not verdicts.has_exception(twins.content, :front_page) {
    return :everywhere
  }

  if front.get(twins) == true { :only(:front_page) } else { :other_addresses }
}

// `found` has each capture's health before any verdict.
pub fn of_all(captures: [Capture], home: Str, found: [Health], verdicts: Verdicts) -> List<Reach> {
  require found.size == captures.size
  proved require every i, it in captures {
    if found[i] is :suspect(_) { not recognize.is_plainly_an_error(it) }
  }

  claim result.size == captures.size and sets_front_pages_apart(captures, home, found, result)
  claim every i, it in captures { result[i] == reach_of(it, captures, home, found, verdicts) }

  var suspects = Set<Text>()
  for i, it in captures {
    invariant every content in suspects { has_suspect_front_page(content, captures, home, found) }
    invariant every j, seen in captures[..i] {
      if found[j] is :suspect(_) and kind.is_front_page(seen.address, home) {
        suspects.has(seen.content)
      }
    }

    if found[i] is :suspect(_) and kind.is_front_page(it.address, home) { suspects.add(it.content) }
  }

  front = front_pages(captures, home, it => it.address)
  captures.map(
    it => of(it.twin_key(), front, verdicts, is_suspect_at_front: suspects.has(it.content))
  )
}

pub spec fn reach_of(
  it: Capture,
  captures: [Capture],
  home: Str,
  found: [Health],
  verdicts: Verdicts,
) -> Reach {
  if verdicts.has_exception(it.content, :address(it.address)) { return :only(:address(it.address)) }
  is_split = has_suspect_front_page(it.content, captures, home, found)
    or verdicts.has_exception(it.content, :front_page)
  if not is_split { return :everywhere }
  if is_the_front_page(it.twin_key(), captures, home) {
    :only(:front_page)
  } else {
    :other_addresses
  }
}

spec fn has_suspect_front_page(
  content: Str,
  captures: [Capture],
  home: Str,
  found: [Health],
) -> Bool {
  any i, it in captures {
    it.content == content
      and kind.is_front_page(it.address, home)
      and found.get(i) is some(:suspect(_))
  }
}

spec fn is_the_front_page(twins: TwinKey, captures: [Capture], home: Str) -> Bool {
  kind.is_front_page(twins.address, home) and any it in captures {
    it.twin_key() == twins and not recognize.is_plainly_an_error(it)
  }
}

// Only a front page has that reach. A suspect one always does, unless its address has an exception,
// and no other copy's reach covers it.
pub spec fn sets_front_pages_apart(
  captures: [Capture],
  home: Str,
  found: [Health],
  reaches: [Reach],
) -> Bool {
  every i, it in captures {
    if not kind.is_front_page(it.address, home) {
      if reaches[i] is :only(location) { location == :address(it.address) }
    } else if found[i] is :suspect(_) {
      (reaches[i] == :only(:front_page) or reaches[i] == :only(:address(it.address)))
        and every j, other in captures {
          if other.content == it.content { reaches[j] != :everywhere }
        }
    }
  }
}
