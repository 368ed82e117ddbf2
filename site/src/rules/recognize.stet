// Recognizes error pages that were saved as though they were content. An inventory doesn't have
// the files themselves, so this goes by each line's own facts, and by fingerprints that repeat.
import ./capture { Capture, TwinKey }
import ./health { Health, Sign }
import ./kind { Kind }
import ./reaches
import ./titles
import ./verdicts { Subject, Verdict, Verdicts }

// Two pages may be copies of each other, but three seldom are.
const stems_for_an_error = 3

// A copy is suspect if another is more than this many times its size.
const shrink_factor = 4

// Where one content has been seen.
type Sightings {
  addresses: Set<Text> = Set(),
  stems: Set<Text> = Set(),
  kinds: Set<Kind> = Set(),
  error_at: Text? = none,
}

// Returns the same captures, each with its health, and the reach of a verdict on it. `home` is the
// folder that has the front page.
pub fn judge(captures: [Capture], home: Str, verdicts: Verdicts) -> List<Capture> {
  claim result.size == captures.size
  claim every i in 0..captures.size {
    result[i] == Capture { ..captures[i], health: result[i].health, reach: result[i].reach }
  }

  // No verdict changes whether a copy is late.
  claim every i, it in captures { result[i].is_late() == it.is_late() }

  // Only the volunteer's word makes a copy count for more than its line, or a twin's, allows.
  claim every it in result { answers_to_its_line(it, verdicts) }
  claim every it in result { answers_to_its_twins(it, captures, verdicts) }

  // A copy with no sign against it is good, unless the volunteer says that it isn't.
  claim every i, it in captures {
    if has_no_sign(it, captures) and not verdicts.calls_an_error(it.content) {
      result[i].health == :good
    }
  }

  // Each copy goes by the verdict on its own reach, or else by the evidence.
  claim if by_evidence(captures, home) returns found {
    (every i, it in captures {
      result[i].health == overruled(found[i], verdicts.on(result[i].subject()))
        and result[i].reach == reaches.reach_of(it, captures, home, found, verdicts)
    }) and reaches.sets_front_pages_apart(captures, home, found, result.map(it => it.reach))
  }

  found = by_evidence(captures, home)
  reach_at = reaches.of_all(captures, home, found, verdicts)
  List.filled_by(captures.size, i => {
    it = captures[i]
    reach = reach_at[i]
    health = overruled(found[i], verdicts.on(Subject { content: it.content, reach }))
    Capture { ..it, health, reach }
  })
}

fn overruled(found: Health, verdict: Verdict?) -> Health {
  if found is :late { return found }
  match verdict {
    some(:real) => :good
    some(:error) => :error(:marked_by_hand)
    none => found
  }
}

// Only the volunteer's word can make a copy count for more than its own line allows.
pub spec fn answers_to_its_line(it: Capture, verdicts: Verdicts) -> Bool {
  if verdicts.on(it.subject()) == some(:real) { return true }
  match it.health {
    :good => has_clean_line(it)
    :suspect(_) => not is_plainly_an_error(it)
    :error(_) | :late => true
  }
}

// The same goes for what a twin's line says.
pub spec fn answers_to_its_twins(it: Capture, captures: [Capture], verdicts: Verdicts) -> Bool {
  if it.health == :good and is_tainted(it.twin_key(), captures) {
    verdicts.on(it.subject()) == some(:real)
  }
}

spec fn is_tainted(twins: TwinKey, captures: [Capture]) -> Bool {
  any it in captures { it.twin_key() == twins and taints_its_twins(it) }
}

// A web page at the address of a picture or an asset.
spec fn is_disguised(it: Capture) -> Bool {
  it.is_served_as_page() and (kind.is_asset(it.address) or kind.of(it.address) == :picture)
}

// Its own line gives it away as an error page.
pub spec fn is_plainly_an_error(it: Capture) -> Bool {
  (it.entry.status is some(status) and status is not 200..=299 | 304)
    or titles.tone(it.entry.title) == :error
    or it.entry.marks.has(:error_page)
    or (it.is_served_as_page() and kind.of(it.address) == :picture)
}

// An earlier merge called it an error page or a suspect.
spec fn is_marked(it: Capture) -> Bool {
  it.entry.marks.has(:error_page) or it.entry.marks.has(:suspect)
}

// What this line says of its copy is true of all its twins.
pub spec fn taints_its_twins(it: Capture) -> Bool {
  not it.is_late()
    and (it.entry.marks.has(:suspect) or (it.is_served_as_page() and kind.is_asset(it.address)))
}

// Its own line says nothing against it.
pub spec fn has_clean_line(it: Capture) -> Bool {
  it.entry.status is none | some(200..=205 | 207..=299)
    and it.entry.size > 0
    and titles.tone(it.entry.title) == :plain
    and not is_disguised(it)
    and not is_marked(it)
}

// Nor does any other line. Its content is at no other address, and is nowhere an error page, no
// twin taints it, and it isn't under a quarter of a clean copy's size. Late lines don't count.
pub spec fn has_no_sign(it: Capture, captures: [Capture]) -> Bool {
  opaque

  has_clean_line(it) and not it.is_late() and every other in captures {
    if other.is_late() {
      true
    } else if other.content == it.content {
      other.address == it.address and not is_plainly_an_error(other) and not taints_its_twins(other)
    } else if other.address == it.address and has_clean_line(other) {
      it.entry.size >= other.entry.size / 4
    }
  }
}

// Each capture's health before any verdict.
pub fn by_evidence(captures: [Capture], home: Str) -> List<Health> {
  claim result.size == captures.size
  claim every i, it in captures {
    if has_no_sign(it, captures) { result[i] == :good }
  }

  claim every i, it in captures {
    if is_plainly_an_error(it) { result[i] is :error(_) | :late }
  }

  // Nothing else makes an error page of the front page.
  claim every i, it in captures {
    if result[i] is :error(_) and kind.is_front_page(it.address, home) { is_plainly_an_error(it) }
  }

  claim every i, it in captures { (result[i] is :late) == it.is_late() }

  claim every i, it in captures {
    if result[i] == :good {
      has_clean_line(it) and not is_tainted(it.twin_key(), captures)
    }
  }

  sightings = sightings_of(captures)
  taints = taints_in(captures)
  found = captures.map(it => {
    if it.is_late() { return Health.late }
    at_least_suspect(taints.get(it.twin_key()), by_signs(it, home, sightings[it.content]))
  })

  largest = largest_good_copies(captures, found)
  List.filled_by(captures.size, i => {
    it = captures[i]
    if found[i] == :good { by_size(it, largest[it.address]) } else { found[i] }
  })
}

fn sightings_of(captures: [Capture]) -> Map<Text, Sightings> {
  claim every content, seen in result { accuses_no_innocent(seen, content, captures) }

  var sightings = Map<Text, Sightings>()
  for it in captures {
    invariant every content, seen in sightings { accuses_no_innocent(seen, content, captures) }

    if it.is_late() { continue }
    edit seen = sightings.get_or_insert(it.content, Sightings {})
    seen.addresses.add(it.address)
    seen.stems.add(kind.stem(it.address))
    seen.kinds.add(kind.of(it.address))
    if seen.error_at is none and by_own_line(it).is_error() { seen.error_at = it.address }
  }

  sightings
}

// Nothing has been noted against a copy that has no sign against it.
spec fn accuses_no_innocent(seen: Sightings, content: Str, captures: [Capture]) -> Bool {
  every it in captures {
    if it.content == content and has_no_sign(it, captures) { is_only_at(it.address, seen) }
  }
}

spec fn is_only_at(address: Str, seen: Sightings) -> Bool {
  seen.error_at is none
    and (seen.addresses.size == 0 or (seen.addresses.size == 1 and seen.addresses.has(address)))
    and (seen.stems.size == 0 or (seen.stems.size == 1 and seen.stems.has(kind.stem(address))))
}

fn by_signs(it: Capture, home: Str, seen: Sightings) -> Health {
  own = by_own_line(it)
  if own.is_error() { return own }

  // All empty files share a fingerprint, so that says nothing about them.
  if it.entry.size == 0 { return :suspect(:empty) }
  match by_company(seen) {
    // Some servers answer every missing address with the front page, which is still real there.
    :error(sign) if kind.is_front_page(it.address, home) => :suspect(sign)
    :good => own
    shared => shared
  }
}

pub fn by_own_line(it: Capture) -> Health {
  claim result.is_error() == is_plainly_an_error(it)

  if it.entry.marks.has(:error_page) { return :error(:earlier_error) }
  status = it.entry.status else 200
  if status < 200 or (status >= 300 and status != 304) { return :error(:status(status)) }
  tone = titles.tone(it.entry.title)
  if tone == :error { return :error(:title) }
  if it.is_served_as_page() and kind.of(it.address) == :picture { return :error(:page_as_picture) }

  // These two answers hold only a part of the file, or none of it.
  if status is 206 | 304 { return :suspect(:status(status)) }
  if tone == :odd { :suspect(:title) } else { :good }
}

fn by_company(seen: Sightings) -> Health {
  if seen.error_at is some(address) { return :error(:same_as_error(address)) }

  // A picture is often copied from folder to folder, so that alone is weaker evidence.
  is_unlikely = seen.kinds.has(:page) or seen.kinds.size > 1
  repeated = Sign.repeated(seen.addresses.size)
  if is_unlikely and seen.stems.size >= stems_for_an_error { return :error(repeated) }
  if is_unlikely and seen.stems.size > 1 { return :suspect(repeated) }
  if seen.addresses.size >= stems_for_an_error { :suspect(repeated) } else { :good }
}

// The signs that tell against every twin.
fn taints_in(captures: [Capture]) -> Map<TwinKey, Sign> {
  claim every it in captures {
    if taints_its_twins(it) { result.has(it.twin_key()) }
  }

  claim every twins, _ in result { is_tainted(twins, captures) }

  var taints = Map<TwinKey, Sign>()
  for it in captures {
    if it.is_late() { continue }
    if it.entry.marks.has(:suspect) {
      taints[it.twin_key()] = :earlier_suspect
    } else if it.is_served_as_page() and kind.is_asset(it.address) {
      // Some servers mislabel real files, so this isn't an error page.
      _ = taints.get_or_insert(it.twin_key(), :page_as_asset)
    }
  }

  taints
}

// A taint makes a suspect, unless other evidence makes an error page.
fn at_least_suspect(taint: Sign?, otherwise: Health) -> Health {
  if taint is some(sign) and not otherwise.is_error() { :suspect(sign) } else { otherwise }
}

// An error page may be far larger than the file that it replaced, so only good copies count.
fn largest_good_copies(captures: [Capture], found: [Health]) -> Map<Text, Capture> {
  claim every address, it in result {
    it.address == address
      and any i in 0..min(captures.size, found.size) { captures[i] == it and found[i] == :good }
  }

  var largest = Map<Text, Capture>()
  for i, it in captures {
    if found[i] != :good { continue }
    if it.entry.size > (largest.get(it.address)?.entry.size else -1) { largest[it.address] = it }
  }

  largest
}

fn by_size(it: Capture, largest: Capture) -> Health {
  is_shrunken = it.content != largest.content and it.entry.size < largest.entry.size / shrink_factor
  if is_shrunken { :suspect(:shrunken(largest.entry.size)) } else { :good }
}
