// The whole merge: what's kept, what's missing and which pages are mixed or unchecked.
import ./assembly { Assembly, Limit }
import ./capture { Capture, Side }
import ./kind
import ./merge { Choices, Outcomes }
import ./propose { Era }
import ./site { Files }

// `kept` and `holes` are addresses, in order. `unknown` has the kept pages and stylesheets whose
// own pieces aren't known. `order` is the search's, which takes long to find.
pub data Plan {
  outcomes: Outcomes,
  kept: List<Text>,
  holes: List<Text>,
  pages: Map<Text, Assembly>,
  unknown: Set<Text>,
  order: List<Int> = [],
}

// A plan that differs from another only in its choices can be given that one's order.
pub fn make(
  files: Files,
  choices: Choices,
  limit: Limit,
  era: Era,
  known_order: [Int]? = none,
) -> Plan {
  claim every address: Text {
    times_listed(address, result) == if files.has(address) { 1 } else { 0 }
  }

  claim every address in result.kept { result.outcomes.get(address) is some(:kept(_)) }
  claim every address in result.holes { result.outcomes.get(address) is some(:hole(_)) }
  claim every address, copies in files {
    result.outcomes.get(address) is some(outcome)
      and merge.is_fair(outcome, copies, choices.get(address))
  }

  claim every address, outcome in result.outcomes {
    if outcome is :kept(it) { files.get(address) is some(copies) and copies.has(it) }
  }

  claim has_every_page(result.pages, result.outcomes, limit)
  claim has_every_unknown(result.unknown, files, result.outcomes)

  order: List<Int> = known_order else propose.usual_order(files, limit, era)
  outcomes = merge.merge(files, choices, propose.wishes(files, choices, limit, era, order))
  (kept, holes) = list_addresses(outcomes)
  unknown = unknown_in(files, outcomes)
  Plan { kept, holes, pages: assemble_pages(outcomes, limit), outcomes, unknown, order }
}

fn list_addresses(outcomes: Outcomes) -> (List<Text>, List<Text>) {
  claim every address: Text {
    result.0.count(it => it == address) + result.1.count(it => it == address)
      == if outcomes.has(address) { 1 } else { 0 }
  }

  claim every address in result.0 { outcomes.get(address) is some(:kept(_)) }
  claim every address in result.1 { outcomes.get(address) is some(:hole(_)) }

  var kept = List<Text>(), holes = List<Text>()
  for address, outcome in outcomes {
    invariant every done: Text {
      kept.count(it => it == done) + holes.count(it => it == done)
        == if outcomes.has(done) and not _rest.has(done) { 1 } else { 0 }
    }

    // Each address is in the list that matches its outcome.
    invariant every done in kept { outcomes.get(done) is some(:kept(_)) }
    invariant every done in holes { outcomes.get(done) is some(:hole(_)) }

    if outcome is :kept(_) { kept.push(address) } else { holes.push(address) }
  }

  (kept.sorted(), holes.sorted())
}

pub spec fn times_listed(address: Str, plan: Plan) -> Int {
  plan.kept.count(it => it == address) + plan.holes.count(it => it == address)
}

pub spec fn has_every_page(pages: Map<Text, Assembly>, outcomes: Outcomes, limit: Limit) -> Bool {
  (every address, outcome in outcomes {
    if outcome is :kept(it) and it.is_page() { pages.has(address) }
  }) and every address, page in pages { assembly.is_assembled(page, address, outcomes, limit) }
}

fn assemble_pages(outcomes: Outcomes, limit: Limit) -> Map<Text, Assembly> {
  claim has_every_page(result, outcomes, limit)

  var pages = Map<Text, Assembly>()
  for address, outcome in outcomes {
    invariant every done, fate in outcomes {
      if not _rest.has(done) and fate is :kept(it) and it.is_page() { pages.has(done) }
    }

    invariant every done, page in pages { assembly.is_assembled(page, done, outcomes, limit) }

    if outcome is :kept(it) and it.is_page() {
      pages[address] = assembly.assemble(address, outcomes, limit)
    }
  }

  pages
}

pub spec fn has_every_unknown(unknown: Set<Text>, files: Files, outcomes: Outcomes) -> Bool {
  every address: Text { unknown.has(address) == is_unknown(address, files, outcomes) }
}

// No line of this copy, or of an identical one, says all that it embeds.
spec fn is_unknown(address: Str, files: Files, outcomes: Outcomes) -> Bool {
  some(:kept(it)) = outcomes.get(address) else return false
  is_page_or_stylesheet(it) and files.get(address) is some(copies) and every twin in copies {
    if twin.content == it.content { not twin.entry.has_known_pieces() }
  }
}

fn is_page_or_stylesheet(it: Capture) -> Bool { it.is_page() or kind.of(it.address) == :style }

fn unknown_in(files: Files, outcomes: Outcomes) -> Set<Text> {
  claim has_every_unknown(result, files, outcomes)

  var unknown = Set<Text>()
  for address, copies in files {
    some(:kept(it)) = outcomes.get(address) else continue
    is_known = copies.any(twin => twin.content == it.content and twin.entry.has_known_pieces())
    if not is_known and is_page_or_stylesheet(it) { unknown.add(address) }
  }

  unknown
}

pub fn Plan.is_mixed(self, address: Str) -> Bool { @pages.get(address)?.is_mixed else false }

pub fn Plan.mixed_pages(self) -> List<Text> { @kept.filter(address => @is_mixed(address)) }

pub fn Plan.is_unchecked(self, page: Str) -> Bool {
  @pages.get(page) is some(assembled) and assembled.pieces.any(piece => @unknown.has(piece))
}

pub fn Plan.kept_from(self, side: Side) -> Int {
  @kept.count(address => @outcomes[address].kept_copy()?.side == side)
}

// The other pages that this file is a piece of.
pub fn Plan.pages_using(self, address: Str) -> List<Text> {
  @kept.filter(page => page != address and (@pages.get(page)?.pieces.has(address) else false))
}

pub fn Plan.missing_pieces(self, page: Str) -> Int {
  assembled = @pages.get(page) else return 0
  assembled.pieces.count(piece => @outcomes.get(piece) is some(:hole(_)))
}
