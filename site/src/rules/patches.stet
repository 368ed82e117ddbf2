// The site as a strip of patches, which show what each crawl had and what was kept.
import ./capture { Capture, Side }
import ./plan { Plan }
import ./site { Files }

// The best that one crawl has to offer at one address.
pub type Offer = good | suspect | error | nothing

pub data Pattern { a: Offer, b: Offer, kept: Side?, is_mixed: Bool }

// A patch stands for `count` addresses, of which `address` is the first.
pub data Patch { key address: Text, pattern: Pattern, count: Int }

// A site with more than `most` addresses gets one patch for all that share a pattern.
pub fn of(files: Files, plan: Plan, most: Int) -> List<Patch> {
  patches = files.keys().sorted().map(address => {
    Patch { address, pattern: pattern_of(address, files[address], plan), count: 1 }
  })

  if patches.size <= most { return patches }

  var joined = Map<Pattern, Patch>()
  for patch in patches {
    joined.get_or_insert(patch.pattern, Patch { ..patch, count: 0 }).count += 1
  }

  joined.values().sorted_by(patch => {
    it = patch.pattern
    (it.kept.map(side => Int(side)) else Side.all.size, Int(it.a), Int(it.b))
  })
}

fn pattern_of(address: Str, copies: [Capture], plan: Plan) -> Pattern {
  Pattern {
    a: offer(copies, :a),
    b: offer(copies, :b),
    kept: plan.outcomes[address].kept_copy()?.side,
    is_mixed: plan.is_mixed(address),
  }
}

pub fn offer(copies: [Capture], side: Side) -> Offer {
  if copies.any(it => it.side == side and it.health == :good) { return :good }
  if copies.any(it => it.side == side and it.health is :suspect(_)) { return :suspect }
  if copies.any(it => it.side == side and it.health.is_error()) { :error } else { :nothing }
}
