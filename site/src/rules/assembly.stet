// Puts a page together from the copies that were kept, and says whether it's mixed.
import ./merge { Outcomes }

// How far apart a page's pieces may have been captured.
pub type Limit = Duration where it >= 0s

// `pieces` has the page, what it embeds, what those embed, and so on, whether kept or not.
// `spread` is the time from the first kept piece's capture to the last's.
pub data Assembly { pieces: List<Text>, spread: Duration, is_mixed: Bool }

pub fn assemble(page: Str, outcomes: Outcomes, limit: Limit) -> Assembly {
  claim is_assembled(result, page, outcomes, limit)

  pieces = pieces_of(page, outcomes)
  spread = spread_of(pieces, outcomes)
  Assembly { pieces, spread, is_mixed: spread > limit }
}

// No piece is left out, and the page is marked just when two of them are too far apart.
pub spec fn is_assembled(it: Assembly, page: Str, outcomes: Outcomes, limit: Limit) -> Bool {
  has_every_piece(it.pieces, page, outcomes)
    and it.is_mixed == any one in it.pieces {
      any other in it.pieces { are_too_far_apart(one, other, outcomes, limit) }
    }
}

pub spec fn has_every_piece(pieces: [Text], page: Str, outcomes: Outcomes) -> Bool {
  pieces.has(page) and every piece in pieces { has_embeds_of(piece, pieces, outcomes) }
}

spec fn has_embeds_of(piece: Str, pieces: [Text], outcomes: Outcomes) -> Bool {
  some(:kept(it)) = outcomes.get(piece) else return true
  every embed in it.embeds { pieces.has(embed) }
}

spec fn are_too_far_apart(one: Str, other: Str, outcomes: Outcomes, limit: Limit) -> Bool {
  some(:kept(later)) = outcomes.get(one) else return false
  some(:kept(earlier)) = outcomes.get(other) else return false
  later.entry.time - earlier.entry.time > limit
}

fn pieces_of(page: Str, outcomes: Outcomes) -> List<Text> {
  claim has_every_piece(result, page, outcomes)

  var pieces: List<Text> = [page]
  var seen = Set.of(pieces)
  var done = 0
  while done < pieces.size {
    invariant every i in 0..done { has_embeds_of(pieces[i], pieces, outcomes) }

    if outcomes.get(pieces[done]) is some(:kept(it)) { add_new(edit pieces, edit seen, it.embeds) }
    done += 1
  }

  pieces
}

fn add_new(edit pieces: List<Text>, edit seen: Set<Text>, embeds: [Text]) {
  proved require every it in seen { pieces.has(it) }
  claim every it in seen { pieces.has(it) }
  claim every embed in embeds { pieces.has(embed) }
  claim (old pieces).is_prefix_of(pieces)

  for embed in embeds {
    if seen.has(embed) { continue }
    seen.add(embed)
    pieces.push(embed)
  }
}

fn spread_of(pieces: [Text], outcomes: Outcomes) -> Duration {
  times = pieces.filter_map(piece => time_of(piece, outcomes))
  earliest = times.min() else return 0s
  latest = times.max() else return 0s
  latest - earliest
}

pub fn time_of(piece: Str, outcomes: Outcomes) -> Moment? {
  some(:kept(it)) = outcomes.get(piece) else return none
  it.entry.time
}
