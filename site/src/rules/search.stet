// Looks for a copy of each file such that few pages are mixed.
//
// Every file starts at its latest copy, and only ever steps back. So a page's earliest piece can't
// get any later, and a piece that's too late for it has to step back. That may upset other pages,
// which are mended in the same way. Pages are taken on one at a time, and one that can't be made
// whole without breaking an earlier one is left mixed.

// Files are known by their positions. A file's versions come latest first, and a hole has none.
pub data Version { time: Int, embeds: List<Int> }
pub data Puzzle { files: List<List<Version>>, pages: List<Int>, limit: Int }

// `parent` is where the piece that embeds this one is, in the same list.
type Piece { file: Int, parent: Int? }

type Search {
  picks: List<Int>,
  is_taken_on: List<Bool>,
  // The pages that each file has been seen in.
  users: List<Set<Int>>,
  // Each file that has stepped back for the page in hand, and where it was.
  steps: List<(Int, Int)> = [],
  // The page that last refused a step is likely to refuse the next, so it's asked first.
  last_blocker: Int = -1,
}

// Pages that are taken on early get their way. This tries it from both ends, and returns the
// order that leaves fewer mixed.
pub fn best_order(puzzle: Puzzle) -> List<Int> {
  latest = List.filled(puzzle.files.size, 0)
  whole_first = puzzle.pages.sorted_by(page => {
    (earliest, last) = span(puzzle, latest, pieces_of(puzzle, latest, page))
    (last - earliest > puzzle.limit, -earliest)
  })

  whole_last = whole_first.reversed()
  mixed = mixed_count(puzzle, solve(puzzle, whole_first))
  if mixed > 0 and mixed_count(puzzle, solve(puzzle, whole_last)) < mixed { return whole_last }
  whole_first
}

// Returns which version of each file to keep, taking on the pages in this order.
pub fn solve(puzzle: Puzzle, pages: [Int]) -> List<Int> {
  count = puzzle.files.size
  var search = Search {
    picks: List.filled(count, 0),
    is_taken_on: List.filled(count, false),
    users: List.filled(count, Set<Int>()),
  }

  for page in pages {
    search.steps.clear()
    search.is_taken_on[page] = true
    if search.settle(puzzle, page) { continue }
    search.is_taken_on[page] = false
    for (file, pick) in reverse search.steps { search.picks[file] = pick }
  }

  for page in pages {
    if not search.is_taken_on[page] { search.make_the_best_of(puzzle, page) }
  }

  search.picks
}

// A page stays mixed, but the pieces that no other page has a claim to can still be close to it.
fn Search.make_the_best_of(edit self, puzzle: Puzzle, page: Int) {
  page_time = puzzle.files[page][@picks[page]].time
  for piece in pieces_of(puzzle, @picks, page) {
    if @users[piece.file].any(user => @is_taken_on[user]) { continue }
    versions = puzzle.files[piece.file]
    for pick, version in versions {
      best = versions[@picks[piece.file]]
      if (version.time - page_time).abs() < (best.time - page_time).abs() {
        @picks[piece.file] = pick
      }
    }
  }

  for piece in pieces_of(puzzle, @picks, page) { @users[piece.file].add(page) }
  @is_taken_on[page] = true
}

// Mends this page, and every page that's upset along the way. Returns false if one can't be.
fn Search.settle(edit self, puzzle: Puzzle, first: Int) -> Bool {
  var waiting: List<Int> = [first]
  while waiting.pop() is some(page) {
    if not @is_taken_on[page] { continue }
    steps_before = @steps.size
    if not @mend(puzzle, page) {
      if page != first { @last_blocker = page }
      return false
    }

    for (file, _) in @steps[steps_before..] {
      for user in @users[file] { waiting.push(user) }
      if @users[file].has(@last_blocker) { waiting.push(@last_blocker) }
    }
  }

  true
}

// Steps back the pieces that are too late for this page's earliest.
fn Search.mend(edit self, puzzle: Puzzle, page: Int) -> Bool {
  pieces = pieces_of(puzzle, @picks, page)
  deadline = span(puzzle, @picks, pieces).0 + puzzle.limit
  for piece in pieces { @users[piece.file].add(page) }

  for piece in pieces {
    versions = puzzle.files[piece.file]
    current = versions[@picks[piece.file]]
    if current.time <= deadline { continue }
    pick =
      versions.find_where(it => it.time <= deadline) else return @do_without(puzzle, pieces, piece)
    @step(piece.file, pick)

    // The page now has other pieces, and will be looked at afresh.
    if versions[pick].embeds != current.embeds { break }
  }

  true
}

// A piece has no early copy, but an earlier version of what embeds it may not need it.
fn Search.do_without(edit self, puzzle: Puzzle, pieces: [Piece], unwanted: Piece) -> Bool {
  var child = unwanted
  while child.parent is some(at) {
    parent = pieces[at]
    versions = puzzle.files[parent.file]
    for pick in @picks[parent.file] + 1..versions.size {
      if versions[pick].embeds.has(child.file) { continue }
      @step(parent.file, pick)
      return true
    }

    child = parent
  }

  false
}

fn Search.step(edit self, file: Int, pick: Int) {
  @steps.push((file, @picks[file]))
  @picks[file] = pick
}

fn pieces_of(puzzle: Puzzle, picks: [Int], page: Int) -> List<Piece> {
  var pieces: List<Piece> = [Piece { file: page, parent: none }]
  var seen = Set.of([page])
  var at = 0
  while at < pieces.size {
    file = pieces[at].file
    for embed in puzzle.files[file][picks[file]].embeds {
      if seen.has(embed) or puzzle.files[embed].is_empty() { continue }
      seen.add(embed)
      pieces.push(Piece { file: embed, parent: at })
    }

    at += 1
  }

  pieces
}

// The times of the earliest piece and of the latest.
fn span(puzzle: Puzzle, picks: [Int], pieces: [Piece]) -> (Int, Int) {
  times = pieces.map(piece => puzzle.files[piece.file][picks[piece.file]].time)
  earliest = times.min() else panic("a page is its own first piece")
  (earliest, times.max() else earliest)
}

fn mixed_count(puzzle: Puzzle, picks: [Int]) -> Int {
  puzzle.pages.count(page => {
    (earliest, latest) = span(puzzle, picks, pieces_of(puzzle, picks, page))
    latest - earliest > puzzle.limit
  })
}
