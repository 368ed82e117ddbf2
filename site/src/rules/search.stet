// Looks for a copy of each file such that few pages are mixed.
//
// Every file starts at its latest copy, and only ever steps back. So a page's earliest piece can't
// get any later, and a piece that's too late for it has to step back. That may upset other pages,
// which are mended in the same way. Pages are taken on one at a time, and one that can't be made
// whole without breaking an earlier one is left mixed.

// Files are known by their positions. A file's versions come latest first, and a hole has none.
pub data Version { time: Int, embeds: List<Int> }
pub data Puzzle { files: List<List<Version>>, pages: List<Int>, limit: Int }

// `parent` is where the piece that embeds this one is, in the same list.
type Piece { file: Int, parent: Int? }

type Search {
  picks: List<Int>,
  is_taken_on: List<Bool>,
  // The pages that each file has been seen in, and the files that have been seen in each page.
  users: List<List<Int>>,
  uses: List<List<Int>>,
  seen: FileSet,
  // Each file that has stepped back for the page in hand, and where it was.
  steps: List<(Int, Int)> = [],
  // The page that last refused a step is likely to refuse the next, so it's asked first.
  last_blocker: Int? = none,
  // How many times any page has been mended, and what that count was at each page's latest.
  mends: Int = 0,
  mended_at: List<Int>,
}

// A file stepped back when the count of mends was `since`, and the first `users_left` of its users
// are still to be looked at. Listing them would cost too much, as the first often refuses the step.
type Upset { file: Int, since: Int, users_left: Int }

// A set that's filled afresh for each page, where a Set's hashing would take most of the time. A
// file is in it if its mark is the latest.
type FileSet { marks: List<Int>, latest: Int = 1 }

fn FileSet.new(puzzle: Puzzle) -> FileSet { FileSet { marks: List.filled(puzzle.files.size, 0) } }

fn FileSet.clear(edit self) { @latest += 1 }

// Returns false if it was already there.
fn FileSet.add(edit self, file: Int) -> Bool { replace(edit @marks[file], @latest) != @latest }

// Pages that are taken on early get their way. This tries it from both ends, and returns the
// order that leaves fewer mixed.
pub fn best_order(puzzle: Puzzle) -> List<Int> {
  latest = List.filled(puzzle.files.size, 0)
  var seen = FileSet(puzzle)
  whole_first = puzzle.pages.sorted_by(page => {
    (earliest, last) = span(puzzle, latest, pieces_of(puzzle, latest, page, edit seen))
    (last - earliest > puzzle.limit, -earliest)
  })

  whole_last = whole_first.reversed()
  mixed = mixed_count(puzzle, solve(puzzle, whole_first))
  if mixed > 0 and mixed_count(puzzle, solve(puzzle, whole_last)) < mixed { return whole_last }
  whole_first
}

// Returns which version of each file to keep, taking on the pages in this order.
pub fn solve(puzzle: Puzzle, pages: [Int]) -> List<Int> {
  count = puzzle.files.size
  var search = Search {
    picks: List.filled(count, 0),
    is_taken_on: List.filled(count, false),
    users: List.filled(count, List<Int>()),
    uses: List.filled(count, List<Int>()),
    seen: FileSet(puzzle),
    mended_at: List.filled(count, 0),
  }

  for page in pages {
    search.steps.clear()
    search.is_taken_on[page] = true
    if search.settle(puzzle, page) { continue }
    search.is_taken_on[page] = false
    for (file, pick) in reverse search.steps { search.picks[file] = pick }
  }

  for page in pages {
    if not search.is_taken_on[page] { search.make_the_best_of(puzzle, page) }
  }

  search.picks
}

// A page stays mixed, but the pieces that no other page has a claim to can still be close to it.
fn Search.make_the_best_of(edit self, puzzle: Puzzle, page: Int) {
  page_time = puzzle.files[page][@picks[page]].time
  for piece in pieces_of(puzzle, @picks, page, edit @seen) {
    if @users[piece.file].any(user => @is_taken_on[user]) { continue }
    versions = puzzle.files[piece.file]
    for pick, version in versions {
      best = versions[@picks[piece.file]]
      if (version.time - page_time).abs() < (best.time - page_time).abs() {
        @picks[piece.file] = pick
      }
    }
  }

  @note_users(page, pieces_of(puzzle, @picks, page, edit @seen))
  @is_taken_on[page] = true
}

// Mends this page, and every page that's upset along the way. Returns false if one can't be.
fn Search.settle(edit self, puzzle: Puzzle, first: Int) -> Bool {
  var upsets = List<Upset>()
  var page = first
  loop {
    steps_before = @steps.size
    @mends += 1
    @mended_at[page] = @mends
    if not @mend(puzzle, page) {
      if page != first { @last_blocker = page }
      return false
    }

    for (file, _) in @steps[steps_before..] {
      upsets.push(Upset { file, since: @mends, users_left: @users[file].size })
    }

    page = @next_to_mend(edit upsets) else return true
  }
}

fn Search.next_to_mend(self, edit upsets: List<Upset>) -> Int? {
  while upsets.pop() is some(upset) {
    if @last_blocker is some(page) and @may_be_upset(page, upset) and @uses[page].has(upset.file) {
      upsets.push(upset)
      return page
    }

    users = @users[upset.file][..upset.users_left]
    at = users.find_last_where(page => @may_be_upset(page, upset)) else continue
    upsets.push(Upset { ..upset, users_left: at })
    return users[at]
  }

  none
}

// A page that's been mended since a step has allowed for it, and for any others made by then.
fn Search.may_be_upset(self, page: Int, upset: Upset) -> Bool {
  @is_taken_on[page] and @mended_at[page] <= upset.since
}

fn Search.note_users(edit self, page: Int, pieces: [Piece]) {
  @seen.clear()
  for file in @uses[page] { _ = @seen.add(file) }
  for piece in pieces {
    if not @seen.add(piece.file) { continue }
    @uses[page].push(piece.file)
    @users[piece.file].push(page)
  }
}

// Steps back the pieces that are too late for this page's earliest.
fn Search.mend(edit self, puzzle: Puzzle, page: Int) -> Bool {
  pieces = pieces_of(puzzle, @picks, page, edit @seen)
  deadline = span(puzzle, @picks, pieces).0 + puzzle.limit
  @note_users(page, pieces)

  for piece in pieces {
    versions = puzzle.files[piece.file]
    current = versions[@picks[piece.file]]
    if current.time <= deadline { continue }
    pick =
      versions.find_where(it => it.time <= deadline) else return @do_without(puzzle, pieces, piece)
    @step(piece.file, pick)

    // The page now has other pieces, and will be looked at afresh.
    if versions[pick].embeds != current.embeds { break }
  }

  true
}

// A piece has no early copy, but an earlier version of what embeds it may not need it.
fn Search.do_without(edit self, puzzle: Puzzle, pieces: [Piece], unwanted: Piece) -> Bool {
  var child = unwanted
  while child.parent is some(at) {
    parent = pieces[at]
    versions = puzzle.files[parent.file]
    for pick in @picks[parent.file] + 1..versions.size {
      if versions[pick].embeds.has(child.file) { continue }
      @step(parent.file, pick)
      return true
    }

    child = parent
  }

  false
}

fn Search.step(edit self, file: Int, pick: Int) {
  @steps.push((file, @picks[file]))
  @picks[file] = pick
}

fn pieces_of(puzzle: Puzzle, picks: [Int], page: Int, edit seen: FileSet) -> List<Piece> {
  var pieces: List<Piece> = [Piece { file: page, parent: none }]
  seen.clear()
  _ = seen.add(page)
  var at = 0
  while at < pieces.size {
    file = pieces[at].file
    for embed in puzzle.files[file][picks[file]].embeds {
      if puzzle.files[embed].is_empty() or not seen.add(embed) { continue }
      pieces.push(Piece { file: embed, parent: at })
    }

    at += 1
  }

  pieces
}

// The times of the earliest piece and of the latest.
fn span(puzzle: Puzzle, picks: [Int], pieces: [Piece]) -> (Int, Int) {
  var earliest = Int.max_value(), latest = Int.min_value()
  for piece in pieces {
    time = puzzle.files[piece.file][picks[piece.file]].time
    (earliest, latest) = (min(earliest, time), max(latest, time))
  }

  (earliest, latest)
}

fn mixed_count(puzzle: Puzzle, picks: [Int]) -> Int {
  var seen = FileSet(puzzle)
  puzzle.pages.count(page => {
    (earliest, latest) = span(puzzle, picks, pieces_of(puzzle, picks, page, edit seen))
    latest - earliest > puzzle.limit
  })
}
