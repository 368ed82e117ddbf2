fn file(times: [Int], embeds: List<Int> = []) -> List<Version> {
  times.map(time => Version { time, embeds })
}

fn best(puzzle: Puzzle) -> List<Int> { solve(puzzle, best_order(puzzle)) }

test "an old page draws a shared file back, and the other pages follow" {
  files = [file([0], embeds: [2]), file([90, 1], embeds: [2]), file([91, 2]), file([92, 3])]
  expect best(Puzzle { files, pages: [0, 1], limit: 10 }) == [0, 1, 1, 0]
}

test "when pages pull both ways, the larger group wins, and a tie goes to the later" {
  (early, late) = (file([0], embeds: [0]), file([90], embeds: [0]))
  shared = file([91, 1])
  expect best(Puzzle { files: [shared, early, early, late], pages: [1, 2, 3], limit: 10 })[0] == 1
  expect best(Puzzle { files: [shared, early, late, late], pages: [1, 2, 3], limit: 10 })[0] == 0
  expect best(Puzzle { files: [shared, early, late], pages: [1, 2], limit: 10 })[0] == 0
}

test "a page that can't be mended draws its own pieces close, and moves no other page's" {
  files = [
    file([0], embeds: [2, 3, 4]),
    file([90, 0], embeds: [2]),
    file([91, 1]),
    file([91, 1]),
    file([92]),
  ]
  expect best(Puzzle { files, pages: [0, 1], limit: 10 }) == [0, 0, 0, 1, 0]
}

test "an earlier stylesheet is taken if it does without a late picture" {
  styles: List<Version> = [Version { time: 5, embeds: [2] }, Version { time: 1, embeds: [] }]
  files = [file([0], embeds: [1]), styles, file([90])]
  expect best(Puzzle { files, pages: [0], limit: 10 }) == [0, 1, 0]
}

type Day = Int where 0 <= it <= 9
type Slot = Int where 0 <= it <= 4
data Sketch { days: [Day; 3], copies: Slot, embeds: [Slot; 2], other_embed: Slot }

fn puzzle_of(sketches: [Sketch; 5], versions_differ: Bool) -> Puzzle {
  files = sketches.map(sketch => {
    days = sketch.days[..(sketch.copies + 2) % 4].sorted().reversed()
    List.filled_by(days.size, i => {
      second = if versions_differ and i == 1 { sketch.other_embed } else { sketch.embeds[1] }
      Version { time: days[i], embeds: [sketch.embeds[0], second] }
    })
  })

  Puzzle { files, pages: [0, 1, 2].filter(page => not files[page].is_empty()), limit: 2 }
}

fn every_way_to_pick(puzzle: Puzzle) -> List<List<Int>> {
  var ways: List<List<Int>> = [[]]
  for versions in puzzle.files {
    ways = ways.flat_map(way => List.filled_by(max(versions.size, 1), pick => way + [pick]))
  }

  ways
}

test "if some choice leaves no page mixed, the latest such is found" (sketches: [Sketch; 5]) {
  puzzle = puzzle_of(sketches, false)
  found = best(puzzle)
  for way in every_way_to_pick(puzzle) {
    if mixed_count(puzzle, way) > 0 { continue }
    expect mixed_count(puzzle, found) == 0
    for at, pick in way { expect found[at] <= pick }
  }
}

test "it never does worse than taking every latest copy" (sketches: [Sketch; 5]) {
  puzzle = puzzle_of(sketches, true)
  expect mixed_count(puzzle, best(puzzle)) <= mixed_count(puzzle, [0, 0, 0, 0, 0])
}

test "fixing a file at the version that was found moves no other" (
  sketches: [Sketch; 5],
  slot: Slot,
) {
  var puzzle = puzzle_of(sketches, false)
  order = best_order(puzzle)
  var found = solve(puzzle, order)
  version = copy (puzzle.files[slot].get(found[slot]) else return)
  puzzle.files[slot] = [version]
  found[slot] = 0
  expect solve(puzzle, order) == found
}

// Of every five pages, how many only the early crawl has, and how many only the late one.
table Tear    | only_early: Int | only_late: Int {
  evenly      | 1               | 1
  late_lacks  | 1               | 0
  early_lacks | 0               | 1
  lopsided    | 3               | 1
}

// This sets no time limit, so Stet's limit on a test's steps holds, whatever the machine. Work that
// grows with the square of the pages, or of the pictures, runs far past that.
test "the search keeps pace with the size of a site, however its crawls are torn" {
  (tear, (count, pictures)) = (each(Tear.all), each((40_000, 100), (1000, 2000)))
  var files = List.filled(pictures, file([90, 0]))
  files.push(file([90, 0], embeds: List.filled_by(pictures, i => Int(i))))
  pages = List.filled_by(count, i => files.size + i)
  for i in 0..count {
    (is_early, is_late) = (i % 5 < tear.only_early, 4 - i % 5 < tear.only_late)
    times: List<Int> = if is_early { [0] } else if is_late { [90] } else { [90, 0] }
    files.push(file(times, embeds: [pictures]))
  }

  puzzle = Puzzle { files, pages, limit: 30 }
  expect mixed_count(puzzle, best(puzzle)) == count / 5 * min(tear.only_early, tear.only_late)
}
