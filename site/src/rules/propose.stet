// Puts the site to the search as a puzzle of numbers, and turns its answer into wishes.
import ./assembly { Limit }
import ./capture { Capture }
import ./merge { Choices, Wishes }
import ./search { Puzzle, Version }
import ./site { Files }

// Which copy to keep where several would do.
pub type Era = later | earlier

// `positions` says where each of the puzzle's versions is among its address's copies.
type Posed { puzzle: Puzzle, positions: List<List<Int>> }

// The order in which pages are taken on ignores the choices. If it didn't, accepting one proposal
// could change the others.
pub fn usual_order(files: Files, limit: Limit, era: Era) -> List<Int> {
  search.best_order(pose(files, Choices(), limit, era).puzzle)
}

pub fn wishes(files: Files, choices: Choices, limit: Limit, era: Era, usual: [Int]) -> Wishes {
  posed = pose(files, choices, limit, era)
  ranks = Map.of(List.filled_by(usual.size, i => i), i => (usual[i], i))
  order = posed.puzzle.pages.sorted_by(page => ranks.get(page) else usual.size)

  addresses = files.keys()
  var wished = Wishes()
  for number, pick in search.solve(posed.puzzle, order) {
    if posed.positions[number].get(pick) is some(position) { wished[addresses[number]] = position }
  }

  wished
}

fn pose(files: Files, choices: Choices, limit: Limit, era: Era) -> Posed {
  var numbers = Map<Text, Int>()
  for address, _ in files { numbers[address] = numbers.size }

  var puzzle = Puzzle { files: [], pages: [], limit: limit.ms() }
  var positions = List<List<Int>>()
  for address, copies in files {
    allowed = merge.candidates(copies, choices.get(address))
      .sorted_by(position => -time_for(copies[position], era))
    puzzle.files.push(allowed.map(position => version_of(copies[position], numbers, era)))
    if allowed.any(position => copies[position].is_page()) { puzzle.pages.push(numbers[address]) }
    positions.push(allowed)
  }

  Posed { puzzle, positions }
}

fn version_of(it: Capture, numbers: Map<Text, Int>, era: Era) -> Version {
  Version { time: time_for(it, era), embeds: it.embeds.map(embed => numbers[embed]) }
}

// The search favors what's latest, so to favor the earlier site, time runs backward.
fn time_for(it: Capture, era: Era) -> Int {
  if era == :later { it.entry.time.ms() } else { -it.entry.time.ms() }
}
