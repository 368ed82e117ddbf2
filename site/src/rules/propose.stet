// Puts the site to the search as a puzzle of numbers, and turns its answer into wishes.
import ./assembly { Limit }
import ./capture { Capture }
import ./merge { Choices, Wishes }
import ./search { Puzzle, Version }
import ./site { Files }

// Which copy to keep where several would do.
pub type Era = later | earlier

pub fn wishes(files: Files, choices: Choices, limit: Limit, era: Era) -> Wishes {
  addresses = files.keys()
  numbers = Map.of(List.filled_by(addresses.size, i => Int(i)), i => (addresses[i], i))
  var puzzle = Puzzle { files: [], pages: [], limit: limit.ms() }
  var positions = List<List<Int>>()
  for number, address in addresses {
    copies = files[address]
    allowed = merge.candidates(copies, choices.get(address))
      .sorted_by(position => -time_for(copies[position], era))
    puzzle.files.push(allowed.map(position => version_of(copies[position], numbers, era)))
    if allowed.any(position => copies[position].is_page()) { puzzle.pages.push(number) }
    positions.push(allowed)
  }

  var wished = Wishes()
  for number, pick in search.solve(puzzle) {
    if positions[number].get(pick) is some(position) { wished[addresses[number]] = position }
  }

  wished
}

fn version_of(it: Capture, numbers: Map<Text, Int>, era: Era) -> Version {
  Version { time: time_for(it, era), embeds: it.embeds.map(embed => numbers[embed]) }
}

// The search favors what's latest, so to favor the earlier site, time runs backward.
fn time_for(it: Capture, era: Era) -> Int {
  if era == :later { it.entry.time.ms() } else { -it.entry.time.ms() }
}
