// The proofs are about the rules' source. These check the same rules on what the built page hands
// over, against a model that shares none of its code.
import test_tabs { css }
import ./rules/downloads { rows_of }
import ./views/helpers {
  hole_addresses, merged_sheet, open_example, open_with, set_limit, set_places, show,
}

with test_tabs

type Day = Int where 1 <= it <= 28
type Name = front | about | style | photo | logo
data Line { name: Name, day: Day, is_error: Bool, embeds: [Name; 2] }

const limit_days = 7

table address_of(name: Name) -> Str {
  :front => "/"
  :about => "/about.html"
  :style => "/style.css"
  :photo => "/photo.jpg"
  :logo  => "/logo.gif"
}

fn embeds_of(line: Line) -> List<Text> {
  if line.name is :photo | :logo { [] } else { line.embeds.map(name => Text(address_of(name))) }
}

// Each line's fingerprint is its position among those of both crawls.
fn inventory_of(lines: [Line], from: Int, to: Int) -> Text {
  var text = "address,time,size,fingerprint,status,embeds\n"
  for i in from..to {
    line = lines[i]
    status = if line.is_error { 404 } else { 200 }
    text.add("{address_of(line.name)},2004-03-{line.day.zero_pad(2)},10,{i},{status},")
    text.add("{embeds_of(line).join(" ")}\n")
  }

  text
}

fn days_of_pieces(address: Str, kept: Map<Text, Line>, depth: Int) -> List<Int> {
  line = kept.get(address) else return []
  if depth == 0 { return [line.day] }
  embeds_of(line).flat_map(embed => days_of_pieces(embed, kept, depth - 1)) + [line.day]
}

test "the downloads keep the brief's three rules" (lines: [Line; 8]) {
  set_time_limit(300s)
  tab = open_with(inventory_of(lines, 0, 4), inventory_of(lines, 4, 8))
  set_limit(tab, "{limit_days}")
  merged = rows_of(merged_sheet(tab))
  holes = hole_addresses(tab)
  kept = Map.of(
    merged,
    row => (row["address"], lines[row["fingerprint"].to_int() else panic("that's a position")]),
  )

  for name in Name.all {
    address = address_of(name)
    is_named = lines.any(line => line.name == name or embeds_of(line).has(address))
    listings = merged.count(row => row["address"] == address) + holes.count(hole => hole == address)
    expect listings == if is_named { 1 } else { 0 }
    expect kept.has(address) == lines.any(line => line.name == name and not line.is_error)
    if kept.get(address) is some(line) { expect line.name == name and not line.is_error }
  }

  for row in merged {
    if row["address"] is not "/" | "/about.html" { continue }
    days = days_of_pieces(row["address"], kept, 4)
    expect row["marks"].contains("mixed")
      == days.any(one => days.any(other => one - other > limit_days))
  }
}

test "nothing that's clicked or typed at random breaks the page" {
  set_time_limit(120s)
  tab = open_example()
  tab.run_random_steps(120)
}

test "every section fits a phone" {
  set_time_limit(120s)
  tab = open_example()
  set_places(tab, each("", "skerry.example\n/ann/\nmirror.example/sites/of/the/far/north/skerry"))
  tab.resize(360, 740)
  for section in ["Side by side", "Doubts", "Pages", "Error pages", "Result"] {
    show(tab, section)
    expect not tab.overflows_horizontally(css("html"))
  }

  tab.click("Inventories")
  expect not tab.overflows_horizontally(css("html"))
}
