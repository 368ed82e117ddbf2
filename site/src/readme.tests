// README.md's example is read from README.md, so that the two can't drift apart.
import test_tabs { open_tab }
import ./rules/downloads { columns_of }
import ./views/helpers { holes_with_reasons, merged_sheet }

with test_tabs

const readme: Str = embed "../../README.md"

// The text from each `opening` to the next `closing`.
fn blocks_between(opening: Str, closing: Str) -> List<Text> {
  readme.split_text(opening).list()[1..].map(rest => Text(rest.cut_text(closing).0))
}

// A table's rows, with commas between their cells.
fn rows_in(table: Str) -> List<Text> {
  table.lines().map(line => {
    cells = line.split('|').list()
    cells[1..cells.size - 1].map(cell => Text(cell.trim())).join(",")
  })
}

test "the example gives just the files, marks and holes that README.md shows" {
  [a, b] = blocks_between("```csv\n", "```") else panic("it has two inventories")
  [kept, holes] = blocks_between("-|\n", "\n\n") else panic("it has two tables")
  tab = open_tab("/")
  tab.type("Inventory of crawl A", a)
  tab.type("Inventory of crawl B", b)
  tab.click("Patch them together")
  expect columns_of(merged_sheet(tab), ["address", "crawl", "fingerprint", "marks"])
    == rows_in(kept)
  expect holes_with_reasons(tab) == rows_in(holes)
}
