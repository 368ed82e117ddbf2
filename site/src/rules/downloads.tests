// Helpers that read a download by its headings.
import csv

// One row of a download, by heading.
pub type Cells = Map<Text, Text>

pub fn rows_of(sheet: Str) -> List<Cells> {
  table = csv.rows(sheet, ',')
  table[1..].map(row => {
    if row.size != table[0].size { panic("each row has a cell for each heading") }
    Map.of(List.filled_by(row.size, i => i), i => (table[0][i], row[i]))
  })
}

// Each row's cells under these headings, with commas between them.
pub fn columns_of(sheet: Str, headings: [Str]) -> List<Text> {
  rows_of(sheet).map(row => headings.map(heading => row[heading]).join(","))
}
