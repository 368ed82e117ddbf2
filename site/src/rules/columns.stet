// Works out which cell of an inventory's line is which.
import csv
import time
import ./capture_time

pub table Column | headings: Str {
  address        | "address url uri original path"
  time           | "time capture_time captured captured_at timestamp date datetime"
  size           | "size bytes length content_length"
  fingerprint    | "fingerprint content_fingerprint digest hash checksum sha1 sha256 md5"
  embeds         | "embeds embedded embedded_files resources assets"
  status         | "status statuscode status_code http_status"
  title          | "title"
  media_type     | "type mimetype mime media_type content_type"
  marks          | "marks"
}

table Separator | mark: csv.Separator? {
  tab           | '\t'
  comma         | ','
  semicolon     | ';'
  spaces        | none
}

// A column that's none is one that this page has no use for.
pub type Layout { separator: Separator, columns: List<Column?> }

const usual_order: List<Column?> = [
  some(:address), some(:time), some(:size), some(:fingerprint), some(:embeds),
]

// A CDX index, as the Wayback Machine gives it, begins with these. Its first is a sorting key.
const cdx_start: List<Column?> = [
  none, some(:time), some(:address), some(:media_type), some(:status), some(:fingerprint),
]

// The layout that this line announces, if it's a row of headings.
pub fn from_headings(line: Str) -> Layout? {
  for separator in Separator.all {
    var columns = split(line, separator).map(cell => column_headed(cell))

    // Between spaces, a date and its time of day are one cell.
    if separator == :spaces
        and columns.find_where(column => column is some(:time)) is some(at)
        and columns.get(at + 1) is some(some(:time)) {
      columns.remove(at)
    }

    if columns.has(some(:address)) and columns.has(some(:time)) {
      return Layout { separator, columns }
    }
  }

  none
}

// The same for a line that begins with #. That may well be prose, so it has to name more columns.
pub fn from_comment(line: Str) -> Layout? {
  var rest = try line.trim().strip_prefix("#")
  while rest.strip_prefix("#") is some(shorter) { rest = shorter }
  layout = try from_headings(rest.trim())
  if layout.has(:size) and layout.has(:fingerprint) { layout } else { none }
}

// The layout of a line that has no headings above it.
pub fn guess(line: Str) -> Layout {
  words = split(line, :spaces)
  if is_cdx(words) {
    // The long form has a redirect and some flags before its size.
    before_size = List<Column?>.filled(if words.size >= 11 { 2 } else { 0 }, none)
    return Layout { separator: :spaces, columns: cdx_start + before_size + [some(:size), none] }
  }

  // Addresses and lists of files can hold any separator, so the time shows which one is in use.
  separator = Separator.all.first_where(it => has_time_second(split(line, it)))
    else (Separator.all.first_where(it => split(line, it).size > 1) else :spaces)
  Layout { separator, columns: usual_order }
}

pub fn Layout.begins_with_free_text(self) -> Bool {
  @columns.first() is some(column) and is_free_text(column)
}

// A title, a note or a list of marks may have anything in it.
fn is_free_text(column: Column?) -> Bool { column is none | some(:title | :marks) }

pub fn Layout.has(self, wanted: Column) -> Bool { @columns.has(some(wanted)) }

pub fn Layout.is_spaced(self) -> Bool { @separator == :spaces }

// Every line break in it is inside a quoted cell.
pub fn Layout.is_one_row(self, text: Str) -> Bool {
  @separator.mark is some(mark) and quoted_rows(text, mark).size == 1
}

// Blank cells are left out, and a dash stands for a blank.
pub fn Layout.cells(self, line: Str) -> Map<Column, Text> {
  parts = split(line, @separator)
  var cells = Map<Column, Text>()
  for at, named in @columns {
    column = named else continue
    if at >= parts.size { continue }
    runs_on = at == @columns.size - 1 and (column == :embeds or is_free_text(named))
    written = if runs_on { Text(parts[at..].join(" ").trim()) } else { parts[at] }
    if written.is_empty() or written == "-" { continue }
    cells[column] = if cells.get(column) is some(first) {
      both(column, first, written)
    } else {
      written
    }
  }

  cells
}

// What two cells say, if their headings mean the same.
fn both(column: Column, first: Str, second: Str) -> Text {
  if column is :embeds | :marks { return "{first} {second}" }
  if column != :time { return first }
  if first.size == "20040301".size and second.size == "123000".size { return first + second }
  if first.has(':') == second.has(':') { return first }

  // One is a date. The other is its time of day, or else has both.
  (date, clock) = if first.has(':') { (second, first) } else { (first, second) }
  if capture_time.read(clock) is none { "{date} {clock}" } else { clock }
}

// Extra cells may be embedded files, which mustn't go unnoticed. Returns those that would then have
// spilled out of their column, or that have none.
pub fn Layout.overflow(self, line: Str) -> List<Text> {
  last_column = @columns.size - 1
  embeds_at = @columns.find_last_where(column => column is some(:embeds))
  if embeds_at == last_column { return [] }

  // Free text that comes last may run on too.
  if embeds_at is none and is_free_text(@columns[last_column]) { return [] }
  at = embeds_at else last_column
  parts = split(line, @separator)
  last = parts.find_last_where(part => not part.is_empty()) else return []
  extra = last - last_column
  if extra > 0 { parts[at + 1..=at + extra] } else { [] }
}

fn has_time_second(cells: [Text]) -> Bool {
  cells.size > 1 and capture_time.read(cells[1]) is not none
}

// Any other line has its size third.
fn is_cdx(words: [Text]) -> Bool {
  [sorting_key, written_time, third, ..] = words else return false
  sorting_key.contains(")/") and written_time.size == 14 and third.parse_digits(10) is none
}

fn column_headed(heading: Str) -> Column? {
  name = heading.cut('(').0.trim().lower_ascii().replace(" ", "_").replace("-", "_")
  Column.all.first_where(column => column.headings.words().list().has(name))
}

fn split(line: Str, separator: Separator) -> List<Text> {
  mark = separator.mark else return split_words(line)
  if line.has('"') and quoted_rows(line, mark).first() is some(cells) {
    return cells.map(cell => Text(cell.trim()))
  }

  line.split(mark).list().map(cell => Text(cell.trim()))
}

// A time of day stays with the date before it.
fn split_words(line: Str) -> List<Text> {
  var cells = List<Text>()
  for word in line.words() {
    if not cells.is_empty() and time.TimeOfDay.parse(word) is not none {
      cells[cells.size - 1].add(" {word}")
    } else {
      cells.push(word)
    }
  }

  cells
}

fn quoted_rows(text: Str, mark: csv.Separator) -> List<List<Text>> {
  mended = csv.repair(text, mark, csv.Leniency { quotes: :allow_stray, trim_around_quotes: true })
  csv.rows(mended, mark) catch _ { [] }
}
