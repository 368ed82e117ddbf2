// Reads a pasted inventory. Each line becomes an entry, or a problem that says what's wrong.
import csv
import ./capture_time
import ./columns { Column, Layout }

// A file that a line embeds, or a part of its name. `gap` is what parts it from the word before.
pub data Word { text: Text, gap: Text = " " }

// What an earlier merge said of a line. Its other marks are worked out afresh.
pub table Mark | words: Str {
  unchecked    | "unchecked"
  suspect      | "suspect"
  error_page   | "error page"
}

// Addresses are still as the inventory wrote them.
pub data Entry {
  line: Int,
  address: Text,
  time: Moment,
  size: Size,
  fingerprint: Text,
  embeds: List<Word> = [],
  has_embeds_column: Bool = true,
  status: Int? = none,
  title: Text = "",
  media_type: Text = "",
  marks: List<Mark> = [],
}

// The line names all that its file embeds, which may be nothing.
pub fn Entry.has_known_pieces(self) -> Bool { @has_embeds_column and not @marks.has(:unchecked) }

// The addresses on a line that can't be read are still in the crawl, so they're remembered.
pub data Problem { key line: Int, reason: Text, address: Text?, embeds: List<Word> }

pub data Inventory { entries: List<Entry> = [], problems: List<Problem> = [] }

type Unreadable { reason: Text }

pub fn read(text: Str) -> Inventory { read_lines(lines_of(text), true) }

// A comment before the first capture may be the headings, until another row of them turns up.
fn read_lines(lines: [Text], heeds_comments: Bool) -> Inventory {
  var inventory = Inventory {}
  var headed: Layout? = none
  var next = 0
  for index in 0..lines.size {
    if index < next { continue }
    next = index + lines_in_row(lines[index..], headed)
    line = lines[index..next].join(" ")
    if is_blank_row(line) { continue }
    if is_remark(line, headed) {
      may_be_headings = heeds_comments and inventory.entries.is_empty()
      if may_be_headings and columns.from_comment(line) is some(announced) { headed = announced }
      continue
    }

    layout = copy headed else columns.guess(line)
    entry = read_entry(index + 1, line, layout) catch unreadable {
      if columns.from_headings(line) is some(announced)
          and not is_shaped_like_a_capture(line, layout) {
        if heeds_comments { return read_lines(lines, false) }
        headed = announced
      } else {
        inventory.problems.push(problem(index + 1, unreadable.reason, line, layout))
      }

      continue
    }

    inventory.entries.push(entry)
  }

  inventory
}

fn lines_of(text: Str) -> List<Text> {
  unmarked = text.strip_prefix("\u{feff}") else text
  unmarked.replace("\r\n", "\n").replace("\r", "\n").lines().map(line => Text(line))
}

// A quoted cell may have line breaks, but a stray quote mustn't swallow the captures after it.
fn lines_in_row(lines: [Text], headed: Layout?) -> Int {
  if not has_unpaired_quote(lines[0]) { return 1 }
  more = lines[1..].find_where(line => has_unpaired_quote(line)) else return 1
  spanned = lines[..more + 2]
  row = spanned.join(" ")
  layout = copy headed else columns.guess(row)
  is_one_capture = layout.is_one_row(spanned.join("\n"))
    and is_shaped_like_a_capture(row, layout)
    and spanned.count(line => has_time(layout.cells(line))) <= 1
  if is_one_capture { spanned.size } else { 1 }
}

fn has_unpaired_quote(line: Str) -> Bool { line.bytes.count(byte => byte == '"') % 2 == 1 }

fn has_time(cells: Map<Column, Text>) -> Bool { capture_time.read(cell(cells, :time)) is not none }

// A spreadsheet writes an empty row as its separators alone.
fn is_blank_row(line: Str) -> Bool { line.trim().bytes.all(byte => byte is ',' | ';') }

fn is_remark(line: Str, headed: Layout?) -> Bool {
  if not line.trim().starts_with("#") and not line.trim().starts_with("CDX ") { return false }
  layout = headed else return true
  not (layout.begins_with_free_text() and is_shaped_like_a_capture(line, layout))
}

// Prose has words too, but seldom two cells that would do as a time, a size or a fingerprint.
fn is_shaped_like_a_capture(line: Str, layout: Layout) -> Bool {
  cells = layout.cells(line)
  signs = [
    has_time(cells),
    read_size(cell(cells, :size)) is not none,
    cells.has(:fingerprint) and not layout.is_spaced(),
  ]
  signs.count(holds => holds) >= 2
}

fn read_entry(line: Int, text: Str, layout: Layout) -> Entry {
  // A capture with no status is taken for a success, so only a blank cell may give none.
  claim if succeeds and result.status is none { cell(layout.cells(text), :status).is_empty() }

  if not layout.overflow(text).is_empty() {
    fail Unreadable { reason: "It has more cells than there are headings." }
  }

  cells = layout.cells(text)
  address = required(cells, :address)
  written_time = required(cells, :time)
  time = capture_time.read(written_time)
    else fail Unreadable { reason: "“{written_time}” isn't a time such as 2004-03-01 12:30." }
  written_size = required(cells, :size)
  size = read_size(written_size)
    else fail Unreadable { reason: "“{written_size}” isn't a size in bytes." }

  Entry {
    line,
    address,
    time,
    size,
    fingerprint: required(cells, :fingerprint),
    embeds: words_of(cell(cells, :embeds)),
    has_embeds_column: layout.has(:embeds),
    status: read_status(cell(cells, :status)),
    title: cell(cells, :title),
    media_type: cell(cells, :media_type).lower_ascii(),
    marks: read_marks(cell(cells, :marks)),
  }
}

fn read_size(written: Str) -> Size? { Size.of(try written.replace(",", "").parse_digits(10)) }

// A spreadsheet may write 404 as "404.0", and a log as "HTTP/1.1 404 Not Found".
fn read_status(written: Str) -> Int? {
  if written.is_empty() { return none }
  if written.equals_no_case_ascii("ok") { return 200 }
  rest = if written.starts_with("HTTP/") { written.cut(' ').1 else "" } else { written }
  code = rest.cut(' ').0.cut('.').0.cut(':').0.to_int()
    else fail Unreadable { reason: "“{written}” isn't a status such as 200 or 404." }
  code
}

// A mark is made of whole words, whatever parts them.
fn read_marks(written: Str) -> List<Mark> {
  var spaced = ""
  for byte in written.lower_ascii().bytes {
    spaced.push(if byte is 'a'..='z' { byte } else { ' ' })
  }

  words = " {spaced.words().list().join(" ")} "
  Mark.all.filter(mark => words.contains(" {mark.words} "))
}

fn problem(line: Int, reason: Str, text: Str, layout: Layout) -> Problem {
  cells = layout.cells(text)
  written = cell(cells, :address)
  is_capture = written.has('/')
    or written.has('.')
    or is_shaped_like_a_capture(text, layout)
    or (written.is_empty() and has_time(cells))

  // A line of prose has a first word too, but that isn't an address, and the rest aren't files.
  if not is_capture { return Problem { line, reason, address: none, embeds: [] } }

  spilled = words_of(layout.overflow(text).join(" ")).filter(word => has_ending(word.text))
  embeds = words_of(cell(cells, :embeds)) + spilled
  Problem { line, reason, address: if written.is_empty() { none } else { written }, embeds }
}

// A cell may have the mark that kept it from being a formula.
fn cell(cells: Map<Column, Text>, column: Column) -> Text {
  csv.unescape_formula(cells.get(column) else "")
}

fn required(cells: Map<Column, Text>, column: Column) -> Text {
  written = cell(cells, column)
  if written.is_empty() { fail Unreadable { reason: "It has no {column.name}." } }
  written
}

fn words_of(written: Str) -> List<Word> {
  var words = List<Word>(), rest = written
  for text in split_embeds(written) {
    (gap, some(after)) = rest.cut_text(text) else panic("the words are in the order written")
    words.push(if words.is_empty() { Word { text } } else { Word { text, gap } })
    rest = after
  }

  words
}

fn split_embeds(written: Str) -> List<Text> {
  var references = List<Text>()
  for word in written.words() {
    // What's inline has separators of its own, so after that, a file is known only by its ending.
    var has_inline = false
    for part in split_at_semicolons(word).flat_map(part => split_at_commas(part)) {
      if is_inline(part) {
        has_inline = true
      } else if has_inline {
        for piece in part.split(',') {
          if has_ending(piece) { references.push(piece) }
        }
      } else {
        references.push(part)
      }
    }
  }

  references
}

// A semicolon or a bar parts two files, but "a.gif;jsessionid=1F" is one.
fn split_at_semicolons(word: Str) -> List<Text> {
  var parts = List<Text>(), at = 0
  for part in word.replace("|", ";").split(';') {
    if at > 0 and is_parameter(part) {
      parts[parts.size - 1].add(word[at - 1..at + part.size])
    } else {
      parts.push(part)
    }

    at += part.size + 1
  }

  parts
}

// A comma parts "a.gif,b.gif", but belongs to the name in "/img/a,b.gif".
fn split_at_commas(written: Str) -> List<Text> {
  parts = written.split(',').list().filter(part => not part.is_empty()).map(part => Text(part))
  is_list = parts.all(part => part.has('.')) or parts.any(part => is_inline(part))
  if parts.size <= 1 or is_list { parts } else { [without_outer_commas(written)] }
}

fn without_outer_commas(written: Str) -> Text {
  var rest = written
  while (rest.strip_prefix(",") else rest.strip_suffix(",")) is some(shorter) { rest = shorter }
  rest
}

fn is_parameter(part: Str) -> Bool {
  (name, some(_)) = part.cut('=') else return false
  not name.bytes.any(byte => byte is '.' | '/' | '?')
}

fn has_ending(word: Str) -> Bool {
  ending = (word.cut('?').0.cut(';').0.cut_last('.').1 else return false).lower_ascii()
  ending.bytes.first() is some('a'..='z')
    and ending.bytes.all(byte => byte is 'a'..='z' | '0'..='9')
}

// These are part of the page that names them, so there's no file to look for.
fn is_inline(reference: Str) -> Bool {
  ["data:", "javascript:", "about:"].any(scheme => reference.starts_with(scheme))
}
