// What the volunteer takes away: the merged inventory, and the list of holes.
import csv
import time
import ./address as addresses
import ./capture { Capture }
import ./places { Places }
import ./plan { Plan }

// `wanted_at` is when the first page that needs it was captured, which is the time to look for.
pub data Hole { address: Text, reason: Text, needed_by: List<Text>, wanted_at: Moment? }

pub type Row = List<Text>

pub fn holes(plan: Plan, reason_for: fn(Str) -> Text) -> List<Hole> {
  claim result.map(hole => hole.address) == plan.holes

  var needs = Map.of(plan.holes, address => (address, List<Text>()))
  for page in plan.kept {
    assembled = plan.pages.get(page) else continue
    for piece in assembled.pieces {
      if edit needs.get(piece) is some(pages) { pages.push(page) }
    }
  }

  plan.holes.map(address => {
    needed_by = needs[address]
    first_page = if needed_by.first() is some(page) {
      plan.outcomes[page].kept_copy()
    } else {
      none
    }

    Hole { address, reason: reason_for(address), needed_by, wanted_at: first_page?.entry.time }
  })
}

// What someone who uses a kept file should know about it.
pub fn marks(plan: Plan, kept: Capture) -> List<Text> {
  claim result.has("mixed") == plan.is_mixed(kept.address)
  claim result.has("incomplete") == lacks_a_piece(plan, kept.address)
  claim result.has("unchecked")
    == (plan.is_unchecked(kept.address) or plan.unknown.has(kept.address))
  claim result.has("suspect") == (kept.health is :suspect(_))
  claim result.has("error page") == (kept.health is :error(_))

  var found = List<Text>()
  if plan.is_mixed(kept.address) { found.push("mixed") }
  if plan.missing_pieces(kept.address) > 0 { found.push("incomplete") }

  // A stylesheet needs the mark too, or it would paste back as embedding nothing.
  if plan.is_unchecked(kept.address) or plan.unknown.has(kept.address) { found.push("unchecked") }
  if kept.health is :suspect(_) { found.push("suspect") }
  if kept.health is :error(_) { found.push("error page") }
  found
}

spec fn lacks_a_piece(plan: Plan, page: Str) -> Bool {
  plan.pages.get(page) is some(assembled)
    and any piece in assembled.pieces { plan.outcomes.get(piece) is some(:hole(_)) }
}

const merged_headings: List<Text> = [
  "address", "time", "size", "fingerprint", "embeds", "marks", "crawl", "line", "listed_as",
  "status", "title", "type",
]

// This can be pasted back in as a crawl, to be merged with a third.
pub fn merged_csv(plan: Plan, site_host: Str) -> Text {
  claim if merged_rows(plan, site_host) returns rows { is_sheet(result, merged_headings, rows) }

  sheet_of(merged_headings, merged_rows(plan, site_host))
}

pub fn merged_rows(plan: Plan, site_host: Str) -> List<Row> {
  claim result.size == plan.kept.size
  claim every i, address in plan.kept {
    plan.outcomes.get(address) is some(:kept(kept)) and is_row_for(result[i], kept, plan, site_host)
  }

  plan.kept.map(address => {
    kept = plan.outcomes[address].kept_copy() else panic("the plan lists it as kept")
    merged_row(kept, plan, site_host)
  })
}

fn merged_row(kept: Capture, plan: Plan, site_host: Str) -> Row {
  claim is_row_for(result, kept, plan, site_host)

  entry = kept.entry
  [
    in_full(kept.address, site_host),
    timestamp(entry.time),
    "{entry.size}",
    entry.fingerprint,
    kept.embeds.map(embed => in_full(embed, site_host)).join(" "),
    marks(plan, kept).join("; "),
    kept.side.letter,
    "{entry.line}",
    entry.address,
    entry.status.map(status => "{status}") else "",
    entry.title,
    entry.media_type,
  ]
}

// The row names this copy, says where to find it, and has its marks.
pub spec fn is_row_for(row: [Text], kept: Capture, plan: Plan, site_host: Str) -> Bool {
  row.size == merged_headings.size
    and row[0] == in_full(kept.address, site_host)
    and row[1] == timestamp(kept.entry.time)
    and row[2] == "{kept.entry.size}"
    and row[3] == kept.entry.fingerprint
    and row[5] == marks(plan, kept).join("; ")
    and row[5].starts_with("mixed") == plan.is_mixed(kept.address)
    and row[6] == kept.side.letter
    and row[7] == "{kept.entry.line}"
    and row[8] == kept.entry.address
}

fn hole_headings(places: Places) -> Row {
  headings: Row = ["address", "reason", "wanted_at", "needed_by"]
  if places.mirrors.is_empty() { headings } else { headings + ["also_try"] }
}

pub fn holes_csv(all: [Hole], places: Places) -> Text {
  claim if hole_rows(all, places) returns rows { is_sheet(result, hole_headings(places), rows) }

  sheet_of(hole_headings(places), hole_rows(all, places))
}

fn hole_rows(all: [Hole], places: Places) -> List<Row> {
  claim result.size == all.size
  claim every i, hole in all { result[i].first() == in_full(hole.address, places.host) }
  claim every row in result { row.size == hole_headings(places).size }

  all.map(hole => hole_row(hole, places))
}

fn hole_row(hole: Hole, places: Places) -> Row {
  row: Row = [
    in_full(hole.address, places.host),
    hole.reason,
    hole.wanted_at.map(moment => timestamp(moment)) else "",
    hole.needed_by.map(page => in_full(page, places.host)).join(" "),
  ]
  if places.mirrors.is_empty() { row } else { row + [also_try(hole, places)] }
}

pub fn also_try(hole: Hole, places: Places) -> Text {
  places.at_mirrors(hole.address).map(address => in_full(address, places.host)).join(" ")
}

fn sheet_of(headings: Row, rows: [Row]) -> Text {
  proved require headings.size > 0 and every row in rows { row.size > 0 }
  claim is_sheet(result, headings, rows)

  var sheet = csv.Writer.for_people(',', line_ending: :lf)
  table = [headings] + rows
  for at, row in table {
    // What's been written so far reads back as the rows that are done.
    invariant csv.is_written_table(sheet.pending_text(), table[..at], ',', true)

    spec before = sheet.pending_text()
    sheet.write_row(row)
    proof csv.written_table_grows(sheet.pending_text(), before, table, at, sheet)
  }

  sheet.take_text()
}

// The text reads back as just these rows, whatever quotes, commas or line breaks are in their
// cells.
spec fn is_sheet(text: Str, headings: Row, rows: [Row]) -> Bool {
  csv.is_written_table(text, [headings] + rows, ',', true)
}

// Asks the Wayback Machine for the copy nearest to the wanted time, or else for all that it has.
pub fn wayback_url(hole: Hole, site_host: Str) -> Text? {
  target = try addresses.full_url(hole.address, site_host)
  day = hole.wanted_at.map(moment => "{time.date(moment)}".replace("-", "")) else "*"
  "https://web.archive.org/web/{day}/{target}"
}

fn in_full(address: Str, site_host: Str) -> Text {
  claim result.ends_with(address)

  addresses.full_url(address, site_host) else address
}

fn timestamp(moment: Moment) -> Text { time.format_ms(moment).replace(".000Z", "Z") }
