// What the volunteer takes away: the merged inventory, and the list of holes.
import csv
import time
import ./address as addresses
import ./capture { Capture }
import ./plan { Plan }

// `wanted_at` is when the first page that needs it was captured, which is the time to look for.
pub data Hole { address: Text, reason: Text, needed_by: List<Text>, wanted_at: Moment? }

pub fn holes(plan: Plan, reason_for: fn(Str) -> Text) -> List<Hole> {
  var needs = Map.of(plan.holes, address => (address, List<Text>()))
  for page in plan.kept {
    assembled = plan.pages.get(page) else continue
    for piece in assembled.pieces {
      if edit needs.get(piece) is some(pages) { pages.push(page) }
    }
  }

  plan.holes.map(address => {
    needed_by = needs[address]
    first_page = if needed_by.first() is some(page) {
      plan.outcomes[page].kept_copy()
    } else {
      none
    }

    Hole { address, reason: reason_for(address), needed_by, wanted_at: first_page?.entry.time }
  })
}

// What someone who uses a kept file should know about it.
pub fn marks(plan: Plan, kept: Capture) -> List<Text> {
  var found = List<Text>()
  if plan.is_mixed(kept.address) { found.push("mixed") }
  if plan.missing_pieces(kept.address) > 0 { found.push("incomplete") }
  if kept.health is :suspect(_) { found.push("suspect") }
  if kept.health is :error(_) { found.push("error page") }
  found
}

// This can be pasted back in as a crawl, to be merged with a third.
pub fn merged_csv(plan: Plan, home: Str) -> Text {
  var sheet = csv.Writer.for_people(',', line_ending: :lf)
  sheet.write_row([
    "address", "time", "size", "fingerprint", "embeds", "marks", "crawl", "line", "listed_as",
    "status", "title", "type",
  ])

  for address in plan.kept {
    kept = plan.outcomes[address].kept_copy() else panic("the plan lists it as kept")
    entry = kept.entry
    sheet.write_row([
      in_full(address, home),
      timestamp(entry.time),
      "{entry.size}",
      entry.fingerprint,
      kept.embeds.map(embed => in_full(embed, home)).join(" "),
      marks(plan, kept).join("; "),
      kept.side.letter,
      "{entry.line}",
      entry.address,
      entry.status.map(status => "{status}") else "",
      entry.title,
      entry.media_type,
    ])
  }

  sheet.take_text()
}

pub fn holes_csv(all: [Hole], home: Str) -> Text {
  var sheet = csv.Writer.for_people(',', line_ending: :lf)
  sheet.write_row(["address", "reason", "wanted_at", "needed_by"])
  for hole in all {
    sheet.write_row([
      in_full(hole.address, home),
      hole.reason,
      hole.wanted_at.map(moment => timestamp(moment)) else "",
      hole.needed_by.map(page => in_full(page, home)).join(" "),
    ])
  }

  sheet.take_text()
}

// Asks the Wayback Machine for the copy nearest to the wanted time, or else for all that it has.
pub fn wayback_url(hole: Hole, home: Str) -> Text? {
  target = try addresses.full_url(hole.address, home)
  day = hole.wanted_at.map(moment => "{time.date(moment)}".replace("-", "")) else "*"
  "https://web.archive.org/web/{day}/{target}"
}

fn in_full(address: Str, home: Str) -> Text { addresses.full_url(address, home) else address }

fn timestamp(moment: Moment) -> Text { time.format_ms(moment).replace(".000Z", "Z") }
