// The list of holes and the merged inventory, to read or to download.
import browser
import fields
import icons { Icon }
import locale
import extra/data_table { DataTable }
import ../navigation
import ../rules/report { Hole }
import ../words
import ../workspace
import ./marks { FileLink, FileLinks, SideMark }

live holes = report.holes(workspace.plan, address => Text(workspace.reason_for(address).label))

pub view Result() {
  live doubts = workspace.open_doubts.size

  <div class="result">
    <div class="row">
      <button
        class="primary"
        on.click={download(
          "merged.csv",
          report.merged_csv(workspace.plan, workspace.crawls.places.host),
        )}
      >
        <Icon name={icons.download}/>"Download the merged inventory"
      </button>
      <button on.click={download("holes.csv", report.holes_csv(@holes, workspace.crawls.places))}>
        <Icon name={icons.download}/>"Download the list of holes"
      </button>
      if @doubts > 0 {
        <span class="pending">
          "Until you settle them, doubts go as proposed. "
          <button class="link" on.click={navigation.show(:doubts)}>
            "Settle {@doubts.with_noun("doubt", "doubts")}"
          </button>
        </span>
      }
    </div>
    <section class="holes"><h2>"Holes"</h2><HoleTable/></section>
    <section class="inventory"><h2>"Merged inventory"</h2><KeptTable/></section>
  </div>
}

// Excel needs the byte-order mark to read the file as UTF-8.
fn download(name: Str, sheet: Str) { Files.download(File(["\u{feff}{sheet}"], name)) }

data HoleRow {
  address: Text,
  reason: Text,
  pages: Int,
  needed_by: List<Text>,
  wayback: Text?,
  also_try: Text,
}

HoleRow is fields.Fields

const hole_columns = [
  data_table.column("address", "Address"),
  data_table.column("reason", "Why"),
  data_table.column("pages", "Needed by", searchable: false),
  data_table.column("wayback", "Where else to look", sortable: false, searchable: false),
]

const mirror_columns = [data_table.column("also_try", "Also try", sortable: false)]

fn hole_row(hole: Hole) -> HoleRow {
  HoleRow {
    address: hole.address,
    reason: hole.reason,
    pages: hole.needed_by.size,
    needed_by: hole.needed_by,
    wayback: report.wayback_url(hole, workspace.crawls.places.host),
    also_try: report.also_try(hole, workspace.crawls.places),
  }
}

view HoleTable() {
  live rows = @holes.map(hole => hole_row(hole))
  live has_mirrors = not workspace.crawls.places.mirrors.is_empty()
  live columns = if @has_mirrors { hole_columns[..] + mirror_columns[..] } else { hole_columns[..] }
  live table = data_table.table(@rows, row => row.address, @columns, default_sort: "-pages")

  <data_table.Table table={@table} label="Holes" empty="There are none. Every address has a copy.">
    view cell(row, field) {
      match field {
        "address" => <FileLink address={row.address}/>
        "reason" => "{row.reason}"
        "pages" => if row.pages == 0 {
          <span class="muted">"No kept page"</span>
        } else {
          <FileLinks addresses={row.needed_by} most={2}/>
        }
        "also_try" => <span class="address also-try">{row.also_try}</span>
        else => if row.wayback is some(url) and safe_href(url) is some(link) {
          <a href={link} target="_blank" rel="noreferrer">"Wayback Machine"</a>
        }
      }
    }
  </data_table.Table>
  if @table.page_count > 1 { <data_table.Footer table={@table} label="Pages of holes"/> }
}

data KeptRow { address: Text, crawl: Text, time: Moment, size: Int, fingerprint: Text, marks: Text }
KeptRow is fields.Fields

const kept_columns = [
  data_table.column("address", "Address"),
  data_table.column("crawl", "From", filter: true),
  data_table.column("time", "Captured (UTC)", searchable: false),
  data_table.column("size", "Size", numeric: true),
  data_table.column("fingerprint", "Fingerprint"),
  data_table.column("marks", "Marks", filter: true),
]

fn kept_row(address: Str) -> KeptRow? {
  kept = try workspace.plan.outcomes[address].kept_copy()
  KeptRow {
    address,
    crawl: kept.side.letter,
    time: kept.entry.time,
    size: kept.entry.size,
    fingerprint: kept.content,
    marks: report.marks(workspace.plan, kept).join(", "),
  }
}

view KeptTable() {
  live rows = workspace.plan.kept.filter_map(address => kept_row(address))
  live table = data_table.table(@rows, row => row.address, kept_columns)

  <DataTable table={@table} label="Merged inventory" empty="Nothing is kept.">
    view cell(row, field) {
      match field {
        "address" => <FileLink address={row.address}/>
        "crawl" => <SideMark side={if row.crawl == "A" { :a } else { :b }}/>
        "time" => "{words.day_and_time(row.time)}"
        "size" => "{locale.file_size(row.size)}"
        "fingerprint" => <span class="address muted">{row.fingerprint}</span>
        else => for mark in row.marks.split_text(", ").list().filter(it => not it.is_empty()) {
          <span class="badge" class.mixed={mark == "mixed"}>{mark}</span>
          " "
        }
      }
    }
  </DataTable>
}
