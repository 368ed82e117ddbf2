// The two crawls side by side, with a row for each address.
import fields
import locale
import extra/data_table { DataTable }
import ../rules/capture { Capture, Side }
import ../words
import ../workspace
import ./marks { FileLink, HealthBadge, HoleMark, PageBadges, SideMark }

// An address may have been captured hundreds of times.
const copies_shown = 3

data Row { address: Text, outcome: Text, reason: Text }
Row is fields.Fields

const columns = [
  data_table.column("address", "Address"),
  data_table.column("a", "Crawl A", sortable: false, has_data: false),
  data_table.column("b", "Crawl B", sortable: false, has_data: false),
  data_table.column("outcome", "Merged", filter: true),
  data_table.column("reason", "Why", filter: true),
]

fn row_for(address: Text) -> Row {
  kept = workspace.plan.outcomes[address].kept_copy()
  Row {
    address,
    outcome: if kept is some(it) { "From {it.side.letter}" } else { "Hole" },
    reason: workspace.reason_for(address).label,
  }
}

pub view Compare() {
  live rows = workspace.files.keys().sorted().map(address => row_for(address))
  live table = data_table.table(@rows, row => row.address, columns)

  <DataTable table={@table} label="Both crawls" class="compare">
    view cell(row, field) {
      match field {
        "address" => <FileLink address={row.address}/>
        "a" => <Copies address={row.address} side={:a}/>
        "b" => <Copies address={row.address} side={:b}/>
        "outcome" => <Merged address={row.address}/>
        else => <span class="muted">{row.reason}</span>
      }
    }
  </DataTable>
}

view Copies(address: Str, side: Side) {
  live kept = workspace.plan.outcomes.get(address)?.kept_copy()
  live copies = (workspace.files.get(address) else [])
    .filter(it => it.side == side and not it.is_late())
    .sorted_by(it => (@kept != it, it.entry.time))

  <div class="copies side-{side.name}">
    for i, it in @copies[..min(copies_shown, @copies.size)] key i {
      <div class="copy" class.kept={@kept == it}>
        <span>{words.day(it.entry.time)}</span>
        " "
        <span class="muted">{locale.file_size(it.entry.size)}</span>
        " "
        <HealthBadge health={it.health}/>
      </div>
    }
    if @copies.size > copies_shown { <small>"and {@copies.size - copies_shown} more"</small> }
    if @copies.is_empty() { <span class="copy muted">"—"</span> }
  </div>
}

view Merged(address: Str) {
  <span class="merged">
    if workspace.plan.outcomes.get(address) is some(:kept(it)) {
      <SideMark side={it.side}/>
      <PageBadges address={address}/>
    } else {
      <HoleMark/>
      "Hole"
    }
  </span>
}
