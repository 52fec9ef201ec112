// Every line of the file, to search, sort and filter.
import extra/data_table { FilterOption, column }
import ../rules/ledger { Listing, Status, list_lines }
import ../bench
import ../library
import ../picking
import ./stage

const statuses = Status.all.map(status => FilterOption { value: status.name, label: status.label })

const columns: List<data_table.Column> = [
  column("line", "Line"),
  column("name", "Part", cell_class: "wrap", also_shows: ["package"]),
  column("x", "X"),
  column("y", "Y"),
  column("degrees", "Rot."),
  column("side", "Side", filter: true),
  column("status", "Status", options: statuses),
]

table tone_of(status: Status) -> Literal {
  :drawn                => "success"
  :colliding            => "danger"
  :unsized or :unplaced => "warning"
  :note                 => "muted"
}

pub view RowsPanel() {
  live listings =
    list_lines(bench.board, library.sizes, bench.job.sheet.notes, bench.collisions.lines)
  live table = data_table.table(@listings, listing => "{listing.line}", columns)

  <section id="rows" class="finding">
    <div class="row">
      <data_table.Search table={@table}/>
      <data_table.Filter table={@table} field="side"/>
      <data_table.Filter table={@table} field="status"/>
    </div>
    <data_table.Table table={@table} label="Lines of the file">
      view cell(listing, field) {
        match field {
          "name" => <PartCell listing={listing}/>
          "status" => <span class="badge {tone_of(listing.status)}">{listing.status.label}</span>
          "x" => "{in_full(listing.x)}"
          "y" => "{in_full(listing.y)}"
          else => "{@table.cell_text(listing, field)}"
        }
      }
    </data_table.Table>
    <data_table.Footer table={@table}/>
  </section>
}

// A position in inches needs all of its decimals.
fn in_full(position: F64?) -> Text { position.map(number => "{number}") else "" }

view PartCell(listing: Listing) {
  if listing.status is :unplaced | :note {
    {listing.name}
    <small>{listing.reason}</small>
  } else {
    <button
      class="link"
      aria-current={picking.lines.has(listing.line)}
      on.click={stage.look_at([listing.line])}
    >
      if listing.name.is_empty() { "No name" } else { {listing.name} }
    </button>
    <small>{listing.package}</small>
  }
}
