import extra/data_table { column }
import ../rules/wording { rows_verdict }
import ../bench

const columns: List<data_table.Column> = [
  column("line", "Line"),
  column("name", "Name"),
  column("reason", "Reason", cell_class: "wrap"),
]

pub view UndrawnSection() {
  live table = data_table.table(bench.undrawn, listing => "{listing.line}", columns)

  <section id="undrawn" class="finding">
    <h2>"Not drawn"</h2>
    <p class="verdict">{rows_verdict(bench.job.sheet, bench.board)}</p>
    if not bench.undrawn.is_empty() {
      <data_table.Table table={@table} label="Rows that aren't drawn" cards={false}/>
      if @table.page_count > 1 { <data_table.Footer table={@table}/> }
    }
  </section>
}
