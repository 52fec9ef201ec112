// The file as it arrived, and which of its columns holds what.
import extra/code_view
import ../rules/cells { Side }
import ../rules/columns { Field }
import ../bench

// A file that's all on one line, such as JSON, has enough cells to freeze the page.
const most_columns_offered = 200

pub view FilePanel() {
  <section class="finding">
    <h2>"Columns"</h2>
    <div class="fields">
      for field in Field.all { <ColumnChoice field={field}/> }
      if not bench.job.columns.positions.has(:side) {
        <label>
          "Every part is on"
          <select value={bench.job.columns.only_side} on.change={bench.set_only_side(value)}>
            <option value="">"Not known"</option>
            for side in Side.all { <option value={side.name}>{side.label}</option> }
          </select>
        </label>
      }
    </div>
  </section>
  <section class="finding">
    <code_view.Code text={bench.job.sheet.text} title={bench.job.file_name}/>
  </section>
}

view ColumnChoice(field: Field) {
  format = bench.job.sheet.format

  <label>
    {field.label}
    <select
      value={bench.job.columns.positions.get(field)}
      on.change={bench.set_column(field, value)}
    >
      <option value="">"None"</option>
      for position in 0..min(format.column_count, most_columns_offered) {
        <option value="{position}">
          {format.headings.get(position) else "Column {position + 1}"}
        </option>
      }
    </select>
  </label>
}
