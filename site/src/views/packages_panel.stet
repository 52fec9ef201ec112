// The editable table of package sizes.
import icons { Icon }
import extra/data_table { column }
import ../rules/package_list { PackageLine, Source, list_packages }
import ../rules/wording { link_detail }
import ../bench
import ../library
import ./same_as_dialog { SameAsDialog }

const columns: List<data_table.Column> = [
  column("name", "Package", cell_class: "wrap"),
  column("parts", "Parts"),
  column("width", "Along X", sortable: false),
  column("height", "Along Y", sortable: false),
  column("source", "Source", sortable: false),
  data_table.actions_column("Actions", width: 112),
]

table tone_of(source: Source) -> Literal {
  :missing  => "warning"
  :own      => "primary"
  :standard => "muted"
}

pub view PackagesPanel() {
  var shows_unused = false
  var linking: PackageLine? = none
  live lines = list_packages(bench.rows, library.sizes, library.standard)
    .filter(line => @shows_unused or line.parts > 0)
  live table = data_table.table(@lines, line => line.name, columns)

  <section id="packages" class="finding" tabindex="-1">
    <p class="muted">
      "Sizes are from 0.001 to 1000 mm, with the leads, at a rotation of 0°. A package has no outline until both are filled in. Your sizes are kept in this browser for later files."
    </p>
    <div class="row">
      <data_table.Search table={@table} label="Search packages"/>
      <label>
        <input type="checkbox" checked={edit @shows_unused}/>"Include those not in this file"
      </label>
    </div>
    <data_table.Table table={@table} label="Package sizes" empty="This file names no packages.">
      view cell(line, field) {
        <Cell line={line} field={field} on.link={@linking = line}/>
      }
    </data_table.Table>
    <data_table.Footer table={@table}/>
    if @linking is some(line) {
      <SameAsDialog
        key={line.name}
        line={line}
        on.pick={
          library.change(line.name, :same_as(value))
          @linking = none
        }
        on.close={@linking = none}
      />
    }
  </section>
}

view Cell(line: PackageLine, field: Str, on.link) {
  match field {
    "name" => {
      <span class="name">{line.name}</span>
      if line.link is some(link) { <small class="same-as">"Same as {link_detail(link)}"</small> }
    }
    "parts" => "{line.parts}"
    "width" => <input
      inputmode="decimal"
      aria-label="{line.name} along X"
      value={line.width}
      on.change={library.change(line.name, :width(value))}
    />
    "height" => <input
      inputmode="decimal"
      aria-label="{line.name} along Y"
      value={line.height}
      on.change={library.change(line.name, :height(value))}
    />
    "source" => <span class="badge {tone_of(line.source)}">{line.source.label}</span>
    else => <Actions line={line} on.link={on.link()}/>
  }
}

view Actions(line: PackageLine, on.link) {
  live is_edited = library.sizes.entry_for(line.name) != library.standard.entry_for(line.name)

  <span class="buttons">
    <button
      class="small ghost icon"
      aria-label="Make {line.name} the same as another"
      data-tip="Same as…"
      on.click={on.link()}
    >
      <Icon name={icons.link}/>
    </button>
    <button
      class="small ghost icon"
      aria-label="Swap X and Y of {line.name}"
      data-tip="Swap X and Y"
      disabled={line.link is none and line.width == line.height}
      on.click={library.change(line.name, :swap)}
    >
      <Icon name={icons.arrow_left_right}/>
    </button>
    <button
      class="small ghost icon"
      aria-label="Reset {line.name}"
      data-tip="Forget your size"
      disabled={not @is_edited}
      on.click={library.change(line.name, :reset)}
    >
      <Icon name={icons.undo_2}/>
    </button>
  </span>
}
