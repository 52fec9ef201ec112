// The editable table of package sizes.
import icons { Icon }
import notices
import extra/data_table { column }
import ../rules/package_list { PackageLine, list_packages }
import ../rules/packages { length_limits }
import ../rules/tables { Source }
import ../rules/wording { link_detail, table_name }
import ../bench
import ../library
import ./customers_section { CustomersSection }
import ./same_as_dialog { SameAsDialog }
import ./sharing_controls { SharingButtons }

const columns: List<data_table.Column> = [
  column("name", "Package", cell_class: "wrap"),
  column("parts", "Parts"),
  column("width", "Along X", sortable: false),
  column("height", "Along Y", sortable: false),
  column("source", "Source", sortable: false),
  data_table.actions_column("Actions", width: 112),
]

pub view PackagesPanel() {
  <CustomersSection/>
  <SizesSection key={library.customer else ""} owner={library.customer}/>
}

// `owner` is the customer whose table is edited, or none for the engineer's own.
view SizesSection(owner: Text?) {
  var shows_unused = false
  var linking: PackageLine? = none
  live lines =
    list_packages(bench.rows, library.tables).filter(line => @shows_unused or line.parts > 0)
  live table = data_table.table(@lines, line => line.name, columns)

  <section id="packages" class="finding" tabindex="-1">
    <header><h2>"Editing {table_name(owner)}"</h2><SharingButtons owner={owner}/></header>
    <p class="muted">
      "Sizes are from 0.001 to 1000 mm, with the leads, at a rotation of 0°. A package has no outline until both are filled in. It's looked up in the chosen customer's table, then in your own, then in the standard one. The tables are kept in this browser."
    </p>
    <div class="row">
      <data_table.Search table={@table} label="Search packages"/>
      <label>
        <input type="checkbox" checked={edit @shows_unused}/>"Include those not in this file"
      </label>
    </div>
    <data_table.Table table={@table} label="Package sizes" empty="This file names no packages.">
      view cell(line, field) {
        <Cell owner={owner} line={line} field={field} on.link={@linking = line}/>
      }
    </data_table.Table>
    <data_table.Footer table={@table}/>
    // A field's own notice says only that its text isn't valid. Other notices pass this view by.
    <notices.Notices id="refusals">
      view show(notice) {
        if notice.kind == :invalid {
          <p class="alert danger">
            <span>"{notice.text} {length_limits}"</span>
            <notices.Buttons notice={notice}/>
          </p>
        }
      }
    </notices.Notices>
    if @linking is some(line) {
      <SameAsDialog
        key={line.name}
        line={line}
        on.pick={
          library.change(owner, line.name, :same_as(value))
          @linking = none
        }
        on.close={@linking = none}
      />
    }
  </section>
}

view Cell(owner: Text?, line: PackageLine, field: Str, on.link) {
  match field {
    "name" => {
      <span class="name">{line.name}</span>
      if line.link is some(link) { <small class="same-as">"Same as {link_detail(link)}"</small> }
    }
    "parts" => "{line.parts}"
    "width" => <input
      inputmode="decimal"
      aria-label="{line.name} along X"
      value={line.width}
      on.change={library.change(owner, line.name, :width(value))}
    />
    "height" => <input
      inputmode="decimal"
      aria-label="{line.name} along Y"
      value={line.height}
      on.change={library.change(owner, line.name, :height(value))}
    />
    "source" => <span class="sources">
      if line.width is none or line.height is none { <span class="badge warning">"No size"</span> }
      match line.source {
        some(:customer) => <span class="badge hue-1">{owner else ""}</span>
        some(:own) => <span class="badge primary">"Yours"</span>
        some(:standard) => <span class="badge muted">"Standard"</span>
        none => {}
      }
    </span>
    else => <Actions owner={owner} line={line} on.link={on.link()}/>
  }
}

view Actions(owner: Text?, line: PackageLine, on.link) {
  live has_line = line.source == if owner is none { Source.own } else { Source.customer }

  <span class="buttons">
    <button
      class="small ghost icon"
      aria-label="Make {line.name} the same as another"
      data-tip="Same as…"
      on.click={on.link()}
    >
      <Icon name={icons.link}/>
    </button>
    <button
      class="small ghost icon"
      aria-label="Swap X and Y of {line.name}"
      data-tip="Swap X and Y"
      disabled={line.link is none and line.width == line.height}
      on.click={library.change(owner, line.name, :swap)}
    >
      <Icon name={icons.arrow_left_right}/>
    </button>
    <button
      class="small ghost icon"
      aria-label="Reset {line.name}"
      data-tip="Remove from {table_name(owner)}"
      disabled={not @has_line}
      on.click={library.change(owner, line.name, :reset)}
    >
      <Icon name={icons.undo_2}/>
    </button>
  </span>
}
