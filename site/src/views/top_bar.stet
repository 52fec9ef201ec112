import icons { Icon }
import uploads
import widgets/dialog
import widgets/menus
import ../bench
import ../library
import ../opening
import ../positions
import ../report
import ../samples { Sample }
import ./units_section { UnitsBadge }

pub view TopBar() {
  var is_pasting = false

  <header class="top-bar">
    <h1><Icon name={icons.circuit_board}/>"Placement File Inspector"</h1>
    <span id="file-name">{bench.job.file_name}</span>
    <span id="customer" class="badge" class.primary={library.customer is not none} role="status">
      {library.customer.map(name => "Customer: {name}") else "No customer"}
    </span>
    <UnitsBadge id="units-label" role="status"/>
    <div class="row end">
      <menus.Menu class="ghost">
        view label() { "Samples" <Icon name={icons.chevron_down}/> }
        for sample in Sample.all {
          <menus.MenuItem on.click={bench.open(sample.label, sample.contents)}>
            {sample.label}
          </menus.MenuItem>
        }
      </menus.Menu>
      <button class="ghost" on.click={@is_pasting = true}>"Paste rows"</button>
      <div class="row">
        <button class="ghost" on.click={report.download()}>"Save report"</button>
        <button class="ghost" disabled={not positions.can_be_saved} on.click={positions.download()}>
          "Save positions"
        </button>
      </div>
      <uploads.FileButton class="primary" multiple={false} on.files={opening.open_files(value)}>
        <Icon name={icons.upload}/>
        <span>"Open" <span class="wide-only">" or drop a file"</span></span>
      </uploads.FileButton>
    </div>
    if @is_pasting { <PasteDialog on.close={@is_pasting = false}/> }
  </header>
}

view PasteDialog(on.close) {
  var text = ""

  fn inspect() {
    if opening.open_pasted(@text) { on.close() }
  }

  <dialog.Dialog aria-label="Paste a placement file" on.close={on.close()}>
    <form on.submit={inspect()}>
      <h2>"Paste a placement file"</h2>
      <p class="muted">
        "With no headings, the columns are taken as name, package, X, Y, rotation and side. Nothing leaves this browser."
      </p>
      <textarea
        aria-label="Rows to inspect"
        placeholder="R1, 0603, 12.7, 8.5, 90, top"
        spellcheck="false"
        autofocus
        value={edit @text}
      ></textarea>
      <footer>
        <button type="button" on.click={on.close()}>"Cancel"</button>
        <button class="primary" disabled={@text.is_blank()}>"Inspect"</button>
      </footer>
    </form>
  </dialog.Dialog>
}
