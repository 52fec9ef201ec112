// The buttons that import and export a table, and the list of a file's bad lines.
import icons { Icon }
import uploads
import extra/data_table { column }
import widgets/dialog
import ../sharing { Rejection }

const columns: List<data_table.Column> = [
  column("line", "Line"),
  column("reason", "Reason", cell_class: "wrap"),
]

pub view SharingButtons(owner: Text?) {
  <span class="buttons">
    <uploads.FileButton
      class="small"
      multiple={false}
      on.files={for file in value { sharing.import_file(owner, file) }}
    >
      <Icon name={icons.upload}/>"Import"
    </uploads.FileButton>
    <button class="small" on.click={sharing.export_file(owner)}>
      <Icon name={icons.download}/>"Export"
    </button>
  </span>
}

pub view RejectionDialog(rejection: Rejection) {
  live table = data_table.table(rejection.bad_lines, bad => "{bad.line}", columns)

  <dialog.Dialog id="rejection" aria-label="Bad lines" on.close={sharing.dismiss()}>
    <div class="finding">
      <h2>"{rejection.file_name} wasn't imported"</h2>
      <p class="verdict">
        "{rejection.bad_lines.size.with_noun("line is", "lines are")} bad, so nothing was changed."
      </p>
      <data_table.Table table={@table} label="Bad lines" cards={false}/>
      if @table.page_count > 1 { <data_table.Footer table={@table}/> }
      <footer><button autofocus on.click={sharing.dismiss()}>"Close"</button></footer>
    </div>
  </dialog.Dialog>
}
