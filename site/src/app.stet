import uploads
import widgets/dialog
import widgets/toasts
import widgets/tooltips
import ./bench
import ./opening
import ./rules/job
import ./sharing
import ./views/sharing_controls { RejectionDialog }
import ./views/side_panel { SidePanel }
import ./views/stage { Stage }
import ./views/top_bar { TopBar }
import ./views/units_section

// Nothing but the Confirm button confirms the units.
claim never uses job.Job.confirm except [units_section.ConfirmButton]

// The customer's file is never sent anywhere.
claim never uses network

view Page() {
  <uploads.DropZone class="app" on.files={opening.open_files(value)}>
    <TopBar/>
    <main>
      <Stage/>
      <SidePanel key={bench.files_opened}/>
    </main>
    if sharing.rejection is some(rejection) { <RejectionDialog rejection={rejection}/> }
    <dialog.ConfirmDialog/>
    <toasts.ToastList/>
    <tooltips.Tooltips/>
  </uploads.DropZone>
}
