import uploads
import widgets/toasts
import widgets/tooltips
import ./bench
import ./opening
import ./views/side_panel { SidePanel }
import ./views/stage { Stage }
import ./views/top_bar { TopBar }

view Page() {
  <uploads.DropZone class="app" on.files={opening.open_files(value)}>
    <TopBar/>
    <main>
      <Stage/>
      <SidePanel key={bench.files_opened}/>
    </main>
    <toasts.ToastList/>
    <tooltips.Tooltips/>
  </uploads.DropZone>
}
