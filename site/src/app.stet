import uploads
import widgets/toasts
import ./bench
import ./opening
import ./views/stage { Stage }
import ./views/top_bar { TopBar }

view Page() {
  <uploads.DropZone class="app" on.files={opening.open_files(value)}>
    <TopBar/>
    <main>
      <Stage key={bench.files_opened}/>
    </main>
    <toasts.ToastList/>
  </uploads.DropZone>
}
