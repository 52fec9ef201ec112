import uploads
import widgets/toasts
import widgets/tooltips
import ./opening
import ./views/clash_sections { CollisionsSection, RepeatsSection }
import ./views/mirroring_section { MirroringSection }
import ./views/stage { Stage }
import ./views/top_bar { TopBar }
import ./views/units_section { UnitsSection }

view Page() {
  <uploads.DropZone class="app" on.files={opening.open_files(value)}>
    <TopBar/>
    <main>
      <Stage/>
      <div class="findings">
        <UnitsSection/><MirroringSection/><CollisionsSection/><RepeatsSection/>
      </div>
    </main>
    <toasts.ToastList/>
    <tooltips.Tooltips/>
  </uploads.DropZone>
}
