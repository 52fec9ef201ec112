import icons { Icon }
import ./bench
import ./views/stage { Stage }

view Page() {
  <div class="app">
    <header class="top-bar">
      <h1><Icon name={icons.circuit_board}/>"Placement File Inspector"</h1>
      <span id="file-name">{bench.job.file_name}</span>
      <span
        id="units-label"
        class="badge {if bench.job.is_confirmed() { "success" } else { "warning" }}"
        role="status"
      >
        {bench.units_label}
      </span>
    </header>
    <main>
      <Stage/>
    </main>
  </div>
}
