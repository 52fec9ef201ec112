import widgets/tabs
import ../rules/packages { key_of }
import ../rules/wording { columns_caution }
import ../bench
import ./file_panel { FilePanel }
import ./findings { Findings }
import ./packages_panel { PackagesPanel }
import ./rows_panel { RowsPanel }

table Tab  | label: Str {
  findings | "Findings"
  packages | "Package sizes"
  rows     | "Rows"
  file     | "File"
}

pub view SidePanel() {
  var selected = Tab.findings
  live missing = Set.of(
    bench.board.unsized.map(spot => key_of(spot.part.package)).filter(key => not key.is_empty())
  ).size

  <div class="side-panel">
    <tabs.Tabs
      id="panel"
      aria-label="Details"
      items={Tab.all}
      selected={@selected}
      on.select={@selected = value}
    >
      view label(tab) {
        {tab.label}
        if tab == :packages and @missing > 0 {
          <span class="badge warning">"{@missing.with_commas()} missing"</span>
        }
      }
    </tabs.Tabs>
    <tabs.Panel id="panel" key={@selected}>
      if @selected == :findings and columns_caution(bench.job) is some(caution) {
        <p class="alert warning">
          <span>{caution}</span>
          <button class="small" on.click={@selected = :file}>"Check the columns"</button>
        </p>
      }
      match @selected {
        :findings => <Findings/>
        :packages => <PackagesPanel/>
        :rows => <RowsPanel/>
        :file => <FilePanel/>
      }
    </tabs.Panel>
  </div>
}
