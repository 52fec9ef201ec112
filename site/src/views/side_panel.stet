import widgets/tabs
import ./findings { Findings }
import ./rows_panel { RowsPanel }

table Tab  | label: Str {
  findings | "Findings"
  rows     | "Rows"
}

pub view SidePanel() {
  var selected = Tab.findings

  <div class="side-panel">
    <tabs.Tabs
      id="panel"
      aria-label="Details"
      items={Tab.all}
      selected={@selected}
      on.select={@selected = value}
    >
      view label(tab) { {tab.label} }
    </tabs.Tabs>
    <tabs.Panel id="panel" key={@selected}>
      match @selected {
        :findings => <Findings/>
        :rows => <RowsPanel/>
      }
    </tabs.Panel>
  </div>
}
