// All the findings, under a summary that leads to each.
import ../rules/wording { mirroring_label }
import ../bench
import ./clash_sections { CollisionsSection, RepeatsSection }
import ./mirroring_section { MirroringSection, tone_of }
import ./undrawn_section { UndrawnSection }
import ./units_section { UnitsSection }

pub view Findings() {
  <nav id="summary" aria-label="Summary">
    <Tile label="Underside" section="mirroring" tone={tone_of(bench.mirroring.verdict)}>
      {mirroring_label(bench.mirroring.verdict)}
    </Tile>
    <CountTile
      label="Colliding parts"
      section="collisions"
      count={bench.collisions.lines.size}
      tone="danger"
    />
    <CountTile label="Repeated names" section="repeats" count={bench.repeats.size} tone="warning"/>
    <CountTile label="Rows not drawn" section="undrawn" count={bench.undrawn.size} tone="warning"/>
  </nav>
  <UnitsSection/>
  <MirroringSection/>
  <CollisionsSection/>
  <RepeatsSection/>
  <UndrawnSection/>
}

view CountTile(label: Str, section: Str, count: Int, tone: Literal) {
  <Tile label={label} section={section} tone={if count == 0 { "muted" } else { tone }}>
    "{count}"
  </Tile>
}

view Tile(label: Str, section: Str, tone: Literal, children: view()) {
  <button class="plain" on.click={Window.scroll_to(section)}>
    <small>{label}</small>
    <b class={tone}>children()</b>
  </button>
}
