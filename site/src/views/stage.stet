// The two drawings, which pan and zoom together.
import extra/zoomable { Zoomable }
import extra/zoomable/zoom { Zoom }
import ../rules/cells { Side }
import ../rules/scene { Scene }
import ../bench
import ./drawing { Drawing }

pub view Stage() {
  var zoom = Zoom()
  live scene = Scene(bench.board.bounds())

  <section class="stage dark" aria-label="Drawings">
    for side in Side.all {
      count = bench.board.spots().count(spot => spot.part.side == side)
      <figure>
        <figcaption>
          <strong>{side.label}</strong>
          <span>
            "{count.with_noun("part", "parts")}, {if side == :top { "seen from above" } else { "seen through the board" }}"
          </span>
          if side == :bottom and bench.job.flip != :as_written {
            <span class="badge warning">{bench.job.flip.label}</span>
          }
          <span class="end">{@scene.grid_label()}</span>
        </figcaption>
        <div class="window">
          <Zoomable
            label="{side.label} side"
            zoom={edit @zoom}
            most={40.0}
            fills={true}
            wheel_zooms={true}
          >
            <Drawing side={side} scene={@scene}/>
          </Zoomable>
        </div>
      </figure>
    }
  </section>
}
