// The two drawings, which pan and zoom together.
import icons { Icon }
import extra/zoomable { Zoomable }
import extra/zoomable/zoom { Zoom }
import ../rules/board { Spot }
import ../rules/cells { Side }
import ../rules/large_boards { LaggingZoom, can_resize_at_every_step, zoom_pause }
import ../rules/scene { Scene }
import ../bench
import ../picking
import ./drawing { Drawing }

var shown = Zoom()
var lagging = LaggingZoom()
var is_turned_over = false

live picture = Scene(bench.board.bounds(), is_turned_over: @is_turned_over)

// Any board can be enlarged until about 5 mm of it fills the window.
live most_zoom = max(4.0, max(@picture.width(), @picture.height()) / 5.0)

// The zoom that lines and crosses are sized for.
live drawn_scale = if can_resize_at_every_step(bench.board) { @shown.scale } else { @lagging.drawn }

task follow_zoom {
  restart on @shown.scale

  @lagging.step_to(@shown.scale)
  await sleep(zoom_pause)
  @lagging.catch_up()
}

task show_whole_board {
  restart on bench.files_opened, bench.reading.unit, bench.reading.flip

  @shown = Zoom()
}

// Picks the parts on these lines, and zooms in on them.
pub fn look_at(lines: [Int]) {
  picking.pick(lines)
  close_up = (bench.board.bounds_where(part => picking.lines.has(part.line)) else return).grown(4.0)
  scale = min(@picture.width() / close_up.width(), @picture.height() / close_up.height())
  middle = @picture.share_of(close_up.center())
  @shown = Zoom(scale: min(scale, @most_zoom), x: middle.x, y: middle.y)
  if picking.spots.first() is some(spot) { Window.scroll_into_view("figure-{spot.part.side.name}") }
}

fn turn_over() {
  @is_turned_over = not @is_turned_over
  @shown = Zoom(scale: @shown.scale, x: 1.0 - @shown.x, y: @shown.y)
}

table viewpoint(side: Side, is_from_below: Bool) -> Str {
  :top    | false => "seen from above"
  :bottom | true  => "seen from below"
  _       | _     => "seen through the board"
}

pub view Stage() {
  <section class="stage dark" aria-label="Drawings">
    for side in Side.all {
      <figure id="figure-{side.name}">
        <Caption side={side}/>
        <div class="window" style.--shape="{@picture.width() / @picture.height()}">
          <Zoomable
            label="{side.label} side"
            zoom={edit @shown}
            most={@most_zoom}
            fills={true}
            wheel_zooms={true}
          >
            <Drawing side={side} scene={@picture} zoom={@drawn_scale}/>
          </Zoomable>
          if bench.board.bounds_of(side) is none { <NoParts/> }
        </div>
      </figure>
    }
    <footer tabindex="-1">
      if picking.spots.is_empty() { <Legend/> } else { <Picked spots={picking.spots}/> }
      <button class="small end" aria-pressed={@is_turned_over} on.click={turn_over()}>
        <Icon name={icons.repeat_2}/>"Turn over"
      </button>
    </footer>
  </section>
}

view Caption(side: Side) {
  live count = bench.board.spots().count(spot => spot.part.side == side)

  <figcaption>
    <strong>{side.label}</strong>
    <span class="count">
      "{@count.with_noun("part", "parts")}, {viewpoint(side, @is_turned_over)}"
    </span>
    if side == :bottom and bench.job.flip != :as_written {
      <span class="badge warning">{bench.job.flip.label}</span>
    }
    <span class="end">{@picture.grid_label()}</span>
  </figcaption>
}

view NoParts() {
  <p class="no-parts">
    if bench.board.bounds() is none {
      "No row could be placed. Findings has the reasons."
    } else {
      "No parts are placed on this side."
    }
  </p>
}

view Legend() {
  <ul class="legend">
    <li><i class="colliding"></i>"Collides"</li>
    <li><i class="repeated"></i>"Repeated name"</li>
    <li><Icon name={icons.plus}/>"No size"</li>
    <li><i class="far"></i>"Other side"</li>
    <li><i class="edge"></i>"Left edge at 0°"</li>
  </ul>
}

// Two lines are room enough for a pair that collides.
view Picked(spots: [Spot]) {
  <ul id="picked" aria-live="polite">
    for spot in spots[..min(2, spots.size)] key spot.part.line {
      part = spot.part
      <li>
        <strong>{part.label()}</strong>
        " · line {part.line} · X {part.x}, Y {part.y}, {part.degrees}° · {part.package}"
      </li>
    }
  </ul>
  if spots.size > 2 { <span>"and {(spots.size - 2).with_commas()} more"</span> }
  <button class="small ghost icon" aria-label="Clear the selection" on.click={picking.pick([])}>
    <Icon name={icons.x}/>
  </button>
}
