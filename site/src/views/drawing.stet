// One side of the board, over a faint copy of the other.
import ../rules/board { Placed, Spot }
import ../rules/cells { Side }
import ../rules/names { kind_of }
import ../rules/scene { Scene }
import ../bench

pub view Drawing(side: Side, scene: Scene) {
  // The largest come first, so that none hides a smaller one that it collides with.
  live near_side = bench.board.placed
    .filter(placed => placed.part.side == side)
    .sorted_by(placed => -placed.size.width.units * placed.size.height.units)
  live far_side = scene.side_path(bench.board, if side == :top { :bottom } else { :top })

  <svg
    id="side-{side.name}"
    viewBox={scene.view_box()}
    role="img"
    aria-label="The parts on the {side.name} side"
    style.--dot="{scene.dot()}px"
  >
    <path class="grid" d={scene.grid_path()}/>
    <path class="far-side" d={@far_side}/>
    for placed in @near_side key placed.part.line {
      <Body placed={placed} scene={scene}/>
    }
    for spot in bench.board.unsized if spot.part.side == side key spot.part.line {
      <Cross spot={spot} scene={scene}/>
    }
  </svg>
}

view Body(placed: Placed, scene: Scene) {
  <g class="part body {kind_of(placed.part.name).name}" data-line={placed.part.line}>
    <path class="outline" d={scene.outline_path(placed.outline)}/>
    <path class="edge" d={scene.marked_edge(placed.outline)}/>
    <text transform={scene.name_transform(placed.outline, placed.part.label())}>
      {placed.part.label()}
    </text>
  </g>
}

// A cross keeps its size on the screen, so that it can't be taken for the size of the part.
view Cross(spot: Spot, scene: Scene) {
  <g
    class="part cross"
    data-line={spot.part.line}
    transform="translate({scene.coordinates(spot.center)}) scale({scene.dot()})"
  >
    <path d="M-6,0H6M0,-6V6"/>
    <text y="-13">{spot.part.label()}</text>
  </g>
}
