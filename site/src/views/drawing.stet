// One side of the board, over a faint copy of the other.
import ../rules/board { Outlined, Spot }
import ../rules/cells { Side }
import ../rules/large_boards { can_name_every_outline }
import ../rules/names { kind_of }
import ../rules/rows { Part }
import ../rules/scene { Scene }
import ../bench
import ../picking

live names_every_outline = can_name_every_outline(bench.board)

// A very large board names only the outlines that matter.
fn shows_name(line: Int) -> Bool {
  @names_every_outline
    or picking.lines.has(line)
    or (not bench.collisions.is_cut_short and bench.collisions.lines.has(line))
}

pub view Drawing(side: Side, scene: Scene, zoom: F64) {
  // The largest come first, so that none hides a smaller one that it collides with.
  live near_side = bench.board.outlined
    .filter(outlined => outlined.part.side == side)
    .sorted_by(outlined => -outlined.size.width.units * outlined.size.height.units)
  live far_side = scene.side_path(bench.board, if side == :top { :bottom } else { :top })

  // Lines get thinner at each doubling, so that most steps of a zoom needn't restyle every part.
  live line_width = scene.dot() / zoom.log2().floor().exp2()

  // Crosses shrink as the board is enlarged, so that they keep their size on the screen.
  live cross_scale = scene.dot() / zoom

  <svg
    id="side-{side.name}"
    viewBox={scene.view_box()}
    role="img"
    aria-label="The parts on the {side.name} side"
  >
    <g style.--dot="{@line_width}px">
      <path class="grid" d={scene.grid_path()}/>
      <path class="far-side" d={@far_side}/>
      for outlined in @near_side key outlined.part.line {
        <Body outlined={outlined} scene={scene}/>
      }
    </g>
    for spot in bench.board.unsized if spot.part.side == side key spot.part.line {
      <Cross spot={spot} scene={scene} scale={@cross_scale}/>
    }
  </svg>
}

view Body(outlined: Outlined, scene: Scene) {
  <Pickable part={outlined.part} class="body {kind_of(outlined.part.name).name}">
    <path class="outline" d={scene.outline_path(outlined.outline)}/>
    <path class="edge" d={scene.marked_edge(outlined)}/>
    if shows_name(outlined.part.line) {
      <text transform={scene.name_transform(outlined.outline, outlined.part.label())}>
        {outlined.part.label()}
      </text>
    }
  </Pickable>
}

// A cross has no area, so it can't be taken for the size of the part.
view Cross(spot: Spot, scene: Scene, scale: F64) {
  <Pickable
    part={spot.part}
    class="cross"
    transform="translate({scene.coordinates(spot.center)}) scale({scale})"
  >
    <circle r="8"/>
    <path d="M-6,0H6M0,-6V6"/>
    <text y="-14">{spot.part.label()}</text>
  </Pickable>
}

// With a keyboard, a part is picked in the table of rows.
view Pickable(part: Part, children: view(), ...g) {
  <g
    class="part"
    class.colliding={bench.collisions.lines.has(part.line)}
    class.repeated={bench.repeated_lines.has(part.line)}
    class.picked={picking.lines.has(part.line)}
    data-line={part.line}
    role="presentation"
    on.click={picking.pick([part.line])}
    ...
  >
    children()
  </g>
}
