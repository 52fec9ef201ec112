import ../rules/board { Board }
import ../rules/cells { Side }
import ../rules/scene { Scene }

// Both sides in one small picture. Each side is a single path, so that it's cheap at any size.
pub view Thumbnail(board: Board) {
  scene = Scene(board.bounds())

  <svg class="thumbnail" viewBox={scene.view_box()} aria-hidden="true">
    for side in Side.all {
      <path class="on-{side.name}" d={scene.side_path(board, side)}/>
      <path class="dots on-{side.name}" d={scene.dots_path(board, side)}/>
    }
  </svg>
}
