// The two things that a large board gives up, to stay quick to draw.
import ./board { Board }

// Text is the slowest thing to draw. A cross always has its name, so only outlines count here.
const most_outlines_named = 2000

pub fn can_name_every_outline(board: Board) -> Bool { board.outlined.size <= most_outlines_named }

// Keeping lines and crosses one size on the screen restyles every part, so crosses count here too.
const most_parts_resized_at_every_step = 500

pub fn can_resize_at_every_step(board: Board) -> Bool {
  board.placed_count() <= most_parts_resized_at_every_step
}

// A larger board is resized at once for a step that's as large as a button's. Smaller ones wait for
// a pause, or until they add up to too much.
const smallest_jump = 2.0
const most_drift = 3.0
pub const zoom_pause = 400ms

// Follows the zoom at a distance. `drawn` is the scale that lines and crosses are sized for.
pub type LaggingZoom { latest: F64 = 1.0, pub readonly drawn: F64 = 1.0 }

pub fn LaggingZoom.new() -> LaggingZoom { LaggingZoom {} }

pub fn LaggingZoom.step_to(edit self, scale: F64) {
  can_wait = is_within(smallest_jump, scale / @latest) and is_within(most_drift, scale / @drawn)
  @latest = scale
  if not can_wait { @catch_up() }
}

pub fn LaggingZoom.catch_up(edit self) { @drawn = @latest }

// Whether a change of scale is less than this factor, in or out.
fn is_within(factor: F64, change: F64) -> Bool { 1.0 / factor < change < factor }
