// The file that's being inspected, and all that follows from it.
import ./rules/board { Flip, lay_out }
import ./rules/cells { Side }
import ./rules/collisions { find_collisions, if_angles_switched }
import ./rules/columns { Columns, Field }
import ./rules/job { Job }
import ./rules/ledger { list_undrawn }
import ./rules/mirroring { check_mirroring }
import ./rules/names { find_repeats }
import ./rules/rows { read_rows }
import ./rules/unit_evidence { weigh_units }
import ./rules/units { Unit }
import ./library
import ./samples { Sample }

const most_pairs_listed = 200

pub var job = Job(Sample.sensor_hub.label, Sample.sensor_hub.contents)

// Views use this as a key, to start over with each file.
pub var files_opened = 0

live rows_read = read_rows(@job.sheet, @job.columns)
pub live rows = @rows_read.all

pub live weighing = weigh_units(
  @rows,
  library.sizes,
  @rows_read.kept_unit,
  flip: @job.flip,
  are_angles_from_below: @job.are_angles_from_below,
)

pub live reading = @job.reading(@weighing.likeliest)
pub live units_label = @job.units_label(@weighing.likeliest)
pub live board = lay_out(@rows, library.sizes, @reading)
pub live undrawn = list_undrawn(@board, library.sizes)
pub live mirroring = check_mirroring(@rows, library.sizes, @reading)
pub live collisions = find_collisions(@board.outlined, most_pairs_listed)
pub live other_angles = if_angles_switched(@rows, library.sizes, @reading, @collisions.lines)
pub live repeats = find_repeats(@rows)
pub live repeated_lines = Set.of(@repeats.flat_map(repeat => repeat.lines()))

pub fn open(file_name: Str, text: Str) {
  @job = Job(file_name, text)
  @files_opened += 1
  library.choose(none)
}

pub fn try_unit(unit: Unit) {
  likeliest = @weighing.likeliest
  @job.try_unit(unit, likeliest)
}

pub fn confirm_units() {
  unit = @reading.unit
  @job.confirm(unit)
}

pub fn set_flip(flip: Flip) { @job.flip = flip }

pub fn set_angles_from_below(are_from_below: Bool) { @job.are_angles_from_below = are_from_below }

pub fn set_column(field: Field, position: Int?) {
  var columns = @job.columns
  if position is some(chosen) {
    columns.positions[field] = chosen
  } else {
    _ = columns.positions.swap_remove(field)
  }

  @job.set_columns(columns)
}

pub fn set_only_side(side: Side?) {
  columns = Columns { ..@job.columns, only_side: side }
  @job.set_columns(columns)
}
