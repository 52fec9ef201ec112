// One open file, and what the engineer has decided about it. The decisions live with the file, so
// none of them can carry over to the next one.
import ./board { Flip, Reading }
import ./columns { Columns }
import ./sheet { Sheet }
import ./units { Unit }

// The drawing follows the evidence until someone tries another unit, or confirms one.
pub type Stance = following | trying(Unit) | confirmed(Unit)

pub type Job {
  pub readonly file_name: Text,
  pub readonly sheet: Sheet,
  pub readonly columns: Columns,
  pub readonly stance: Stance = :following,
  pub flip: Flip = :as_written,
  pub are_angles_from_below: Bool = false,
}

pub fn Job.new(file_name: Str, text: Str) -> Job {
  claim not result.is_confirmed()

  sheet = Sheet.from_text(text)
  Job { file_name, columns: sheet.format.likely_columns(), sheet }
}

pub fn Job.is_confirmed(self) -> Bool { @stance is :confirmed(_) }

pub fn Job.confirm(edit self, unit: Unit) {
  // New evidence, such as an edited package size, never changes units that are confirmed.
  claim @is_confirmed() and every likeliest: Unit { @reading(likeliest).unit == unit }

  @stance = :confirmed(unit)
}

pub fn Job.try_unit(edit self, unit: Unit, likeliest: Unit) {
  claim not @is_confirmed() and @reading(likeliest).unit == unit

  @stance = if unit == likeliest { :following } else { :trying(unit) }
}

// The units and the flip were chosen for other numbers, so they start over.
pub fn Job.set_columns(edit self, take columns: Columns) {
  claim not @is_confirmed()

  @columns = columns
  @flip = :as_written
  @stance = :following
}

pub fn Job.reading(self, likeliest: Unit) -> Reading {
  unit = match @stance {
    :following => likeliest
    :trying(chosen) | :confirmed(chosen) => chosen
  }

  Reading { unit, flip: @flip, are_angles_from_below: @are_angles_from_below }
}

// The page and its report both name the units with this.
pub fn Job.units_label(self, likeliest: Unit) -> Text {
  claim result.ends_with(if @is_confirmed() { "confirmed" } else { "inferred" })
  claim result.starts_with(@reading(likeliest).unit.label)

  unit = @reading(likeliest).unit
  if @is_confirmed() { return "{unit.label}, confirmed" }
  if unit == likeliest { return "{unit.label}, inferred" }
  "{unit.label} on trial, {likeliest.label.lower_ascii()} inferred"
}
