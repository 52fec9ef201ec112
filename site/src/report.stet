// The findings as plain text, to send to the customer.
import browser
import ./rules/columns { Field }
import ./rules/package_list { list_packages }
import ./rules/wording
import ./bench
import ./library

pub fn download() {
  sections: List<List<Text>> = [
    title_lines(),
    units_lines(),
    underside_lines(),
    collision_lines(),
    repeat_lines(),
    undrawn_lines(),
    package_lines(),
    column_lines(),
    note_lines(),
  ]
  text = sections.map(lines => "{lines.join("\n  ")}\n").join("\n")
  Files.download(File([text], "{bench.job.file_name} report.txt"))
}

fn title_lines() -> List<Text> {
  var lines: List<Text> = ["Placement file report: {bench.job.file_name}"]
  if library.customer is some(name) { lines.push("Customer: {name}") }
  lines
}

fn units_lines() -> List<Text> {
  var lines: List<Text> = ["Units: {bench.units_label}", wording.units_verdict(bench.weighing)]
  for trial in bench.weighing.trials {
    checks = wording.checks_of(trial)
      .map(check => "{check.label.lower_ascii()} {check.figure} ({check.rating.label})")
    lines.push("{trial.unit.label}: {checks.join("; ")}")
  }

  lines
}

fn underside_lines() -> List<Text> {
  rotations = if bench.job.are_angles_from_below { "below" } else { "above" }
  [
    "Underside: {wording.mirroring_label(bench.mirroring.verdict)}",
    wording.mirroring_verdict(bench.mirroring),
    "Checked with positions “{bench.job.flip.label}”, and rotations as seen from {rotations}.",
  ]
}

fn collision_lines() -> List<Text> {
  var lines: List<Text> = [
    "Collisions: {wording.collisions_verdict(bench.collisions, bench.board)}",
  ]
  if bench.other_angles is some(difference) {
    lines.push(wording.angles_caution(difference, bench.reading))
  }

  pairs = bench.collisions.deepest_first()
    .map(pair => "{wording.collision_title(pair)}: {wording.collision_detail(pair)}")
  lines + pairs
}

fn repeat_lines() -> List<Text> {
  repeats = bench.repeats.map(repeat => "{repeat.name}: {wording.repeat_detail(repeat)}")
  ["Repeated names: {repeats.size.with_commas()}"] + repeats
}

fn undrawn_lines() -> List<Text> {
  var lines: List<Text> = ["Rows: {wording.rows_verdict(bench.job.sheet, bench.board)}"]
  if wording.columns_caution(bench.job) is some(caution) { lines.push(caution) }
  for row in bench.undrawn {
    name = if row.name.is_empty() { "" } else { ", {row.name}" }
    lines.push("Line {row.line}{name}: {row.reason}")
  }

  lines
}

fn package_lines() -> List<Text> {
  packages = list_packages(bench.rows, library.tables)
    .filter(package => package.parts > 0)
    .map(package => "{package.name}: {wording.package_detail(package, library.customer)}")
  ["Packages: {packages.size.with_commas()}"] + packages
}

fn column_lines() -> List<Text> {
  [Text("Columns:")] + Field.all.map(field => wording.column_detail(bench.job, field))
}

// A row that's damaged enough passes for a note, so each is quoted in full.
fn note_lines() -> List<Text> {
  notes = bench.job.sheet.notes.map(note => "Line {note.line.number}: “{note.line.text}”")
  ["Notes: {notes.size.with_commas()}"] + notes
}
