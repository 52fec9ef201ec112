// Saving what's drawn, for a placement machine.
import browser
import ./rules/position_file { count_too_far, write_positions }
import ./rules/wording { underside_doubt }
import ./bench
import ./messages { warn }
import ./text_files { check_limits }

pub live can_be_saved = bench.board.placed_count() > 0

pub fn download() {
  var name = "{bench.job.file_name} positions in mm", cautions = List<Text>()
  left_out = bench.board.unplaced.size
  if left_out > 0 {
    cautions.push("{left_out.with_noun("row was", "rows were")} left out, as Findings explains.")
  }

  // The headings say millimeters either way, so it's the name that carries the doubt.
  if not bench.job.is_confirmed() {
    units = bench.units_label.lower_ascii()
    name.add(" (from {units})")
    cautions.push("The units aren't confirmed: {units}.")
  }

  if underside_doubt(bench.mirroring.verdict, bench.job.flip) is some(doubt) {
    name.add(" (underside {doubt.state})")
    cautions.push("The underside {doubt.state}, {doubt.cause}.")
  }

  text = write_positions(bench.board)
  Files.download(File([text], "{name}.csv"))

  // With its headings and longer numbers, it can pass a limit that the open file kept to.
  check_limits(text) catch refusal {
    cautions.push("The saved file has to be split before it's opened here. {refusal.reason}")
  }

  too_far = count_too_far(bench.board)
  if too_far > 0 {
    cautions.push("{too_far.with_noun("part is", "parts are")} too far out to be read here again.")
  }

  if not cautions.is_empty() {
    warn("The positions in {bench.job.file_name} were saved. {cautions.join(" ")}")
  }
}
