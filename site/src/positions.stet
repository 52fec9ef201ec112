// Saving what's drawn, for a placement machine.
import ./rules/cautions { find_cautions }
import ./rules/position_file { write_positions }
import ./rules/wording { positions_name, positions_warning }
import ./bench
import ./messages { warn }
import ./text_files { save_text }

pub live can_be_saved = bench.board.placed_count() > 0

pub fn download() {
  cautions =
    find_cautions(bench.job, bench.weighing.likeliest, bench.board, bench.mirroring.verdict)
  name = positions_name(bench.job.file_name, cautions)

  // With its headings and longer numbers, it can pass a limit that the open file kept to.
  limit_passed = save_text(name, write_positions(bench.board))
  if positions_warning(bench.job.file_name, cautions, limit_passed) is some(warning) {
    warn(warning)
  }
}
