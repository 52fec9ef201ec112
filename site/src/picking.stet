// The parts that the engineer is looking at, by their lines in the file.
import ./bench

pub var lines = Set<Int>()

pub live spots = bench.board.spots().filter(spot => @lines.has(spot.part.line))

pub fn pick(picked: [Int]) { @lines = Set.of(picked) }

task forget_last_file {
  restart on bench.files_opened

  pick([])
}
