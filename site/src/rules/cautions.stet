// What the engineer has to be told of a board whose positions are saved. None of it stops the save.
import ./board { Board, Flip }
import ./job { Job }
import ./mirroring { Verdict }
import ./position_file { count_too_far }
import ./units { Unit }

// A flip about the middle of the top's parts is `approximate`, since the board's may be elsewhere.
pub type UndersideDoubt = approximate | unflipped(Verdict)

// `unconfirmed_units` is the units' label, until they're confirmed.
pub data Cautions {
  rows_left_out: Int,
  unconfirmed_units: Text?,
  underside: UndersideDoubt?,
  parts_too_far: Int,
}

pub fn find_cautions(job: Job, likeliest: Unit, board: Board, verdict: Verdict) -> Cautions {
  Cautions {
    rows_left_out: board.unplaced.size,
    unconfirmed_units: if job.is_confirmed() { none } else { job.units_label(likeliest) },
    underside: underside_doubt(job.flip, verdict),
    parts_too_far: count_too_far(board),
  }
}

table underside_doubt(flip: Flip, verdict: Verdict) -> UndersideDoubt? {
  :left_right or :top_bottom | _                                    => :approximate
  :as_written                | :mirrored(_) or :displaced           => :unflipped(verdict)
  :as_written                | :one_sided or :aligned or :undecided => none
  :negate_x or :negate_y     | _                                    => none
}
