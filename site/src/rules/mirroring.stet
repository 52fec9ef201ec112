// Looks for signs that the underside was exported as seen from below. Both sides of a board share
// one outline, and capacitors on the underside are usually put right under the chips that they
// serve.
import ./board { Board, Flip, Reading, lay_out }
import ./geometry { Bounds }
import ./names { kind_of }
import ./packages { SizeTable }
import ./rows { Row }

// A capacitor is under a chip if it's within this many millimeters of the chip's bounds.
const chip_margin = 2.0

// How well the underside lines up with the top after one flip. `inside` counts its parts that are
// within the top's area, and `under_chips` counts its capacitors.
pub data Fit { key flip: Flip, board: Board, inside: Int, under_chips: Int }

pub type Verdict = one_sided | mirrored(Flip) | displaced | aligned | undecided

// `parts` and `capacitors` count those of the underside.
pub data Mirroring { verdict: Verdict, fits: List<Fit> = [], parts: Int = 0, capacitors: Int = 0 }

// The answer is about the file, so it's the same whichever flip `reading` has.
pub fn check_mirroring(rows: [Row], sizes: SizeTable, reading: Reading) -> Mirroring {
  fits = Flip.all.map(flip => Fit(lay_out(rows, sizes, Reading { ..reading, flip }), flip))
  spots = fits[0].board.spots()
  underside = spots.filter(spot => spot.part.side == :bottom)
  if underside.is_empty() or underside.size == spots.size {
    return Mirroring { verdict: :one_sided }
  }

  Mirroring {
    verdict: judge(fits, underside.size),
    parts: underside.size,
    capacitors: underside.count(spot => kind_of(spot.part.name) == :capacitor),
    fits,
  }
}

// A board that's `one_sided` has no fits.
pub fn Mirroring.fit_for(self, flip: Flip) -> read Fit { @fits[Int(flip)] }

fn judge(fits: [Fit], parts: Int) -> Verdict {
  (written, flipped) = (fits[0], fits[1..])
  better = flipped.filter(fit => fit.clearly_beats(written, parts))
  if better.min_by(fit => -(fit.inside + fit.under_chips)) is some(best) {
    return :mirrored(best.flip)
  }

  if written.inside * 2 < parts { return :displaced }
  if flipped.all(fit => written.clearly_beats(fit, parts)) { :aligned } else { :undecided }
}

// A fit has to have nine tenths of the parts inside. It then wins by another quarter of the parts,
// or by twice as many capacitors under chips, and at least three more.
fn Fit.clearly_beats(self, other: Fit, parts: Int) -> Bool {
  if @inside * 10 < parts * 9 { return false }
  (@inside - other.inside) * 4 >= parts
    or @under_chips >= max(2 * other.under_chips, other.under_chips + 3)
}

fn Fit.new(take board: Board, flip: Flip) -> Fit {
  area = top_area(board) else return Fit { flip, board, inside: 0, under_chips: 0 }

  chips = board.outlined
    .filter(outlined => outlined.part.side == :top and kind_of(outlined.part.name) == :chip)
    .map(outlined => outlined.outline.bounds().grown(chip_margin))

  underside = board.spots().filter(spot => spot.part.side == :bottom)
  inside = underside.count(spot => area.has(spot.center))
  under_chips = underside.count(
    spot => kind_of(spot.part.name) == :capacitor and chips.any(chip => chip.has(spot.center))
  )
  Fit { flip, board, inside, under_chips }
}

// Where the board can be, going by the top side's parts. Its edge is some way beyond them, and it's
// at least as large as the underside, which may be the busier side.
fn top_area(board: Board) -> Bounds? {
  (top, underside) = (try board.bounds_of(:top), try board.bounds_of(:bottom))
  wider = max(0.0, underside.width() - top.width())
  taller = max(0.0, underside.height() - top.height())
  area = Bounds {
    left: top.left - wider,
    bottom: top.bottom - taller,
    right: top.right + wider,
    top: top.top + taller,
  }

  area.grown(top.longest_side() / 10.0)
}
