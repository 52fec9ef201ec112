// The findings in words, for the page, its report and its saved positions.
import ./board { Board, Reading }
import ./cautions { Cautions, UndersideDoubt }
import ./collisions { Collision, Collisions, Difference }
import ./columns { Field }
import ./job { Job }
import ./mirroring { Fit, Mirroring, Verdict }
import ./names { Repeat }
import ./package_list { PackageLine }
import ./packages { Link, to_float }
import ./sheet { Sheet }
import ./unit_evidence { Rating, Trial, Weighing }

pub data Check { key label: Text, figure: Text, rating: Rating }

pub fn checks_of(trial: Trial) -> List<Check> {
  var checks: List<Check> = [
    Check {
      label: "Board, at least",
      figure: "{rounded(trial.width)} × {rounded(trial.height)} mm",
      rating: trial.size_rating(),
    },
    Check {
      label: "Parts overlapping",
      figure: share(trial.colliding, trial.board.outlined.size),
      rating: trial.overlap_rating(),
    },
    Check {
      label: "Area covered",
      figure: if trial.coverage < 0.1 { "under 0.1%" } else { "{rounded(trial.coverage)}%" },
      rating: trial.coverage_rating(),
    },
  ]
  if trial.stated is some(stated) {
    checks.push(Check {
      label: "The file mentions",
      figure: stated.label.lower_ascii(),
      rating: trial.stated_rating(),
    })
  }

  checks
}

pub fn share(count: Int, total: Int) -> Text { "{count.with_commas()} of {total.with_commas()}" }

fn rounded(number: F64) -> Text {
  if number < 100.0 { number.to_fixed(1) } else { number.round().to_int_clamped().with_commas() }
}

pub fn units_verdict(weighing: Weighing) -> Text {
  best = weighing.likeliest.label
  match weighing.confidence {
    :written => why_written(weighing)
    :clear => "{best} fit far better than the others."
    :narrow => "{best} fit best, but only just. Check with the customer."
    :tied => "{best} tie with another unit, so the evidence can't decide. Ask the customer."
    :poor => "No unit fits well. {best} fit least badly. Ask the customer."
  }
}

fn why_written(weighing: Weighing) -> Text {
  reason = "The file writes {weighing.likeliest.label.lower_ascii()} after every position"
  better = weighing.better_fits().map(unit => unit.label.lower_ascii())
  if better.is_empty() { return "{reason}." }
  "{reason}, but {better.join(" and ")} fit better. Ask the customer."
}

pub table mirroring_label(verdict: Verdict) -> Str {
  :one_sided   => "Not compared"
  :mirrored(_) => "Looks mirrored"
  :displaced   => "Doesn't line up"
  :aligned     => "Lines up"
  :undecided   => "Can't tell"
}

pub fn mirroring_verdict(mirroring: Mirroring) -> Text {
  match mirroring.verdict {
    :one_sided => "Mirroring can only be judged with parts on both sides."
    :displaced => why_displaced(mirroring)
    :aligned => "The underside fits the top clearly better as written than with any flip."
    :undecided => "No flip fits clearly better, but the evidence doesn't rule them all out."
    :mirrored(flip) => why_mirrored(mirroring, mirroring.fit_for(flip))
  }
}

fn why_displaced(mirroring: Mirroring) -> Text {
  outside = "Most of the underside lies outside the top side's area"
  if mirroring.fits.min_by(fit => -fit.inside) is some(best)
      and best.inside * 2 >= mirroring.parts {
    "{outside}. “{best.flip.label}” brings in {share(best.inside, mirroring.parts)} parts, so it may be mirrored, but that's too few to be sure."
  } else {
    "{outside}, and no flip brings it in. The sides may have different origins."
  }
}

fn why_mirrored(mirroring: Mirroring, best: Fit) -> Text {
  written = mirroring.fit_for(:as_written)
  if best.inside - written.inside >= best.under_chips - written.under_chips {
    "“{best.flip.label}” puts {share(best.inside, mirroring.parts)} underside parts within the top side's area, against {written.inside.with_commas()} as written."
  } else {
    "“{best.flip.label}” puts {share(best.under_chips, mirroring.capacitors)} underside capacitors beneath a chip, against {written.under_chips.with_commas()} as written."
  }
}

// This also says what wasn't checked, so that finding nothing isn't taken for a clean board.
pub fn collisions_verdict(collisions: Collisions, board: Board) -> Text {
  parts = collisions.lines.size.with_commas()
  found = if collisions.is_cut_short {
    "{parts} parts collide. Only {collisions.pairs.size.with_commas()} of the pairs are listed."
  } else if collisions.lines.is_empty() {
    "No outlines collide."
  } else {
    "{parts} parts collide, in {collisions.pairs.size.with_noun("pair", "pairs")}."
  }

  unchecked = board.unsized.size + board.unplaced.size
  if unchecked == 0 { return found }
  "{found} {unchecked.with_noun("row has", "rows have")} no outline, and couldn't be checked."
}

pub fn angles_caution(difference: Difference, reading: Reading) -> Text {
  other = if reading.are_angles_from_below { "above" } else { "below" }
  (starting, stopping) = (parts_or_none(difference.starting), parts_or_none(difference.stopping))
  "With underside rotations seen from {other}, {starting} would start to collide and {stopping} would stop."
}

fn parts_or_none(lines: Set<Int>) -> Text {
  if lines.is_empty() { "none" } else { lines.size.with_noun("part", "parts") }
}

pub fn collision_title(pair: Collision) -> Text {
  "{pair.first.part.label()} and {pair.second.part.label()}"
}

pub fn collision_detail(pair: Collision) -> Text {
  "{pair.first.part.side.label} side, {pair.depth().to_fixed(3)} mm deep"
}

pub fn repeat_detail(repeat: Repeat) -> Text {
  places = repeat.rows.map(row => match row.content {
    :part(part) => "{part.line} ({part.side.name})"
    :flawed(_) => "{row.line.number} (not drawn)"
  })

  "Lines {places.join(", ")}"
}

pub fn rows_verdict(sheet: Sheet, board: Board) -> Text {
  drawn = "Outlines are drawn for {board.outlined.size.with_commas()} of {sheet.rows.size.with_noun("row", "rows")}."
  if sheet.notes.is_empty() { return drawn }
  "{drawn} The file also has {sheet.notes.size.with_noun("line", "lines")} of headings or comments."
}

pub fn package_detail(package: PackageLine, customer: Text?) -> Text {
  size = match (package.width, package.height) {
    (some(width), some(height)) => "{to_float(width)} × {to_float(height)} mm"
    else => "no size"
  }

  source = package.source else return size

  // With no customer and no link, all that matters is whether a size is the standard one.
  if customer is none and package.link is none {
    if package.width is none or package.height is none { return size }
    if package.repeats_standard { return "{size}, standard" }
  }

  whose = match source {
    :customer => "from {table_name(customer)}"
    :own => "the engineer's own"
    :standard => "standard"
  }

  link = package.link else return "{size}, {whose}"
  "{size}, {whose}, the same as {link_detail(link)}"
}

pub fn link_detail(link: Link) -> Text {
  if link.is_swapped { "{link.name}, swapped" } else { link.name }
}

pub fn table_name(customer: Text?) -> Text {
  customer.map(name => "{name}'s table") else "your own table"
}

// Columns count from 1 here, as they do under File.
pub fn column_detail(job: Job, field: Field) -> Text {
  if job.columns.positions.get(field) is some(at) {
    heading = job.sheet.format.headings.get(at) else ""
    named = if heading.is_empty() { "" } else { ", “{heading}”" }
    "{field.label} is read from column {at + 1}{named}."
  } else if field == :side and job.columns.only_side is some(side) {
    "{field.label} has no column, and was given as {side.name} for the whole file."
  } else {
    "{field.label} has no column."
  }
}

// Returns none if every column that's needed was named by a heading, or chosen by the engineer.
pub fn columns_caution(job: Job) -> Text? {
  var cautions = List<Text>()
  missing = Field.all.filter(field => not job.columns.gives(field))
  if not missing.is_empty() {
    cautions.push("No column was found for: {missing.map(field => field.noun).join(", ")}.")
  }

  guessed = job.sheet.format.likely_columns().positions
  if job.sheet.format.headings.is_empty() and job.columns.positions == guessed {
    names = guessed.keys().map(field => if field is :x | :y { field.label } else { field.noun })
    cautions.push("With no headings, the columns were taken as {in_a_list(names)}.")
  }

  if cautions.is_empty() { none } else { cautions.join(" ") }
}

fn in_a_list(words: [Str]) -> Text {
  listed = words.join(", ")
  (before, some(last)) = listed.cut_last(',') else return listed
  "{before} and{last}"
}

// The file's headings say millimeters either way, so it's the name that carries any doubt.
pub fn positions_name(file_name: Str, cautions: Cautions) -> Text {
  var name = "{file_name} positions in mm"
  if cautions.unconfirmed_units is some(units) { name.add(" (from {units.lower_ascii()})") }
  if cautions.underside is some(doubt) { name.add(" (underside {doubt_state(doubt)})") }
  "{name}.csv"
}

// Returns none if there's nothing to warn of.
pub fn positions_warning(file_name: Str, cautions: Cautions, limit_passed: Text?) -> Text? {
  var sentences = List<Text>()
  if cautions.rows_left_out > 0 {
    rows_were = cautions.rows_left_out.with_noun("row was", "rows were")
    sentences.push("{rows_were} left out, as Findings explains.")
  }

  if cautions.unconfirmed_units is some(units) {
    sentences.push("The units aren't confirmed: {units.lower_ascii()}.")
  }

  if cautions.underside is some(doubt) {
    sentences.push("The underside {doubt_state(doubt)}, {doubt_cause(doubt)}.")
  }

  if limit_passed is some(limit) {
    sentences.push("The saved file has to be split before it's opened here. {limit}")
  }

  if cautions.parts_too_far > 0 {
    parts_are = cautions.parts_too_far.with_noun("part is", "parts are")
    sentences.push("{parts_are} too far out to be read here again.")
  }

  if sentences.is_empty() { return none }
  "The positions in {file_name} were saved. {sentences.join(" ")}"
}

fn doubt_state(doubt: UndersideDoubt) -> Text {
  match doubt {
    :approximate => "is approximate"
    :unflipped(verdict) => mirroring_label(verdict).lower_ascii()
  }
}

table doubt_cause(doubt: UndersideDoubt) -> Str {
  :approximate  => "being flipped about the middle of the top side's parts"
  :unflipped(_) => "and is unchanged, since no flip is chosen"
}
