import ./board { Reading }
import ./cells { Side }
import ./columns { Columns }
import ./helpers { rows_of, standard_sizes }
import ./mirroring { check_mirroring }
import ./unit_evidence { weigh_units }

test "if only a flip brings in most of the underside, the verdict names one that does" {
  // The top's area ends at about 58 along X and 48 along Y.
  (x_sign, y_sign) = each(("", ""), ("-", ""), ("", "-"), ("-", "-"))
  beyond = each(0..=10)
  underside = List.filled_by(
    10,
    i => "R{i} 0603 {x_sign}{if i < beyond { 70 } else { 40 }} {y_sign}{30 + i} 0 bottom",
  )
  rows = rows_of("R10 2512 10 20 0 top\nR11 2512 50 40 0 top\n{underside.join("\n")}")
  mirroring = check_mirroring(rows, standard_sizes, Reading { unit: :millimeter })
  verdict = mirroring_verdict(mirroring)
  fitting = mirroring.fits.filter(fit => fit.inside >= 5).map(fit => fit.flip)
  expect verdict.contains("no flip brings it in") == fitting.is_empty()
  if not fitting.is_empty() and not fitting.has(:as_written) {
    expect fitting.any(flip => verdict.contains(flip.label))
  }
}

test "columns that were guessed are called so, however many, and whatever side is given" {
  cells: List<Text> = ["R1", "0603", "1", "2", "0", "top", "10k"]
  var job = Job("a.csv", cells.first_items(each(4..=7)).join(","))
  only_side: Side? = each(none, some(Side.top), some(Side.bottom))
  job.set_columns(Columns { ..job.columns, only_side })
  expect columns_caution(job)?.contains("With no headings, the columns were taken as") == true
}

test "the verdict on a written unit names each unit that has fewer points against it" {
  (rows, verdict) = each(
    ("R1 2512 0mm 0mm 0 top\nR2 2512 30mm 20mm 0 top", "millimeters after every position."),
    ("R1 0603 5in 5in 0 top", "inches after every position."),
    (
      "R1 0603 0mil 0mil 0 top\nR2 0603 9mil 6mil 0 top",
      "mils after every position, but millimeters and inches fit better. Ask the customer.",
    ),
  )
  expect units_verdict(weigh_units(rows_of(rows), standard_sizes, none))
    == "The file writes {verdict}"
}

test "a column whose heading is blank is given by its number alone" {
  var job = Job("a.csv", "Ref,,X,Y\nR1,0603,1,2")
  var columns = job.columns
  columns.positions[:package] = 1
  job.set_columns(columns)
  expect column_detail(job, :package) == "Package is read from column 2."
}

test "a limit that saved positions pass is given after the doubts, and before the parts too far out" {
  cautions = Cautions {
    rows_left_out: 0,
    unconfirmed_units: none,
    underside: :unflipped(:displaced),
    parts_too_far: 2,
  }

  expect positions_warning("a.csv", cautions, "It's over 2 MB.")
    == "The positions in a.csv were saved. "
      + "The underside doesn't line up, and is unchanged, since no flip is chosen. "
      + "The saved file has to be split before it's opened here. It's over 2 MB. "
      + "2 parts are too far out to be read here again."
}
