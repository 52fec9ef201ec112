# For plant_mistakes.py. Each mistake has a title, a file, the text to replace, its replacement,
# and the part of the gate that should then fail.

# Finding a file's rows, and reading them.

A fiducial is taken for a comment
site/src/rules/sheet.stet
- start.starts_with("#") and
+ (start.starts_with("#") or start.starts_with("FID")) and
stet test site/src/rules/rows.tests

A note may have three values
site/src/rules/cells.stet
- fewest_values_of_part = 3
+ fewest_values_of_part = 4
stet prove site/src/rules/sheet.stet

The first line that names three columns is the headings
site/src/rules/sheet.stet
- if found > most_found {
+ if most_found == 0 {
stet test site/src/rules/sheet.tests

A long row is never suspected of a shift
site/src/rules/shifts.stet
- if extra <= 0 or
+ if extra <= 1 or
stet test site/src/rules/shifts.tests

The Chinese words for the back mean top
site/src/rules/cells.stet
- "反面" => :bottom
+ "反面" => :top
stet prove site/src/rules/cells.stet

A part is read with X for its Y
site/src/rules/rows.stet
- y: y.number
+ y: x.number
stet prove site/src/rules/rows.stet

# Commas and signs.

A doubtful comma is only looked for in X
site/src/rules/rows.stet
- for field in [Field.x, Field.y] {
+ for field in [Field.x] {
stet test site/src/rules/commas_and_signs.tests

A plus sign counts as a digit
site/src/rules/cells.stet
- else whole.strip_prefix("+") else whole
+ else whole
stet test site/src/rules/commas_and_signs.tests

# The headings of joined files.

Any two headings that aren't known are the same
site/src/rules/joins.stet
- @words_at(at) == other.words_at(at)
+ @words_at(at) is not none
stet test site/src/rules/joins.tests

A damaged row is taken for another file's headings
site/src/rules/joins.stet
- if has_part_name and not disagree
+ if has_part_name and disagree
stet test site/src/rules/joins.tests

# Mentions and stated units.

A decimal point ends a mention
site/src/rules/mentions.stet
- .replace(". ", " , ")
+ .replace(".", " , ")
stet test site/src/rules/mentions.tests

A joined file may be in any unit
site/src/rules/joins.stet
- found[line] = context
+ found[line] = Context { ..context, mention: none }
stet test site/src/rules/stated_units.tests

A plain row is drawn against the mention above it
site/src/rules/stated_units.stet
- if @goes_by_mention() {
+ if @goes_by_mention() and mention.follows_rows {
stet prove site/src/rules/rows.stet

The last row's unit stays
site/src/rules/stated_units.stet
- row.unit()).first()
+ row.unit()).last()
stet test site/src/rules/stated_units.tests

# Weighing and confirming the units.

A unit after X alone counts as written
site/src/rules/rows.stet
- if x.unit == y.unit { x.unit } else { none }
+ x.unit
stet test site/src/rules/unit_evidence.tests

A row with no unit is passed over in looking for the written one
site/src/rules/unit_evidence.stet
- try part.written_unit
+ part.written_unit else continue
stet prove site/src/rules/unit_evidence.stet

A unit that only ties with the written one is said to fit better
site/src/rules/unit_evidence.stet
- trial.points() < inferred
+ trial.points() <= inferred and trial.unit != @likeliest
stet test site/src/rules/wording.tests

The evidence ignores how the underside turns
site/src/bench.stet
- are_angles_from_below: @job.are_angles_from_below
+ are_angles_from_below: false
stet test site/src/views/units_section.tests

The evidence ignores the flip
site/src/bench.stet
- flip: @job.flip,
+ flip: :as_written,
stet test site/src/views/units_section.tests

Swap X and Y confirms the units
site/src/views/packages_panel.stet
- library.change(owner, line.name, :swap)
+ bench.confirm_units()
stet check

Confirm takes the likeliest unit, and not the one on trial
site/src/bench.stet
- unit = @reading.unit
+ unit = @weighing.likeliest
stet test site/src/views/units_section.tests

# Package sizes and links.

The lengths of a 2010 are swapped
site/src/rules/standard_packages.stet
- "5025", 5.0, 2.5
+ "5025", 2.5, 5.0
stet test site/src/rules/standard_packages.tests

A package's name matches without its hyphens
site/src/rules/packages.stet
- Text { unicode.name_key(name) }
+ Text { unicode.name_key(name.replace("-", "")) }
stet prove site/src/rules/packages.stet

Two swaps don't cancel out
site/src/rules/packages.stet
- rest.end.is_swapped != link.is_swapped
+ rest.end.is_swapped or link.is_swapped
stet prove site/src/rules/packages.stet

A link to a link that's been followed is taken for a loop
site/src/rules/packages.stet
- has_looped = seen.has(stop) and not chains.has(stop)
+ has_looped = seen.has(stop)
stet prove site/src/rules/packages.stet

Unused packages are never listed
site/src/views/packages_panel.stet
- @shows_unused or line.parts > 0
+ line.parts > 0
stet test site/src/views/packages_panel.tests

The table of sizes shows X for Y
site/src/views/packages_panel.stet
- value={line.height}
+ value={line.width}
stet test site/src/views/packages_panel.tests

# Customers.

The engineer's line hides the customer's
site/src/rules/tables.stet
- SizeTable(beneath + customer)
+ SizeTable(beneath + customer + own)
stet prove site/src/rules/tables.stet

A customer's edit doesn't keep the engineer's other length
site/src/library.stet
- beneath = standard_entries + @own.value.entries
+ beneath = standard_entries
stet test site/src/views/customers_section.tests

The customer stays chosen for the next file
site/src/bench.stet
- library.choose(none)
+ library.choose(library.customer)
stet test site/src/views/customers_section.tests

A customer who's deleted in another tab is chosen again once they're added
site/src/library.stet
- , on.outside_change: forget_if_deleted())
+ , shows_notice: true)
stet test site/src/views/customers_section.tests

A customer is deleted whatever the answer
site/src/views/customers_section.stet
- if is_sure {
+ if is_sure or not name.is_empty() {
stet test site/src/views/customers_section.tests

# Importing and exporting sizes.

An import keeps the good lines of a bad file
site/src/rules/size_file.stet
- if bad_lines.is_empty() { :entries
+ if bad_lines.is_empty() or not entries.is_empty() { :entries
stet prove site/src/rules/size_file.stet

An import keeps the mark before a formula
site/src/rules/size_file.stet
- csv.unescape_formula(cell)
+ cell
stet test site/src/rules/size_file.tests

The export is always the engineer's table
site/src/sharing.stet
- library.entries_of(owner)
+ library.entries_of(none)
stet test site/src/sharing.tests

# Laying out the board.

An outlined part has another rotation than its row
site/src/rules/board.stet
- Outlined { part, size, outline,
+ Outlined { part: Part { ..part, degrees: 0.0 }, size, outline,
stet prove site/src/rules/board.stet

A part with no size has another package than its row
site/src/rules/board.stet
- Spot { part, center }
+ Spot { part: Part { ..part, package: "" }, center }
stet prove site/src/rules/board.stet

A flip moves the top side too
site/src/rules/board.stet
- { Flip.as_written }
+ { reading.flip }
stet prove site/src/rules/board.stet

# Collisions.

Outlines may cross by nine microns
site/src/rules/geometry.stet
- = 0.001 +
+ = 0.009 +
stet test site/src/rules/geometry.tests

Parts that share a name never collide
site/src/rules/collisions.stet
- a.part.line != b.part.line and a.part.side
+ a.part.name != b.part.name and a.part.side
stet prove site/src/rules/collisions.stet

Collisions are found in the likeliest unit, and not the one on trial
site/src/bench.stet
- find_collisions(@board.outlined
+ find_collisions(@weighing.trials[Int(@weighing.likeliest)].board.outlined
stet test site/src/views/units_section.tests

The other rotations are tried without the flip
site/src/rules/collisions.stet
- switched = Reading { ..reading,
+ switched = Reading { unit: reading.unit,
stet prove site/src/rules/collisions.stet

# The drawing and its zoom.

The frame has no margin
site/src/rules/scene.stet
- parts.grown(max(1.0, parts.longest_side() * 0.05))
+ parts.grown(0.0)
stet test site/src/views/drawing.tests

The frame isn't turned over with the board
site/src/rules/scene.stet
- { @frame.right } else
+ { @frame.left } else
stet test site/src/views/drawing.tests

The grid is finer than its caption says
site/src/rules/scene.stet
- (@grid_step(), @frame
+ (@grid_step() / 2.0, @frame
stet test site/src/views/drawing.tests

The grid is twice as coarse along Y
site/src/rules/scene.stet
- (middle.y / step).round() + F64(line)
+ (middle.y / step).round() + F64(2 * line)
stet test site/src/views/drawing.tests

The wrong edge is marked
site/src/rules/scene.stet
- [corners[3], corners[0]]
+ [corners[1], corners[2]]
stet test site/src/views/drawing.tests

A mirror image is marked at the same edge as any part
site/src/rules/scene.stet
- [corners[2], corners[1]]
+ [corners[0], corners[3]]
stet test site/src/views/drawing.tests

A name is drawn away from its part
site/src/rules/scene.stet
- translate({@coordinates(outline.center)})
+ translate({@coordinates(from)})
stet test site/src/views/drawing.tests

A cross has its Y upside down
site/src/views/drawing.stet
- {scene.coordinates(spot.center)}
+ {spot.center.x},{spot.center.y}
stet test site/src/views/drawing.tests

A cross is drawn on the top, whichever its side
site/src/views/drawing.stet
- if spot.part.side == side key
+ if side == :top key
stet test site/src/views/drawing.tests

Crosses shrink only at each doubling of the zoom
site/src/views/drawing.stet
- cross_scale = scene.dot() / zoom
+ cross_scale = @line_width
stet test site/src/views/stage.tests

Each unit's thumbnail shows the board that's drawn
site/src/views/units_section.stet
- board={trial.board}
+ board={bench.board}
stet test site/src/views/drawing.tests

Each flip's thumbnail shows the board that's drawn
site/src/views/mirroring_section.stet
- board={fit.board}
+ board={bench.board}
stet test site/src/views/drawing.tests

A thumbnail outlines the top side twice
site/src/views/thumbnail.stet
- side_path(board, side)
+ side_path(board, :top)
stet test site/src/views/drawing.tests

# The lists of rows.

Every note is listed as line 1
site/src/rules/ledger.stet
- line: note.line.number, status
+ line: 1, status
stet prove site/src/rules/ledger.stet

The table of rows shows no collisions
site/src/views/rows_panel.stet
- bench.collisions.lines
+ Set<Int>()
stet test site/src/views/rows_panel.tests

The table of rows gives no reasons
site/src/views/rows_panel.stet
- {listing.reason}
+ {listing.package}
stet test site/src/views/rows_panel.tests

Only the first page of undrawn rows can be seen
site/src/views/undrawn_section.stet
- page_count > 1
+ page_count > 99
stet test site/src/views/rows_panel.tests

# The report.

The report doesn't name the flip that was used
site/src/report.stet
- {bench.job.flip.label}
+ As written
stet test site/src/report.tests

The report says that rotations were always seen from above
site/src/report.stet
- { "below" }
+ { "above" }
stet test site/src/report.tests

The report leaves out the parts with no size
site/src/report.stet
- in bench.undrawn {
+ in bench.undrawn.filter(listing => listing.status == :unplaced) {
stet test site/src/report.tests

The report doesn't say that the columns were assumed
site/src/report.stet
- lines.push(caution)
+ _ = caution
stet test site/src/report.tests

The report has only the notes that are comments
site/src/report.stet
- bench.job.sheet.notes.map(
+ bench.job.sheet.notes.filter(note => note.kind == :comment).map(
stet test site/src/report.tests

# Saving positions.

Saved positions leave out the crosses
site/src/rules/position_file.stet
- board.spots().sorted_by(
+ board.spots().first_items(board.outlined.size).sorted_by(
stet prove site/src/rules/position_file.stet

Saved positions put the crosses last
site/src/rules/position_file.stet
- .sorted_by(spot => spot.part.line)
+ .sorted_by(spot => board.unsized.has(spot))
stet test site/src/rules/position_file.tests

Saved positions have the file's own Y
site/src/rules/position_file.stet
- four_decimals(spot.center.y),
+ four_decimals(spot.part.y),
stet prove site/src/rules/position_file.stet

Saved positions have a minus zero
site/src/rules/position_file.stet
- if text == "-0.0000" {
+ if number == 0.0 {
stet test site/src/rules/position_file.tests

Saved positions let a name comment its line out
site/src/rules/position_file.stet
- if is_comment(line) and
+ if is_comment(line) and line.size < 9 and
stet test site/src/rules/position_file.tests

Saved positions count crosses as left out
site/src/rules/cautions.stet
- board.unplaced.size
+ board.unplaced.size + board.unsized.size
stet test site/src/positions.tests

Saved positions need an outline
site/src/positions.stet
- bench.board.placed_count()
+ bench.board.outlined.size
stet test site/src/positions.tests

Saved positions lose the word that their units are inferred
site/src/rules/wording.stet
- " (from {units.lower_ascii()})"
+ ""
stet test site/src/positions.tests

Saved positions lose the underside's doubt from their name
site/src/rules/wording.stet
- " (underside {doubt_state(doubt)})"
+ ""
stet test site/src/positions.tests
