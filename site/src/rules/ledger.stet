// What became of each line of the file.
import fields
import ./board { Board, Reading, Unplaced, lay_out, line_of }
import ./columns { Columns }
import ./packages { SizeTable }
import ./rows { Part, read_rows }
import ./sheet { Note, Sheet, is_written_on, with_plain_line_ends }

pub table Status | label: Str {
  drawn          | "Drawn"
  colliding      | "Collides"
  unsized        | "No size"
  unplaced       | "Not placed"
  note           | "Not a row"
}

pub data Listing {
  key line: Int,
  status: Status,
  reason: Text = "",
  name: Text = "",
  package: Text = "",
  x: F64? = none,
  y: F64? = none,
  degrees: F64? = none,
  side: Text = "",
}

pub Listing is fields.Fields

pub fn list_lines(
  board: Board,
  sizes: SizeTable,
  notes: [Note],
  colliding: Set<Int>,
) -> List<Listing> {
  claim result.size == board.outlined.size + board.unsized.size + board.unplaced.size + notes.size
  claim every number: Int {
    times_listed(result, number)
      == board.times_laid_out(number) + notes.count(note => note.line.number == number)
  }

  // Each line is listed as what it is.
  claim every outlined in board.outlined {
    status = if colliding.has(outlined.part.line) { Status.colliding } else { Status.drawn }
    result.any(listing => listing.status == status and listing.shows(outlined.part))
  }

  claim explains_undrawn(result, board, sizes)
  claim every note in notes {
    result.any(listing => listing.explains(note.line.number, :note, note.kind.reason))
  }

  drawn = board.outlined.map(
    outlined => listing_of(
      outlined.part,
      if colliding.has(outlined.part.line) { :colliding } else { :drawn },
      "",
    )
  )
  others =
    notes.map(note => Listing { line: note.line.number, status: :note, reason: note.kind.reason })

  prove every number: Int { times_listed(drawn, number) == board.times_drawn(number) }

  (drawn + list_undrawn(board, sizes) + others).sorted_by(listing => listing.line)
}

// Every row that has no outline, with the reason.
pub fn list_undrawn(board: Board, sizes: SizeTable) -> List<Listing> {
  claim result.size == board.unsized.size + board.unplaced.size
  claim every number: Int { times_listed(result, number) == board.times_undrawn(number) }
  claim explains_undrawn(result, board, sizes)
  claim every listing in result { not listing.reason.is_empty() }

  unsized =
    board.unsized.map(spot => listing_of(spot.part, :unsized, why_unsized(spot.part, sizes)))
  flawed = board.unplaced.map(unplaced_listing)

  prove every number: Int {
    times_listed(flawed, number) == board.unplaced.count(unplaced => unplaced.line.number == number)
  }

  (unsized + flawed).sorted_by(listing => listing.line)
}

// From the file's text to the table of rows, each line that isn't blank appears exactly once.
pub proof fn each_line_is_listed_once(
  text: Str,
  columns: Columns,
  sizes: SizeTable,
  reading: Reading,
  colliding: Set<Int>,
  number: Int,
) {
  claim if Sheet.from_text(text) returns sheet
      and read_rows(sheet, columns) returns rows
      and lay_out(rows.all, sizes, reading) returns board
      and list_lines(board, sizes, sheet.notes, colliding) returns listings {
    times_listed(listings, number) == Int(is_written_on(with_plain_line_ends(text).lines(), number))
  }

  // Reading the rows keeps each one's line.
  if Sheet.from_text(text) returns sheet and read_rows(sheet, columns) returns rows {
    prove rows.all.count(row => line_of(row) == number)
      == sheet.rows.count(line => line.number == number)
  }
}

spec fn times_listed(listings: [Listing], number: Int) -> Int {
  listings.count(listing => listing.line == number)
}

spec fn explains_undrawn(listings: [Listing], board: Board, sizes: SizeTable) -> Bool {
  (every spot in board.unsized {
    listings.any(
      listing => listing.shows(spot.part)
        and listing.explains(spot.part.line, :unsized, why_unsized(spot.part, sizes))
    )
  })
    and (every unplaced in board.unplaced {
      listings.any(
        listing => listing.explains(unplaced.line.number, :unplaced, unplaced.flaw.reason())
      )
    })
}

spec fn Listing.explains(self, line: Int, status: Status, reason: Str) -> Bool {
  @line == line and @status == status and @reason == reason
}

spec fn Listing.shows(self, part: Part) -> Bool {
  @line == part.line
    and @name == part.name
    and @package == part.package
    and @side == part.side.label
    and identical((@x, @y, @degrees), (some(part.x), some(part.y), some(part.degrees)))
}

fn listing_of(part: Part, status: Status, reason: Str) -> Listing {
  Part { line, name, package, x, y, degrees, side, .. } = part
  Listing { line, status, reason, name, package, x, y, degrees, side: side.label }
}

fn unplaced_listing(unplaced: Unplaced) -> Listing {
  Listing {
    line: unplaced.line.number,
    status: :unplaced,
    reason: unplaced.flaw.reason(),
    name: unplaced.name,
  }
}

fn why_unsized(part: Part, sizes: SizeTable) -> Text {
  if part.package.is_empty() { return "It names no package, so a cross marks its position." }
  lack = match sizes.end_of(part.package) {
    none => "leads to links that loop"
    some(end) if end.name != part.package => "leads to “{end.name}”, which has no size"
    else => "has no size in the table"
  }

  "“{part.package}” {lack}, so a cross marks its position."
}
