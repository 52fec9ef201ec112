// What became of each line of the file.
import fields
import ./board { Board, Unread }
import ./rows { Part }
import ./sheet { Note }

pub table Status | label: Str {
  drawn          | "Drawn"
  colliding      | "Collides"
  unsized        | "No size"
  unread         | "Unreadable"
  note           | "Not a row"
}

pub data Listing {
  key line: Int,
  status: Status,
  reason: Text = "",
  name: Text = "",
  package: Text = "",
  x: F64? = none,
  y: F64? = none,
  degrees: F64? = none,
  side: Text = "",
}

pub Listing is fields.Fields

pub fn list_lines(board: Board, notes: [Note], colliding: Set<Int>) -> List<Listing> {
  claim result.size == board.placed.size + board.unsized.size + board.unread.size + notes.size

  drawn = board.placed.map(
    placed => listing_of(
      placed.part,
      if colliding.has(placed.part.line) { :colliding } else { :drawn },
      "",
    )
  )
  others =
    notes.map(note => Listing { line: note.line.number, status: :note, reason: note.kind.reason })
  (drawn + list_undrawn(board) + others).sorted_by(listing => listing.line)
}

// Every row that has no outline, with the reason.
pub fn list_undrawn(board: Board) -> List<Listing> {
  claim result.size == board.unsized.size + board.unread.size
  claim every spot in board.unsized { result.any(listing => listing.line == spot.part.line) }
  claim every unread in board.unread { result.any(listing => listing.line == unread.line.number) }
  claim every listing in result { not listing.reason.is_empty() }

  unsized = board.unsized.map(spot => listing_of(spot.part, :unsized, why_unsized(spot.part)))
  (unsized + board.unread.map(unread_listing)).sorted_by(listing => listing.line)
}

fn listing_of(part: Part, status: Status, reason: Str) -> Listing {
  Part { line, name, package, x, y, degrees, side } = part
  Listing { line, status, reason, name, package, x, y, degrees, side: side.label }
}

fn unread_listing(unread: Unread) -> Listing {
  Listing {
    line: unread.line.number,
    status: :unread,
    reason: unread.flaw.reason(),
    name: unread.name,
  }
}

fn why_unsized(part: Part) -> Text {
  if part.package.is_empty() { return "It names no package, so a cross marks its position." }
  "“{part.package}” has no size in the table, so a cross marks its position."
}
