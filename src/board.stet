// Draws the street from above.
import extra/tui { Color, Frame, Style }
import ./street { Ground, Height, Square, Street }

// A square is three cells wide and one tall, with a gap of one cell before the next.
pub const square_width = 4
const square_height = 2

const faint = Style { color: :numbered(243) }

// Returns how many rows of the screen a street takes, with its two curbs.
pub fn height(street: Street) -> Size { street.rows.size * square_height + 1 }

// Returns the column and row of a square's first cell.
fn cell_of(square: Square) -> (Int, Int) {
  (square.x * square_width + 1, square.y * square_height + 1)
}

pub table banner_color(clearance: Height) -> Color {
  1    => :numbered(124)
  2    => :numbered(91)
  else => :numbered(25)
}

// Returns a picture of the whole street, however long it is.
pub fn draw(street: Street) -> Frame {
  var frame = Frame.new((street.length() * square_width + 1, height(street)))
  curb = "━".repeat(frame.columns)
  frame.put(0, 0, curb, faint)
  frame.put(0, frame.rows - 1, curb, faint)
  for y, row in street.rows {
    for x in 0..row.size { draw_ground(edit frame, street, Square { x, y }) }
  }

  frame
}

fn draw_ground(edit frame: Frame, street: Street, square: Square) {
  (column, row) = cell_of(square)
  ground = street.ground_at(square)
  (glyph, filler, style) = appearance(ground)
  frame.put(column, row, glyph, style)

  // A banner or a wall that carries on into the next row is drawn in one piece.
  below = Square { ..square, y: square.y + 1 }
  if below.y < street.rows.size and street.ground_at(below) == ground {
    frame.put(column, row + 1, filler, style)
  }
}

// Returns what's drawn on a square, what's drawn in the gap below it, and their style.
fn appearance(ground: Ground) -> (Text, Text, Style) {
  match ground {
    :open => (" · ", "   ", faint)
    :blocked => ("▓▓▓", "▓▓▓", faint)
    :banner(clearance) => {
      (" {clearance}m", "░░░", Style { color: :numbered(255), background: banner_color(clearance) })
    }
  }
}

test "banners and walls are drawn in one piece" {
  expect draw(Street.from_picture(".2#\n.2.")).text().lines() == [
    "━━━━━━━━━━━━━",
    "  ·   2m ▓▓▓",
    "     ░░░",
    "  ·   2m  ·",
    "━━━━━━━━━━━━━",
  ]
}
