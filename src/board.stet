// Draws the street from above, with the troupe on it and the orders that they've been given.
import extra/tui { Frame, Style }
import ./dancer { Dancer }
import ./judging
import ./pairing
import ./palette { faint }
import ./parade { Scene }
import ./route { Route }
import ./street { Ground, Square, Street }
import ./turn { Order }

// A square is three cells wide and one tall, with a gap of one cell before the next.
const square_width = 4
const square_height = 2

// How many squares of the street are kept in sight behind the last dancer.
const squares_behind = 3

const crossed_links = "\u{2573}"

// Returns how many rows of the screen a street takes, with its two curbs.
pub fn height(street: Street) -> Size { street.rows.size * square_height + 1 }

fn width(street: Street) -> Size { street.length() * square_width + 1 }

// Returns the column and row of a square's first cell.
fn cell_of(square: Square) -> (Int, Int) {
  (square.x * square_width + 1, square.y * square_height + 1)
}

// Returns a picture of the whole street, however long it is. Links show who would hold whom after
// the orders.
pub fn draw(route: Route, scene: Scene, orders: [Order], selected: Size?) -> Frame {
  var frame = Frame.new((width(route.street), height(route.street)))
  curb = "━".repeat(frame.columns)
  frame.put(0, 0, curb, faint)
  frame.put(0, frame.rows - 1, curb, faint)
  for y, row in route.street.rows {
    for x in 0..row.size { draw_ground(edit frame, route.street, Square { x, y }) }
  }

  draw_stands(edit frame, route, scene)
  draw_zone(
    edit frame,
    route.street,
    route.finish_column(),
    route.street.length() - 1,
    "End",
    palette.good,
  )

  dancers = scene.troupe.dancers
  draw_links(edit frame, turn.landings(dancers, orders))
  for at, dancer in dancers {
    draw_dancer(edit frame, route.street, dancer, at == selected)
    draw_arrow(edit frame, dancer.square, orders[at])
  }

  frame
}

// Copies in as much of a picture of the street as fits, following the troupe and the dancer
// `focus`.
pub fn put_in_view(edit window: Frame, picture: Frame, dancers: [Dancer], focus: Size) {
  rear = dancers.map(dancer => dancer.square.x).min() else panic("a troupe has dancers")
  behind_the_rear = (rear - squares_behind) * square_width
  ahead_of_the_focus = (dancers[focus].square.x + 2) * square_width + 1 - window.columns
  spare = window.columns - picture.columns
  left = if spare >= 0 {
    spare / 2
  } else {
    -max(behind_the_rear, ahead_of_the_focus).clamp(0, -spare)
  }

  for row, runs in picture.runs() { window.put_row(left, row, runs) }
}

fn draw_ground(edit frame: Frame, street: Street, square: Square) {
  (column, row) = cell_of(square)
  ground = street.ground_at(square)
  (glyph, filler, style) = appearance(ground)
  frame.put(column, row, glyph, style)

  // A banner or a wall that carries on into the next row is drawn in one piece.
  below = Square { ..square, y: square.y + 1 }
  if below.y < street.rows.size and street.ground_at(below) == ground {
    frame.put(column, row + 1, filler, style)
  }
}

// Returns what's drawn on a square, what's drawn in the gap below it, and their style.
fn appearance(ground: Ground) -> (Text, Text, Style) {
  match ground {
    :open => (" · ", "   ", faint)
    :blocked => ("▓▓▓", "▓▓▓", faint)
    :banner(clearance) => {
      (
        " {clearance}m",
        "░░░",
        Style { color: :numbered(255), background: palette.banner(clearance) },
      )
    }
  }
}

fn draw_stands(edit frame: Frame, route: Route, scene: Scene) {
  for at, stand in route.stands {
    has_scored = judging.has_scored(scene.awards, at)
    style = if has_scored { palette.good } else { palette.gold }
    draw_zone(edit frame, route.street, stand.first_column, stand.last_column, "Judges", style)
    if not has_scored {
      rope_column = (stand.last_column + 1) * square_width
      for row in 1..frame.rows - 1 { frame.put(rope_column, row, "┇", style) }
    }
  }
}

// Marks the columns from `first` to `last`, on the curbs and on the ground.
fn draw_zone(edit frame: Frame, street: Street, first: Int, last: Int, title: Str, style: Style) {
  left = first * square_width + 1
  cells = (last - first + 1) * square_width - 1
  frame.put(left, 0, "═".repeat(cells), style)
  frame.put(left, frame.rows - 1, "═".repeat(cells), style)
  frame.put(left + (cells - title.size - 2) / 2, 0, " {title} ", Style { ..style, bold: true })
  for y in 0..street.rows.size {
    for x in first..=last {
      (column, row) = cell_of(Square { x, y })
      if street.ground_at(Square { x, y }) == :open { frame.put(column + 1, row, "∘", style) }
    }
  }
}

// Returns a dancer's initial and height, or a small initial if they're ducking.
pub fn token(dancer: Dancer, is_selected: Bool) -> Text {
  who = dancer.who
  pointer = if is_selected { "▶" } else { " " }
  if dancer.pose == :ducking { return "{pointer}{who.initial.lower_ascii()}_" }
  "{pointer}{who.initial}{who.height}"
}

fn draw_dancer(edit frame: Frame, street: Street, dancer: Dancer, is_selected: Bool) {
  (column, row) = cell_of(dancer.square)
  frame.put(column, row, token(dancer, is_selected), palette.costume(dancer.who))

  // An edge of the banner stays in sight, or there would be no telling that a dancer is under one.
  ground = street.ground_at(dancer.square)
  if ground is :banner(_) {
    (_, _, style) = appearance(ground)
    frame.put(column, row, if is_selected { "▶" } else { "░" }, style)
  }
}

table arrow(order: Order) -> Str {
  :step(:up)    => "↑"
  :step(:down)  => "↓"
  :step(:back)  => "←"
  :step(:ahead) => "→"
  :duck(:up)    => "⇑"
  :duck(:down)  => "⇓"
  :duck(:back)  => "⇐"
  :duck(:ahead) => "⇒"
  else          => ""
}

// Returns the cell in the gap between a square and its neighbor at this offset.
fn gap_beside(square: Square, dx: Int, dy: Int) -> (Int, Int) {
  (column, row) = cell_of(square)
  (column + 1 + dx * square_width / 2, row + dy)
}

fn draw_arrow(edit frame: Frame, square: Square, order: Order) {
  (column, row) = gap_beside(square, order.heading().dx, order.heading().dy)
  frame.put(column, row, arrow(order), Style { bold: true })
}

fn draw_links(edit frame: Frame, dancers: [Dancer]) {
  partners = pairing.pair_up(dancers) else return
  var used = Set<(Int, Int)>()
  for at, dancer in dancers {
    partner = dancers[partners[at] else continue]
    dx = partner.square.x - dancer.square.x
    dy = partner.square.y - dancer.square.y
    (column, row) = gap_beside(dancer.square, dx, dy)
    glyph = if used.has((column, row)) { crossed_links } else { link(dx * dy, dx) }
    used.add((column, row))
    frame.put(column, row, glyph, palette.arm)
  }
}

table link(slope: Int, dx: Int) -> Str {
  1  | _ => "\u{2572}"  // A falling diagonal.
  -1 | _ => "\u{2571}"  // A rising diagonal.
  _  | 0 => "│"
  _  | _ => "─"
}
