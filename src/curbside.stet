// Draws the parade as the crowd sees it, from the curb. The street's rows are staggered, with the
// farthest on the left, so that dancers who are abreast don't hide each other.
import extra/tui { Frame, Style }
import ./dancer { Dancer }
import ./palette
import ./parade { Scene }
import ./route { Route }
import ./street { Height, Square, Street }

// The bunting, the tallest dancer with a row to spare, and the road.
pub const height = 9

const road_row = height - 1
const stagger = 2
const sprite_width = 3

// A dancer has a row of stilts for each meter, and two more for their head and arms.
fn rows_for(meters: Height) -> Int { meters + 2 }

// Turns squares of the street into columns of the picture.
type Camera { pitch: Int, left: Int }

fn Camera.column(self, square: Square) -> Int { square.x * @pitch + square.y * stagger - @left }

// Looks at the middle of the troupe, or as near to it as keeps the dancer `focus` in sight.
fn camera_on(dancers: [Dancer], focus: Size, street: Street, columns: Size) -> Camera {
  pitch = street.rows.size * stagger + 1
  middle = dancers.sum(dancer => dancer.square.x * pitch + pitch / 2) / dancers.size
  place = Camera { pitch, left: 0 }.column(dancers[focus].square)
  Camera { pitch, left: min(max(middle - columns / 2, place + sprite_width - columns), place) }
}

// `turn` sets the dancers' stride, and where the confetti falls if the crowd is cheering.
pub fn draw(
  edit frame: Frame,
  route: Route,
  scene: Scene,
  turn: Size,
  is_cheering: Bool,
  focus: Size = 0,
) {
  dancers = scene.troupe.dancers
  camera = camera_on(dancers, focus, route.street, frame.columns)
  if is_cheering { draw_confetti(edit frame, turn) }
  for column in 0..frame.columns {
    along = column + camera.left
    flag = if along.floor_mod(3) == 0 { "▾" } else { "─" }
    frame.put(column, 0, flag, palette.festive(along.floor_div(3)))
    frame.put(column, road_row, "▔", palette.faint)
  }

  for stand in route.stands {
    left = camera.column(Square { x: stand.first_column, y: 0 })
    cells = (stand.last_column - stand.first_column + 1) * camera.pitch
    frame.put(left, road_row, "═".repeat(cells), palette.gold)
    frame.put(left + cells / 2 - 4, road_row, " Judges ", palette.gold)
  }

  draw_scenery(edit frame, route.street, camera)
  for dancer in dancers.sorted_by(dancer => dancer.square.y) {
    draw_dancer(edit frame, dancer, camera.column(dancer.square), turn, is_cheering)
  }
}

fn draw_confetti(edit frame: Frame, turn: Size) {
  for column in 0..frame.columns by 3 {
    scatter = column * column / 7 + column / 3 + turn
    frame.put(
      column,
      1 + scatter % 5,
      if scatter % 2 == 0 { "*" } else { "·" },
      palette.festive(scatter),
    )
  }
}

// Banners are drawn in light marks, so that the dancers stand out against them without color.
fn draw_scenery(edit frame: Frame, street: Street, camera: Camera) {
  for y, row in street.rows {
    for x, ground in row {
      column = camera.column(Square { x, y })
      match ground {
        :open => {}
        :blocked => frame.put(column, road_row - 1, "▓▓", palette.faint)
        :banner(clearance) => {
          hem = road_row - rows_for(clearance) - 1
          style = Style { color: palette.banner(clearance) }
          for cloth in 1..hem { frame.put(column, cloth, "░░", style) }
          frame.put(column, hem, "▽▽", style)
        }
      }
    }
  }
}

// Returns a dancer's rows, from the head down. The head is in the middle column, which is the only
// one that a neighbor abreast can't cover.
fn sprite(dancer: Dancer, turn: Size, is_cheering: Bool) -> List<Text> {
  head = dancer.who.initial
  if dancer.pose == :ducking { return [" {head}_", "/ \\", "\\ /"] }

  var rows: List<Text> = if dancer.pose == :steadying {
    [" {head}", "─█─"]
  } else if is_cheering {
    ["\\{head}/", " █"]
  } else {
    [" {head}", "/█\\"]
  }

  for _ in 1..dancer.who.height { rows.push(" ║") }
  rows.push(if dancer.pose == :standing and turn % 2 == 1 { "/ \\" } else { " ╨" })
  rows
}

fn draw_dancer(edit frame: Frame, dancer: Dancer, column: Int, turn: Size, is_cheering: Bool) {
  rows = sprite(dancer, turn, is_cheering)
  style = Style { color: palette.dye(dancer.who), bold: true }
  for at, line in rows {
    // Leading spaces are skipped, so that they don't rub out a neighbor.
    visible = line.trim_start()
    frame.put(column + line.size - visible.size, road_row - rows.size + at, visible, style)
  }
}

test "a dancer is drawn as tall as the banner that they just fit under" {
  dancer = Dancer { who: each(:bea, :cal, :gus), square: Square { x: 0, y: 0 } }
  expect sprite(dancer, each(0, 1), each(false, true)).size == rows_for(dancer.who.height)
  expect sprite(Dancer { ..dancer, pose: :ducking }, 0, false).size == rows_for(1)
}
