import ./carnival
import ./formation { Formation }
import ./parade { Parade }
import ./route { Figure, Stand }

fn short_parade() -> Parade {
  slant = Figure { formation: Formation.from_picture("Slant", "o./.o"), points: 10 }
  Parade(Route("Lane", "", "B2#.....\nC2......", [
    Stand { first_column: 3, last_column: 5, card: [slant] },
  ]))
}

test "the board shows the ground, the stand and its rope, the troupe and its orders" {
  walk = short_parade()
  expect draw(walk.route, walk.now(), [:duck(:ahead), :arm], 1).text().lines() == [
    "━━━━━━━━━━━━━═ Judges ══━═ End ═━",
    "  B4⇒ 2m ▓▓▓  ∘   ∘   ∘ ┇ ∘   ∘",
    "    \u{2571}░░░                ┇",
    " ▶C3  2m  ·   ∘   ∘   ∘ ┇ ∘   ∘",
    "━━━━━━━━━━━━━═══════════━═══════━",
  ]
}

test "a dancer who ducks is drawn small, linked to the arm that holds them" {
  var walk = short_parade()
  walk.play([:duck(:here), :arm])
  lines = draw(walk.route, walk.now(), [:duck(:here), :arm], none).text().lines()
  expect lines[1].starts_with("  b_")
    and lines[2].starts_with("  │")
    and lines[3].starts_with("  C3")
}

test "the rope is gone once the stand has seen a formation" {
  var walk = short_parade()
  scene = Scene { ..walk.now(), awards: Set.of([judging.Award { stand: 0, figure: 0 }]) }
  expect not draw(walk.route, scene, [:arm, :arm], none).text().contains("┇")
}

test "the selected dancer is always in sight, however narrow the window" {
  walk = Parade.rehearsed(carnival.routes[5])
  columns = each(20, 80)
  for scene in walk.scenes() {
    dancers = scene.troupe.dancers
    for at, dancer in dancers {
      var window = Frame.new((columns, 11))
      picture = draw(walk.route, scene, scene.troupe.holding_orders(), at)
      put_in_view(edit window, picture, dancers, at)
      expect window.text().contains("▶{token(dancer, false).trim()}")
    }
  }
}

test "a banner still shows beside the dancer who is under it" {
  var walk = short_parade()
  walk.play([:duck(:ahead), :arm])
  expect draw(walk.route, walk.now(), [:duck(:here), :arm], none).text().contains("░b_")
}

// Returns `count` cells of a picture's row, with the spaces that its text leaves off the end.
fn cells(lines: [Str], column: Int, row: Int, count: Int = 1) -> Text {
  chars = lines[row].char_list()
  List.filled_by(count, i => "{chars.get(column + i) else ' '}").join("")
}

// Returns the first three columns of a street of three rows, with no dots for the open ground.
fn corner(picture: Str, orders: [Order]) -> List<Text> {
  walk = Parade(Route("Yard", "", picture, []))
  text = draw(walk.route, walk.now(), orders, none).text().replace("·", " ")
  List.filled_by(5, row => cells(text.lines(), 2, row + 1, 10).trim_end())
}

test "an arrow is on the side that the order leads to, points that way, and is double for a duck" {
  shown: List<(Order, List<Text>)> = [
    (:step(:up), ["    ↑", "    B4", ""]),
    (:duck(:up), ["    ⇑", "    B4", ""]),
    (:step(:down), ["", "    B4", "    ↓"]),
    (:duck(:down), ["", "    B4", "    ⇓"]),
    (:step(:back), ["", "  ← B4", ""]),
    (:duck(:back), ["", "  ⇐ B4", ""]),
    (:step(:ahead), ["", "    B4→", ""]),
    (:duck(:ahead), ["", "    B4⇒", ""]),
    (:step(:here), ["", "    B4", ""]),
    (:duck(:here), ["", "    B4", ""]),
    (:arm, ["", "    B4", ""]),
  ]
  for (order, rows) in shown { expect corner(".....\n.B...\n.....", [order])[1..4] == rows }
}

test "a link leads from the duck to the arm, on any of its eight sides" {
  sides: List<(Text, List<Text>)> = [
    ("C..../.B.../.....", ["C3", "  \u{2572}", "    B4", "", ""]),
    (".C.../.B.../.....", ["    C3", "    │", "    B4", "", ""]),
    ("..C../.B.../.....", ["        C3", "      \u{2571}", "    B4", "", ""]),
    ("...../CB.../.....", ["", "", "C3─ B4", "", ""]),
    ("...../.BC../.....", ["", "", "    B4─ C3", "", ""]),
    ("...../.B.../C....", ["", "", "    B4", "  \u{2571}", "C3"]),
    ("...../.B.../.C...", ["", "", "    B4", "    │", "    C3"]),
    ("...../.B.../..C..", ["", "", "    B4", "      \u{2572}", "        C3"]),
  ]
  for (picture, rows) in sides {
    expect corner(picture.replace("/", "\n"), [:duck(:here), :arm]) == rows
  }
}

test "two links that cross are both shown" {
  expect corner("BC...\nIG...\n.....", [:duck(:here), :duck(:here), :arm, :arm])
    == ["B4  C3", "  \u{2573}", "I4  G2", "", ""]
}

// What a player should find on a square.
fn label_of(street: Street, dancers: [Dancer], square: Square) -> Text {
  ground = street.rows[square.y][square.x]
  if dancers.first_where(dancer => dancer.square == square) is some(Dancer { who, pose, .. }) {
    edge = if ground == :open { " " } else { "░" }
    name = who.title[..1]
    return if pose == :ducking { "{edge}{name.lower_ascii()}_" } else { "{edge}{name}{who.height}" }
  }

  match ground {
    :open => " · "
    :blocked => "▓▓▓"
    :banner(clearance) => " {clearance}m"
  }
}

test "every square and rope is shown as it is, on every turn of every rehearsal" {
  walk = Parade.rehearsed(carnival.routes[each(0..carnival.routes.size)])
  course = walk.route
  for scene in walk.scenes() {
    text = draw(course, scene, scene.troupe.holding_orders(), none).text().replace("∘", "·")
    lines = text.lines()
    for y, row in course.street.rows {
      for x in 0..row.size {
        expect cells(lines, 4 * x + 1, 2 * y + 1, 3)
          == label_of(course.street, scene.troupe.dancers, Square { x, y })
      }
    }

    for at, stand in course.stands {
      has_rope = cells(lines, 4 * stand.last_column + 4, 1) == "┇"
      expect has_rope == scene.awards.all(award => award.stand != at)
    }
  }
}

test "the curbs and the ground mark just the columns of the stands and the finish" {
  walk = Parade(carnival.routes[each(0..carnival.routes.size)])
  course = walk.route
  text = draw(course, walk.now(), course.troupe.holding_orders(), none).text()
  lines = text.lines()
  for x, ground in course.street.rows[0] {
    is_marked = x >= course.street.length() - 2
      or course.stands.any(stand => stand.first_column <= x <= stand.last_column)
    expect (cells(lines, 4 * x + 2, lines.size - 1) == "═") == is_marked
    expect (cells(lines, 4 * x + 2, 1) == "∘") == (is_marked and ground == :open)
  }
}

test "a window of 80 columns shows the whole troupe, on every turn of the longest route" {
  walk = Parade.rehearsed(carnival.routes[5])
  for scene in walk.scenes() {
    var window = Frame.new((80, 11))
    picture = draw(walk.route, scene, scene.troupe.holding_orders(), none)
    put_in_view(edit window, picture, scene.troupe.dancers, 0)
    expect scene.troupe.dancers.all(dancer => window.text().contains(token(dancer, false).trim()))
  }
}

test "a window of 80 columns shows the next rope well before the troupe reaches it" {
  walk = Parade.rehearsed(carnival.routes[5])
  for scene in walk.scenes() {
    var window = Frame.new((80, 11))
    picture = draw(walk.route, scene, scene.troupe.holding_orders(), none)
    put_in_view(edit window, picture, scene.troupe.dancers, 0)
    expect window.text().contains("┇") == picture.text().contains("┇")
  }
}

test "a banner is joined only to one of the same height" {
  expect corner("112B.\n12#..\n.....", [:arm])[..3] == ["1m  1m  2m", "░░", "1m  2m ▓▓▓"]
}
