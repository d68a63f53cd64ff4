// The screen on which the player gives orders, and its keys.
import extra/term_ui as ui
import extra/tui { Frame, Key, Run, Style }
import ./board
import ./dancer { Performer }
import ./game { Game }
import ./judging { Award }
import ./pairing
import ./palette
import ./parade { Scene }
import ./route { Figure, Route }
import ./turn { Order }
import ./wording

const order_keys: List<(Key, Order)> = [
  (:up, :step(:up)),
  (:down, :step(:down)),
  (:left, :step(:back)),
  (:right, :step(:ahead)),
  (:char('.'), :step(:here)),
  (:char('w'), :duck(:up)),
  (:char('s'), :duck(:down)),
  (:char('a'), :duck(:back)),
  (:char('d'), :duck(:ahead)),
  (:char('x'), :duck(:here)),
  (:char(' '), :arm),
]

// Room for the whole company, and a border.
const panel_height = 8
const figure_width = 18

pub fn show(edit game: Game, is_unsaved: Bool = false) {
  handle_keys(edit game)
  route = game.parade.route
  scene = game.parade.now()
  scoreboard(heading(game), route, scene, game.parade.turns())
  street(route, scene, game.orders, game.selected, focus: game.selected)
  (message, style) = status(game)
  ui.label(message, style: style, align: :center)
  ui.row(height: :fixed(panel_height), () => {
    roster(game)
    judges_card(route, scene)
  })

  // The tip gets only the rows that are left over, so a short window loses it before the keys.
  ui.with_size((_, rows) => if rows > 0 {
    ui.label(route.tip, style: palette.faint, align: :center)
  })

  legend(
    [
      ("←↑↓→", "step"),
      (".", "stand"),
      ("wasd", "duck"),
      ("x", "duck here"),
      ("Space", "arm"),
      ("f", "all ahead"),
    ],
    is_unsaved,
  )
  legend([
    ("Enter", "move"),
    ("Tab", "next dancer"),
    ("u", "undo"),
    ("r", "redo"),
    ("R", "restart"),
    ("?", "rules"),
    ("q", "menu"),
  ])
}

fn handle_keys(edit game: Game) {
  for (key, order) in order_keys {
    if ui.is_pressed(key) { game.give(order) }
  }

  for who in Performer.all {
    if ui.is_pressed(:char(who.initial)) or ui.is_pressed(:char(who.initial.lower_ascii())) {
      game.select(who)
    }
  }

  if ui.is_pressed(:char('f')) { game.give_everyone(:step(:ahead)) }
  if ui.is_pressed(:tab) { game.select_next(1) }
  if ui.is_pressed(:tab, mods: :shift) { game.select_next(-1) }
  if ui.is_pressed(:enter) { game.go() }
  if ui.is_pressed(:char('u')) or is_backspace_pressed() { game.undo() }
  if ui.is_pressed(:char('r')) { game.redo() }
  if ui.is_pressed(:char('R')) { game.restart() }
}

// Some terminals send Backspace as Ctrl-H.
fn is_backspace_pressed() -> Bool {
  ui.is_pressed(:backspace) or ui.is_pressed(:char('h'), mods: :ctrl)
}

fn heading(game: Game) -> Text {
  name = game.parade.route.name
  waiting = game.parade.turns_waiting()
  if waiting == 0 { name } else { "{name}: {waiting.with_noun("turn", "turns")} to redo" }
}

pub fn scoreboard(title: Str, route: Route, scene: Scene, turns: Size) {
  ui.row(gap: 3, padding: (1, 0), () => {
    ui.label(title, style: Style { bold: true }, width: :fill)
    ui.label("Turns {turns}, par {route.par()}")
    ui.label("Points {scene.points(route)} of {route.full_marks()}", style: palette.gold)
  })
}

pub fn street(route: Route, scene: Scene, orders: [Order], selected: Size?, focus: Size) {
  ui.canvas(height: :fixed(board.height(route.street)), (edit frame) => {
    picture = board.draw(route, scene, orders, selected)
    board.put_in_view(edit frame, picture, scene.troupe.dancers, focus)
  })
}

// A line of keys, each with what it does. The warning goes here, as there may be no row to spare.
pub fn legend(keys: [(Str, Str)], is_unsaved: Bool = false) {
  var runs = keys.flat_map(((key, action)) => {
    [
      Run { text: " {key}", style: Style { bold: true } },
      Run { text: " {action} ", style: palette.faint },
    ]
  })

  if is_unsaved {
    runs.push(Run { text: " {wording.not_saved}", style: palette.bad })
  }

  ui.styled_text(runs, wraps: false, align: :center)
}

// Says what the orders would do, or else what the last turn did.
fn status(game: Game) -> (Text, Style) {
  walk = game.parade
  if game.has_new_orders() {
    next = walk.preview(game.orders) catch reason {
      why = wording.refusal(reason)
      return if game.has_stumbled { ("No move: {why}", palette.bad) } else { (why, palette.gold) }
    }

    return match wording.new_awards(walk.route, walk.now(), next) {
      some(awards) => ("Press Enter to move, and earn {awards}.", palette.good)
      none => ("Press Enter to move.", palette.good)
    }
  }

  if game.has_stumbled {
    return ("No move: give someone a new order first.", palette.bad)
  }

  if walk.scenes() is [.., before, after]
      and wording.new_awards(walk.route, before, after) is some(awards) {
    return ("The judges applaud! {awards}", Style { ..palette.gold, bold: true })
  }

  ("What should {game.dancers()[game.selected].who.title} do?", Style {})
}

// A dancer covers the height of their banner on the map, so it's given here.
fn roster_title(game: Game) -> Text {
  dancer = game.dancers()[game.selected]
  :banner(clearance) = game.parade.route.street.ground_at(dancer.square) else return "Troupe"
  "Troupe: {dancer.who.title} is under a {clearance}m banner"
}

fn roster(game: Game) {
  partners = pairing.pair_up(turn.landings(game.dancers(), game.orders))
  ui.panel(roster_title(game), width: :fixed(39), () => {
    for at, dancer in game.dancers() {
      is_selected = at == game.selected
      var line = " {dancer.who.title} {dancer.who.height}m  {wording.order(game.orders[at])}"
      if partners is some(found) and found[at] is some(partner) {
        line.add(", held by {game.dancers()[partner].who.title}")
      }

      ui.styled_text(
        runs: [
          Run { text: board.token(dancer, is_selected), style: palette.costume(dancer.who) },
          Run { text: line, style: Style { bold: is_selected } },
        ],
        wraps: false,
      )
    }
  })
}

// The card that matters now is the first with points left, at a stand that the troupe hasn't
// passed.
fn judges_card(route: Route, scene: Scene) {
  for at, stand in route.stands {
    is_shown =
      List.filled_by(stand.card.size, figure => scene.awards.has(Award { stand: at, figure }))
    is_passed = scene.troupe.dancers.all(dancer => dancer.square.x > stand.last_column)
    if is_passed or not is_shown.has(false) { continue }

    return ui.panel("Judges' stand {at + 1} of {route.stands.size}", width: :fill, () => {
      ui.canvas((edit frame) => {
        for position, figure in stand.card {
          draw_figure(edit frame, position * figure_width + 1, figure, is_shown[position])
        }
      })

      ui.label(" Any way round. A number is a height.", style: palette.faint)
    })
  }

  advice = if scene.points(route) == route.full_marks() {
    "The judging is over. Bring everyone to the end of the street."
  } else {
    "You can go back for a formation that you left out, or bring everyone to the end of the street."
  }

  ui.panel("Judges", width: :fill, () => ui.text(advice))
}

fn draw_figure(edit frame: Frame, left: Int, figure: Figure, is_shown: Bool) {
  style = if is_shown { palette.good } else { palette.gold }
  tick = if is_shown { " ✓" } else { "" }
  frame.put(left, 0, "{figure.formation.name} +{figure.points}{tick}", style)

  marks = figure.formation.marks
  last = (marks.map(mark => mark.square.x).max(), marks.map(mark => mark.square.y).max())
  (some(last_x), some(last_y)) = last else panic("a formation has marks")
  for y in 0..=last_y {
    frame.put(left, y + 1, "·  ".repeat(last_x + 1), palette.faint)
  }

  for mark in marks {
    symbol = if mark.height is some(height) { "{height}" } else { "●" }
    frame.put(left + mark.square.x * 3, mark.square.y + 1, symbol, Style { ..style, bold: true })
  }
}
