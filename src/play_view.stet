// The screen on which the player gives orders, and its keys.
import extra/term_ui as ui
import extra/tui { Key, Run, Style }
import ./board
import ./dancer { Performer }
import ./game { Game }
import ./judges_card
import ./pairing
import ./palette
import ./screen_parts
import ./turn { Order }
import ./wording

const order_keys: List<(Key, Order)> = [
  (:up, :step(:up)),
  (:down, :step(:down)),
  (:left, :step(:back)),
  (:right, :step(:ahead)),
  (:char('.'), :step(:here)),
  (:char('w'), :duck(:up)),
  (:char('s'), :duck(:down)),
  (:char('a'), :duck(:back)),
  (:char('d'), :duck(:ahead)),
  (:char('x'), :duck(:here)),
  (:char(' '), :arm),
]

// Room for the whole company, and a border.
const panel_height = 8

pub fn show(edit game: Game, is_unsaved: Bool = false) {
  handle_keys(edit game)
  route = game.parade.route
  scene = game.parade.now()
  screen_parts.scoreboard(heading(game), route, scene, game.parade.turns())
  screen_parts.street(route, scene, game.orders, game.selected, focus: game.selected)
  (message, style) = status(game)
  ui.label(message, style: style, align: :center)
  ui.row(height: :fixed(panel_height), () => {
    roster(game)
    judges_card.show(route, scene)
  })

  // The tip gets only the rows that are left over, so a short window loses it before the keys.
  ui.with_size((_, rows) => if rows > 0 {
    ui.label(route.tip, style: palette.faint, align: :center)
  })

  screen_parts.legend(
    [
      ("←↑↓→", "step"),
      (".", "stand"),
      ("wasd", "duck"),
      ("x", "duck here"),
      ("Space", "arm"),
      ("f", "all ahead"),
    ],
    is_unsaved,
  )
  screen_parts.legend([
    ("Enter", "move"),
    ("Tab", "next dancer"),
    ("u", "undo"),
    ("r", "redo"),
    ("R", "restart"),
    ("?", "rules"),
    ("q", "menu"),
  ])
}

fn handle_keys(edit game: Game) {
  for (key, order) in order_keys {
    if ui.is_pressed(key) { game.give(order) }
  }

  for who in Performer.all {
    if ui.is_pressed(:char(who.initial)) or ui.is_pressed(:char(who.initial.lower_ascii())) {
      game.select(who)
    }
  }

  if ui.is_pressed(:char('f')) { game.give_everyone(:step(:ahead)) }
  if ui.is_pressed(:tab) { game.select_next(1) }
  if ui.is_pressed(:tab, mods: :shift) { game.select_next(-1) }
  if ui.is_pressed(:enter) { game.go() }
  if ui.is_pressed(:char('u')) or is_backspace_pressed() { game.undo() }
  if ui.is_pressed(:char('r')) { game.redo() }
  if ui.is_pressed(:char('R')) { game.restart() }
}

// Some terminals send Backspace as Ctrl-H.
fn is_backspace_pressed() -> Bool {
  ui.is_pressed(:backspace) or ui.is_pressed(:char('h'), mods: :ctrl)
}

fn heading(game: Game) -> Text {
  name = game.parade.route.name
  waiting = game.parade.turns_waiting()
  if waiting == 0 { name } else { "{name}: {waiting.with_noun("turn", "turns")} to redo" }
}

// Says what the orders would do, or else what the last turn did.
fn status(game: Game) -> (Text, Style) {
  walk = game.parade
  if game.has_new_orders() {
    next = walk.preview(game.orders) catch reason {
      why = wording.refusal(reason)
      return if game.has_stumbled { ("No move: {why}", palette.bad) } else { (why, palette.gold) }
    }

    return match wording.new_awards(walk.route, walk.now(), next) {
      some(awards) => ("Press Enter to move, and earn {awards}.", palette.good)
      none => ("Press Enter to move.", palette.good)
    }
  }

  if game.has_stumbled {
    return ("No move: give someone a new order first.", palette.bad)
  }

  if walk.scenes() is [.., before, after]
      and wording.new_awards(walk.route, before, after) is some(awards) {
    return ("The judges applaud! {awards}", Style { ..palette.gold, bold: true })
  }

  ("What should {game.dancers()[game.selected].who.title} do?", Style {})
}

// A dancer covers the height of their banner on the map, so it's given here.
fn roster_title(game: Game) -> Text {
  dancer = game.dancers()[game.selected]
  :banner(clearance) = game.parade.route.street.ground_at(dancer.square) else return "Troupe"
  "Troupe: {dancer.who.title} is under a {clearance}m banner"
}

fn roster(game: Game) {
  partners = pairing.pair_up(turn.landings(game.dancers(), game.orders))
  ui.panel(roster_title(game), width: :fixed(39), () => {
    for at, dancer in game.dancers() {
      is_selected = at == game.selected
      var line = " {dancer.who.title} {dancer.who.height}m  {wording.order(game.orders[at])}"
      if partners is some(found) and found[at] is some(partner) {
        line.add(", held by {game.dancers()[partner].who.title}")
      }

      ui.styled_text(
        runs: [
          Run { text: board.token(dancer, is_selected), style: palette.costume(dancer.who) },
          Run { text: line, style: Style { bold: is_selected } },
        ],
        wraps: false,
      )
    }
  })
}
