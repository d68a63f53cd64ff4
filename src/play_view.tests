import ./carnival
import ./keys { down, left, right, six_turns, up }
import ./moves { give_and_go }
import ./route { Route }

fn screen_after(keys: Str, route_number: Int = 0, rows: Int = 24) -> Text {
  var game = Game(carnival.routes[route_number])
  press(edit game, keys, rows)
}

fn press(edit game: Game, keys: Str, rows: Int = 24) -> Text {
  var session = ui.Session.new((80, rows))
  session.send_keys(keys)
  session.render((edit provider) => with ui.View = edit provider { show(edit game) }).text()
}

test "the first screen has the score, the troupe and the judges' card" {
  screen = screen_after("")
  expect screen.contains(
    each("Turns 0, par 19", "Points 0 of 30", "▶B4 Bea 4m  stand", "Slant +20")
  )
}

test "the screen warns of a refusal before Enter, and nobody moves after it" {
  expect screen_after("f\rf").contains("Bea is too tall")
  screen = screen_after("f\rf\r")
  expect screen.contains("No move: Bea is too tall") and screen.contains("Turns 1,")
  expect screen_after("\r").contains("No move: give someone a new order first.")
}

test "a duck asks for an arm, and then names its partner" {
  expect screen_after("f\rd").contains("Bea needs an arm")
  expect screen_after("f\rd ").contains("duck ahead, held by Gus")
  expect screen_after("f\rd \r").contains("▶b_")
}

test "a formation is announced before the turn and applauded after it" {
  approach = "f\rd \rf\rf\r.{right}"
  expect screen_after(approach).contains("Press Enter to move, and earn Pair +10.")
  screen = screen_after("{approach}\r")
  expect screen.contains(each("The judges applaud! Pair +10", "Pair +10 ✓", "Points 10 of 30"))
  expect screen_after("{approach}\ru").contains("Points 0 of 30")
}

test "Tab, Shift-Tab and an initial choose a dancer" {
  expect screen_after("\t", 1).contains("▶C3 Cal")
  expect screen_after(each("\x1b[Z", "g", "G"), 1).contains("▶G2 Gus")
}

// Writes a count of waiting turns into the top row of a screen of Ribbon Lane.
fn with_waiting(screen: Str, count: Str) -> Text {
  title = "Ribbon Lane: {count} to redo"
  screen.replace("Ribbon Lane".pad_end(title.size), title)
}

test "R starts again" {
  expect screen_after("f\rd \rR") == with_waiting(screen_after(""), "2 turns")
}

test "every route's screen fits in 80 by 24" {
  expect not screen_after("", each(0..carnival.routes.size)).contains("…")
}

test "a window that's a row short loses the tip, and keeps the keys" {
  expect screen_after("", 5).contains("The whole company is out.")
  screen = screen_after("", 5, 23)
  expect screen.contains("Enter move") and not screen.contains("The whole company is out.")
}

// Returns the game after the first turns of a route's rehearsal.
fn rehearsed_game(route_number: Int, turns: Int) -> Game {
  var game = Game(carnival.routes[route_number])
  for orders in carnival.routes[route_number].rehearsal[..turns] { give_and_go(edit game, orders) }

  game
}

test "a later stand's award is announced, applauded and added to the score" {
  var game = rehearsed_game(1, 18)
  before = press(edit game, ".{right}{down}")
  expect before.contains("Press Enter to move, and earn Vee +15, Pendant +30.")
  expect before.contains("Judges' stand 2 of 2") and before.contains("Points 30 of 75")
  expect before.contains("│ Vee +15           Pendant +30         │")
  expect before.contains("│ ●  ·  ●           2  ·  3             │")
  expect before.contains("│ ·  ●  ·           ·  4  ·             │")

  after = press(edit game, "\r")
  expect after.contains("The judges applaud! Vee +15, Pendant +30")
  expect after.contains("Turns 19, par 29") and after.contains("Points 75 of 75")
  expect not press(edit game, "f\r").contains("applaud")
}

test "the judging isn't called over while the troupe could go back for a formation" {
  // They show the Slant, and march past the stand without the Pair.
  var game = rehearsed_game(0, 5)
  var screen = press(edit game, "f\rf\rf\r")
  expect screen.contains("Points 20 of 30") and not screen.contains("The judging is over.")
  expect screen.contains("You can go back")

  screen = press(edit game, "{left}{left}\r{left}.\r")
  expect screen.contains("Points 30 of 30") and screen.contains("The judging is over.")
}

// Returns the rows of the troupe's panel.
fn roster_on(screen: Str) -> List<Text> {
  var rows = List<Text>()
  for line in screen.lines() {
    row = (line.strip_prefix("│") else continue).cut_text("│").0.trim()
    if not row.is_empty() { rows.push(row) }
  }

  rows
}

test "each order's key gives that order to the chosen dancer, and the roster names it" {
  orders: List<(Text, Order, Text)> = [
    (up, :step(:up), "step up"),
    (down, :step(:down), "step down"),
    (left, :step(:back), "step back"),
    (right, :step(:ahead), "step ahead"),
    (".", :step(:here), "stand"),
    ("w", :duck(:up), "duck up"),
    ("s", :duck(:down), "duck down"),
    ("a", :duck(:back), "duck back"),
    ("d", :duck(:ahead), "duck ahead"),
    ("x", :duck(:here), "duck here"),
    (" ", :arm, "give an arm"),
  ]
  for (key, order, words) in orders {
    var game = Game(carnival.routes[1])
    screen = press(edit game, "c{key}")
    expect game.orders == [:step(:here), order, :step(:here)]
    expect roster_on(screen) == ["B4 Bea 4m  stand", "C3 Cal 3m  {words}", "▶G2 Gus 2m  stand"]
  }
}

test "the roster names each duck's own partner, and the street shows the orders" {
  var game = rehearsed_game(2, 2)
  screen = press(edit game, " d d")
  expect roster_on(screen) == [
    "▶B4 Bea 4m  give an arm",
    "C3 Cal 3m  duck ahead, held by Bea",
    "G2 Gus 2m  give an arm",
    "I4 Ivy 4m  duck ahead, held by Gus",
  ]
  expect screen.contains("C3⇒") and screen.contains("I4⇒")
  expect screen.contains("Press Enter to move.")
}

test "the street, the roster and the prompt agree on who is chosen" {
  who = each(Performer.all)
  screen = screen_after(each("{who.initial}", "\t".repeat(Int(who))), 5)
  expect screen.count("▶") == 2 and screen.count("▶{who.initial}") == 2
  expect screen.contains("What should {who.title} do?")
}

test "the street follows a chosen dancer who is far ahead of the rest" {
  var game = Game(Route("Mall", "", "B{".".repeat(30)}G...", []))
  expect press(edit game, "g").count("▶G2") == 2
  expect press(edit game, "b").count("▶B4") == 2
}

test "a warning says No move only after Enter" {
  expect not screen_after(each("f\rf", "f\rf\rd")).contains("No move")
}

test "u and Backspace take back the orders, and then one turn" {
  key = each("u", "\x7f")
  expect screen_after("f\rd \rf{key}") == screen_after("f\rd \r")
  expect screen_after("f\rd \rf{key}{key}") == with_waiting(screen_after("f\r"), "1 turn")
}

test "the legend names the keys that the tests above press" {
  expect screen_after("").lines()[22..].map(line => line.trim()) == [
    "←↑↓→ step  . stand  wasd duck  x duck here  Space arm  f all ahead",
    "Enter move  Tab next dancer  u undo  r redo  R restart  ? rules  q menu",
  ]
}

test "without color, the chosen dancer's banner can still be read" {
  // Bea ducks under Bakers' Row's first banner. The screen's text has no colors.
  expect screen_after("f\rd \r", 1).contains("Bea is under a 1m banner")
}

test "without color, every kind of ground looks different under the chosen dancer" {
  // Gus fits under every banner but the lowest, and has Bea's arm when he ducks.
  (entry, grounds) = each(("d", ".123"), (right, ".23"))
  pending = each("", "x", " ", right, "d")
  screens = grounds.char_list().map(ground => {
    var game = Game(Route("Lane", "", "G{ground}....\nB#....", []))
    press(edit game, " {entry}\rg{pending}g")
  })

  expect Set.of(screens).size == grounds.size
}

test "Backspace undoes on a terminal that sends it as Ctrl-H" {
  expect screen_after("f\r\x08") == with_waiting(screen_after(""), "1 turn")
}

test "each key does the same, whichever of its usual codes the terminal sends" {
  (code, other) = each(
    (up, "\x1bOA"),
    (down, "\x1bOB"),
    (right, "\x1bOC"),
    (left, "\x1bOD"),
    ("\r", "\x1bOM"),
    ("\x7f", "\x08"),
  )
  expect screen_after("f{code}") != screen_after("f")
  expect screen_after("f{other}") == screen_after("f{code}")
}

test "undo after an order to stand takes back only that order, and choosing isn't an order" {
  expect screen_after("f\r.u").contains(each("Turns 1,", "▶B4 Bea"))
  expect screen_after(each("f\r.uu", "f\r\tu")).contains("Turns 0,")
}

test "r redoes one turn at a time, with its points and its rope" {
  undone = screen_after("{six_turns}uu")
  expect undone.contains(each("Turns 4,", "Points 0 of", "┇", ": 2 turns to redo"))

  once = screen_after("{six_turns}uur")
  expect once.contains("Turns 5,") and once.contains("Points 20 of") and not once.contains("┇")

  twice = screen_after("{six_turns}uurr")
  expect twice.contains("Turns 6,") and twice.contains("Points 30 of")
  expect twice == screen_after(six_turns) and not twice.contains("to redo")
}

test "with nothing to redo, r leaves the orders alone" {
  screen = screen_after("{six_turns}uurr{right}r")
  expect screen.contains("Turns 6,") and screen.contains("Bea 4m  step ahead")
  expect screen == screen_after("{six_turns}{right}")
}

test "R keeps every turn, and those that were already waiting" {
  expect screen_after("{six_turns}uRR") == with_waiting(screen_after(""), "6 turns")
  ducking = screen_after("{six_turns}uRRrr")
  expect ducking.contains("Bea is under a 2m banner") and ducking.contains("duck here, held by Gus")
  expect screen_after("{six_turns}uRRrrrrrr") == screen_after(six_turns)
}

test "the waiting turns outlast a refused move, and are forgotten when a turn is played" {
  var game = Game(carnival.routes[0])
  refused = press(edit game, "{six_turns}uuuuuf\r")
  expect refused.contains("No move: Bea is too tall") and refused.contains(": 5 turns to redo")
  expect press(edit game, "r") == with_waiting(screen_after("f\rd \r"), "4 turns")
  expect press(edit game, "\rx\r").contains(": 4 turns to redo")  // These would change nothing.

  played = press(edit game, "f\r")
  expect played.contains("Turns 3,") and not played.contains("to redo")
  expect press(edit game, "r") == played
}
