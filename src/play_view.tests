import ./carnival

const right = "\x1b[C"

fn screen_after(keys: Str, route_number: Int = 0, rows: Int = 24) -> Text {
  var game = Game(carnival.routes[route_number]), session = ui.Session.new((80, rows))
  session.send_keys(keys)
  session.render((edit provider) => with ui.View = edit provider { show(edit game) }).text()
}

test "the first screen has the score, the troupe and the judges' card" {
  screen = screen_after("")
  expect screen.contains(
    each("Turns 0, par 19", "Points 0 of 30", "▶B4 Bea 4m  stand", "Slant +20")
  )
}

test "the screen warns of a refusal before Enter, and nobody moves after it" {
  expect screen_after("f\rf").contains("Bea is too tall")
  screen = screen_after("f\rf\r")
  expect screen.contains("No move: Bea is too tall") and screen.contains("Turns 1,")
  expect screen_after("\r").contains("No move: give someone a new order first.")
}

test "a duck asks for an arm, and then names its partner" {
  expect screen_after("f\rd").contains("Bea needs an arm")
  expect screen_after("f\rd ").contains("duck ahead, held by Gus")
  expect screen_after("f\rd \r").contains("▶b_")
}

test "a formation is announced before the turn and applauded after it" {
  approach = "f\rd \rf\rf\r.{right}"
  expect screen_after(approach).contains("Press Enter to move, and earn Pair +10.")
  screen = screen_after("{approach}\r")
  expect screen.contains(each("The judges applaud! Pair +10", "Pair +10 ✓", "Points 10 of 30"))
  expect screen_after("{approach}\ru").contains("Points 0 of 30")
}

test "Tab, Shift-Tab and an initial choose a dancer" {
  expect screen_after("\t", 1).contains("▶C3 Cal")
  expect screen_after(each("\x1b[Z", "g", "G"), 1).contains("▶G2 Gus")
}

test "R starts again" { expect screen_after("f\rd \rR") == screen_after("") }

test "every route's screen fits in 80 by 24" {
  expect not screen_after("", each(0..carnival.routes.size)).contains("…")
}

test "a window that's a row short loses the tip, and keeps the keys" {
  expect screen_after("", 5).contains("The whole company is out.")
  screen = screen_after("", 5, 23)
  expect screen.contains("Enter move") and not screen.contains("The whole company is out.")
}
