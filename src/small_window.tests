// A window that's too small to play in, and the smallest that isn't.
import ./dancer { Performer }
import ./keys { lane_solution, right, six_turns, up }
import ./messages { request }
import ./player { Player }

test "a small window asks for room, takes no keys, and leaves the parade as it was" {
  var player = Player()
  before = player.press("\r{six_turns}{right}")
  expect player.resize(each((79, 24), (80, 22), (60, 24))).trim() == request
  for key in ["\r", "R", "q"] { expect player.press(key).trim() == request }
  _ = player.resize((1, 1))
  expect not player.session.has_quit()
  expect player.resize((80, 24)) == before
  expect before.contains("Turns 6,") and before.contains("Bea 4m  step ahead")
}

test "every screen gives way in a small window, and none of its keys does anything" {
  var player = Player()
  before = player.press(
    each("", "?", "v", "\r{six_turns}ud", "\r{lane_solution}", "\r{lane_solution}q{up}b")
  )
  state = copy player.state
  events = player.session.active_events()
  expect player.resize(each((79, 200), (200, 22))).trim() == request
  for event in events {
    player.session.send_event(event)
    expect player.press("").trim() == request
    expect player.state == state and not player.session.has_quit()
  }

  expect player.resize((80, 24)) == before
}

test "a key that comes straight after a resize goes by the new size" {
  var player = Player((60, 24))
  expect player.press("\r").trim() == request and player.state.screen is :menu
  player.session.resize((80, 24))
  expect player.press("\rf\r").contains("Turns 1,")
  player.session.resize((60, 24))
  _ = player.press("R")
  expect player.resize((80, 24)).contains("Turns 1,")
}

test "a replay waits in a small window, and then goes on" {
  var player = Player()
  _ = player.press(each("v", "\r{lane_solution}"))
  before = player.wait(500ms)
  expect before.contains("Turns 1,")
  _ = player.resize((60, 24))
  for _ in 0..4 { _ = player.wait(500ms) }
  expect player.resize((80, 24)) == before
  expect player.wait(500ms).contains("Turns 2,")
}

test "a beat that's already due when the game learns of a small window is the replay's last" {
  var player = Player()
  _ = player.press("v")
  player.session.advance(500ms)
  _ = player.resize((60, 24))
  for _ in 0..4 { _ = player.wait(500ms) }
  expect player.resize((80, 24)).contains("Turns 1,")
}

test "the request wraps in a narrow window, and keeps its size in a tiny one" {
  expect Player((12, 10)).press("").words().list().join(" ") == request
  expect Player((12, 1)).press("").contains("80 by 24")
}

test "at 80 by 23, Grand Avenue has its whole troupe, card and keys, and the waiting turns" {
  var player = Player((80, 23))
  screen = player.press("{up}\rf\ru")
  for who in Performer.all { expect screen.contains("{who.title} {who.height}m  stand") }
  expect screen.contains("Block +15") and screen.contains("Terraces +35")
  expect screen.count("●  ●  ●           2  3  4") == 2
  expect screen.contains("←↑↓→ step  . stand  wasd duck  x duck here  Space arm  f all ahead")
  expect screen.contains("Enter move  Tab next dancer  u undo  r redo  R restart  ? rules  q menu")
  expect screen.contains("Grand Avenue: 1 turn to redo") and not screen.contains("…")

  rules = player.press("?")
  expect rules.contains("Redo (r)") and rules.contains("play another.") and not rules.contains("…")
}
