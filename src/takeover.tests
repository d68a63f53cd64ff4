// Taking over from a replay. That `t` takes the turn that was last drawn is in pacing.tests.
import server/scenarios { becomes_true, set_disk_fault }
import ./app { App }
import ./carnival
import ./keys {
  down, escape, five_turns, lane_solution, last_nine, left, right, six_turns, up, without_pair,
}
import ./machine { line_with, on_a_machine, opening_line, start_game }
import ./main
import ./messages { refusal, request }
import ./moves { give_and_go }
import ./player { Player }
import ./turn { Order }

// What `t` gives.

test "t takes over a paused replay, with nothing to redo and the first dancer chosen" {
  var player = Player()
  taken = player.press("v{right}{right}t")
  expect taken == Player().press("\rf\rd \r") and not taken.contains("to redo")
  for text in ["Turns 2,", "Points 0 of", "Bea is under a 2m banner", "duck here, held by Gus"] {
    expect taken.contains(text)
  }

  expect player.press("r") == taken
  undone = player.press("u")
  expect undone.contains("Turns 1,") and undone.contains("1 turn to redo")
  expect player.press("r") == taken
}

test "t takes over a running replay, and undo and restart reach back to its start" {
  var player = Player()
  _ = player.press("v")
  for number in 1..=6 { expect player.wait(500ms).contains("Turns {number},") }
  taken = player.press("t")
  expect taken.contains("Turns 6,") and taken.contains("Points 30 of")
  expect player.wait(500ms) == taken and player.wait(1h) == taken

  fifth = player.press("u")
  expect fifth.contains("Turns 5,") and fifth.contains("Points 20 of") and not fifth.contains("┇")
  fourth = player.press("u")
  expect fourth.contains("Turns 4,") and fourth.contains("Points 0 of") and fourth.contains("┇")
  start = player.press("R")
  expect start.contains("Turns 0,") and start.contains("6 turns to redo")
  expect not player.press("q").contains("★")
}

test "taking over any turn of any solution is the same as playing that far" {
  number = each(0..carnival.routes.size)
  var watching = App { ..App(carnival.routes), chosen: number }
  var played = App { ..watching, screen: :playing, last_walked: number, saving: :due }
  watching.watch_rehearsal()
  for orders in carnival.routes[number].rehearsal {
    var taken = copy watching
    taken.take_over()
    expect taken == played

    edit game = played.entries[number].game
    give_and_go(edit game, orders)
    if edit watching.screen is :replay(replay) { replay.tick() }
  }
}

test "on turn 0, t opens the route at its start, and marks it" {
  var player = Player()
  taken = player.press("{down}v{right}{left}t")
  expect taken == Player().press("{down}\r") and player.press("r") == taken
  expect player.saves_tried == 1 and player.state.last_walked == 1
}

test "taking over drops the route's orders, and leaves its own later turns waiting" {
  var player = Player()
  (turn, same_by_hand) = each((0, "R"), (4, "uu"), (6, ""), (8, "f\rf\r"))
  _ = player.press("\r{six_turns}{each("", "u", "R")}dqv{right.repeat(turn)}t")

  var by_hand = Player()
  _ = by_hand.press("\r{six_turns}{same_by_hand}")
  expect player.state == by_hand.state
}

// Where `t` does nothing.

test "t isn't offered on a replay's last turn, and does nothing there" {
  var player = Player()
  _ = player.press(each("v", "\r{without_pair}", "\r{without_pair}q{up}b"))
  for _ in 0..15 { _ = player.wait(500ms) }
  last = player.press("")
  before = copy player.state
  expect last.contains("Turns 15,") and not last.contains("take over")
  expect player.press("t") == last and player.state == before
  expect player.press(left).contains("t take over")
  _ = player.press("q")
  expect player.state.entries == before.entries
}

test "t does nothing on the menu, the playing screen or the rules, even over a replay" {
  var player = Player()
  screen = player.press(each("", "v{right}q", "\rf\rd", "?", "v{right}?"))
  before = copy player.state
  saves = player.saves_tried
  expect player.press("t") == screen and player.state == before and player.saves_tried == saves
}

// Taking over and the best parade.

test "the best parade stays as it is when it's taken over, until a better ending is played" {
  var player = Player()
  _ = player.finish(without_pair)
  expect player.press("b{right.repeat(5)}tq").contains("★☆☆ 20 points in 15 turns  5 turns in")
  replay = player.press("\r.{right}\r{last_nine}")
  for text in ["Turns 0,", "New best", "★★★  30 of 30 points in 15 turns."] {
    expect replay.contains(text)
  }
}

test "a solution that's taken over can be the best, and its replay is taken over on the same route" {
  var player = Player()
  first = player.press("v{right.repeat(14)}tf\r")
  expect first.contains("New best") and first.contains("★★★  30 of 30 points in 15 turns.")
  taken = player.press("{right.repeat(14)}t")
  for text in ["Ribbon Lane", "Turns 14,", "What should Bea do?"] { expect taken.contains(text) }
  second = player.press("f\r")
  expect second.contains("Ribbon Lane: replay") and not second.contains("New best")
}

// `t` never loses a turn.

test "t is refused where it would lose a turn, and the replay pauses to say why" {
  var player = Player((80, 23))
  _ = player.finish(lane_solution)
  _ = player.press("\r{five_turns}f\r{each("", "u", "R")}dq{each("v", "b")}{right.repeat(6)} ")
  before = copy player.state
  saves = player.saves_tried
  refused = player.press("t")
  expect refused.contains(refusal) and refused.contains("t take over")
  expect refused.contains("Turns 6,") and player.wait(500ms) == refused
  expect player.state == App { ..before, screen: player.state.screen }
  expect player.saves_tried == saves
  expect not player.press(each(" ", right, left, "qv")).contains(refusal)
}

test "after a refusal, t works before the parades part, or once the route has started over" {
  var player = Player()
  expect player.press("\r{five_turns}f\rqv{right.repeat(6)}t").contains(refusal)
  earlier = player.press("{left}t")
  expect earlier.contains("Turns 5,") and earlier.contains("1 turn to redo")
  expect player.press("Rf\rqv{right.repeat(6)}t") == Player().press("\r{six_turns}")
}

test "a takeover agrees with plain lists of orders, and loses none of the route's own" (
  opening: u8,
  strays: List<(Order, Order)>,
  undone: u8,
  watched: u8,
) {
  solution = carnival.routes[0].rehearsal
  var state = App(carnival.routes)
  edit game = state.entries[0].game
  for orders in solution[..opening % 15] + strays.map(((bea, gus)) => [bea, gus]) {
    give_and_go(edit game, orders)
  }

  for _ in 0..undone % 16 { game.undo() }
  before = copy game
  own = before.parade.orders()
  shown = solution[..watched % 15]
  state.watch_rehearsal()
  if edit state.screen is :replay(replay) {
    for _ in shown { replay.tick() }
  }

  state.take_over()
  after = state.entries[0].game
  if own.first_items(shown.size) == shown.first_items(own.size) {
    expect state.screen is :playing and after.parade.turns() == shown.size
    expect after.parade.orders() == if own.size > shown.size { own[..] } else { shown }
  } else {
    expect state.screen is :replay(replay) and replay.kind is :rehearsal and after == before
  }
}

// `T` drops turns only once the refusal has been shown.

test "T drops the route's turns only while the refusal is showing, and keeps its best parade" {
  var player = Player()
  _ = player.finish(lane_solution)
  own = player.press("\r{five_turns}f\rf\r")
  expect own.contains("Turns 7,") and own.contains("Points 20 of")
  entries = copy player.state.entries
  for keys in ["", "q", "b{right.repeat(6)}", "t?", "?{right}"] {
    screen = player.press(keys)
    expect not screen.contains(refusal)
    expect player.press("T") == screen and player.state.entries == entries
  }

  expect player.press("{left}t").contains(refusal)
  taken = player.press("T")
  expect taken == Player().press("\r{six_turns}") and not taken.contains("to redo")
  undone = player.press("u")
  for text in ["Turns 5,", "Points 20 of", "1 turn to redo"] { expect undone.contains(text) }
  expect player.press("q").contains("★★★ 30 points in 15 turns")
}

test "a T that's typed before the refusal is drawn, or while the rules cover it, drops nothing"
    with scenarios {
  on_a_machine(() => {
    game = start_game()
    (earlier, together) = each(("", "tT"), ("", "ttT"), ("t?", "{escape}T"), ("t", "{right}tT"))
    _ = game.press("\r \rqv{right}{earlier}")
    expect game.press(together).contains(refusal)
    expect game.press("T").contains("What should Bea do?")
  })
}

test "T does nothing in a small window, and works once the refusal is back" with scenarios {
  on_a_machine(() => {
    game = start_game()
    refused = game.press("\r \rqv{right}{right}t")
    expect refused.contains(refusal)
    game.process.resize(60, 24)
    for key in ["", "T"] { expect game.press(key).trim() == request }
    game.process.resize(80, 24)
    expect game.press("") == refused
    taken = game.press("T")
    for text in ["Enter move", "Turns 2,", "Bea 4m  duck here, held by Gus"] {
      expect taken.contains(text)
    }

    expect not taken.contains("to redo")
  })
}

type Burst = List<u8> where it.size <= 4
type Bursts = List<Burst> where it.size <= 8

test "no keys drop a turn but T, pressed on a screen that has the refusal" (bursts: Bursts) {
  keys = ["T", "t", "T", "t", "?", " ", right, left, "v"]
  var player = Player()
  var screen = player.press("\r \r{each("", "u")}qv{right.repeat(3)}")
  own = player.state.entries[0].game.parade.orders()
  for burst in bursts {
    typed = burst.map(pick => keys[pick % keys.size]).join("")
    was_warned = screen.contains(refusal)
    screen = player.press(typed)
    is_dropped = player.state.entries[0].game.parade.orders() != own
    if is_dropped { expect was_warned and typed.contains("T") }
    if was_warned and typed.starts_with("T") { expect is_dropped }
    if player.state.screen is :playing { return }
  }
}

// Saving a takeover.

test "a takeover is saved before it's shown, and the next start points at its route"
    with scenarios {
  on_a_machine(() => {
    first = start_game()
    _ = first.press("{up}v{right.repeat(16)}")
    set_disk_fault(:slow(2s))
    expect first.press("t").contains("Grand Avenue: rehearsal")
    expect becomes_true(10s, () => first.screen().contains("What should Bea do?"))
    first.process.signal(:kill)
    set_disk_fault(:ok)

    game = start_game()
    expect line_with(game.screen(), "▶") == "▶ Grand Avenue 6 dancers ☆☆☆ 16 turns in"
    resumed = game.press("\r")
    expect resumed.contains("Points 50 of")
    expect line_with(resumed, "Bea 4m").contains("held by Cal")
    expect line_with(resumed, "Kit 3m").contains("held by Ivy")
    _ = game.quit()
  })
}

test "an ending can be practiced twice with T, and that takeover is saved" with scenarios {
  on_a_machine(() => {
    game = start_game()
    game.process.resize(80, 23)
    _ = game.press("{up}v{right.repeat(30)}t \rRq")
    refused = game.press("v{right.repeat(35)}t")
    expect refused.contains(refusal) and game.press("t") == refused
    taken = game.press("T")
    for text in ["Turns 35,", "Points 115 of", "Enter move"] { expect taken.contains(text) }
    expect line_with(taken, "Bea 4m").contains("▶") and not taken.contains("to redo")
    game.process.signal(:kill)
    expect opening_line() == "▶ Grand Avenue 6 dancers ☆☆☆ 35 turns in"
  })
}

test "with neither variable, at 80 by 23, a replay has every key and can be taken over"
    with scenarios {
  scenarios.run(main.main, autostart: false, settings: [], () => {
    game = start_game()
    game.process.resize(80, 23)
    replay = game.press("{up}v{right.repeat(16)}")
    expect replay.lines()[22].trim()
      == "Space play  ←→ turn by turn  t take over  q go on  Not saved"
    taken = game.press("t")
    for text in ["Turns 16,", "What should Bea do?", "Not saved"] { expect taken.contains(text) }
    _ = game.quit()
  })
}
