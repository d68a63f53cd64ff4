// Going from one screen to another.
import server/scenarios
import ./carnival
import ./keys {
  detour, down, escape, keys_for, lane_solution, last_nine, rehearsal_keys, right, six_turns, up,
}
import ./machine { on_a_machine, start_game }
import ./parade
import ./player { Player }
import ./turn { Order }

test "every route can be won from the keyboard, and the replay is what was played" {
  var player = Player()
  for number, route in carnival.routes {
    expect player.press("").contains("▶ {route.name}")
    expect player.press("\r" + rehearsal_keys(number)).contains("{route.name}: replay")
    expect player.press("").contains("New best!")
    expect player.state.screen is :replay(replay)
      and replay.kind is :just_finished(_)
      and replay.parade == parade.Parade.rehearsed(route)
    expect player.press(right.repeat(route.rehearsal.size) + "\r").count("★★★") == number + 1
  }
}

test "the keys in README.md lead under the first banner, to the screen that it shows" {
  expect Player().press("\rf\rd \r").lines()[..13] == [
    " Ribbon Lane                                   Turns 2, par 19   Points 0 of 30",
    "         ━━━━━━━━━━━━━━━━━━━━━═ Judges ══━━━━━━━━━━━━━━━━━━━━━═ End ═━",
    "           ·   ·   ·   2m  ·   ∘   ∘   ∘ ┇ ·   ·   1m  ·   ·   ∘   ∘",
    "                      ░░░                ┇        ░░░",
    "           ·   ·   ·  ▶b_  ·   ∘   ∘   ∘ ┇ ·   ·   1m  ·   ·   ∘   ∘",
    "                     \u{2571}░░░                ┇        ░░░",
    "           ·   ·   G2  2m  ·   ∘   ∘   ∘ ┇ ·   ·   1m  ·   ·   ∘   ∘",
    "         ━━━━━━━━━━━━━━━━━━━━━═══════════━━━━━━━━━━━━━━━━━━━━━═══════━",
    "                              What should Bea do?",
    "╭ Troupe: Bea is under a 2m banner ───╮╭ Judges' stand 1 of 1 ─────────────────╮",
    "│▶b_ Bea 4m  duck here, held by Gus   ││ Pair +10          Slant +20           │",
    "│ G2 Gus 2m  give an arm              ││ ●  ●              ●  ·                │",
    "│                                     ││                   ·  ●                │",
  ]
}

test "any keys can be pressed, on a screen of any size" (
  choices: List<u8>,
  columns: u8,
  rows: u8,
  has_room: Bool,
) {
  set_time_limit(120s)
  var player = Player()
  _ = player.press(each("", "v", "\r", "{up}\r"))

  // Most generated sizes are too small to play in, so half of them are given enough room.
  (least_columns, least_rows) = if has_room { (80, 23) } else { (0, 0) }
  _ = player.resize((max(Int(columns), least_columns), max(Int(rows), least_rows)))
  for choice in choices {
    events = player.session.active_events()
    player.session.send_event(events[choice % events.size])
    _ = player.press("")
    expect player.state.entries.all(entry => entry.game.orders.size == entry.game.dancers().size)
  }
}

// Leaving a route, and coming back to it.

test "q leaves a parade where it is, and quits only from the menu" {
  var player = Player()
  expect player.press("\rf\rq").contains("1 turn in") and not player.session.has_quit()
  expect player.press("{down}\r").contains("Turns 0,")
  _ = player.press(escape)
  expect player.press("{up}\r").contains("Turns 1,")
  _ = player.press("qq")
  expect player.session.has_quit()
}

test "a route's orders outlast a replay and a turn on another route" with scenarios {
  on_a_machine(() => {
    game = start_game()
    lane = game.press("\rf\rd")
    for text in ["Turns 1,", "Bea 4m  duck ahead", "▶G2 Gus"] { expect lane.contains(text) }
    _ = game.press("qv{right}q")
    expect game.press("{down}\rf\rq{up}\r") == lane
    undone = game.press("u")
    expect undone.contains("Turns 1,") and undone.contains("▶B4 Bea 4m  stand")
  })
}

test "each route keeps its own waiting turns, and a finished parade leaves none" {
  var player = Player()
  lane = player.press("\r")
  bakers = player.press("{six_turns}Rq{down}\r")
  expect bakers.contains("Bakers' Row") and player.press("r") == bakers

  expect player.press("q{up}\r").contains("Ribbon Lane: 6 turns to redo")
  expect player.press("rrrrrr{last_nine}").contains("★★★  30 of 30 points in 15 turns.")
  expect player.press("q{up}\r") == lane and player.press("r") == lane
}

// The page of rules.

test "the rules fit on a screen, take no orders, and lead back to the parade" {
  var player = Player()
  before = player.press("\rf\rd")
  page = player.press("?w")
  expect page.contains("as you like.") and not page.contains("…")
  expect player.press(each("\r", "q", "?", escape)) == before
}

test "a replay waits under the rules, and then goes on by itself" with scenarios {
  on_a_machine(() => {
    game = start_game()
    game.watch_until(2)
    game.process.type_text("?")
    scenarios.wait(2s)
    resumed = game.press("\r")
    expect resumed.contains("Turns 2,") and resumed.contains("Space pause")
    scenarios.wait(100ms)
    expect game.screen().contains("Turns 3,")
  })
}

test "Esc does nothing on the menu, and q on the rules only leads back to it" with scenarios {
  on_a_machine(() => {
    game = start_game()
    menu = game.screen()
    expect game.press(escape) == menu
    expect game.press("?").contains("How to play")
    expect game.press("q") == menu and game.process.exit_code() is none
    game.process.type_text("q")
    expect game.process.wait_for_exit(1s) == 0
  })
}

// The replay after a finish.

test "the replay has no turn that was taken back and not redone" {
  var player = Player()
  back = each("u".repeat(12), "Rrrrrrr")
  _ = player.press("\r{six_turns}{detour.repeat(6)}{back}{last_nine}")
  expect player.state.screen is :replay(replay)
    and replay.kind is :just_finished(_)
    and replay.parade == parade.Parade.rehearsed(carnival.routes[0])
}

test "marching on past the finish doesn't skip the replay" {
  var player = Player()
  expect player.press("\r{lane_solution}f\rf\r").contains("Here comes the parade!")
}

test "one turn too many on the arrow keys doesn't skip the replay" {
  var player = Player()
  expect player.press("\r{lane_solution}{right}{right}\r").contains("Ribbon Lane: replay")
}

test "no turns typed after the finish end the replay before its bow" (turns: List<List<Order>>) {
  var player = Player()
  _ = player.press("\r{lane_solution}")
  for orders in turns {
    screen = player.press(keys_for(orders))
    has_bowed = screen.contains("The troupe takes a bow.")
    expect player.press("\r").contains("Ribbon Lane: replay") != has_bowed
    if has_bowed { return }
  }
}

// Watching a solution.

test "watching a rehearsal earns nothing" {
  var player = Player()
  expect player.press("v").contains("Ribbon Lane: rehearsal")
  _ = player.press("q")
  expect player.state == Player().state
}

test "v shows the chosen route's solution, and watching all of it leaves the parade as it was" {
  var player = Player()
  _ = player.press("{down}\rf\rdq")
  before = copy player.state
  expect player.press("v").contains("Bakers' Row: rehearsal")
  expect player.press(right.repeat(23)).contains("The troupe takes a bow.")
  _ = player.press(each("\r", "q", escape))
  expect player.state == before
}
