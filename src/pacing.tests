// `t` takes the turn that was last drawn, however and whenever the keys arrive. That `T` waits for
// the refusal is in takeover.tests.
import sim
import extra/tui
import server/scenarios { main_host }
import ./keys { escape, left, right }
import ./machine { Running, on_a_machine, opening_line, start_game }

with scenarios

// Types the keys while the game is stalled for longer than a beat. Returns the screen afterward.
fn press_in_a_stall(game: Running, keys: Str) -> Text {
  sim.set_max_delay(0ms)  // A real read returns a waiting key at once, and a fake one takes 2 ms.
  main_host().pause(600ms)
  game.process.type_text(keys)
  scenarios.wait(700ms)
  game.screen()
}

test "t takes the turn that was drawn, even if the replay has stalled past its next beat" {
  on_a_machine(() => {
    game = start_game()
    (turn, points, is_stalled) = each((1, 0, true), (14, 30, true), (6, 30, false))
    game.watch_until(turn)
    taken = if is_stalled { press_in_a_stall(game, "t") } else { game.press("t") }
    for text in ["Enter move", "Turns {turn},", "Points {points} of"] {
      expect taken.contains(text)
    }

    _ = game.quit()
    expect opening_line().ends_with("☆☆☆ {turn.with_noun("turn", "turns")} in")
  })
}

test "a refusal stays on the turn that was drawn" {
  on_a_machine(() => {
    game = start_game()
    _ = game.press("\r \rq")
    turn = each(1, 14)
    game.watch_until(turn)
    refused = press_in_a_stall(game, "t")
    expect refused.contains("You'd lose your own turns.") and refused.contains("Turns {turn},")
  })
}

// Returns the turns and points in the last frame of the solution's replay that the game drew.
fn last_replay_score(game: Running) -> Text {
  var pane = tui.Pane.new(80, 24, 0), score: Text? = none
  end_of_frame = "\x1b[?2026l"
  for frame in game.process.terminal_output().split_text(end_of_frame) {
    _ = pane.push("{frame}{end_of_frame}".bytes)
    screen = pane.frame(0).text()
    if screen.cut('\n').0.cut_text("rehearsal") is (_, some(rest)) { score = rest.trim() }
  }

  score else panic("the replay was never drawn")
}

table Cue         | keys: Str {
  pause           | " "
  forward         | right
  back            | left
  glance_at_rules | "?{escape}"
  watch_again     | "qv"
}

type Cues = List<Cue> where it.size <= 4

test "whatever keys come before t or with it, it takes the last replay frame that was drawn" (
  earlier: Cues,
  together: Cues,
  is_stalled: Bool,
) {
  on_a_machine(() => {
    game = start_game()
    game.watch_until(1)
    for cue in earlier { _ = game.press(cue.keys) }
    keys = together.map(cue => cue.keys).join("") + "t"
    taken = if is_stalled { press_in_a_stall(game, keys) } else { game.press(keys) }
    expect taken.contains("Enter move") and taken.contains(last_replay_score(game))
  })
}

test "a turn that a small window hid is drawn before t takes it" {
  on_a_machine(() => {
    game = start_game()
    game.watch_until(1)
    for (columns, keys) in [(60, ""), (80, "t")] {
      game.process.resize(columns, 24)
      _ = press_in_a_stall(game, keys)
    }

    expect game.screen().contains("Enter move") and game.screen().contains(last_replay_score(game))
  })
}

test "a t that's typed waits for a frame, and one that's pasted doesn't" {
  var pacer = Pacer()
  paste = "\x1b[200~stilts\x1b[201~"
  pacer.receive("{paste}t", 100)
  expect pacer.next_batch() == paste.bytes and pacer.next_batch() == "t".bytes
  expect pacer.skips_beat() and pacer.next_batch() is none and not pacer.skips_beat()
}
