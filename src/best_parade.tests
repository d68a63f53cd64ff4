// Each route's best parade, and the stars that it earns.
import server/scenarios
import ./carnival
import ./keys {
  down, escape, lane_solution, late_pair, left, right, up, with_detours, without_pair,
}
import ./machine { on_a_machine, opening_line, sitting }
import ./parade
import ./player { Player }

// Which parade is the best.

test "more points make a new best, and then fewer turns, and the replay is of the latest parade" {
  var player = Player()
  for (keys, verdict, is_new_best, stars) in [
    (copy without_pair, "★☆☆  20 of 30 points in 15 turns.", true, "★☆☆"),
    (with_detours(3), "★★☆  30 of 30 points in 21 turns.", true, "★★☆"),
    (with_detours(1), "★★★  30 of 30 points in 17 turns.", true, "★★★"),
    (copy without_pair, "★☆☆  20 of 30 points in 15 turns.", false, "★★★"),
    (with_detours(2), "★★★  30 of 30 points in 19 turns.", false, "★★★"),
  ] {
    replay = player.finish(keys)
    expect replay.contains(verdict) and replay.contains("New best") == is_new_best
    expect player.press("").contains(stars)
  }
}

test "the best parade is judged against earlier sittings" with scenarios {
  on_a_machine(() => {
    for (keys, verdict, is_new_best, best) in [
      (copy without_pair, "★☆☆  20 of 30 points in 15", true, "★☆☆ 20 points in 15 turns"),
      (with_detours(3), "★★☆  30 of 30 points in 21", true, "★★☆ 30 points in 21 turns"),
      (with_detours(1), "★★★  30 of 30 points in 17", true, "★★★ 30 points in 17 turns"),
      (copy without_pair, "★☆☆  20 of 30 points in 15", false, "★★★ 30 points in 17 turns"),
    ] {
      replay = sitting(keys)
      expect replay.contains(verdict) and replay.contains("New best") == is_new_best
      expect opening_line() == "▶ Ribbon Lane 2 dancers {best}"
    }
  })
}

test "in a tie, the older parade stays the best" {
  var player = Player()
  _ = player.finish(lane_solution)
  replay = player.finish(late_pair)
  expect replay.contains("30 of 30 points in 15 turns.") and not replay.contains("New best")
  expect player.state.entries[0].best == Frozen.of(parade.Parade.rehearsed(carnival.routes[0]))
}

test "a worse parade doesn't take away a star" {
  var player = Player()
  _ = player.press("\r{lane_solution}q{up}\r")
  dawdling = "{left}.\r{right}.\r".repeat(3)
  expect player.press(dawdling + lane_solution).contains("★★☆  30 of 30 points in 21 turns.")
  expect player.press("q").contains("★★★")
}

// Watching it.

test "b replays the best parade, and comes back to the same route with nothing changed" {
  var player = Player()
  _ = player.finish(lane_solution)
  _ = player.finish(late_pair)
  menu = player.press("\rf\rq")
  before = copy player.state
  expect player.press("b").contains("Ribbon Lane: best parade")
  expect player.wait(500ms).contains("Turns 1,")
  sixth = player.press(right.repeat(5))
  expect sixth.contains("Turns 6,") and sixth.contains("The judges applaud! Pair +10")
  expect not player.press(right).contains("applaud")
  expect player.press("\r").contains("Turns 7,") and not player.press("").contains("New best")

  expect player.press(each("q", escape, right.repeat(8) + "\r")) == menu
  expect player.state == before and menu.contains("▶ Ribbon Lane") and menu.contains("1 turn in")
}

test "b says if there's no finished parade, which watching the solution doesn't give" {
  var player = Player()
  menu = player.press("{down}v{right.repeat(23)}\r")
  expect menu.contains("▶ Bakers' Row") and not menu.contains("★")
  expect player.press("b").contains("Bakers' Row has no finished parade yet.")
  _ = player.press(each("{down}{up}", "\rq", "vq"))
  expect player.press("") == menu
}
