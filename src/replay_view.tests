import ./carnival
import ./parade { Parade }

type Viewer { replay: Replay, session: ui.Session }

fn Viewer.new() -> Viewer {
  var viewer = Viewer {
    replay: Replay(Parade.rehearsed(carnival.routes[0])),
    session: ui.Session.new((80, 24)),
  }

  _ = viewer.press("")
  viewer
}

fn Viewer.press(edit self, keys: Str) -> Text {
  @session.send_keys(keys)
  @session
    .render((edit provider) => with ui.View = edit provider { show(edit @replay, "replay") })
    .text()
}

fn Viewer.wait_a_beat(edit self) -> Text {
  @session.advance(beat)
  @press("")
}

test "the replay shows every turn in order, with its applause, and stops at the end" {
  var viewer = Viewer(), applauded = List<Int>()
  for number in 1..=15 {
    screen = viewer.wait_a_beat()
    expect screen.contains("Turns {number},")
    expect viewer.replay.scene().troupe == viewer.replay.parade.scenes[number].troupe
    if screen.contains("applaud") { applauded.push(number) }
  }

  expect applauded == [5, 6]
  screen = viewer.wait_a_beat()
  expect screen.contains("Turns 15,") and screen.contains("takes a bow")
  expect screen.contains("★★★  30 of 30 points in 15 turns.")
  expect viewer.press(" ").contains("Turns 0,") and viewer.wait_a_beat().contains("Turns 1,")
}

test "Space pauses, and the arrows go a turn at a time" {
  var viewer = Viewer()
  _ = viewer.press(" ")
  expect viewer.wait_a_beat().contains("Turns 0,")
  expect viewer.press("\x1b[D").contains("Turns 0,")
  expect viewer.press("\x1b[C\x1b[C").contains("░b_")
  expect viewer.press("\x1b[D").contains("Turns 1,") and viewer.wait_a_beat().contains("Turns 1,")
}

test "every turn of every rehearsal fits in 80 by 24, with the crowd's view below the map" {
  var viewer = Viewer()
  viewer.replay = Replay(Parade.rehearsed(carnival.routes[each(0..carnival.routes.size)]))
  while not viewer.replay.is_at_end() {
    screen = viewer.wait_a_beat()
    expect screen.contains("▾") and screen.contains("go on") and not screen.contains("…")
  }
}
