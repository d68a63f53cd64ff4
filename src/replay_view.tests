import ./board
import ./carnival
import ./keys { left, right }
import ./parade { Parade }
import ./route { Route, read_turns }

type Viewer { replay: Replay, session: ui.Session }

fn Viewer.new(take walk: Parade = Parade.rehearsed(carnival.routes[0])) -> Viewer {
  var viewer = Viewer {
    replay: Replay(walk, :just_finished(is_new_best: false)),
    session: ui.Session.new((80, 24)),
  }

  _ = viewer.press("")
  viewer
}

fn Viewer.press(edit self, keys: Str) -> Text {
  @session.send_keys(keys)
  @session.render((edit provider) => with ui.View = edit provider { show(edit @replay) }).text()
}

fn Viewer.wait_a_beat(edit self) -> Text {
  @session.advance(beat)
  @press("")
}

test "the replay shows every turn in order, with its applause, and stops at the end" {
  var viewer = Viewer(), applauded = List<Int>()
  for number in 1..=15 {
    screen = viewer.wait_a_beat()
    expect screen.contains("Turns {number},")
    expect viewer.replay.scene().troupe == viewer.replay.parade.scenes()[number].troupe
    if screen.contains("applaud") { applauded.push(number) }
  }

  expect applauded == [5, 6]
  screen = viewer.wait_a_beat()
  expect screen.contains("Turns 15,") and screen.contains("takes a bow")
  expect screen.contains("★★★  30 of 30 points in 15 turns.")
  expect viewer.press(" ").contains("Turns 0,") and viewer.wait_a_beat().contains("Turns 1,")
}

test "Space pauses, and the arrows go a turn at a time" {
  var viewer = Viewer()
  _ = viewer.press(" ")
  expect viewer.wait_a_beat().contains("Turns 0,")
  expect viewer.press(left).contains("Turns 0,")
  expect viewer.press("{right}{right}").contains("░b_")
  expect viewer.press(left).contains("Turns 1,") and viewer.wait_a_beat().contains("Turns 1,")
}

test "every turn of every rehearsal fits in 80 by 24, with the crowd's view below the map" {
  var viewer = Viewer(Parade.rehearsed(carnival.routes[each(0..carnival.routes.size)]))
  while not viewer.replay.is_at_end() {
    screen = viewer.wait_a_beat()
    expect screen.contains("▾") and screen.contains("go on") and not screen.contains("…")
  }
}

test "the replay draws the turn that it's on, from above and from the curb, with its points" {
  var viewer = Viewer()
  walk = Parade.rehearsed(carnival.routes[0])
  for number, scene in walk.scenes() {
    screen = viewer.press(if number == 0 { "" } else { right })
    points = if number < 5 { 0 } else if number == 5 { 20 } else { 30 }
    expect screen.contains("Points {points} of 30")

    above = board.draw(walk.route, scene, scene.troupe.holding_orders(), none).text()
    for row, line in above.lines() { expect screen.lines()[row + 1].trim() == line.trim() }

    var curb = tui.Frame.new((80, curbside.height))
    curbside.draw(edit curb, walk.route, scene, number, number is 5 | 6 | 15)
    expect screen.contains(curb.text())
  }
}

test "a replay applauds each figure of every stand once" {
  course = carnival.routes[each(0..carnival.routes.size)]
  var viewer = Viewer(Parade.rehearsed(course)), applauded = List<Text>()
  while not viewer.replay.is_at_end() {
    screen = viewer.wait_a_beat()
    (_, some(rest)) = screen.cut_text("The judges applaud! ") else continue
    for award in rest.cut('\n').0.split(',') { applauded.push(award.trim()) }
  }

  figures = course.stands.flat_map(stand => stand.card)
  expect applauded.sorted()
    == figures.map(figure => "{figure.formation.name} +{figure.points}").sorted()
}

test "the replay offers the keys that work, whether it's playing, paused or over" {
  var viewer = Viewer()
  expect viewer.press("").contains("Space pause  ←→ turn by turn  t take over  q go on")
  expect viewer.press(" ").contains("Space play  ←→ turn by turn  t take over  q go on")
  expect viewer.press(right.repeat(15)).contains("Space play  ←→ turn by turn  Enter go on")
}

test "an arrow pauses a replay that's playing" {
  var viewer = Viewer()
  stepped = viewer.press(each(right, left))
  expect viewer.wait_a_beat() == stepped
}

// Returns the map's rows and the crowd's rows of a replay's screen, without their captions.
fn pictures_on(screen: Str, route: Route) -> (Text, Text) {
  rows = screen.lines()
  map_height = board.height(route.street)
  (rows[2..map_height].join("\n"), rows[map_height + 2..][..curbside.height - 1].join("\n"))
}

test "the crowd doesn't watch an empty street while two dancers go on ahead" {
  // On Laundry Alley, Cal and Gus go on to the second stand while Bea and Ivy wait at the first.
  turns = """
    >^>> >>>^ +d+d ^>^> d+d+ >>>> >>>^ ..^> v>>v .<>. .v.. .>v. .>.. .>>. .>>. .+d. .+d. .+w.
    ..>. .d+. .>>. .>^. .>>. .>>. .>>.
    """
  alley = Route { ..carnival.routes[2], rehearsal: read_turns(turns) }
  var viewer = Viewer(Parade.rehearsed(alley))
  (_, from_the_curb) = pictures_on(viewer.press(right.repeat(25)), alley)
  expect from_the_curb.contains(each("C", "G"))
}

type Column = Int where 1 <= it <= 28

test "both pictures show whoever acts, wherever the others are" (columns: [Column; 3]) {
  initials = ["B", "C", "G"]
  lanes = List.filled_by(3, at => (".".repeat(columns[at]) + initials[at]).pad_end(30, '.'))
  mall = Route("Mall", "", lanes.join("\n"), [])
  actor = each(0..3)
  var orders = mall.troupe.holding_orders(), walk = Parade(mall)
  orders[actor] = each(:step(:ahead), :step(:back), :arm)
  walk.play(orders)

  var viewer = Viewer(walk)
  (from_above, from_the_curb) = pictures_on(viewer.press(right), mall)
  expect from_above.contains(initials[actor])
  expect from_the_curb.contains(initials[actor])
}
