import ./carnival
import ./dancer { Performer }
import ./parade
import ./turn { Order }

const down = "\x1b[B"

type Player { state: App, session: ui.Session }

fn Player.new(size: (Int, Int) = (80, 24)) -> Player {
  Player { state: App(carnival.routes), session: ui.Session.new(size) }
}

fn Player.press(edit self, keys: Str) -> Text {
  @session.send_keys(keys)
  @session.render((edit provider) => with ui.View = edit provider { show(edit @state) }).text()
}

table key_for(order: Order) -> Str {
  :step(:here)  => "."
  :step(:up)    => "\x1b[A"
  :step(:down)  => "\x1b[B"
  :step(:ahead) => "\x1b[C"
  :step(:back)  => "\x1b[D"
  :duck(:here)  => "x"
  :duck(:up)    => "w"
  :duck(:down)  => "s"
  :duck(:ahead) => "d"
  :duck(:back)  => "a"
  :arm          => " "
}

fn rehearsal_keys(number: Int) -> Text {
  carnival.routes[number].rehearsal.map(orders => orders.map(key_for).join("") + "\r").join("")
}

test "every route can be won from the keyboard, and the replay is what was played" {
  var player = Player()
  for number, route in carnival.routes {
    expect player.press("").contains("▶ {route.name}")
    expect player.press("\r" + rehearsal_keys(number)).contains("{route.name}: replay")
    expect player.state.screen is :replay(replay)
      and replay.parade == parade.Parade.rehearsed(route)
    expect player.press("\x1b[C".repeat(route.rehearsal.size) + "\r").count("★★★") == number + 1
  }
}

test "a worse parade doesn't take away a star" {
  var player = Player()
  _ = player.press("\r{rehearsal_keys(0)}q\x1b[A\r")
  dawdling = "\x1b[D.\r\x1b[C.\r".repeat(3)
  expect player.press(dawdling + rehearsal_keys(0)).contains("★★☆  30 of 30 points in 21 turns.")
  expect player.press("q").contains("★★★")
}

test "q leaves a parade where it is, and quits only from the menu" {
  var player = Player()
  expect player.press("\rf\rq").contains("1 turn in") and not player.session.has_quit()
  expect player.press("{down}\r").contains("Turns 0,")
  _ = player.press("\x1b")
  expect player.press("\x1b[A\r").contains("Turns 1,")
  _ = player.press("qq")
  expect player.session.has_quit()
}

test "watching a rehearsal earns nothing" {
  var player = Player()
  expect player.press("v").contains("Ribbon Lane: rehearsal")
  _ = player.press("q")
  expect player.state == Player().state
}

test "any keys can be pressed, on a screen of any size" (choices: List<u8>, columns: u8, rows: u8) {
  set_time_limit(120s)
  var player = Player((Int(columns), Int(rows)))
  _ = player.press(each("", "v", "\r", "\x1b[A\r"))
  for choice in choices {
    events = player.session.active_events()
    player.session.send_event(events[choice % events.size])
    _ = player.press("")
    expect player.state.entries.all(entry => entry.game.orders.size == entry.game.dancers().size)
  }
}

test "the rules fit on a screen, take no orders, and lead back to the parade" {
  var player = Player()
  before = player.press("\rf\rd")
  page = player.press("?w")
  expect page.contains("as you like.") and not page.contains("…")
  expect player.press(each("\r", "q", "?", "\x1b")) == before
}

test "marching on past the finish doesn't skip the replay" {
  var player = Player()
  expect player.press("\r{rehearsal_keys(0)}f\rf\r").contains("Here comes the parade!")
}

test "the menu gives each route its own troupe, stars and progress" {
  var player = Player()
  menu = player.press("{down}\r{rehearsal_keys(1)}q\rf\rq")
  expect menu.lines().filter(line => line.contains("dancers")).map(line => line.trim()) == [
    "Ribbon Lane       2 dancers   ☆☆☆",
    "Bakers' Row       3 dancers   ★★★",
    "▶ Laundry Alley     4 dancers   ☆☆☆  1 turn in",
    "Fountain Square   4 dancers   ☆☆☆",
    "The Long Arcade   5 dancers   ☆☆☆",
    "Grand Avenue      6 dancers   ☆☆☆",
  ]
}

test "v shows the chosen route's solution, and watching all of it leaves the parade as it was" {
  var player = Player()
  _ = player.press("{down}\rf\rdq")
  before = copy player.state
  expect player.press("v").contains("Bakers' Row: rehearsal")
  expect player.press("\x1b[C".repeat(23)).contains("The troupe takes a bow.")
  _ = player.press(each("\r", "q", "\x1b"))
  expect player.state == before
}

test "the menu pictures the chosen route's troupe, and names its keys" {
  var player = Player()
  number = each(0..carnival.routes.size)
  menu = player.press(down.repeat(number))
  picture = menu.lines()[3..11].join("")
  expect Performer.all.filter(who => picture.contains("{who.initial}"))
    == carnival.routes[number].troupe.dancers.map(dancer => dancer.who)
  expect menu.contains("↑↓ choose  Enter play  v watch a solution  ? rules  q quit")
}

test "one turn too many on the arrow keys doesn't skip the replay" {
  var player = Player()
  expect player.press("\r{rehearsal_keys(0)}\x1b[C\x1b[C\r").contains("Ribbon Lane: replay")
}

test "no turns typed after the finish end the replay before its bow" (turns: List<List<Order>>) {
  var player = Player()
  _ = player.press("\r{rehearsal_keys(0)}")
  for orders in turns {
    screen = player.press(orders.map(key_for).join(""))
    has_bowed = screen.contains("The troupe takes a bow.")
    expect player.press("\r").contains("Ribbon Lane: replay") != has_bowed
    if has_bowed { return }
  }
}

// The first six turns of Ribbon Lane's solution, and the other nine.
const six_turns = "f\rd \rf\rf\rf\r.\x1b[C\r"
const nine_turns = "f\rf\rf\rd \r\x1b[C\x1b[A\r d\rf\rf\rf\r"

test "each route keeps its own waiting turns, and a finished parade leaves none" {
  var player = Player()
  lane = player.press("\r")
  bakers = player.press("{six_turns}Rq{down}\r")
  expect bakers.contains("Bakers' Row") and player.press("r") == bakers

  expect player.press("q\x1b[A\r").contains("Ribbon Lane: 6 turns to redo")
  expect player.press("rrrrrr{nine_turns}").contains("★★★  30 of 30 points in 15 turns.")
  expect player.press("q\x1b[A\r") == lane and player.press("r") == lane
}

test "the replay has no turn that was taken back and not redone" {
  var player = Player()
  detour = "\x1b[D\x1b[D\rf\r".repeat(6)
  back = each("u".repeat(12), "Rrrrrrr")
  _ = player.press("\r{six_turns}{detour}{back}{nine_turns}")
  expect player.state.screen is :replay(replay)
    and replay.parade == parade.Parade.rehearsed(carnival.routes[0])
}
