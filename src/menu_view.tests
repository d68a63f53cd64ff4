import ./carnival
import ./dancer { Performer }
import ./keys { down, rehearsal_keys, six_turns }
import ./messages { menu_keys }
import ./parade
import ./player { Player }
import ./turn { Order }

test "the menu gives each route its own troupe, stars and progress" {
  var player = Player()
  menu = player.press("{down}\r{rehearsal_keys(1)}q\rf\rq")
  expect menu.lines().filter(line => line.contains("dancers")).map(line => line.trim()) == [
    "Ribbon Lane     2 dancers  ☆☆☆",
    "Bakers' Row     3 dancers  ★★★ 75 points in 23 turns",
    "▶ Laundry Alley   4 dancers  ☆☆☆                        1 turn in",
    "Fountain Square 4 dancers  ☆☆☆",
    "The Long Arcade 5 dancers  ☆☆☆",
    "Grand Avenue    6 dancers  ☆☆☆",
  ]
}

test "the menu pictures the chosen route's troupe, and names its keys" {
  var player = Player()
  number = each(0..carnival.routes.size)
  menu = player.press(down.repeat(number))
  picture = menu.lines()[3..11].join("")
  expect Performer.all.filter(who => picture.contains("{who.initial}"))
    == carnival.routes[number].troupe.dancers.map(dancer => dancer.who)
  expect menu.contains(menu_keys)
}

test "the menu counts the waiting turns, even at the start" {
  var player = Player()
  expect player.press("\r{six_turns}uuq").contains("☆☆☆   4 turns in, 2 waiting")
  expect player.press("\rRq").contains("☆☆☆   0 turns in, 6 waiting")
}

// What fits in the smallest window.

test "at 80 by 23, the menu has Grand Avenue's whole line, and every key" {
  var player = Player((80, 23))
  _ = player.walk_grand_avenue()
  menu = player.press("q")
  expect menu.contains(
    "▶ Grand Avenue    6 dancers  ★★★ 190 points in 44 turns  16 turns in, 12 waiting"
  )
  expect menu.contains(menu_keys) and not menu.contains("…")
}

test "a route's line still fits with thousands of turns" {
  var player = Player((80, 23))
  edit entry = player.state.entries[5]
  route = copy carnival.routes[5]
  stand = List.filled(6, Order.step(:here))
  var best = parade.Parade(route)
  for orders in List.filled(1000, stand) + route.rehearsal { best.play(orders) }
  entry.best = Frozen.of(best)
  for number in 0..2000 {
    entry.game.give_everyone(if number % 2 == 0 { :arm } else { :step(:here) })
    entry.game.go()
  }

  for _ in 0..1000 { entry.game.undo() }
  expect player.press("")
    .contains("Grand Avenue     ★★☆ 190 points in 1,044 turns  1,000 turns in, 1,000 waiting")
}

test "at 80 by 23, the menu has room for all of its notices at once" {
  var player = Player((80, 23))
  player.state.damaged_copy = "damaged-12.json"
  player.can_save = false
  menu = player.press("\rf\rqb")
  expect menu.lines()[19..].map(line => line.trim()) == [
    "The save was damaged, so it was kept as damaged-12.json.",
    "Ribbon Lane has no finished parade yet.",
    "Not saved",
    menu_keys,
  ]
  expect menu.count("dancers") == 6 and not menu.contains("…")
}
