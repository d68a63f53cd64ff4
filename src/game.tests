import ./moves { give_and_go }

// Bea is one step from a low banner, and Cal is beside her.
fn at_a_banner() -> Game { Game(Route("Lane", "", "B1...\nC1...", [])) }

fn with_bea_under_it() -> Game {
  var game = at_a_banner()
  give_and_go(edit game, [:duck(:ahead), :arm])
  game
}

// Compares everything but the turns that are waiting.
fn stands_as(game: Game, other: Game) -> Bool {
  game.parade.route == other.parade.route
    and game.parade.scenes() == other.parade.scenes()
    and Game { ..game, parade: other.parade } == other
}

test "each order goes on to the next dancer, and nobody moves until the turn is played" {
  var game = at_a_banner()
  game.give(:duck(:ahead))
  expect game.selected == 1
  game.give(:arm)
  expect game.selected == 0 and game.dancers() == at_a_banner().dancers()
  game.go()
  expect game.dancers().map(dancer => dancer.square.x) == [1, 0]
}

test "a duck and an arm are kept up until they're changed" {
  expect with_bea_under_it().orders == [:duck(:here), :arm]
}

test "refused orders stay, to be mended" {
  var game = at_a_banner()
  game.give_everyone(:step(:ahead))
  game.go()
  expect game.has_stumbled and game.parade.turns() == 0
  expect game.orders == [:step(:ahead), :step(:ahead)]
  game.give(:arm)
  expect not game.has_stumbled
}

test "a turn with no new orders isn't spent" {
  var game = with_bea_under_it()
  game.go()
  expect game.has_stumbled and game.parade.turns() == 1
}

test "undo takes back the orders first, and then the turn" {
  var game = with_bea_under_it()
  game.give(:step(:ahead))
  game.undo()
  expect game == with_bea_under_it()
  game.undo()
  expect stands_as(game, at_a_banner()) and game.parade.turns_waiting() == 1
}

test "a restart goes back to the beginning" {
  var game = with_bea_under_it()
  game.restart()
  expect stands_as(game, at_a_banner()) and game.parade.turns_waiting() == 1
}

test "a redo drops the orders, unless there's nothing to redo" {
  var game = with_bea_under_it()
  game.undo()
  game.give(:step(:ahead))
  game.go()  // Bea is too tall.
  game.redo()
  expect game == with_bea_under_it()

  game.give(:step(:here))
  game.go()  // She still is.
  before = copy game
  game.redo()
  expect game == before and game.has_stumbled
}

test "the selection wraps round, and stays put for a dancer who isn't there" {
  var game = at_a_banner()
  game.select_next(-1)
  game.select(:lou)
  expect game.selected == 1
  game.select(:bea)
  expect game.selected == 0
}

// What a player can do on the way to a turn. `carry_on` is the order that changes nothing.
type Preparation = give(Order) | give_everyone(Order) | carry_on | next | choose(Performer) | go

test "undo takes back a turn only if no order has been given since" (steps: List<Preparation>) {
  var start = with_bea_under_it()
  if each(false, true) { give_and_go(edit start, [:step(:ahead), :step(:here)]) }

  var game = copy start, has_ordered = false
  for step in steps {
    match step {
      :give(order) => game.give(order)
      :give_everyone(order) => game.give_everyone(order)
      :carry_on => game.give(start.orders[game.selected])
      :next => game.select_next(1)
      :choose(who) => game.select(who)
      :go => game.go()
    }

    if step is :give(_) | :give_everyone(_) | :carry_on { has_ordered = true }
    if game.parade.turns() > start.parade.turns() { (start, has_ordered) = (game, false) }

    var undone = copy game
    undone.undo()
    if has_ordered {
      expect undone == start
    } else {
      expect undone.parade.turns() == start.parade.turns() - 1
    }
  }
}

type Action = play(Order, Order) | undo | redo | restart

test "a game agrees with plain lists of the turns played and waiting" (actions: List<Action>) {
  var game = at_a_banner(), played = List<List<Order>>(), waiting = List<List<Order>>()
  opening: List<Action> = [:play(:duck(:ahead), :arm), :play(:step(:ahead), :step(:up))]
  for action in opening + actions {
    match action {
      :play(for_bea, for_cal) => {
        give_and_go(edit game, [for_bea, for_cal])
        if game.has_stumbled {
          game.undo()  // This takes back only the orders.
        } else {
          played.push([for_bea, for_cal])
          waiting.clear()
        }
      }
      :undo => {
        game.undo()
        if played.pop() is some(orders) { waiting.insert(0, orders) }
      }
      :redo => {
        game.redo()
        if not waiting.is_empty() { played.push(waiting.remove(0)) }
      }
      :restart => {
        game.restart()
        waiting = played + waiting
        played.clear()
      }
    }

    walked_afresh = Parade.rehearsed(Route { ..game.parade.route, rehearsal: played })
    expect game.parade.scenes() == walked_afresh.scenes()
    expect game.parade.turns_waiting() == waiting.size
  }
}
