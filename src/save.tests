import ./carnival
import ./moves { give_and_go }

const ahead: List<Order> = [:step(:ahead), :step(:ahead)]
const solution = carnival.routes[0].rehearsal

fn App.play(edit self, orders: [Order]) {
  edit game = @entries[@chosen].game
  give_and_go(edit game, orders)
  if game.has_stumbled { game.undo() }  // This takes back only the orders.
  @replay_if_finished()
  @screen = :menu
}

fn reloaded(state: App) -> App { decode(encode(state), carnival.routes) }

// Returns a well-formed save that has nothing but this on Ribbon Lane.
fn lane_save(
  played: [List<Order>] = [],
  waiting: [List<Order>] = [],
  take best: List<List<Order>>? = none,
) -> Text {
  var routes = carnival.routes.map(_ => Progress { played: [], waiting: [], best: none })
  routes[0] = Progress { played, waiting, best }
  json.encode(Save { last_walked: 0, routes })
}

test "every route comes back with its best parade, and its played and waiting turns" {
  var state = App(carnival.routes)
  for at, route in carnival.routes {
    state.chosen = at
    state.last_walked = at
    for orders in route.rehearsal + route.rehearsal[..route.rehearsal.size - 1] {
      state.play(orders)
    }

    for _ in 0..at * 3 { state.entries[at].game.undo() }
    expect state.entries[at].stars() == 3 and reloaded(state) == state
  }
}

test "orders that weren't played aren't kept" {
  var state = App(carnival.routes)
  state.entries[0].game.give(:arm)
  expect reloaded(state) == App(carnival.routes)
}

type Action = play(Order, Order) | follow_solution | undo | redo | restart

test "whatever is played comes back exactly" (actions: List<Action>, opening: u8) {
  var state = App(carnival.routes)
  for action in List.filled(opening % 30, Action.follow_solution) + actions {
    match action {
      :play(for_bea, for_gus) => state.play([for_bea, for_gus])
      :follow_solution => {
        state.play(solution[state.entries[0].game.parade.turns() % solution.size])
      }
      :undo => state.entries[0].game.undo()
      :redo => state.entries[0].game.redo()
      :restart => state.entries[0].game.restart()
    }
  }

  expect reloaded(state) == state
}

// This is a save as the first version wrote it, and later ones have to go on reading it.
const sample = `{"last_walked":1,"routes":[{"played":[[{"step":"ahead"},{"step":"ahead"}]],"waiting":[[{"duck":"ahead"},"arm"]]},{"played":[],"waiting":[]},{"played":[],"waiting":[]},{"played":[],"waiting":[]},{"played":[],"waiting":[]},{"played":[],"waiting":[]}]}`

test "a save opens on the menu, at the route that was last walked" {
  state = decode(sample, carnival.routes)
  lane = state.entries[0].game.parade
  expect state.chosen == 1 and state.screen is :menu
  expect lane.turns() == 1 and lane.orders() == solution[..2] and encode(state) == sample
}

test "a save that's cut short anywhere is damaged" {
  for size in 0..sample.size {
    expect decode(sample[..size], carnival.routes) fails Damaged {}
  }
}

test "a save that can't be understood is damaged" {
  contents = each(
    "junk",
    "\{}",
    "[".repeat(100_000),
    sample + "junk",
    sample.replace(":1,", ":6,"),
    sample.replace(":1,", ":-1,"),
    sample.replace(":1,", ":99999999999999999999,"),
    sample.replace(":1,", `:1,"stars":3,`),
    sample.replace("duck", "leap"),
    sample.replace(`,{"played":[],"waiting":[]}]`, "]"),
    sample.replace("]}]}", `]},{"played":[],"waiting":[]}]}`),
  )
  expect decode(contents, carnival.routes) fails Damaged {}
}

test "a turn that a player couldn't have played is damage, wherever it is" {
  stand = Order.step(:here)
  turns: List<List<Order>> = each(
    [ahead, ahead],                // Bea is too tall.
    [[:duck(:ahead), stand]],      // Nobody holds her.
    [[:step(:down), :step(:up)]],  // They swap.
    [[stand, stand]],
    [[]],
    [[:step(:ahead)]],
    [ahead + [stand]],
  )
  contents =
    each(lane_save(played: turns), lane_save(waiting: turns), lane_save(best: turns + solution))
  expect decode(contents, carnival.routes) fails Damaged {}
}

test "a best parade has to finish on its last turn, and no other parade may finish" {
  back: List<Order> = [:step(:back), :step(:back)]
  expect decode(lane_save(best: solution), carnival.routes).entries[0].stars() == 3
  contents = each(
    lane_save(best: []),
    lane_save(best: solution[..14]),
    lane_save(best: solution + [back, ahead]),
    lane_save(played: solution),
    lane_save(played: solution + [back]),
    lane_save(played: solution[..14], waiting: solution[14..]),
  )
  expect decode(contents, carnival.routes) fails Damaged {}
}

test "any turns in a save are either refused, or kept as they are" (
  played: List<List<Order>>,
  waiting: List<(Order, Order)>,
) {
  contents = lane_save(each(played, solution[..6]), waiting.map(((bea, gus)) => [bea, gus]))
  state = decode(contents, carnival.routes) catch Damaged(_) { return }
  expect encode(state) == contents
}
