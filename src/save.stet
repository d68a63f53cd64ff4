// What's kept from one sitting to the next. A save has only orders, which are played again when
// it's loaded, so it can't give a place, points or stars that they don't earn.
import json { Json }
import ./app { App, Entry }
import ./game { Game }
import ./parade { Parade }
import ./route { Route }
import ./turn { Order }

// `routes` are in the menu's order.
data Save { last_walked: Size, routes: List<Progress> }

// Each turn has an order for each dancer.
data Progress { played: List<List<Order>>, waiting: List<List<Order>>, best: List<List<Order>>? }

Save is Json { is_saved = true }

pub data Damaged {}

pub fn encode(state: App) -> Text {
  json.encode(Save { last_walked: state.last_walked, routes: state.entries.map(progress_of) })
}

fn progress_of(entry: Entry) -> Progress {
  var played = entry.game.parade.orders()
  waiting = played.split_off(entry.game.parade.turns())
  Progress { played, waiting, best: entry.best.map(best => best.orders()) }
}

// Returns a new sitting on these routes, or fails with `Damaged`.
pub fn decode(contents: [u8], routes: [Route]) -> App {
  save = json.decode_saved<Save>(contents) catch _ { fail Damaged {} }
  if save.routes.size != routes.size or save.last_walked >= routes.size { fail Damaged {} }

  var entries = List<Entry>()
  for at, route in routes { entries.push(restore(route, save.routes[at])) }
  App { entries, chosen: save.last_walked, last_walked: save.last_walked }
}

fn restore(route: Route, progress: Progress) -> Entry {
  var parade = walk(route, progress.played + progress.waiting)

  // A finish clears its route, so the game never saves one here.
  if parade.is_finished() { fail Damaged {} }
  for _ in progress.waiting { parade.undo() }
  game = Game.resumed(parade)

  turns = progress.best else return Entry { game }
  best = walk(route, turns)
  if not best.is_finished() { fail Damaged {} }
  Entry { game, best: Frozen.of(best) }
}

// Plays the turns from the route's start, and fails at any that a player couldn't have played.
fn walk(route: Route, turns: [List<Order>]) -> Parade {
  var parade = Parade(route)
  for orders in turns {
    holding = parade.now().troupe.holding_orders()
    if orders.size != holding.size or orders == holding or parade.is_finished() { fail Damaged {} }
    parade.play(orders) catch turn.Refusal(_) { fail Damaged {} }
  }

  parade
}
