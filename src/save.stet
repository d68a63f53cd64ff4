// What's kept from one sitting to the next. A save has only orders, which are played again when
// it's loaded, so it can't give a place, points or stars that they don't earn.
import json { Json }
import ./app { App, Entry, is_on }
import ./game { Game, is_fresh }
import ./parade { Parade, agree_until, has_orders, orders_decide_the_walk }
import ./route { Route }
import ./turn { Order }

// `routes` are in the menu's order.
data Save { last_walked: Size, routes: List<Progress> }

// Each turn has an order for each dancer.
data Progress { played: List<List<Order>>, waiting: List<List<Order>>, best: List<List<Order>>? }

Save is Json { is_saved = true }

pub data Damaged {}

pub fn encode(state: App) -> Text { json.encode(save_of(state)) }

fn save_of(state: App) -> Save {
  claim records(result, state)

  Save { last_walked: state.last_walked, routes: state.entries.map(progress_of) }
}

fn progress_of(entry: Entry) -> Progress {
  claim describes(result, entry)

  var played = entry.game.parade.orders()
  waiting = played.split_off(entry.game.parade.turns())
  Progress { played, waiting, best: entry.best.map(best => copy best.orders()[..best.turns()]) }
}

// Returns a new sitting on these routes, or fails with `Damaged`.
pub fn decode(contents: [u8], routes: [Route]) -> App {
  // What's left out depends on the routes, and not on the save: a recursion as deep as the troupe
  // is large, and sums of squares' coordinates.
  claim never panics except [
    "deep recursion",
    formation.fits,
    turn.obey,
    pairing.can_hold,
    prelude.Int.abs,
  ]

  // A Parade can only hold legal turns from its route's start, so these can't have anything
  // unearned.
  claim if succeeds {
    result.entries.size == routes.size
      and every at in 0..routes.size {
        is_on(result.entries[at], routes[at]) and is_fresh(result.entries[at].game)
      }
      and result.chosen == result.last_walked
      and result.chosen < routes.size
      and result.screen is :menu
  }

  claim every saved: Save {
    if succeeds and json.spells(contents, saved) { records(saved, result) }
  }

  save = json.decode_saved<Save>(contents) catch _ { fail Damaged {} }
  if save.routes.size != routes.size or save.last_walked >= routes.size { fail Damaged {} }

  var entries = List<Entry>()
  for at, route in routes { entries.push(restore(route, save.routes[at])) }
  App { entries, chosen: save.last_walked, last_walked: save.last_walked }
}

fn restore(route: Route, progress: Progress) -> Entry {
  claim if succeeds {
    describes(progress, result) and is_on(result, route) and is_fresh(result.game)
  }

  var parade = walk(route, progress.played + progress.waiting)

  // A finish clears its route, so the game never saves one here.
  if parade.is_finished() { fail Damaged {} }
  for _ in progress.waiting { parade.undo() }
  game = Game.resumed(parade)

  turns = progress.best else return Entry { game }
  best = walk(route, turns)
  if not best.is_finished() { fail Damaged {} }
  Entry { game, best: Frozen.of(best) }
}

// Plays the turns from the route's start, and fails at any that a player couldn't have played.
fn walk(route: Route, turns: [List<Order>]) -> Parade {
  claim if succeeds {
    identical(result.route, route)
      and has_orders(result, turns)
      and result.turns() == turns.size
      and result.turns_waiting() == 0
  }

  var parade = Parade(route)
  for orders in turns {
    holding = parade.now().troupe.holding_orders()
    if orders.size != holding.size or orders == holding or parade.is_finished() { fail Damaged {} }
    parade.play(orders) catch turn.Refusal(_) { fail Damaged {} }
  }

  parade
}

spec fn records(save: Save, state: App) -> Bool {
  save.last_walked == state.last_walked
    and save.routes.size == state.entries.size
    and every at in 0..save.routes.size { describes(save.routes[at], state.entries[at]) }
}

spec fn describes(progress: Progress, entry: Entry) -> Bool {
  current = entry.game.parade
  has_orders(current, progress.played + progress.waiting)
    and current.turns() == progress.played.size
    and current.turns_waiting() == progress.waiting.size
    and match progress.best {
      some(turns) =>
        entry.best is some(best) and has_orders(best, turns) and best.turns() == turns.size
      none => entry.best is none
    }
}

spec fn is_the_same(entry: Entry, other: Entry) -> Bool {
  current = entry.game.parade
  current.turns() == other.game.parade.turns()
    and current.turns_waiting() == other.game.parade.turns_waiting()
    and agree_until(current.history.size - 1, current, other.game.parade)
    and match entry.best {
      some(best) => other.best is some(kept)
        and kept.turns() == best.turns()
        and agree_until(best.turns(), best, kept)
      none => other.best is none
    }
}

// If what was saved loads, every route is as it was.
pub proof fn routes_come_back(state: App, routes: [Route], loaded: App, at: Size) {
  require at < routes.size, state.entries.size == routes.size, is_on(state.entries[at], routes[at])
  require identical(loaded, decode(encode(state), routes))
  claim loaded.chosen == state.last_walked and is_the_same(state.entries[at], loaded.entries[at])

  save = save_of(state)
  one_description_fits_one_entry(save.routes[at], routes[at], state.entries[at], loaded.entries[at])
}

proof fn one_description_fits_one_entry(
  progress: Progress,
  route: Route,
  entry: Entry,
  other: Entry,
) {
  require is_on(entry, route),
    is_on(other, route),
    describes(progress, entry),
    describes(progress, other)
  claim is_the_same(entry, other)

  orders_decide_the_walk(progress.played + progress.waiting, entry.game.parade, other.game.parade)

  // The same goes for the best parade.
  if (progress.best, entry.best, other.best) is (some(turns), some(best), some(kept)) {
    orders_decide_the_walk(turns, best, kept)
  }
}
