// A parade in progress, with the orders that the player is giving for its next turn.
import ./dancer { Dancer, Performer }
import ./parade { Parade, allows, has_played, has_undone }
import ./route { Route }
import ./turn { Order, all_obeyed }

pub type Game {
  pub readonly parade: Parade,
  pub readonly orders: List<Order>,
  pub readonly selected: Size = 0,
  // An order has been given toward the next turn, even if it changes nothing.
  pub readonly has_given_orders: Bool = false,
  // The player has just tried to move with orders that were refused, or with none.
  pub readonly has_stumbled: Bool = false,
}
  claim @orders.size == @parade.now().troupe.dancers.size
  claim @selected < @orders.size
  claim every pub method { identical(@parade.route, (old @parade).route) }
  // Only playing a turn can lose one.
  claim every pub method except [go] { identical(@parade.history, (old @parade).history) }
  claim every pub method except [go, undo, redo, restart] { identical(@parade, old @parade) }

// The orders would leave everyone just as they are.
spec fn is_idle(game: Game) -> Bool {
  dancers = game.parade.now().troupe.dancers
  all_obeyed(dancers, game.orders, dancers)
}

// Nothing has been done toward the next turn.
pub spec fn is_fresh(game: Game) -> Bool {
  is_idle(game) and game.selected == 0 and not game.has_given_orders and not game.has_stumbled
}

pub fn Game.new(take route: Route) -> Game {
  claim identical(result.parade.route, old route) and result.parade.turns() == 0
  claim result.parade.turns_waiting() == 0 and is_fresh(result)

  Game.resumed(Parade(route))
}

// Takes up a parade where it stands, with no orders given.
pub fn Game.resumed(take parade: Parade) -> Game {
  claim identical(result.parade, old parade) and is_fresh(result)

  orders = parade.now().troupe.holding_orders()
  Game { parade, orders }
}

pub fn Game.dancers(self) -> [Dancer] { @parade.now().troupe.dancers }

pub fn Game.has_new_orders(self) -> Bool {
  claim result == not is_idle(self)

  @orders != @parade.now().troupe.holding_orders()
}

// Gives the selected dancer an order, and goes on to the next dancer.
pub fn Game.give(edit self, order: Order) {
  claim @orders == (old @orders).with_item_at(old @selected, order)
  claim @selected == (old @selected + 1) % @orders.size
  claim @has_given_orders and not @has_stumbled

  @orders[@selected] = order
  @has_given_orders = true
  @has_stumbled = false
  @select_next(1)
}

pub fn Game.give_everyone(edit self, order: Order) {
  claim every given in @orders { given == order }
  claim @selected == old @selected and @has_given_orders and not @has_stumbled

  @orders = List.filled(@orders.size, order)
  @has_given_orders = true
  @has_stumbled = false
}

pub fn Game.select_next(edit self, offset: Int) {
  claim identical(self, Game { ..old self, selected: @selected })

  @selected = (@selected + offset).floor_mod(@orders.size)
}

// Does nothing if that performer isn't in this troupe.
pub fn Game.select(edit self, who: Performer) {
  claim identical(self, Game { ..old self, selected: @selected })
  claim if @dancers().any(dancer => dancer.who == who) {
    @dancers()[@selected].who == who
  } else {
    @selected == old @selected
  }

  if @dancers().find_where(dancer => dancer.who == who) is some(at) { @selected = at }
}

// Plays the turn. Refused orders are kept for the player to mend, and the screen says what's wrong
// with them. A turn in which nothing would change isn't played, so a stray Enter costs nothing.
pub fn Game.go(edit self) {
  spec before = old self
  claim if not is_idle(before) and allows(@parade.route, before.parade.now(), before.orders) {
    has_played(before.parade, before.orders, @parade) and is_fresh(self)
  } else {
    identical(self, Game { ..before, has_stumbled: true })
  }

  @has_stumbled = true
  if not @has_new_orders() { return }
  @parade.play(@orders) catch turn.Refusal(_) { return }
  @begin_turn()
}

// Takes back the orders that have been given, or the last turn if there are none.
pub fn Game.undo(edit self) {
  claim if old @has_given_orders {
    identical(@parade, old @parade)
  } else {
    has_undone(old @parade, @parade)
  }

  claim is_fresh(self)

  if not @has_given_orders { @parade.undo() }
  @begin_turn()
}

// Redoes the earliest turn that's waiting, in place of any orders. If none is, the orders stay.
pub fn Game.redo(edit self) {
  claim if (old @parade).turns_waiting() > 0 {
    @parade.turns() == (old @parade).turns() + 1 and is_fresh(self)
  } else {
    identical(self, old self)
  }

  if @parade.turns_waiting() == 0 { return }
  @parade.redo()
  @begin_turn()
}

// Takes back the orders and every turn.
pub fn Game.restart(edit self) {
  claim @parade.turns() == 0 and is_fresh(self)

  @parade.restart()
  @begin_turn()
}

fn Game.begin_turn(edit self) {
  @orders = @parade.now().troupe.holding_orders()
  @selected = 0
  @has_given_orders = false
  @has_stumbled = false
}

// Taking back any number of turns, and redoing as many, gives exactly the parade that there was.
// Nothing calls this, which is here for its claim.
pub fn redo_brings_back_the_parade(
  take game: Game,
  turns: Size,
  by_restart: Bool,
) -> ProofOnly<Bool> {
  require if by_restart { turns == game.parade.turns() } else { turns <= game.parade.turns() }
  claim result

  spec before = game.parade
  if by_restart {
    game.restart()
  } else {
    if game.has_given_orders { game.undo() }
    for undone in 0..turns {
      invariant game.parade.turns() == before.turns() - undone and not game.has_given_orders

      game.undo()
    }
  }

  for redone in 0..turns {
    invariant game.parade.turns() == before.turns() - turns + redone

    game.redo()
  }

  proof_only(identical(game.parade, before))
}
