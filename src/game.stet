// A parade in progress, with the orders that the player is giving for its next turn.
import ./dancer { Dancer, Performer }
import ./parade { Parade }
import ./route { Route }
import ./turn { Order }

pub type Game {
  pub readonly parade: Parade,
  pub readonly orders: List<Order>,
  pub readonly selected: Size = 0,
  // The player has just tried to move with orders that were refused, or with none.
  pub readonly has_stumbled: Bool = false,
}

pub fn Game.new(take route: Route) -> Game {
  orders = route.troupe.holding_orders()
  Game { parade: Parade(route), orders }
}

pub fn Game.dancers(self) -> [Dancer] { @parade.now().troupe.dancers }

pub fn Game.has_new_orders(self) -> Bool { @orders != @parade.now().troupe.holding_orders() }

// Gives the selected dancer an order, and goes on to the next dancer.
pub fn Game.give(edit self, order: Order) {
  @orders[@selected] = order
  @has_stumbled = false
  @select_next(1)
}

pub fn Game.give_everyone(edit self, order: Order) {
  @orders = List.filled(@orders.size, order)
  @has_stumbled = false
}

pub fn Game.select_next(edit self, offset: Int) {
  @selected = (@selected + offset).floor_mod(@orders.size)
}

// Does nothing if that performer isn't in this troupe.
pub fn Game.select(edit self, who: Performer) {
  if @dancers().find_where(dancer => dancer.who == who) is some(at) { @selected = at }
}

// Plays the turn. Refused orders are kept for the player to mend, and the screen says what's wrong
// with them. A turn in which nothing would change isn't played, so a stray Enter costs nothing.
pub fn Game.go(edit self) {
  @has_stumbled = true
  if not @has_new_orders() { return }
  @parade.play(@orders) catch turn.Refusal(_) { return }
  @begin_turn()
}

// Takes back the orders that have been given, or the last turn if there are none.
pub fn Game.undo(edit self) {
  if not @has_new_orders() { @parade.undo() }
  @begin_turn()
}

pub fn Game.restart(edit self) { self = Game(@parade.route) }

fn Game.begin_turn(edit self) {
  @orders = @parade.now().troupe.holding_orders()
  @selected = 0
  @has_stumbled = false
}
