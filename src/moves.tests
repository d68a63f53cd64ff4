// Plays turns in a game without going through a screen.
import ./game { Game }
import ./turn { Order }

// Gives each dancer their order, and tries to move.
pub fn give_and_go(edit game: Game, orders: [Order]) {
  for order in orders { game.give(order) }
  game.go()
}
