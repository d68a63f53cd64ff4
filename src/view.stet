// What the screen shows, and what each key does.
import extra/term_ui as ui
import ./board
import ./game { Game }

pub fn show(game: Game) {
  ui.label("Stilts Under the Banners")
  picture = board.draw(game.parade.route, game.parade.now(), game.orders, game.selected)
  ui.canvas((edit frame) => board.put_in_view(edit frame, picture, game.dancers(), game.selected))
  if ui.is_pressed(:char('q'), help: "quit") { ui.quit() }
  ui.key_help()
}
