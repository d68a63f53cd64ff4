// What the screen shows, and what each key does.
import extra/term_ui as ui
import ./board
import ./street { Street }

pub fn show(street: Street) {
  ui.label("Stilts Under the Banners")
  ui.canvas((edit frame) => frame.put_frame(0, 0, board.draw(street)))
  if ui.is_pressed(:char('q'), help: "quit") { ui.quit() }
  ui.key_help()
}
