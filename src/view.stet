// What the screen shows, and what each key does.
import extra/term_ui as ui
import ./game { Game }
import ./play_view

pub fn show(edit game: Game) {
  play_view.show(edit game)
  if ui.is_pressed(:char('q')) { ui.quit() }
}
