// Which screen is showing, and the keys that lead from one to another.
import extra/term_ui as ui
import ./game { Game }
import ./play_view
import ./replay { Replay }
import ./replay_view

pub type App { game: Game, replay: Replay? = none }

pub fn App.new(take game: Game) -> App { App { game } }

pub fn show(edit app: App) {
  if edit app.replay is some(replay) {
    replay_view.show(edit replay, "replay")
    if ui.is_pressed(:enter) { app = App(Game(app.game.parade.route)) }
  } else {
    play_view.show(edit app.game)
    if app.game.parade.is_finished() { app.replay = Replay(app.game.parade) }
  }

  if ui.is_pressed(:char('q')) { ui.quit() }
}
