// Which screen is showing, and the keys that lead back from one.
import extra/term_ui as ui
import ./app { App }
import ./menu_view
import ./play_view
import ./replay_view

pub fn show(edit state: App) {
  match edit state.screen {
    :menu => return menu_view.show(edit state)
    :playing => {
      play_view.show(edit state.entries[state.chosen].game)
      state.replay_if_finished()
    }
    :replay(replay) => replay_view.show(edit replay, "replay")
    :rehearsal(replay) => replay_view.show(edit replay, "rehearsal")
  }

  // While playing, the play screen has already taken Enter.
  if ui.is_pressed(:escape) or ui.is_pressed(:char('q')) or ui.is_pressed(:enter) { state.leave() }
}
