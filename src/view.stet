// Which screen is showing, and the keys that lead back from one.
import extra/term_ui as ui
import ./app { App }
import ./help_view
import ./menu_view
import ./play_view
import ./replay_view

pub fn show(edit state: App) {
  if state.shows_help {
    if is_leaving() or ui.is_pressed(:enter) or ui.is_pressed(:char('?')) {
      state.shows_help = false
    }

    return help_view.show()
  }

  if ui.is_pressed(:char('?')) { state.shows_help = true }
  match edit state.screen {
    :menu => return menu_view.show(edit state)
    :playing => {
      play_view.show(edit state.entries[state.chosen].game)
      state.replay_if_finished()
    }
    :replay(replay) => replay_view.show(edit replay, "replay")
    :rehearsal(replay) => replay_view.show(edit replay, "rehearsal")
  }

  // Enter waits for a replay's last turn, so that a move too many at the finish doesn't skip it.
  is_over = state.screen is :replay(replay) | :rehearsal(replay) and replay.is_at_end()
  if is_leaving() or (is_over and ui.is_pressed(:enter)) { state.leave() }
}

fn is_leaving() -> Bool { ui.is_pressed(:escape) or ui.is_pressed(:char('q')) }
