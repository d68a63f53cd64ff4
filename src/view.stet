// Which screen is showing, and the keys that lead back from one.
import extra/term_ui as ui
import ./app { App }
import ./help_view
import ./menu_view
import ./play_view
import ./replay_view

// The screens are made for 80 by 24, but can spare a row.
const min_columns = 80
const min_rows = 23

pub fn show(edit state: App, skips_beat: Bool = false) {
  ui.with_size((columns, rows) => {
    if columns < min_columns or rows < min_rows {
      ask_for_room()
    } else {
      show_screen(edit state, skips_beat)
    }
  })
}

fn ask_for_room() {
  // This holds back the library's own keys too, such as Ctrl-Z.
  ui.intercept_keys(event => event is not :key(:char('c'), :ctrl))

  // The size comes first, so that it's the last thing to be cut off.
  ui.text("80 by 24 is needed. Please enlarge the window.")
}

fn show_screen(edit state: App, skips_beat: Bool) {
  if state.shows_help {
    if is_leaving() or ui.is_pressed(:enter) or ui.is_pressed(:char('?')) {
      state.shows_help = false
    }

    return help_view.show()
  }

  if ui.is_pressed(:char('?')) { state.shows_help = true }
  is_unsaved = state.is_unsaved()
  match edit state.screen {
    :menu => return menu_view.show(edit state)
    :playing => play(edit state)
    :replay(replay) => replay_view.show(edit replay, is_unsaved, skips_beat)
  }

  if ui.is_pressed(:char('t')) { state.take_over() }
  if ui.is_pressed(:char('T')) { state.take_over_anyway() }

  // Enter waits for a replay's last turn, so that a move too many at the finish doesn't skip it.
  is_over = state.screen is :replay(replay) and replay.is_at_end()
  if is_leaving() or (is_over and ui.is_pressed(:enter)) { state.leave() }
}

fn play(edit state: App) {
  is_unsaved = state.is_unsaved()
  edit game = state.entries[state.chosen].game
  turns = game.parade.turns()
  play_view.show(edit game, is_unsaved)

  // A pass takes one key at most, and every change to a parade changes its count of turns.
  if game.parade.turns() != turns { state.note_change() }
  state.replay_if_finished()
}

fn is_leaving() -> Bool { ui.is_pressed(:escape) or ui.is_pressed(:char('q')) }
