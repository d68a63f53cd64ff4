// Plays the game's screens with no terminal and no disk, for the tests.
import extra/term_ui as ui
import ./app { App }
import ./carnival
import ./keys { keys_to_play, rehearsal_keys, up }
import ./view

pub data Player { state: App, session: ui.Session, can_save: Bool = true, saves_tried: Size = 0 }

pub fn Player.new(size: (Int, Int) = (80, 24)) -> Player {
  Player { state: App(carnival.routes), session: ui.Session.new(size) }
}

pub fn Player.press(edit self, keys: Str) -> Text {
  @session.send_keys(keys)
  if not keys.is_empty() { @state.note_keys_arrived() }
  frame = @session.render((edit provider) => with ui.View = edit provider {
    view.show(edit @state)
    if @state.saving is :due {
      @saves_tried += 1
      @state.saving = if @can_save { :done } else { :failed }
    }
  })

  frame.text()
}

pub fn Player.resize(edit self, size: (Int, Int)) -> Text {
  @session.resize(size)
  @press("")
}

pub fn Player.wait(edit self, time: Duration) -> Text {
  @session.advance(time)
  @press("")
}

// Walks Ribbon Lane from the menu, and comes back to it there. Returns the replay's first screen.
pub fn Player.finish(edit self, keys: Str) -> Text {
  replay = @press("\r{keys}")
  _ = @press("q{up}")
  replay
}

// Gives Grand Avenue a best parade, and another that's 16 turns in with 12 waiting.
pub fn Player.walk_grand_avenue(edit self) -> Text {
  turns = keys_to_play(carnival.routes[5].rehearsal[..28])
  @press("{up}\r{rehearsal_keys(5)}q{up}\r{turns}{"u".repeat(12)}")
}
