// stilts
//
// Runs the game on the terminal until the player quits.
import cli
import file_changes
import io
import screen_io { ScreenIo }
import system
import terminal
import extra/term_ui as ui
import ./app { App }
import ./carnival
import ./folder_lock { FolderLock, Locking }
import ./own_save { OwnSave, Owning }
import ./pacing { PacedScreen, Pacer, Pacing }
import ./save_folder { AlreadyRunning, NotSaved, SaveFolder }
import ./shift_tab { Respeller, Respelling }
import ./view
import ./wording

// A file is only ever replaced after a look at what it holds, and none is removed.
claim never uses files except [
  files.read,
  file_changes.Snapshot.replace_if_unchanged,
  io.lock,
  io.make_folders,
  io.rename_new,
  io.sync,
  io.sync_parent,
]

// Stilts Under the Banners: lead a troupe of stilt dancers down a street of low banners.
data Options is cli.Cli {}

// How long the program has to finish after a signal such as SIGTERM.
const time_to_stop = 5s

// Takes over the terminal, runs the view until it ends, and then puts the terminal back.
fn run_on_screen(edit state: App, edit folder: SaveFolder) -> ui.Ending {
  // The game has no use for the mouse or Alt, and a key that quickly follows Esc is a key of its
  // own.
  options = ui.Options { uses_mouse: false, uses_alt: false }
  (ending, received) = terminal.full_screen(time_to_stop, screen => with ScreenIo = screen.io() {
    // Loading waits for the terminal, so that a damaged save isn't moved with no menu to say so.
    state = folder.load(carnival.routes)
    with ScreenIo = PacedScreen {} {
      ui.run(edit state, options, (edit draft, edit provider) => with ui.View = edit provider {
        if Pacing.take_arrival() { draft.note_keys_arrived() }
        view.show(edit draft, Pacing.skips_beat())
        if draft.saving is :due { save_change(edit draft, folder) }
      })
    }
  })

  // If a signal stopped the program, it exits by that signal once main has returned.
  if received is some(signal) { Signals.exit_with_signal(signal) }
  ending
}

fn save_change(edit state: App, folder: SaveFolder) {
  state.saving = :done
  folder.save(state) catch NotSaved(_) { state.saving = :failed }
}

fn play() -> u8 {
  var folder = SaveFolder.open() catch AlreadyRunning(_) {
    return io.report(1, "stilts: the game is already running")
  }

  var state = App(carnival.routes)
  exit_code = exit_code_for(run_on_screen(edit state, edit folder)) catch e {
    io.report(1, "stilts: can't use the terminal: {e}")
  }

  if state.damaged_copy is some(name) and not state.has_named_copy {
    Log.line("stilts: {system.unquoted_line(wording.damaged_save(name))}")
  }

  if state.is_unsaved() {
    folder.save(state) catch e { Log.line("stilts: not saved: {system.unquoted_line(e.why)}") }
  }

  exit_code
}

table exit_code_for(ending: ui.Ending) -> u8 {
  :quit        => 0
  :interrupted => 130  // as a shell reports Ctrl-C
}

pub fn main() -> u8 {
  _ = cli.read<Options>("stilts") catch e { return cli.report(e) }
  with Locking = FolderLock(), Owning = OwnSave(), Respelling = Respeller(), Pacing = Pacer() {
    play()
  }
}
