// The folder that has the save. One copy of the game holds it at a time.
import io
import settings
import ./app { App }
import ./route { Route }
import ./save

// Where saves go, or why none can be made in this sitting.
pub type SaveFolder = at(Path) | unusable(why: Text)

pub data AlreadyRunning {}
pub data NotSaved { why: Text }

// The view saves from a task of its own, so it reaches the lock through a port.
pub shared port Holding = Hold { keep }

pub type Hold { lock: io.Lock? }

pub fn Hold.new() -> Hold { Hold { lock: none } }

pub fn Hold.keep(edit self, take lock: io.Lock) { @lock = lock }

// A copy that has just been killed may take a moment to let go.
const time_to_let_go = 500ms

// Finds the folder and takes hold of it, or fails with `AlreadyRunning`.
pub fn SaveFolder.open() -> SaveFolder {
  found = (settings.path("XDG_STATE_HOME/stilts")
      else settings.path("HOME/.local/state/stilts")) catch e {
    return :unusable("{e}")
  }

  path = found else return :unusable("neither XDG_STATE_HOME nor HOME is set")
  take_hold(path) catch e {
    if e.reason is :busy { fail AlreadyRunning {} }
    return :unusable(e.unquoted())
  }

  :at(path)
}

fn take_hold(path: Path) {
  if not io.exists(path) { io.make_folders(path) }
  Holding.keep(io.lock("{path}/", time_to_let_go))
}

fn save_in(path: Path) -> Path { "{path}/save.json" }

// Returns the saved sitting, or a new one. A save that's in the way makes the folder unusable.
pub fn SaveFolder.load(edit self, routes: [Route]) -> App {
  unsaved = App { ..App(routes), saving: :failed }
  :at(path) = self else return unsaved
  load_from(path, routes) catch e {
    self = :unusable(e.unquoted())
    unsaved
  }
}

fn load_from(path: Path, routes: [Route]) -> App {
  contents = io.read(save_in(path)) catch io.Error { reason: :missing, .. } { return App(routes) }
  save.decode(contents, routes) catch save.Damaged(_) {
    App { ..App(routes), damaged_copy: set_aside(path) }
  }
}

// Moves the save to a name that's free, and returns that name.
fn set_aside(path: Path) -> Text {
  var number = 0
  loop {
    number += 1
    name = "damaged-{number}.json"
    io.rename_new(save_in(path), "{path}/{name}") catch io.Error { reason: :exists, .. } {
      continue
    }

    return name
  }
}

// Replaces the save as a whole, or fails with `NotSaved`.
pub fn SaveFolder.save(self, state: App) {
  match self {
    :at(path) => io.save(save_in(path), save.encode(state)) catch e {
      fail NotSaved { why: e.unquoted() }
    }
    :unusable(why) => fail NotSaved { why }
  }
}
