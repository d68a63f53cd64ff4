// The folder that has the save: finding it, loading from it, and setting a damaged save aside.
import io
import settings
import ./app { App }
import ./folder_lock
import ./own_save { Owning, read_any_save }
import ./route { Route }
import ./save

// Where saves go, or why none can be made in this sitting.
pub type SaveFolder = at(Path) | unusable(why: Text)

pub data AlreadyRunning {}
pub data NotSaved { why: Text }

// Finds the folder and locks it if it can. Fails with `AlreadyRunning` if another copy has.
pub fn SaveFolder.open() -> SaveFolder {
  found = find_folder() catch e { return :unusable("{e}") }
  path = found else return :unusable("neither XDG_STATE_HOME nor HOME is set")

  // Any other trouble is met again by the next save, which reports it.
  folder_lock.acquire(path) catch e {
    if e.reason is :busy { fail AlreadyRunning {} }
  }

  :at(path)
}

fn find_folder() -> Path? {
  settings.path("XDG_STATE_HOME/stilts") else settings.path("HOME/.local/state/stilts")
}

fn save_in(path: Path) -> Path { "{path}/save.json" }

// Returns the saved sitting, or a new one. A save that's in the way makes the folder unusable.
pub fn SaveFolder.load(edit self, routes: [Route]) -> App {
  unsaved = App { ..App(routes), saving: :failed }
  :at(path) = self else return unsaved
  load_from(path, routes) catch e {
    self = :unusable(e.unquoted())
    unsaved
  }
}

fn load_from(path: Path, routes: [Route]) -> App {
  saving: app.Saving = if folder_lock.is_ours(path) { :done } else { :failed }
  contents = read_any_save(save_in(path)) else return App { ..App(routes), saving }
  state = save.decode(contents, routes) catch save.Damaged(_) {
    return start_afresh(path, contents, App { ..App(routes), saving })
  }

  Owning.adopt(contents)
  App { ..state, saving }
}

// Sets the damaged save aside, and gives the new sitting its name. That save never becomes the
// sitting's own, so it isn't written over if it's brought back.
fn start_afresh(path: Path, damaged: [u8], take state: App) -> App {
  file = save_in(path)
  folder_lock.ensure(path, () => {
    if read_any_save(file) is some(found) and found != damaged { fail io.error(file, :changed) }
  })

  state.damaged_copy = set_aside(path)
  io.sync_parent(file) catch _ { state.saving = :failed }
  state
}

// Moves the save to a name that's free, and returns that name. The caller syncs the folder, since
// the player needs the name even if that fails.
fn set_aside(path: Path) -> Text {
  io.sync(save_in(path))
  var number = 0
  loop {
    number += 1
    name = "damaged-{number}.json"
    io.rename_new(save_in(path), "{path}/{name}", durable: false) catch e {
      if e.reason is :exists { continue }

      // A disk may report an error for a move that it has made.
      if io.exists(save_in(path)) or not io.exists("{path}/{name}") { fail e }
    }

    return name
  }
}

// Replaces this sitting's own save as a whole, or fails with `NotSaved`.
pub fn SaveFolder.save(self, state: App) {
  match self {
    :at(path) => save_to(path, state) catch e { fail NotSaved { why: e.unquoted() } }
    :unusable(why) => fail NotSaved { why }
  }
}

fn save_to(path: Path, state: App) {
  file = save_in(path)
  folder_lock.ensure(path, () => own_save.adopt_if_own(file, read_any_save(file)))
  own_save.write(file, save.encode(state).into_bytes())
}
