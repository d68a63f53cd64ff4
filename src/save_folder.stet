// The folder that has the save. One copy of the game holds it at a time.
import file_changes { Snapshot }
import io
import settings
import ./app { App }
import ./route { Route }
import ./save

// Where saves go, or why none can be made in this sitting.
pub type SaveFolder = at(Path) | unusable(why: Text)

pub data AlreadyRunning {}
pub data NotSaved { why: Text }

// The view saves from a task of its own, so it reaches the hold through a port.
pub shared port Holding = Hold { keep, is_on, remember, note_attempt, knows }

pub type Hold {
  lock: io.Lock? = none,
  folder: io.Stat? = none,
  // The save that this sitting last loaded or wrote.
  contents: List<u8>? = none,
  // A later one that it tried to write, which may have reached the disk even if that failed.
  attempt: List<u8>? = none,
}

pub fn Hold.new() -> Hold { Hold {} }

pub fn Hold.keep(edit self, take lock: io.Lock, folder: io.Stat?) {
  @lock = lock
  @folder = folder
}

pub fn Hold.is_on(self, folder: io.Stat) -> Bool {
  @folder is some(held) and held.is_same_file(folder)
}

pub fn Hold.remember(edit self, take contents: List<u8>?) {
  @contents = contents
  @attempt = none
}

pub fn Hold.note_attempt(edit self, take contents: List<u8>) { @attempt = contents }

pub fn Hold.knows(self, contents: [u8]) -> Bool {
  (@contents is some(known) and known == contents)
    or (@attempt is some(tried) and tried == contents)
}

// A copy that has just been killed may take a moment to let go.
const time_to_let_go = 500ms

// Finds the folder and takes hold of it if it can. Fails with `AlreadyRunning` if another copy has.
pub fn SaveFolder.open() -> SaveFolder {
  found = find_folder() catch e { return :unusable("{e}") }
  path = found else return :unusable("neither XDG_STATE_HOME nor HOME is set")

  // Any other trouble is met again by the next save, which reports it.
  Holding.keep(lock_folder(path, time_to_let_go), io.stat(path)) catch e {
    if e.reason is :busy { fail AlreadyRunning {} }
  }

  :at(path)
}

fn find_folder() -> Path? {
  settings.path("XDG_STATE_HOME/stilts") else settings.path("HOME/.local/state/stilts")
}

fn lock_folder(path: Path, wait: Duration) -> io.Lock {
  if not io.exists(path) { io.make_folders(path) }
  io.lock("{path}/", wait)
}

fn is_held(path: Path) -> Bool { io.stat(path) is some(folder) and Holding.is_on(folder) }

// The folder may have been out of reach at the start, or replaced since. Another copy could have
// saved in it meanwhile, so it's only taken if it has no save that this one doesn't know.
fn ensure_hold(path: Path) {
  if is_held(path) { return }
  lock = lock_folder(path, 0s)
  _ = read_own_save(path)
  Holding.keep(lock, io.stat(path))
}

fn save_in(path: Path) -> Path { "{path}/save.json" }

fn read_save(path: Path) -> List<u8>? {
  file = save_in(path)
  found = try io.stat(file)

  // Reading a pipe would wait forever.
  if found.kind is not :file | :folder { fail io.error(file, :not_file) }
  io.read(file)
}

// Like `read_save`, but fails if the save isn't the one that this sitting last loaded or wrote.
fn read_own_save(path: Path) -> List<u8>? {
  contents = try read_save(path)
  if not Holding.knows(contents) { fail io.error(save_in(path), :changed) }
  Holding.remember(contents)
  contents
}

// Returns the saved sitting, or a new one. A save that's in the way makes the folder unusable.
pub fn SaveFolder.load(edit self, routes: [Route]) -> App {
  unsaved = App { ..App(routes), saving: :failed }
  :at(path) = self else return unsaved
  load_from(path, routes) catch e {
    self = :unusable(e.unquoted())
    unsaved
  }
}

fn load_from(path: Path, routes: [Route]) -> App {
  var saving: app.Saving = if is_held(path) { :done } else { :failed }
  contents = read_save(path) else return App { ..App(routes), saving }
  Holding.remember(contents)
  state = save.decode(contents, routes) catch save.Damaged(_) {
    ensure_hold(path)

    // It wasn't loaded, so it mustn't be written over if it's brought back.
    Holding.remember(none)
    name = set_aside(path)
    io.sync_parent(save_in(path)) catch _ { saving = :failed }
    App { ..App(routes), damaged_copy: name }
  }

  App { ..state, saving }
}

// Moves the save to a name that's free, and returns that name. The caller syncs the folder, since
// the player needs the name even if that fails.
fn set_aside(path: Path) -> Text {
  io.sync(save_in(path))
  var number = 0
  loop {
    number += 1
    name = "damaged-{number}.json"
    io.rename_new(save_in(path), "{path}/{name}", durable: false) catch e {
      if e.reason is :exists { continue }

      // A disk may report an error for a move that it has made.
      if io.exists(save_in(path)) or not io.exists("{path}/{name}") { fail e }
    }

    return name
  }
}

// Replaces this sitting's own save as a whole, or fails with `NotSaved`.
pub fn SaveFolder.save(self, state: App) {
  match self {
    :at(path) => save_to(path, state) catch e { fail NotSaved { why: e.unquoted() } }
    :unusable(why) => fail NotSaved { why }
  }
}

fn save_to(path: Path, state: App) {
  ensure_hold(path)
  contents = save.encode(state).into_bytes()
  found = Snapshot { bytes: read_own_save(path) }
  Holding.note_attempt(contents)
  found.replace_if_unchanged(save_in(path), contents) catch e {
    // Learn which of the two is there now. If the disk won't say, the next try looks again.
    _ = read_own_save(path) catch _ { none }
    fail e
  }

  Holding.remember(contents)
}
