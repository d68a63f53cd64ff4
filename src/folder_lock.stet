// Keeps a second copy of the game out of the folder that has the save.
import io

// The view saves from a task of its own, so it reaches the lock through a port.
pub shared port Locking = FolderLock { keep, is_on }

// `folder` tells the one that's locked from another that has since taken its name.
pub type FolderLock { lock: io.Lock? = none, folder: io.Stat? = none }

pub fn FolderLock.new() -> FolderLock { FolderLock {} }

pub fn FolderLock.keep(edit self, take lock: io.Lock, folder: io.Stat?) {
  @lock = lock
  @folder = folder
}

pub fn FolderLock.is_on(self, folder: io.Stat) -> Bool {
  @folder is some(locked) and locked.is_same_file(folder)
}

// A copy that has just been killed may take a moment to let go.
const time_to_let_go = 500ms

// Locks the folder as a sitting begins. Fails with `:busy` if another copy has it.
pub fn acquire(path: Path) {
  Locking.keep(make_and_lock(path, time_to_let_go), io.stat(path))
}

pub fn is_ours(path: Path) -> Bool { io.stat(path) is some(folder) and Locking.is_on(folder) }

// Locks the folder if it was out of reach at the start, or has been replaced since. Another copy
// could have saved in it meanwhile, so the new lock is only kept if `check_save` succeeds under it.
pub fn ensure(path: Path, check_save: fn() fails io.Error) {
  if is_ours(path) { return }
  lock = make_and_lock(path, 0s)
  check_save()
  Locking.keep(lock, io.stat(path))
}

fn make_and_lock(path: Path, wait: Duration) -> io.Lock {
  if not io.exists(path) { io.make_folders(path) }
  io.lock("{path}/", wait)
}
