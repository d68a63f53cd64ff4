// The game never writes over any save but its own, which is the one that this sitting last loaded
// or wrote. Every save is written by `write`, below.
import file_changes { Snapshot }
import io

// The view saves from a task of its own, so it reaches this memory through a port.
pub shared port Owning = OwnSave { adopt, note_attempt, could_be }

pub type OwnSave {
  // The save that this sitting last loaded or wrote.
  contents: List<u8>? = none,
  // A later one that it tried to write, which may have reached the disk even if that failed.
  attempt: List<u8>? = none,
}

pub fn OwnSave.new() -> OwnSave { OwnSave {} }

// From now on, this save is the sitting's own, and no earlier one is.
pub fn OwnSave.adopt(edit self, take contents: List<u8>) {
  @contents = contents
  @attempt = none
}

pub fn OwnSave.note_attempt(edit self, take contents: List<u8>) { @attempt = contents }

pub fn OwnSave.could_be(self, found: [u8]) -> Bool {
  (@contents is some(known) and known == found) or (@attempt is some(tried) and tried == found)
}

// Saves the contents as a whole. Fails with `:changed` if another save is in the way.
pub fn write(file: Path, take contents: List<u8>) {
  found = read_any_save(file)
  adopt_if_own(file, found)
  Owning.note_attempt(contents)
  Snapshot { bytes: found }.replace_if_unchanged(file, contents) catch e {
    // Learn which of the two is there now. If the disk won't say, the next try looks again.
    adopt_if_own(file, read_any_save(file)) catch _ {}
    fail e
  }

  Owning.adopt(contents)
}

// Fails with `:changed` if the save that was found in the file is another's. Otherwise it settles
// whether the last attempt reached the disk, and forgets the save that isn't there.
pub fn adopt_if_own(file: Path, found: List<u8>?) {
  contents = found else return
  if not Owning.could_be(contents) { fail io.error(file, :changed) }
  Owning.adopt(contents)
}

// Returns none if there's no save.
pub fn read_any_save(file: Path) -> List<u8>? {
  found = try io.stat(file)

  // Reading a pipe would wait forever.
  if found.kind is not :file | :folder { fail io.error(file, :not_file) }
  io.read(file)
}
