// Stands between the terminal and term_ui, for what that library can't be told or asked.
import screen_io { ScreenIo }

// The library draws from a task of its own, so the tap keeps its state behind a port.
pub shared port Tapped = Traffic { receive, next_keys }

pub type Traffic {
  // What has been read from the terminal, and not yet passed on.
  keys: List<u8> = [],
  // When the last read arrived, if it ended with Esc.
  escape_time: MonotonicTime? = none,
}

pub fn Traffic.new() -> Traffic { Traffic {} }

// How long the library waits after Esc for the rest of a key.
const escape_wait = 50ms

// The Linux console sends Shift-Tab as Esc and Tab, and the library only knows it as Esc [ Z.
pub fn Traffic.receive(edit self, bytes: [u8], now: MonotonicTime) {
  keys = bytes.replace("\x1b\t", "\x1b[Z")
  follows_escape = @escape_time is some(time) and now - time < escape_wait
  @keys = if follows_escape and keys.starts_with("\t") { concat(["[Z", keys[1..]]) } else { keys }
  @escape_time = if bytes.ends_with("\x1b") { now } else { none }
}

pub fn Traffic.next_keys(edit self, max_bytes: Size) -> List<u8>? {
  if @keys.is_empty() { return none }
  later = @keys.split_off(min(@keys.size, max_bytes))
  replace(edit @keys, later)
}

pub data Tap {}

pub Tap is ScreenIo {
  forward size, palette, is_full_screen, hold, release, draw, write, wait_for_resize, suspend

  fn read(self, max_bytes: Size) -> ScreenIo.read {
    loop {
      if Tapped.next_keys(max_bytes) is some(keys) { return :bytes(keys) }
      input = ScreenIo.read(max_bytes)
      :bytes(bytes) = input else return input
      Tapped.receive(bytes, Clock.monotonic())
    }
  }
}
