// The Linux console sends Shift-Tab as Esc and Tab, and term_ui only knows it as Esc [ Z. This
// respells it, even if its two bytes come in separate reads.

// The library reads from a task of its own, so it reaches the respeller through a port.
pub shared port Respelling = Respeller { respell }

pub type Respeller {
  // When the last read arrived, if it ended with Esc.
  escape_time: MonotonicTime? = none,
}

pub fn Respeller.new() -> Respeller { Respeller {} }

// How long the library waits after Esc for the rest of a key.
const escape_wait = 50ms

// Takes each read from the terminal in turn. The result may be longer than the read.
pub fn Respeller.respell(edit self, bytes: [u8], now: MonotonicTime) -> List<u8> {
  follows_escape = @escape_time is some(time) and now - time < escape_wait
  @escape_time = if bytes.ends_with("\x1b") { now } else { none }

  keys = bytes.replace("\x1b\t", "\x1b[Z")
  if follows_escape and keys.starts_with("\t") { concat(["[Z", keys[1..]]) } else { keys }
}
