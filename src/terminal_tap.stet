// Stands between the terminal and term_ui, for what that library can't be told or asked.
//
// The library reads, runs the timers that are due, handles the keys that it read, and then draws.
// It doesn't read again until that frame is out, though its timers go on.
import screen_io { ScreenIo }
import tasks
import extra/tui
import ./shift_tab { Respelling }

// The library draws from a task of its own, so the tap keeps its state behind a port.
pub shared port Tapped = Traffic { receive, take_arrival, next_batch, set_drawing, holds_replay }

pub type Traffic {
  // What has been read from the terminal, and not yet passed on. A frame follows each batch.
  batches: Deque<List<u8>> = Deque(),
  // The read that's being handled has one of `turn_keys`.
  has_turn_key: Bool = false,
  has_arrival: Bool = false,
  is_drawing: Bool = false,
  // This only tells keys from pasted text, which mustn't cost a frame for each letter t.
  parser: tui.InputParser = tui.InputParser.new(64),
}

pub fn Traffic.new() -> Traffic { Traffic {} }

// A replay has to be on a turn that's been drawn when it's taken over, or covered by the rules.
const turn_keys = ascii_set("t?")

pub fn Traffic.receive(edit self, keys: [u8], max_batch: Size) {
  @has_arrival = true

  var batch = List<u8>()
  for byte in keys {
    is_turn_key = turn_keys.has(byte) and @parser.bytes_to_end_paste() is none
    if is_turn_key { @has_turn_key = true }

    // Even an empty batch is kept, so that a window that has just been enlarged is drawn first.
    if is_turn_key or batch.size == max_batch { @batches.push_back(replace(edit batch, [])) }
    batch.push(byte)
    @parser.push([byte])
    while @parser.next() is not none {}
  }

  @batches.push_back(batch)
}

// Returns true once for each read from the terminal, before any of its keys is handled.
pub fn Traffic.take_arrival(edit self) -> Bool { replace(edit @has_arrival, false) }

pub fn Traffic.next_batch(edit self) -> List<u8>? {
  if @batches.is_empty() { @has_turn_key = false }
  @batches.pop_front()
}

pub fn Traffic.set_drawing(edit self, is_drawing: Bool) { @is_drawing = is_drawing }

// Says whether a replay has to skip its beat, since a key would reach the new turn before the
// player could see it.
pub fn Traffic.holds_replay(self) -> Bool { @has_turn_key or @is_drawing }

pub data Tap {}

pub Tap is ScreenIo {
  forward size, palette, is_full_screen, hold, release, write, wait_for_resize, suspend

  fn draw(self, text: Str) -> ScreenIo.draw {
    Tapped.set_drawing(true)
    outcome = ScreenIo.draw(text)
    Tapped.set_drawing(false)
    outcome
  }

  fn read(self, max_bytes: Size) -> ScreenIo.read {
    loop {
      if Tapped.next_batch() is some(keys) { return :bytes(keys) }
      input = read_before_timers(max_bytes)
      :bytes(bytes) = input else return input
      Tapped.receive(Respelling.respell(bytes, Clock.monotonic()), max_bytes)
    }
  }
}

// After a stall, the wait may time out for a beat even though a key was pressed meanwhile.
fn read_before_timers(max_bytes: Size) -> ScreenIo.read {
  input = ScreenIo.read(max_bytes)
  if input is :timed_out { tasks.uncanceled(1ms, () => ScreenIo.read(max_bytes)) } else { input }
}
