// Keeps the keys in step with what's been drawn, by standing between the terminal and term_ui. That
// serves two rules: `t` takes the turn that was last drawn, and `T` counts only if the refusal had
// been drawn when the key arrived.
//
// The library reads, runs the timers that are due, handles the keys that it read, and then draws.
// It doesn't read again until that frame is out, though its timers go on.
import screen_io { ScreenIo }
import tasks
import ./key_batches { KeyBatches }
import ./shift_tab { Respelling }

// The library draws from a task of its own, so the screen and the view share the pacer by a port.
pub shared port Pacing = Pacer { receive, next_batch, set_drawing, skips_beat, take_arrival }

pub type Pacer {
  // For `t`: the keys that haven't been passed on yet, and whether a frame is still on its way out.
  batches: KeyBatches = KeyBatches(),
  is_drawing: Bool = false,
  // For `T`: keys have arrived, and the view has yet to note what was on the screen for them.
  has_arrival: Bool = false,
}

pub fn Pacer.new() -> Pacer { Pacer {} }

pub fn Pacer.receive(edit self, keys: [u8], max_batch: Size) {
  @batches.add(keys, max_batch)
  @has_arrival = true
}

pub fn Pacer.next_batch(edit self) -> List<u8>? { @batches.next_batch() }

pub fn Pacer.set_drawing(edit self, is_drawing: Bool) { @is_drawing = is_drawing }

// Says whether a replay has to skip its beat, since a key would reach the new turn before the
// player could see it.
pub fn Pacer.skips_beat(self) -> Bool { @batches.has_turn_key or @is_drawing }

// Returns true once for each read from the terminal, before any of its keys is handled.
pub fn Pacer.take_arrival(edit self) -> Bool { replace(edit @has_arrival, false) }

// The terminal as the library sees it.
pub data PacedScreen {}

pub PacedScreen is ScreenIo {
  forward size, palette, is_full_screen, hold, release, write, wait_for_resize, suspend

  fn draw(self, text: Str) -> ScreenIo.draw {
    Pacing.set_drawing(true)
    outcome = ScreenIo.draw(text)
    Pacing.set_drawing(false)
    outcome
  }

  fn read(self, max_bytes: Size) -> ScreenIo.read {
    loop {
      if Pacing.next_batch() is some(keys) { return :bytes(keys) }
      input = read_before_timers(max_bytes)
      :bytes(bytes) = input else return input
      Pacing.receive(Respelling.respell(bytes, Clock.monotonic()), max_bytes)
    }
  }
}

// This only has to find a key that's already waiting, but a wait of 0 gives up without looking.
// It delays every beat, so it's kept short.
const second_look = 1ms

// After a stall, the wait may time out for a beat even though a key was pressed meanwhile.
fn read_before_timers(max_bytes: Size) -> ScreenIo.read {
  input = ScreenIo.read(max_bytes)
  if input is :timed_out {
    tasks.uncanceled(second_look, () => ScreenIo.read(max_bytes))
  } else {
    input
  }
}
