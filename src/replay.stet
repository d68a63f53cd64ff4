// Steps through a finished parade.
import ./parade { Parade, Scene }

pub type Replay {
  pub readonly parade: Parade,
  pub readonly turn: Size = 0,
  pub readonly is_playing: Bool = true,
}
  claim @turn < @parade.scenes.size

pub fn Replay.new(take parade: Parade) -> Replay { Replay { parade } }

pub fn Replay.scene(self) -> read Scene { @parade.scenes[@turn] }

pub fn Replay.is_at_end(self) -> Bool { @turn == @parade.turns() }

// Shows the next turn, and stops at the last.
pub fn Replay.tick(edit self) {
  claim identical(@parade, old @parade)
  claim @turn == min(old @turn + 1, @parade.scenes.size - 1)

  if not @is_at_end() { @turn += 1 }
  if @is_at_end() { @is_playing = false }
}

pub fn Replay.step_forward(edit self) {
  @tick()
  @is_playing = false
}

pub fn Replay.step_back(edit self) {
  if @turn > 0 { @turn -= 1 }
  @is_playing = false
}

// Pauses or carries on. At the end, it starts again.
pub fn Replay.toggle(edit self) {
  if @is_at_end() { @turn = 0 }
  @is_playing = not @is_playing
}
