// Steps through a finished parade.
import ./parade { Parade, Scene }

// Which parade is being watched: one that has just finished, its route's best, or its solution.
pub type ReplayKind = just_finished(is_new_best: Bool) | best | rehearsal

// Whether `t` has just been refused, since the player would have lost turns of their own. The
// refusal is `seen` if it was on the screen when the latest keys were pressed, and else `unseen`.
pub type TakeoverRefusal = absent | unseen | seen

pub type Replay {
  pub readonly parade: Parade,
  pub readonly kind: ReplayKind,
  pub readonly turn: Size = 0,
  pub readonly is_playing: Bool = true,
  pub readonly refusal: TakeoverRefusal = :absent,
}
  claim every method except [note_keys_arrived] { old @refusal == :seen or @refusal != :seen }
  claim @turn < @parade.scenes().size
  claim every method { identical(@parade, old @parade) and @kind == old @kind }

pub fn Replay.new(take parade: Parade, kind: ReplayKind) -> Replay {
  claim has_just_begun(result, old parade) and result.kind == kind

  Replay { parade, kind }
}

pub spec fn has_just_begun(replay: Replay, parade: Parade) -> Bool {
  identical(replay.parade, parade) and replay.turn == 0 and replay.is_playing
}

pub fn Replay.scene(self) -> read Scene {
  claim identical(result, @parade.scenes()[@turn])

  @parade.scenes()[@turn]
}

// Returns the dancer to keep in sight, as a position in the troupe.
pub fn Replay.focus(self) -> Size {
  spec before = @parade.scenes()[max(@turn - 1, 0)].troupe.dancers
  spec after = @scene().troupe.dancers
  claim result < after.size
  claim if after != before { after[result] != before[result] }

  if @turn == 0 { return 0 }
  earlier = @parade.scenes()[@turn - 1].troupe.dancers
  for at, dancer in @scene().troupe.dancers {
    if dancer != earlier[at] { return at }
  }

  0
}

pub fn Replay.is_at_end(self) -> Bool { @turn == @parade.turns() }

// Shows the next turn, and stops at the last.
pub fn Replay.tick(edit self) {
  claim @turn == min(old @turn + 1, @parade.scenes().size - 1)
  claim @is_playing == (old @is_playing and @turn < @parade.turns())

  if not @is_at_end() { @turn += 1 }
  if @is_at_end() { @is_playing = false }
}

pub fn Replay.step_forward(edit self) {
  claim @turn == min(old @turn + 1, @parade.turns()) and not @is_playing

  @tick()
  @is_playing = false
  @refusal = :absent
}

pub fn Replay.step_back(edit self) {
  claim @turn == max(old @turn - 1, 0) and not @is_playing

  if @turn > 0 { @turn -= 1 }
  @is_playing = false
  @refusal = :absent
}

// Pauses or carries on. At the end, it starts again.
pub fn Replay.toggle(edit self) {
  claim @turn == if old @turn == @parade.turns() { 0 } else { old @turn }
  claim @is_playing != old @is_playing

  if @is_at_end() { @turn = 0 }
  @is_playing = not @is_playing
  @refusal = :absent
}

// Pauses, so that there's time to read why it can't be taken over.
pub fn Replay.refuse_takeover(edit self) {
  @is_playing = false
  if @refusal is :absent { @refusal = :unseen }
}

pub fn Replay.note_keys_arrived(edit self, is_covered: Bool) {
  claim identical(self, Replay { ..old self, refusal: @refusal })
  claim (@refusal == :absent) == (old @refusal == :absent)
  claim (@refusal == :seen) == (old @refusal != :absent and not is_covered)

  if @refusal is :absent { return }
  @refusal = if is_covered { :unseen } else { :seen }
}
