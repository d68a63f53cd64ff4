// The screen that replays a parade, and its keys.
import extra/term_ui as ui
import extra/tui { Style }
import ./curbside
import ./palette
import ./replay { Replay, ReplayKind }
import ./screen_parts
import ./wording

const beat = 500ms

pub fn show(edit replay: Replay, is_unsaved: Bool = false, skips_beat: Bool = false) {
  if replay.is_playing and ui.every("beat", beat) and not skips_beat { replay.tick() }
  if ui.is_pressed(:char(' ')) { replay.toggle() }
  if ui.is_pressed(:left) { replay.step_back() }
  if ui.is_pressed(:right) { replay.step_forward() }

  route = replay.parade.route
  scene = replay.scene()
  screen_parts.scoreboard("{route.name}: {title(replay.kind)}", route, scene, replay.turn)
  screen_parts.street(route, scene, scene.troupe.holding_orders(), none, replay.focus())
  tone = if replay.refusal is :absent { Style { ..palette.gold, bold: true } } else { palette.bad }
  ui.label(commentary(replay), style: tone, align: :center)
  is_cheering = applause(replay) is not none or replay.is_at_end()
  ui.canvas((edit frame) => {
    curbside.draw(edit frame, route, scene, replay.turn, is_cheering, replay.focus())
  })

  ui.label(wording.verdict(replay.parade), style: Style { bold: true }, align: :center)
  screen_parts.legend(keys(replay), is_unsaved)
}

table title(kind: ReplayKind) -> Str {
  :just_finished(true)  => "replay. New best!"
  :just_finished(false) => "replay"
  :best                 => "best parade"
  :rehearsal            => "rehearsal"
}

fn keys(replay: Replay) -> List<(Str, Str)> {
  space = ("Space", if replay.is_playing { "pause" } else { "play" })
  arrows = ("←→", "turn by turn")
  if replay.is_at_end() { return [space, arrows, ("Enter", "go on")] }
  [space, arrows, ("t", "take over"), ("q", "go on")]
}

// Names the figures that were earned on the turn that's showing.
fn applause(replay: Replay) -> Text? {
  if replay.turn == 0 { return none }
  wording.new_awards(replay.parade.route, replay.parade.scenes()[replay.turn - 1], replay.scene())
}

fn commentary(replay: Replay) -> Text {
  if replay.refusal is not :absent {
    return "You'd lose your own turns. Press Shift-T to drop them and take over."
  }

  if applause(replay) is some(awards) { return "The judges applaud! {awards}" }
  if replay.turn == 0 { return "Here comes the parade!" }
  if replay.is_at_end() { "The troupe takes a bow." } else { "" }
}
