// The screen on which the player chooses a route, and its keys.
import extra/term_ui as ui
import extra/tui { Run, Style }
import ./app { App, Entry }
import ./curbside
import ./palette
import ./screen_parts
import ./wording

pub fn show(edit state: App) {
  if ui.is_pressed(:up) { state.choose_next(-1) }
  if ui.is_pressed(:down) { state.choose_next(1) }
  if ui.is_pressed(:enter) { state.screen = :playing }
  if ui.is_pressed(:char('b')) { state.watch_best() }
  if ui.is_pressed(:char('v')) { state.watch_rehearsal() }
  if ui.is_pressed(:char('q')) { ui.quit() }

  walk = state.entries[state.chosen].game.parade
  ui.label("")
  ui.column(height: :fill, gap: 1, () => {
    ui.label(
      "Stilts Under the Banners",
      style: Style { ..palette.gold, bold: true },
      align: :center,
    )
    ui.canvas(height: :fixed(curbside.height), (edit frame) => {
      curbside.draw(edit frame, walk.route, walk.now(), 0, false)
    })

    ui.with_size((columns, _) => route_lines(state, columns))
  })

  if state.damaged_copy is some(name) {
    ui.label(wording.damaged_save(name), style: palette.bad, align: :center)
    state.has_named_copy = true
  }

  if state.says_no_best {
    ui.label("{walk.route.name} has no finished parade yet.", style: palette.gold, align: :center)
  }

  if state.is_unsaved() {
    ui.label(wording.not_saved, style: palette.bad, align: :center)
  }

  screen_parts.legend([
    ("↑↓", "choose"),
    ("Enter", "play"),
    ("b", "best parade"),
    ("v", "watch a solution"),
    ("?", "rules"),
    ("q", "quit"),
  ])
}

// What a route's line says after its stars.
type Summary { best: Text, progress: Text }

fn summary(entry: Entry) -> Summary {
  Summary {
    best: if entry.best is some(best) { wording.score(best) } else { "" },
    progress: wording.progress(entry.game.parade),
  }
}

const name_width = 16

// The pointer, the name, the number of dancers, the stars, and the gaps between the columns.
const fixed_width = 2 + name_width + "6 dancers".size + 3 + 5

fn route_lines(state: App, columns: Size) {
  summaries = state.entries.map(summary)
  best_width = summaries.map(line => line.best.size).max() else 0
  progress_width = summaries.map(line => line.progress.size).max() else 0

  // Very long parades take the room of the numbers of dancers.
  has_room = fixed_width + best_width + progress_width <= columns
  for at, entry in state.entries {
    route = entry.game.parade.route
    is_chosen = at == state.chosen
    pointer = if is_chosen { "▶" } else { " " }
    troupe = if has_room { "{route.troupe.dancers.size} dancers " } else { "" }
    runs = [
      Run {
        text: "{pointer} {route.name.pad_end(name_width)}{troupe}",
        style: Style { reverse: is_chosen },
      },
      Run { text: " {wording.stars(entry.stars())} ", style: palette.gold },
      Run { text: summaries[at].best.pad_end(best_width + 2), style: palette.gold },
      Run { text: summaries[at].progress.pad_end(progress_width), style: palette.faint },
    ]
    ui.styled_text(runs, wraps: false, align: :center)
  }
}
