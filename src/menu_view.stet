// The screen on which the player chooses a route, and its keys.
import extra/term_ui as ui
import extra/tui { Run, Style }
import ./app { App, Entry }
import ./curbside
import ./palette
import ./play_view
import ./wording

pub fn show(edit state: App) {
  if ui.is_pressed(:up) { state.choose_next(-1) }
  if ui.is_pressed(:down) { state.choose_next(1) }
  if ui.is_pressed(:enter) { state.screen = :playing }
  if ui.is_pressed(:char('v')) { state.watch_rehearsal() }
  if ui.is_pressed(:char('q')) { ui.quit() }

  walk = state.entries[state.chosen].game.parade
  ui.column(height: :fill, gap: 1, padding: (0, 1), () => {
    ui.label(
      "Stilts Under the Banners",
      style: Style { ..palette.gold, bold: true },
      align: :center,
    )
    ui.canvas(height: :fixed(curbside.height), (edit frame) => {
      curbside.draw(edit frame, walk.route, walk.now(), 0, false)
    })

    ui.column(() => for at, entry in state.entries { route_line(entry, at == state.chosen) })
  })

  play_view.legend([
    ("↑↓", "choose"),
    ("Enter", "play"),
    ("v", "watch a solution"),
    ("?", "rules"),
    ("q", "quit"),
  ])
}

fn route_line(entry: Entry, is_chosen: Bool) {
  walk = entry.game.parade
  pointer = if is_chosen { "▶" } else { " " }
  name = "{pointer} {walk.route.name.pad_end(18)}{walk.route.troupe.dancers.size} dancers "
  progress = if walk.turns() > 0 { "{walk.turns().with_noun("turn", "turns")} in" } else { "" }
  runs = [
    Run { text: name, style: Style { reverse: is_chosen } },
    Run { text: "  {wording.stars(entry.stars())}  ", style: palette.gold },
    Run { text: progress.pad_end(14), style: palette.faint },
  ]
  ui.styled_text(runs, wraps: false, align: :center)
}
