// The panel that shows which formations the judges want.
import extra/term_ui as ui
import extra/tui { Frame, Style }
import ./judging { Award }
import ./palette
import ./parade { Scene }
import ./route { Figure, Route }

const figure_width = 18

// The card that matters now is the first with points left, at a stand that the troupe hasn't
// passed.
pub fn show(route: Route, scene: Scene) {
  for at, stand in route.stands {
    is_shown =
      List.filled_by(stand.card.size, figure => scene.awards.has(Award { stand: at, figure }))
    is_passed = scene.troupe.dancers.all(dancer => dancer.square.x > stand.last_column)
    if is_passed or not is_shown.has(false) { continue }

    return ui.panel("Judges' stand {at + 1} of {route.stands.size}", width: :fill, () => {
      ui.canvas((edit frame) => {
        for position, figure in stand.card {
          draw_figure(edit frame, position * figure_width + 1, figure, is_shown[position])
        }
      })

      ui.label(" Any way round. A number is a height.", style: palette.faint)
    })
  }

  advice = if scene.points(route) == route.full_marks() {
    "The judging is over. Bring everyone to the end of the street."
  } else {
    "You can go back for a formation that you left out, or bring everyone to the end of the street."
  }

  ui.panel("Judges", width: :fill, () => ui.text(advice))
}

fn draw_figure(edit frame: Frame, left: Int, figure: Figure, is_shown: Bool) {
  style = if is_shown { palette.good } else { palette.gold }
  tick = if is_shown { " ✓" } else { "" }
  frame.put(left, 0, "{figure.formation.name} +{figure.points}{tick}", style)

  marks = figure.formation.marks
  last = (marks.map(mark => mark.square.x).max(), marks.map(mark => mark.square.y).max())
  (some(last_x), some(last_y)) = last else panic("a formation has marks")
  for y in 0..=last_y {
    frame.put(left, y + 1, "·  ".repeat(last_x + 1), palette.faint)
  }

  for mark in marks {
    symbol = if mark.height is some(height) { "{height}" } else { "●" }
    frame.put(left + mark.square.x * 3, mark.square.y + 1, symbol, Style { ..style, bold: true })
  }
}
