// The parts that several screens have: the score, the street from above, and a line of keys.
import extra/term_ui as ui
import extra/tui { Run, Style }
import ./board
import ./palette
import ./parade { Scene }
import ./route { Route }
import ./turn { Order }
import ./wording

pub fn scoreboard(title: Str, route: Route, scene: Scene, turns: Size) {
  ui.row(gap: 3, padding: (1, 0), () => {
    ui.label(title, style: Style { bold: true }, width: :fill)
    ui.label("Turns {turns}, par {route.par()}")
    ui.label("Points {scene.points(route)} of {route.full_marks()}", style: palette.gold)
  })
}

pub fn street(route: Route, scene: Scene, orders: [Order], selected: Size?, focus: Size) {
  ui.canvas(height: :fixed(board.height(route.street)), (edit frame) => {
    picture = board.draw(route, scene, orders, selected)
    board.put_in_view(edit frame, picture, scene.troupe.dancers, focus)
  })
}

// A line of keys, each with what it does. The warning goes here, as there may be no row to spare.
pub fn legend(keys: [(Str, Str)], is_unsaved: Bool = false) {
  var runs = keys.flat_map(((key, action)) => {
    [
      Run { text: " {key}", style: Style { bold: true } },
      Run { text: " {action} ", style: palette.faint },
    ]
  })

  if is_unsaved {
    runs.push(Run { text: " {wording.not_saved}", style: palette.bad })
  }

  ui.styled_text(runs, wraps: false, align: :center)
}
