// The page of rules.
import extra/term_ui as ui
import extra/tui { Style }
import ./palette
import ./screen_parts

const rules: List<(Text, Text)> = [
  (
    "Turns",
    "Give each dancer an order, and press Enter to move them all together. Choose a dancer by Tab or their initial. Nobody may share or swap squares.",
  ),
  (
    "Banners",
    "B4 is Bea, on 4 m stilts. She can't stand under a 3m, 2m or 1m banner, but anyone can duck (w, a, s, d or x) under any banner.",
  ),
  (
    "Arms",
    "A duck has to end beside a dancer who gives an arm (Space). Diagonals count. That partner stands still and upright, and holds only one dancer. The game finds the pairs for you. Stepping out into the open needs no arm.",
  ),
  (
    "Judges",
    "Stand the whole troupe in front of the judges, in a formation from their card. It can be turned or mirrored. One formation lowers their rope, and each one earns its points once.",
  ),
  (
    "Stars",
    "Bring everyone to the end for one star. Show every formation for two, and do that within par for three. You can undo (u) as far back as you like. Restart (R) takes back every turn. Redo (r) brings them back one at a time, until you play another.",
  ),
]

pub fn show() {
  ui.panel("How to play", height: :fill, gap: 1, padding: (1, 0), () => {
    for (topic, rule) in rules {
      ui.row(() => {
        ui.label(topic, style: Style { ..palette.gold, bold: true }, width: :fixed(9))
        ui.text(rule, width: :fill)
      })
    }
  })

  screen_parts.legend([("Enter", "go back")])
}
