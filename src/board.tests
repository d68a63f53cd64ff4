import ./carnival
import ./formation { Formation }
import ./parade { Parade }
import ./route { Figure, Stand }

fn short_parade() -> Parade {
  slant = Figure { formation: Formation.from_picture("Slant", "o./.o"), points: 10 }
  Parade(Route("Lane", "", "B2#.....\nC2......", [
    Stand { first_column: 3, last_column: 5, card: [slant] },
  ]))
}

test "the board shows the ground, the stand and its rope, the troupe and its orders" {
  walk = short_parade()
  expect draw(walk.route, walk.now(), [:duck(:ahead), :arm], 1).text().lines() == [
    "━━━━━━━━━━━━━═ Judges ══━═ End ═━",
    "  B4⇒ 2m ▓▓▓  ∘   ∘   ∘ ┇ ∘   ∘",
    "    \u{2571}░░░                ┇",
    " ▶C3  2m  ·   ∘   ∘   ∘ ┇ ∘   ∘",
    "━━━━━━━━━━━━━═══════════━═══════━",
  ]
}

test "a dancer who ducks is drawn small, linked to the arm that holds them" {
  var walk = short_parade()
  walk.play([:duck(:here), :arm])
  lines = draw(walk.route, walk.now(), [:duck(:here), :arm], none).text().lines()
  expect lines[1].starts_with("  b_")
    and lines[2].starts_with("  │")
    and lines[3].starts_with("  C3")
}

test "the rope is gone once the stand has seen a formation" {
  var walk = short_parade()
  scene = Scene { ..walk.now(), awards: Set.of([judging.Award { stand: 0, figure: 0 }]) }
  expect not draw(walk.route, scene, [:arm, :arm], none).text().contains("┇")
}

test "the selected dancer is always in sight, however narrow the window" {
  walk = Parade.rehearsed(carnival.routes[5])
  columns = each(20, 80)
  for scene in walk.scenes {
    dancers = scene.troupe.dancers
    for at, dancer in dancers {
      var window = Frame.new((columns, 11))
      picture = draw(walk.route, scene, scene.troupe.holding_orders(), at)
      put_in_view(edit window, picture, dancers, at)
      expect window.text().contains("▶{token(dancer, false).trim()}")
    }
  }
}

test "a banner still shows beside the dancer who is under it" {
  var walk = short_parade()
  walk.play([:duck(:ahead), :arm])
  expect draw(walk.route, walk.now(), [:duck(:here), :arm], none).text().contains("░b_")
}
