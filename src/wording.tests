import ./carnival
import ./judging { Award }
import ./route { read_turns }

test refusal {
  :blocked(:cal)       => "Cal's way is blocked."
  :too_tall(:ivy)      => "Ivy is too tall to stand under that banner, and has to duck."
  :roped_off(:kit)     => "Kit can't pass the rope until the judges see a formation."
  :shared(:bea, :lou)  => "Bea and Lou would be on the same square."
  :swapped(:cal, :gus) => "Cal and Gus can't swap squares."
  :no_arm(:gus)        => "Gus needs an arm (Space) beside the square where the duck ends."
  :too_few_arms        => "Each dancer who ducks needs an arm of their own."
}

test stars {
  0 => "☆☆☆"
  1 => "★☆☆"
  2 => "★★☆"
  3 => "★★★"
}

// Each award is a stand and a figure on Grand Avenue, which has three stands.
fn announced(before: [(Size, Size)], after: [(Size, Size)]) -> Text? {
  new_awards(carnival.routes[5], scene_with(before), scene_with(after))
}

fn scene_with(earned: [(Size, Size)]) -> Scene {
  awards = Set.of(earned.map(((stand, figure)) => Award { stand, figure }))
  Scene { troupe: carnival.routes[5].troupe, awards }
}

test "a new award is named from the card of the stand that paid it" {
  expect announced([], [(0, 1)]) == "Terraces +35"
  expect announced([(0, 1)], [(0, 1), (1, 0)]) == "Ring +25"
  expect announced([(0, 1), (1, 0)], [(0, 1), (1, 0), (2, 1)]) == "Throne +50"
}

test "two awards on one turn are both named, and an old one never is" {
  expect announced([], [(0, 0), (0, 1)]) == "Block +15, Terraces +35"
  expect announced([(0, 0)], [(0, 0)]) is none
  expect announced([], []) is none
}

// Bea and Gus walk Ribbon Lane by these turns, which are written as a rehearsal's are.
fn verdict_after(turns: Str) -> Text {
  var walk = Parade(carnival.routes[0])
  for orders in read_turns(turns) { walk.play(orders) }
  verdict(walk)
}

test "the verdict has the score, and what the next star would take" {
  with_the_pair = ">> d+ >> >> >> .> >> >> >> d+ >^ +d >> >> >>"
  expect verdict_after(with_the_pair) == "★★★  30 of 30 points in 15 turns. A perfect parade!"
  expect verdict_after(".. ".repeat(5) + with_the_pair)
    == "★★☆  30 of 30 points in 20 turns. Take 19 or fewer for a third star."
  expect verdict_after(">> d+ >> >> >> >> >> >> .> d+ >^ +d >> >> >>")
    == "★☆☆  20 of 30 points in 15 turns. Show every formation for more stars."
}
