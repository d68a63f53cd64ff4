// The game's events, in the player's words.
import ./parade { Parade, Scene }
import ./route { Route }
import ./turn { Order, Refusal }

pub const not_saved = "Not saved"

pub fn damaged_save(name: Str) -> Text { "The save was damaged, so it was kept as {name}." }

pub fn refusal(reason: Refusal) -> Text {
  match reason {
    :blocked(who) => "{who.title}'s way is blocked."
    :too_tall(who) => "{who.title} is too tall to stand under that banner, and has to duck."
    :roped_off(who) => "{who.title} can't pass the rope until the judges see a formation."
    :shared(a, b) => "{a.title} and {b.title} would be on the same square."
    :swapped(a, b) => "{a.title} and {b.title} can't swap squares."
    :no_arm(who) => "{who.title} needs an arm (Space) beside the square where the duck ends."
    :too_few_arms => "Each dancer who ducks needs an arm of their own."
  }
}

pub fn order(given: Order) -> Text {
  match given {
    :step(:here) => "stand"
    :duck(:here) => "duck here"
    :step(heading) => "step {heading.name}"
    :duck(heading) => "duck {heading.name}"
    :arm => "give an arm"
  }
}

// Names the figures that were earned between two scenes, as in "Pair +10", if there were any.
pub fn new_awards(route: Route, before: Scene, after: Scene) -> Text? {
  figures = after.awards.difference(before.awards).map(award => {
    figure = route.stands[award.stand].card[award.figure]
    "{figure.formation.name} +{figure.points}"
  })

  if figures.is_empty() { none } else { figures.join(", ") }
}

pub fn stars(count: Size) -> Text { "★".repeat(count) + "☆".repeat(3 - count) }

pub fn score(walk: Parade) -> Text {
  "{walk.points()} points in {walk.turns().with_noun("turn", "turns")}"
}

// Says how far a parade has got, as in "4 turns in, 2 waiting". It's empty if it hasn't begun.
pub fn progress(walk: Parade) -> Text {
  played = "{walk.turns().with_noun("turn", "turns")} in"
  if walk.turns_waiting() > 0 {
    return "{played}, {walk.turns_waiting().with_commas()} waiting"
  }

  if walk.turns() > 0 { played } else { "" }
}

// Sums up a finished parade, and says what the next star would take.
pub fn verdict(walk: Parade) -> Text {
  route = walk.route
  marks = "{walk.points()} of {route.full_marks()} points in {walk.turns()} turns."
  advice = match walk.stars() {
    3 => "A perfect parade!"
    2 => "Take {route.par()} or fewer for a third star."
    else => "Show every formation for more stars."
  }

  "{stars(walk.stars())}  {marks} {advice}"
}
