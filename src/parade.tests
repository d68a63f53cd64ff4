import ./formation { Formation }
import ./route { Figure, Stand }

const ahead: Order = :step(:ahead)
const wait: Order = :step(:here)

// Bea and Cal, a low banner, and a stand that wants them on a slant.
fn short_parade() -> Parade {
  slant = Figure { formation: Formation.from_picture("Slant", "o./.o"), points: 10 }
  stand = Stand { first_column: 2, last_column: 3, card: [slant] }
  Parade(Route("Lane", "", "B1....\nC1....", [stand]))
}

// Both end up in column 2.
fn past_the_banner() -> Parade {
  var parade = short_parade()
  parade.play([:duck(:ahead), :arm])
  parade.play([ahead, wait])
  parade.play([:arm, :duck(:ahead)])
  parade.play([wait, ahead])
  parade
}

test "the rope holds the troupe until the stand has seen a formation" {
  var parade = past_the_banner()
  parade.play([ahead, ahead])
  expect parade.play([ahead, ahead]) fails :roped_off(:bea)
  expect parade.turns() == 5 and parade.now().points(parade.route) == 0

  parade.play([:step(:back), wait])
  expect parade.now().points(parade.route) == 10
  parade.play([ahead, ahead])
  expect not parade.is_finished()
  parade.play([ahead, wait])
  expect parade.is_finished()
}

test "undoing a turn takes back its points and puts the rope up again" {
  var parade = past_the_banner()
  parade.play([ahead, wait])
  expect parade.now().rope(parade.route) == 6
  parade.undo()
  expect parade.scenes() == past_the_banner().scenes() and parade.now().rope(parade.route) == 3
}

test "redoing a turn gives back its points and lowers the rope again" {
  var parade = past_the_banner()
  parade.play([ahead, wait])
  before = copy parade
  parade.undo()
  parade.redo()
  expect parade == before
  expect parade.now().points(parade.route) == 10 and parade.now().rope(parade.route) == 6
}

test "there's nothing to undo at the start" {
  var parade = short_parade()
  parade.undo()
  expect parade == short_parade()
}

test "the troupe can always stay as it is" (turns: List<(Order, Order)>) {
  var parade = each(short_parade(), past_the_banner())
  for (for_bea, for_cal) in turns {
    parade.play([for_bea, for_cal]) catch _ { continue }
    expect parade.preview(parade.now().troupe.holding_orders()) == parade.now()
  }
}

test "a parade up to a turn is as it stood then, with nothing to redo" {
  var parade = past_the_banner()
  parade.play([ahead, wait])
  expect parade.up_to(0) == short_parade()
  expect parade.up_to(4) == past_the_banner()
  expect parade.up_to(5) == parade
}

test "a takeover along the same way keeps the later turns of the parade that it replaces" {
  walked = each(0..=4)
  var own = past_the_banner().up_to(walked)
  for _ in 0..each(0..=walked) { own.undo() }
  shown = past_the_banner().up_to(each(0..=4))
  expect own.taking_over(shown) is some(taken)
    and taken.scenes() == shown.scenes()
    and taken.history == past_the_banner().history[..max(walked, shown.turns()) + 1]
}

test "a takeover can't replace a different turn, whether it's played or waiting" {
  var own = past_the_banner(), shown = past_the_banner()
  own.play([wait, ahead])
  shown.play([ahead, wait])

  // Meeting again afterward doesn't make them the same parade.
  if each(false, true) { own.play([ahead, wait]) }
  if each(false, true) { shown.play([wait, ahead]) }
  if each(false, true) { own.restart() }
  expect own.taking_over(shown) is none
  expect own.taking_over(shown.up_to(4))?.history == own.history
}
