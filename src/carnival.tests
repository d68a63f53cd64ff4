import ./parade { Parade }
import ./turn

test "every route's rehearsal finishes on its last turn, with full marks" {
  var rehearsed = Parade.rehearsed(routes[each(0..routes.size)])
  expect rehearsed.now().points(rehearsed.route) == rehearsed.route.full_marks()
  expect rehearsed.stars() == 3
  expect rehearsed.scenes().any(scene => scene.troupe.partners.any(partner => partner is not none))

  rehearsed.undo()
  expect not rehearsed.is_finished() and rehearsed.stars() == 0
}

test "every street is a rectangle, with the troupe on open ground before its stands, in order" {
  course = routes[each(0..routes.size)]
  expect course.street.rows.all(row => row.size == course.street.length())
  expect course.troupe.dancers.all(dancer => course.street.ground_at(dancer.square) == :open)

  var passed = course.troupe.dancers.map(dancer => dancer.square.x).max() else panic("no dancers")
  for stand in course.stands {
    expect passed < stand.first_column
    passed = stand.last_column
  }
}

test "the third star is lost on the first turn over par" {
  lane = ribbon_lane()
  expect lane.rehearsal.size == 15 and lane.par() == 19

  waits = each(4, 5)
  wait: List<turn.Order> = [:step(:here), :step(:here)]
  var walked = Parade(lane)
  for orders in List.filled(waits, wait) + lane.rehearsal { walked.play(orders) }
  expect walked.stars() == if waits == 4 { 3 } else { 2 }
}

test "a parade that leaves a figure out gets one star" {
  lane = ribbon_lane()
  var stands = copy lane.stands
  stands[0].card.push(figure("Far apart", "o.o", 5))
  expect Parade.rehearsed(Route { ..lane, stands }).stars() == 1
}
