const lane = Street.from_picture("..3.\n..2.\n#...")
const no_rope = 9

// Bea is 4 m tall, Cal 3 m and Gus 2 m.
fn after(moves: [(Performer, Int, Int, Order)], rope: Int = no_rope) -> Troupe {
  troupe = Troupe.new(moves.map(((who, x, y, _)) => Dancer { who, square: Square { x, y } }))
  troupe.after(moves.map(move => move.3), lane, rope)
}

fn squares(troupe: Troupe) -> List<(Int, Int)> {
  troupe.dancers.map(dancer => (dancer.square.x, dancer.square.y))
}

test "a dancer may step onto a square that another is leaving" {
  troupe = after([(:bea, 0, 0, :step(:ahead)), (:cal, 1, 0, :step(:down))])
  expect squares(troupe) == [(1, 0), (1, 1)]
}

test "four dancers may turn in a ring" {
  troupe = after([
    (:bea, 0, 0, :step(:ahead)),
    (:cal, 1, 0, :step(:down)),
    (:gus, 1, 1, :step(:back)),
    (:ivy, 0, 1, :step(:up)),
  ])
  expect squares(troupe) == [(1, 0), (1, 1), (0, 1), (0, 0)]
}

test "two dancers can't share a square, even if one ducks" {
  expect after([(:bea, 0, 0, :step(:ahead)), (:cal, 1, 1, :step(:up))]) fails :shared(:bea, :cal)
  expect after([(:bea, 0, 0, :duck(:ahead)), (:cal, 1, 0, :arm)]) fails :shared(:bea, :cal)
}

test "two dancers can't swap, even if one ducks" {
  order = each(Order.step(:ahead), Order.duck(:ahead))
  expect after([
    (:bea, 0, 0, order),
    (:cal, 1, 0, :step(:back)),
    (:gus, 1, 1, :arm),
  ]) fails :swapped(:bea, :cal)
}

test "obstacles, the edges and the rope stop a dancer" {
  expect after([(:bea, 0, 1, :step(each(:down, :back)))]) fails :blocked(:bea)
  expect after([(:bea, 0, 1, :duck(:down)), (:cal, 1, 1, :arm)]) fails :blocked(:bea)
  expect after([(:bea, 1, 2, :step(:ahead))], rope: 1) fails :roped_off(:bea)
  expect squares(after([(:bea, 1, 2, :step(:ahead))], rope: 2)) == [(2, 2)]
}

test "a dancer walks under a banner of their own height, but not a lower one" {
  expect squares(after([(:cal, 1, 0, :step(:ahead))])) == [(2, 0)]
  expect after([(:cal, 1, 1, :step(:ahead))]) fails :too_tall(:cal)
}

test "the arm has to reach the square where the duck lands" {
  expect after([(:bea, 1, 1, :duck(:ahead)), (:cal, 1, 0, :arm)]).partners == [1, none]
  expect after([(:bea, 1, 1, :duck(:ahead)), (:cal, 0, 1, :arm)]) fails :no_arm(:bea)
}

test "two ducks can't share an arm" {
  expect after([
    (:bea, 1, 0, :duck(:ahead)),
    (:cal, 1, 1, :arm),
    (:gus, 1, 2, :duck(:ahead)),
  ]) fails :too_few_arms
}

test "a dancer under a low banner can't rise or give an arm, and has to be held to stay" {
  under = after([(:bea, 1, 1, :duck(:ahead)), (:cal, 1, 0, :arm)])
  expect under.after([each(:arm, :step(:here)), :arm], lane, no_rope) fails :too_tall(:bea)
  expect under.after([:duck(:here), :step(:here)], lane, no_rope) fails :no_arm(:bea)
  expect under.after(under.holding_orders(), lane, no_rope) == under
  expect squares(under.after([:step(:ahead), :step(:back)], lane, no_rope)) == [(3, 1), (0, 0)]
}
