import ./formation { Formation }
import ./route { Figure }
import ./street { Square }

const card = [
  Figure { formation: Formation.from_picture("Pair", "oo"), points: 10 },
  Figure { formation: Formation.from_picture("Slant", "o./.o"), points: 25 },
]

const two_stands = [
  Stand { first_column: 2, last_column: 4, card },
  Stand { first_column: 7, last_column: 8, card },
]

// Bea is in the top row.
fn couple(bea_x: Int, cal_x: Int, cal_y: Int) -> List<Dancer> {
  [
    Dancer { who: :bea, square: Square { x: bea_x, y: 0 } },
    Dancer { who: :cal, square: Square { x: cal_x, y: cal_y } },
  ]
}

test "a figure counts only when the whole troupe is in front of the stand" {
  earned = List.filled_by(9, x => points(two_stands, judge(two_stands, couple(x, x + 1, 0), Set())))
  expect earned == [0, 0, 10, 10, 0, 0, 0, 10, 0]
}

test "each figure pays once at each stand" {
  var awards = Set<Award>(), totals = List<Int>()
  for dancers in [
    couple(2, 3, 0),
    couple(3, 3, 1),
    couple(3, 4, 1),
    couple(2, 4, 1),
    couple(7, 8, 0),
  ] {
    awards = judge(two_stands, dancers, awards)
    totals.push(points(two_stands, awards))
  }

  expect totals == [10, 10, 35, 35, 45]
}

test "any one figure lowers a stand's rope" {
  first = Award { stand: 0, figure: each(0, 1) }
  expect rope(two_stands, Set(), 12) == 4
  expect rope(two_stands, Set.of([first]), 12) == 8
  expect rope(two_stands, Set.of([first, Award { stand: 1, figure: 0 }]), 12) == 12
}
