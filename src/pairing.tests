import ./street { Square }

// Reads a picture in which `d` ducks, `a` gives an arm and `s` just stands.
fn posed(rows: [Str]) -> List<Dancer> {
  var dancers = List<Dancer>()
  for y, row in rows {
    for x, mark in row.char_list() {
      dancer = Dancer { who: :bea, square: Square { x, y } }
      if mark == 's' { dancers.push(dancer) }
      if mark == 'd' { dancers.push(Dancer { ..dancer, pose: :ducking }) }
      if mark == 'a' { dancers.push(Dancer { ..dancer, pose: :steadying }) }
    }
  }

  dancers
}

test "an arm reaches the next square, even diagonally, and no further" {
  expect pair_up(posed(["da"])) == [1, none]
  expect pair_up(posed(["a.", ".d"])) == [none, 0]
  expect pair_up(posed(["d.a"])) is none
  expect pair_up(posed(["d", ".", "a"])) is none
}

test "a neighbor who only stands, or who ducks too, is no support" {
  expect pair_up(posed([each("d", "ds", "dd")])) is none
}

test "one arm can't hold two dancers" {
  expect pair_up(posed(["dad"])) is none
  expect pair_up(posed(["dad.a"])) is none
}

test "a dancer gives up the first arm if another has no other" {
  expect pair_up(posed([".a.", "d.d", "a.."])) == [none, 3, 0, none]
}

test "nobody is paired if nobody ducks" {
  expect pair_up(posed(["as"])) == [none, none]
  expect pair_up([]) == []
}

// Hall's theorem gives the answer with no search: there's a pairing unless some group of ducking
// dancers has fewer arms in reach than it has members.
fn every_group_has_enough_arms(dancers: [Dancer]) -> Bool {
  duckers = dancers.filter(dancer => dancer.pose == :ducking)
  for members in 0..(1 << duckers.size) {
    var size = 0, arms = Set<Int>()
    for i, ducker in duckers {
      if (members >> i) % 2 == 0 { continue }
      size += 1
      for j, other in dancers {
        distance =
          (other.square.x - ducker.square.x).pow(2) + (other.square.y - ducker.square.y).pow(2)
        if other.pose == :steadying and distance <= 2 { arms.add(j) }
      }
    }

    if arms.size < size { return false }
  }

  true
}

test "every crowd on two rows of four is paired exactly when Hall's theorem says so" {
  for number in 0..Int(3).pow(8) {
    marks = number.to_radix(3, 8).replace("0", ".").replace("1", "d").replace("2", "a")
    dancers = posed([marks[..4], marks[4..]])
    expect (pair_up(dancers) is not none) == every_group_has_enough_arms(dancers)
  }
}
