import ./dancer { Performer }

const hook = Formation.from_picture("Hook", "o../ooo")
const stairs = Formation.from_picture("Stairs", "234")

// Reads a picture of initials. Bea and Ivy are 4 m tall, Cal and Kit 3 m, and Gus and Lou 2 m.
fn standing(picture: Str, left: Int = 0, top: Int = 0) -> List<Dancer> {
  var dancers = List<Dancer>()
  for y, row in picture.split('/').list() {
    for x, initial in row.char_list() {
      if Performer.all.first_where(who => who.initial == initial) is some(who) {
        dancers.push(Dancer { who, square: Square { x: left + x, y: top + y } })
      }
    }
  }

  dancers
}

test "a formation counts anywhere, facing any of the eight ways" {
  picture =
    each("B../CGI", "CB/G./I.", "IGC/..B", ".I/.G/BC", "..B/IGC", "I./G./CB", "CGI/B..", "BC/.G/.I")
  expect hook.is_shown_by(standing(picture, each(-7, 0, 1000), each(0, 3)))
}

test "another shape, a stretched one, or the wrong number of dancers doesn't count" {
  picture =
    each(".B./CGI", "BCGI", "B.../.CGI", "B..../C.G.I", "CGI", "B.../CGIK", "B..../CGI.K", "")
  expect not hook.is_shown_by(standing(picture))
}

test "a mark with a height takes either dancer of that height, and no other" {
  expect stairs.is_shown_by(standing(each("GCB", "IKL", "G/K/B")))
  expect not stairs.is_shown_by(standing(each("CGB", "GBC", "GCK")))
}

test "a dancer may be giving an arm, but not ducking" {
  var dancers = standing("GCB")
  dancers[0].pose = :steadying
  expect stairs.is_shown_by(dancers)
  dancers[1].pose = :ducking
  expect not stairs.is_shown_by(dancers)
}

// The distances within a group, which don't depend on where it stands or which way it faces. For
// three dancers of different heights, they also settle its shape.
fn distances(squares: [Square]) -> List<Int> {
  squares.flat_map(a => squares.map(b => (a.x - b.x).pow(2) + (a.y - b.y).pow(2)))
}

test "three dancers match a formation exactly when they're the same distances apart" {
  grid = List.filled_by(16, i => Square { x: i % 4, y: i / 4 })
  formation = Formation.from_picture("Trio", each("234", "2../.34", "2./3./.4", "2.3/.4."))
  expected = distances(formation.marks.map(mark => mark.square))
  for gus in grid {
    for cal in grid {
      for bea in grid {
        dancers = [
          Dancer { who: :bea, square: bea },
          Dancer { who: :gus, square: gus },
          Dancer { who: :cal, square: cal },
        ]
        expect formation.is_shown_by(dancers) == (distances([gus, cal, bea]) == expected)
      }
    }
  }
}
