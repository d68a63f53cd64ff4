// A set formation, and how to tell that the troupe is standing in it.
import ./dancer { Dancer }
import ./street { Height, Square }

// A place in a formation. One with no height takes any dancer.
pub data Mark { square: Square, height: Height? }

pub type Marks = List<Mark> where it.size > 0
pub data Formation { name: Text, marks: Marks }

// Reads one of the game's own pictures, whose rows are separated by `/`. A `.` is a gap, an `o` is
// a place for anyone, and a digit is a place for a dancer of that height.
pub fn Formation.from_picture(name: Str, picture: Str) -> Formation {
  var marks = List<Mark>()
  for y, line in picture.split('/').list() {
    for x, symbol in line.char_list() {
      if symbol != '.' {
        marks.push(Mark { square: Square { x, y }, height: read_height(symbol) })
      }
    }
  }

  Formation { name, marks }
}

fn read_height(symbol: Char) -> Height? {
  if symbol == 'o' { return none }
  Height(symbol.to_digit(10) else panic("a formation's picture has an unknown symbol"))
}

// Where a step to the right of a formation's picture, and a step down it, lead on the street.
pub table Facing | right_x: Int | right_y: Int | down_x: Int | down_y: Int {
  north          | 1            | 0            | 0           | 1
  east           | 0            | 1            | -1          | 0
  south          | -1           | 0            | 0           | -1
  west           | 0            | -1           | 1           | 0
  north_mirrored | -1           | 0            | 0           | 1
  east_mirrored  | 0            | -1           | -1          | 0
  south_mirrored | 1            | 0            | 0           | -1
  west_mirrored  | 0            | 1            | 1           | 0
}

// The table has every way to turn or mirror the grid, and nothing that would bend a formation.
pub proof fn facings_are_the_rigid_motions(right: Square, down: Square) {
  claim are_unit_axes(right, down) == any facing in Facing.all {
    facing.right_x == right.x
      and facing.right_y == right.y
      and facing.down_x == down.x
      and facing.down_y == down.y
  }
}

// Each is one square long, and they're at right angles.
spec fn are_unit_axes(right: Square, down: Square) -> Bool {
  right.x.abs() + right.y.abs() == 1
    and down.x.abs() + down.y.abs() == 1
    and right.x * down.x + right.y * down.y == 0
}

// Says whether the whole troupe stands in this formation, anywhere and facing any way.
pub fn Formation.is_shown_by(self, dancers: [Dancer]) -> Bool {
  claim result == stands_in(dancers, self)

  // Somebody has to be on the first mark, so those are the only places worth trying.
  prove every facing: Facing, anchor: Square {
    if stands_at(dancers, @marks, facing, anchor) {
      Facing.all.has(facing) and any dancer in dancers { dancer.square == anchor }
    }
  }

  Facing.all.any(facing => dancers.any(dancer => fits(dancers, @marks, facing, dancer.square)))
}

// `anchor` is where the first mark goes.
fn fits(dancers: [Dancer], marks: Marks, facing: Facing, anchor: Square) -> Bool {
  claim result == stands_at(dancers, marks, facing, anchor)

  placed = marks.map(mark => {
    right = mark.square.x - marks[0].square.x
    down = mark.square.y - marks[0].square.y
    x = anchor.x + right * facing.right_x + down * facing.down_x
    y = anchor.y + right * facing.right_y + down * facing.down_y
    Mark { square: Square { x, y }, height: mark.height }
  })

  placed.all(mark => dancers.any(dancer => fills(dancer, mark)))
    and dancers.all(dancer => placed.any(mark => fills(dancer, mark)))
}

fn fills(dancer: Dancer, mark: Mark) -> Bool {
  dancer.square == mark.square
    and dancer.pose != :ducking
    and (mark.height is none or mark.height == dancer.who.height)
}

// What it means to stand in a formation, as the claims above state it.

pub spec fn stands_in(dancers: [Dancer], formation: Formation) -> Bool {
  any facing: Facing, anchor: Square { stands_at(dancers, formation.marks, facing, anchor) }
}

// Every mark has a dancer, and every dancer has a mark.
spec fn stands_at(dancers: [Dancer], marks: [Mark], facing: Facing, anchor: Square) -> Bool {
  marks.size > 0
    and every mark in marks {
      any dancer in dancers { is_on(dancer, mark, marks[0], facing, anchor) }
    }
    and every dancer in dancers {
      any mark in marks { is_on(dancer, mark, marks[0], facing, anchor) }
    }
}

spec fn is_on(dancer: Dancer, mark: Mark, first: Mark, facing: Facing, anchor: Square) -> Bool {
  right = mark.square.x - first.square.x
  down = mark.square.y - first.square.y
  dancer.pose is :standing | :steadying
    and if mark.height is some(height) { dancer.who.height == height } else { true }
    and dancer.square.x - anchor.x == right * facing.right_x + down * facing.down_x
    and dancer.square.y - anchor.y == right * facing.right_y + down * facing.down_y
}
