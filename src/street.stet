// The ground that the troupe walks on: a grid of squares, some blocked and some under banners.

// `x` grows along the parade's route, and `y` grows down the screen.
pub data Square { x: Int, y: Int }

// In whole meters.
pub type Height = Int where 1 <= it <= 4

// A banner holds the height of the tallest dancer who can stand under it.
pub type Ground = open | blocked | banner(Height)

pub type Street { pub readonly rows: List<List<Ground>> }

// Reads one of the game's own pictures, in which `.` is open, `#` is blocked and a digit is a
// banner.
pub fn Street.from_picture(picture: Str) -> Street {
  Street { rows: picture.lines().map(line => line.char_list().map(read_ground)) }
}

fn read_ground(mark: Char) -> Ground {
  match mark {
    '.' => :open
    '#' => :blocked
    '1' => :banner(1)
    '2' => :banner(2)
    '3' => :banner(3)
    else => panic("a street's picture has an unknown mark")
  }
}

pub fn Street.length(self) -> Size {
  claim every row in @rows { row.size <= result }
  claim result == 0 or any row in @rows { row.size == result }

  @rows.map(row => row.size).max() else 0
}

// Everything outside the street is blocked.
pub fn Street.ground_at(self, square: Square) -> Ground {
  row = @rows.get(square.y) else return :blocked
  row.get(square.x) else :blocked
}

test "a picture gives the ground, and the street has walls all round" {
  street = Street.from_picture(".2#\n1.3")
  expect street.length() == 3
  expect street.ground_at(Square { x: 0, y: 0 }) == :open
  expect street.ground_at(Square { x: 1, y: 0 }) == :banner(2)
  expect street.ground_at(Square { x: 2, y: 0 }) == :blocked
  expect street.ground_at(Square { x: 0, y: 1 }) == :banner(1)
  expect street.ground_at(Square { x: 2, y: 1 }) == :banner(3)
  expect street.ground_at(Square { x: each(-1, 3), y: 0 }) == :blocked
  expect street.ground_at(Square { x: 0, y: each(-1, 2) }) == :blocked
}
