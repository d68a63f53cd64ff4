// One puzzle: a street, the troupe at its start, and the judging stands along it.
import ./dancer { Dancer, Performer }
import ./formation { Formation }
import ./street { Square, Street }
import ./turn { Order, Troupe, footing_refusal }

// Every figure is worth something, or full marks could be had without showing them all.
pub type Points = Size where it > 0
pub data Figure { formation: Formation, points: Points }

// The judges watch these columns, and pay for the figures on their card. A rope hangs after the
// last column until they've seen one.
pub data Stand { first_column: Size, last_column: Size, card: List<Figure> }

pub data Route {
  name: Text,
  tip: Text,
  street: Street,
  troupe: Troupe,
  stands: List<Stand>,
  rehearsal: List<List<Order>>,  // The turns of one parade that earns full marks.
}
  where troupe.dancers.size > 0,
    every dancer in troupe.dancers { footing_refusal(dancer, street, street.length()) is none },
    every stand in stands {
      stand.last_column < street.length() - finish_width
        and every dancer in troupe.dancers { dancer.square.x <= stand.last_column }
    }

// The finish is the last two columns, which have room for the whole company.
const finish_width = 2

// The picture is a street's, with each dancer's initial on the square where they start. The
// rehearsal is for `read_turns`.
pub fn Route.new(
  name: Str,
  tip: Str,
  picture: Str,
  take stands: List<Stand>,
  rehearsal: Str = "",
) -> Route {
  var ground = copy picture, dancers = List<Dancer>()
  for who in Performer.all {
    for y, line in picture.lines() {
      if line.char_list().find(who.initial) is some(x) {
        dancers.push(Dancer { who, square: Square { x, y } })
      }
    }

    ground = ground.replace("{who.initial}", ".")
  }

  troupe = Troupe.new(dancers) catch _ { panic("each initial has a square to itself") }
  street = Street.from_picture(ground)
  Route { name, tip, street, troupe, stands, rehearsal: read_turns(rehearsal) }
}

// The text has a word for each turn, in which each dancer has a symbol that `read_order` knows.
pub fn read_turns(text: Str) -> List<List<Order>> {
  text.words().map(word => word.char_list().map(read_order))
}

fn read_order(symbol: Char) -> Order {
  match symbol {
    '.' => :step(:here)
    '^' => :step(:up)
    'v' => :step(:down)
    '<' => :step(:back)
    '>' => :step(:ahead)
    'x' => :duck(:here)
    'w' => :duck(:up)
    's' => :duck(:down)
    'a' => :duck(:back)
    'd' => :duck(:ahead)
    '+' => :arm
    else => panic("a rehearsal has an unknown symbol")
  }
}

pub fn Route.finish_column(self) -> Int { @street.length() - finish_width }

// The rehearsals were found by a search and are hard to match, so par allows a quarter more turns.
pub fn Route.par(self) -> Size {
  claim 4 * (result - 1) < 5 * @rehearsal.size <= 4 * result

  @rehearsal.size + @rehearsal.size.ceil_div(4)
}

pub fn Stand.covers(self, column: Int) -> Bool { @first_column <= column <= @last_column }

pub fn Route.full_marks(self) -> Int {
  claim result == on_offer(@stands)

  @stands.sum(stand => stand.card.sum(figure => figure.points))
}

pub spec fn on_offer(stands: [Stand]) -> Int { stands.sum(stand => worth(stand.card)) }

pub spec fn worth(card: [Figure]) -> Int { card.sum(figure => figure.points) }

test "a picture places the troupe, in the company's order, on open ground" {
  route = Route.new("Lane", "", ".G2..\nB.#..", [])
  expect route.troupe.dancers == [
    Dancer { who: :bea, square: Square { x: 0, y: 1 } },
    Dancer { who: :gus, square: Square { x: 1, y: 0 } },
  ]
  expect route.street == Street.from_picture("..2..\n..#..") and route.finish_column() == 3
}

test "a rehearsal has a word for each turn, and a symbol for each order" {
  expect Route.new("Lane", "", "B..", [], ".^v<>\nxwsad +").rehearsal == [
    [:step(:here), :step(:up), :step(:down), :step(:back), :step(:ahead)],
    [:duck(:here), :duck(:up), :duck(:down), :duck(:back), :duck(:ahead)],
    [:arm],
  ]
}
