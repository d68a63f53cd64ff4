// One turn: every dancer gets an order, and then they all move together or nobody does.
import json { Json }
import ./dancer { Dancer, Performer, Pose }
import ./pairing { Partners, is_pairing, pair_up }
import ./street { Square, Street }

pub table Heading | dx: Int | dy: Int {
  here            | 0       | 0
  up              | 0       | -1
  down            | 0       | 1
  back            | -1      | 0
  ahead           | 1       | 0
}

// A dancer who gives an arm stands still.
pub type Order = step(Heading) | duck(Heading) | arm

pub Order is Json

pub type Refusal =
  | blocked(Performer)
  | too_tall(Performer)
  | roped_off(Performer)
  | shared(Performer, Performer)
  | swapped(Performer, Performer)
  | no_arm(Performer)
  | too_few_arms

pub type Troupe { pub readonly dancers: List<Dancer>, pub readonly partners: Partners }
  claim are_apart(@dancers)
  claim is_pairing(@dancers, @partners)

// Fails if two of the dancers share a square, or if those who duck can't all be held.
pub fn Troupe.new(take dancers: List<Dancer>) -> Troupe {
  claim if succeeds { result.dancers == old dancers }
  claim succeeds == (are_apart(old dancers) and can_be_paired(old dancers))
  claim if fails Refusal(reason) { is_true_of_the_group(reason, old dancers) }

  for i, dancer in dancers {
    if dancers[..i].find_where(other => other.square == dancer.square) is some(j) {
      fail Refusal.shared(dancers[j].who, dancer.who)
    }
  }

  partners = pair_up(dancers) else fail pairing_refusal(dancers)
  Troupe { dancers, partners }
}

fn pairing_refusal(dancers: [Dancer]) -> Refusal {
  alone = dancers.first_where(dancer => {
    dancer.pose == :ducking and not dancers.any(other => pairing.can_hold(other, dancer))
  })

  if alone is some(dancer) { :no_arm(dancer.who) } else { :too_few_arms }
}

pub fn Order.heading(self) -> Heading {
  match self {
    :step(heading) | :duck(heading) => heading
    :arm => :here
  }
}

table pose_for(order: Order) -> Pose {
  :step(_) => :standing
  :duck(_) => :ducking
  :arm     => :steadying
}

// Returns the orders that leave everyone as they are.
pub fn Troupe.holding_orders(self) -> List<Order> {
  claim all_obeyed(@dancers, result, @dancers)

  @dancers.map(dancer => hold(dancer.pose))
}

table hold(pose: Pose) -> Order {
  :standing  => :step(:here)
  :ducking   => :duck(:here)
  :steadying => :arm
}

// Returns the dancer as the order would leave them, whether or not it's allowed.
pub fn obey(dancer: Dancer, order: Order) -> Dancer {
  heading = order.heading()
  square = Square { x: dancer.square.x + heading.dx, y: dancer.square.y + heading.dy }
  Dancer { who: dancer.who, square, pose: pose_for(order) }
}

// Returns the order that took a dancer from `before` to `after`.
pub fn order_between(before: Dancer, after: Dancer) -> Order {
  claim every order: Order {
    if has_obeyed(before, order, after) { result == order }
  }

  heading = heading_of(after.square.x - before.square.x, after.square.y - before.square.y)
  match after.pose {
    :standing => :step(heading)
    :ducking => :duck(heading)
    :steadying => :arm
  }
}

fn heading_of(dx: Int, dy: Int) -> Heading {
  Heading.all.first_where(heading => heading.dx == dx and heading.dy == dy)
    else panic("nobody goes more than one square in a turn")
}

pub fn landings(dancers: [Dancer], orders: [Order]) -> List<Dancer> {
  require orders.size == dancers.size
  claim all_obeyed(dancers, orders, result)

  List.filled_by(dancers.size, i => obey(dancers[i], orders[i]))
}

// Returns the troupe after the turn. Nobody may go past the column `rope`.
pub fn Troupe.after(self, orders: [Order], street: Street, rope: Int) -> Troupe {
  require orders.size == @dancers.size
  claim if succeeds { result.dancers == landings(@dancers, orders) }
  claim succeeds == is_legal(@dancers, landings(@dancers, orders), street, rope)
  claim if fails Refusal(reason) {
    is_true(reason, @dancers, landings(@dancers, orders), street, rope)
  }

  landed = landings(@dancers, orders)
  for dancer in landed {
    if footing_refusal(dancer, street, rope) is some(refusal) { fail refusal }
  }

  if find_swap(@dancers, landed) is some((i, j)) {
    fail Refusal.swapped(landed[i].who, landed[j].who)
  }

  Troupe.new(landed)
}

pub fn footing_refusal(dancer: Dancer, street: Street, rope: Int) -> Refusal? {
  claim (result is none) == (has_room(dancer, street) and dancer.square.x <= rope)

  if dancer.square.x > rope { return :roped_off(dancer.who) }
  match street.ground_at(dancer.square) {
    :blocked => :blocked(dancer.who)
    :banner(clearance) if dancer.who.height > clearance and dancer.pose != :ducking => {
      :too_tall(dancer.who)
    }
    :banner(_) | :open => none
  }
}

fn find_swap(before: [Dancer], after: [Dancer]) -> (Size, Size)? {
  require before.size == after.size
  claim (result is none) == nobody_swaps(before, after)
  claim if result is some((i, j)) { i < j < after.size and have_swapped(before, after, i, j) }

  for j in 0..after.size {
    for i in 0..j {
      if after[i].square == before[j].square and after[j].square == before[i].square {
        return (i, j)
      }
    }
  }

  none
}

// The rules of a turn, as the claims above state them.

spec fn is_legal(before: [Dancer], after: [Dancer], street: Street, rope: Int) -> Bool {
  keeps_the_rules(before, after, street) and every dancer in after { dancer.square.x <= rope }
}

pub spec fn keeps_the_rules(before: [Dancer], after: [Dancer], street: Street) -> Bool {
  are_apart(after)
    and nobody_swaps(before, after)
    and can_be_paired(after)
    and every dancer in after { has_room(dancer, street) }
}

pub spec fn are_apart(dancers: [Dancer]) -> Bool { dancers.all_distinct(dancer => dancer.square) }

pub spec fn nobody_swaps(before: [Dancer], after: [Dancer]) -> Bool {
  before.size == after.size and every j in 0..after.size {
    every i in 0..j {
      after[i].square != before[j].square or after[j].square != before[i].square
    }
  }
}

pub spec fn has_the_same_cast(before: [Dancer], after: [Dancer]) -> Bool {
  before.size == after.size and every i in 0..after.size { after[i].who == before[i].who }
}

// Each dancer is who they were, and has gone one square at most, or none if they're giving an arm.
pub spec fn nobody_jumps(before: [Dancer], after: [Dancer]) -> Bool {
  has_the_same_cast(before, after) and every i in 0..after.size {
    along = (after[i].square.x - before[i].square.x).abs()
    across = (after[i].square.y - before[i].square.y).abs()
    along + across <= if after[i].pose == :steadying { 0 } else { 1 }
  }
}

pub spec fn can_be_paired(dancers: [Dancer]) -> Bool {
  any partners: Partners { is_pairing(dancers, partners) }
}

pub spec fn has_room(dancer: Dancer, street: Street) -> Bool {
  Square { x, y } = dancer.square
  0 <= y < street.rows.size and 0 <= x < street.rows[y].size and match street.rows[y][x] {
    :open => true
    :blocked => false
    :banner(clearance) => dancer.pose == :ducking or dancer.who.height <= clearance
  }
}

pub spec fn all_obeyed(before: [Dancer], orders: [Order], after: [Dancer]) -> Bool {
  before.size == orders.size
    and after.size == orders.size
    and every i in 0..orders.size { has_obeyed(before[i], orders[i], after[i]) }
}

spec fn has_obeyed(before: Dancer, order: Order, after: Dancer) -> Bool {
  after.who == before.who and match order {
    :step(heading) => after.pose == :standing and has_gone(before.square, heading, after.square)
    :duck(heading) => after.pose == :ducking and has_gone(before.square, heading, after.square)
    :arm => after.pose == :steadying and after.square == before.square
  }
}

spec fn has_gone(from: Square, heading: Heading, to: Square) -> Bool {
  match heading {
    :here => to == from
    :up => to.x == from.x and to.y == from.y - 1
    :down => to.x == from.x and to.y == from.y + 1
    :back => to.x == from.x - 1 and to.y == from.y
    :ahead => to.x == from.x + 1 and to.y == from.y
  }
}

// What each refusal tells the player. The dancers that it names really did break that rule.

pub spec fn is_true(
  reason: Refusal,
  before: [Dancer],
  after: [Dancer],
  street: Street,
  rope: Int,
) -> Bool {
  match reason {
    :roped_off(who) => any dancer in after { dancer.who == who and dancer.square.x > rope }
    :blocked(who) => any dancer in after { dancer.who == who and not could_duck(dancer, street) }
    :too_tall(who) => any dancer in after {
      dancer.who == who and not has_room(dancer, street) and could_duck(dancer, street)
    }
    :swapped(a, b) => any j in 0..after.size {
      any i in 0..j {
        after[i].who == a and after[j].who == b and have_swapped(before, after, i, j)
      }
    }
    :shared(_, _) | :no_arm(_) | :too_few_arms => is_true_of_the_group(reason, after)
  }
}

spec fn is_true_of_the_group(reason: Refusal, dancers: [Dancer]) -> Bool {
  match reason {
    :shared(a, b) => any j in 0..dancers.size {
      any i in 0..j {
        dancers[i].who == a and dancers[j].who == b and dancers[i].square == dancers[j].square
      }
    }
    :no_arm(who) => any dancer in dancers { dancer.who == who and ducks_alone(dancer, dancers) }
    :too_few_arms => {
      not can_be_paired(dancers) and every dancer in dancers { not ducks_alone(dancer, dancers) }
    }
    else => false
  }
}

spec fn could_duck(dancer: Dancer, street: Street) -> Bool {
  has_room(Dancer { ..dancer, pose: :ducking }, street)
}

spec fn have_swapped(before: [Dancer], after: [Dancer], i: Int, j: Int) -> Bool {
  0 <= i < j < min(before.size, after.size)
    and after[i].square == before[j].square
    and after[j].square == before[i].square
}

spec fn ducks_alone(dancer: Dancer, dancers: [Dancer]) -> Bool {
  dancer.pose == :ducking and every other in dancers { not pairing.is_support(other, dancer) }
}
