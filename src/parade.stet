// A walk down one route, with every turn kept so that it can be undone, redone or replayed.
import ./dancer { Dancer }
import ./judging { Award, has_every_award, has_scored, is_judged }
import ./route { Route, on_offer }
import ./turn {
  Order, Refusal, Troupe, all_obeyed, has_the_same_cast, keeps_the_rules, landings, nobody_jumps,
  nobody_swaps,
}

// How things stand between two turns.
pub data Scene { troupe: Troupe, awards: Set<Award> }

pub type Parade {
  pub readonly route: Route,
  // The start, and the scene after each turn, including the turns that have been taken back.
  // They're shared, since the screen copies the whole game at every key.
  pub readonly history: List<Frozen<Scene>>,
  // The troupe's place in the history. The turns after it are waiting to be redone.
  position: Size = 0,
}
  claim @position < @history.size
  claim @history[0].troupe == @route.troupe and @history[0].awards.is_empty()
  claim every i in 1..@history.size { follows(@route, @history[i - 1], @history[i]) }
  claim every scene in @history {
    is_behind_the_ropes(@route, scene.awards, scene.troupe.dancers)
  }
  claim every scene in @history {
    has_the_same_cast(@route.troupe.dancers, scene.troupe.dancers)
  }
  claim every method { identical(@route, old @route) }
  claim every method except [play] { identical(@history, old @history) }

spec fn follows(route: Route, before: Scene, after: Scene) -> Bool {
  nobody_jumps(before.troupe.dancers, after.troupe.dancers)
    and nobody_swaps(before.troupe.dancers, after.troupe.dancers)
    and every dancer in after.troupe.dancers { turn.has_room(dancer, route.street) }
    and is_behind_the_ropes(route, before.awards, after.troupe.dancers)
    and is_judged(route.stands, after.troupe.dancers, before.awards, after.awards)
}

// Nobody is past a stand that hasn't seen a formation.
spec fn is_behind_the_ropes(route: Route, awards: Set<Award>, dancers: [Dancer]) -> Bool {
  every at in 0..route.stands.size {
    has_scored(awards, at)
      or every dancer in dancers { dancer.square.x <= route.stands[at].last_column }
  }
}

// Says whether these orders may be played in this scene. The ropes are stated from the stands, and
// not by `Scene.rope`, so that a slip there can't excuse a refusal.
pub spec fn allows(route: Route, scene: Scene, orders: [Order]) -> Bool {
  dancers = scene.troupe.dancers
  if orders.size != dancers.size { return false }
  landed = landings(dancers, orders)
  keeps_the_rules(dancers, landed, route.street)
    and is_behind_the_ropes(route, scene.awards, landed)
}

// Says whether these orders really have this fault. A rope has to be a stand's own, as in `allows`.
spec fn has_fault(route: Route, scene: Scene, orders: [Order], reason: Refusal) -> Bool {
  dancers = scene.troupe.dancers
  if orders.size != dancers.size { return false }
  landed = landings(dancers, orders)
  if reason is not :roped_off(_) {
    return turn.is_true(reason, dancers, landed, route.street, route.street.length())
  }

  any at in 0..route.stands.size {
    not has_scored(scene.awards, at)
      and turn.is_true(reason, dancers, landed, route.street, route.stands[at].last_column)
  }
}

// `after` is `before` with one more scene, in which everyone has done as they were told, and with
// nothing to redo.
pub spec fn has_played(before: Parade, orders: [Order], after: Parade) -> Bool {
  identical(after.scenes()[..after.turns()], before.scenes())
    and after.turns_waiting() == 0
    and all_obeyed(before.now().troupe.dancers, orders, after.now().troupe.dancers)
}

// `after` is `before` with its last turn taken back, if it had one.
pub spec fn has_undone(before: Parade, after: Parade) -> Bool {
  identical(after.history, before.history) and after.turns() == max(before.turns() - 1, 0)
}

// One of the turns of `own`, played or waiting, differs from the one that `shown` has in its place.
pub spec fn would_lose_a_turn(own: Parade, shown: Parade) -> Bool {
  any at in 0..min(own.history.size, shown.scenes().size) { own.history[at] != shown.history[at] }
}

// `after` stands as `shown` does, and its only waiting turns are the later ones of `before`.
pub spec fn has_taken_over(before: Parade, shown: Parade, after: Parade) -> Bool {
  after.scenes() == shown.scenes()
    and after.history.size == max(before.history.size, shown.scenes().size)
    and after.history[..before.history.size] == before.history
    and if identical(before.route, shown.route) { identical(after.route, shown.route) }
}

// The parade's history begins with these turns.
pub spec fn has_orders(parade: Parade, turns: [List<Order>]) -> Bool {
  turns.size < parade.history.size and every at in 0..turns.size {
    all_obeyed(parade.history[at].troupe.dancers, turns[at], parade.history[at + 1].troupe.dancers)
  }
}

pub fn Parade.new(take route: Route) -> Parade {
  claim result.history.size == 1 and result.history[0].awards.is_empty()
  claim identical(result.route, old route)

  start = Scene { troupe: route.troupe, awards: Set() }
  Parade { route, history: [Frozen.of(start)] }
}

// Returns the finished parade that the route's rehearsal describes.
pub fn Parade.rehearsed(route: Route) -> Parade {
  claim identical(result.route, route)

  var parade = Parade(route)
  for orders in route.rehearsal {
    parade.play(orders) catch _ { panic("a rehearsal keeps the rules") }
  }

  parade
}

// Returns the parade as it stands, without the turns that are waiting.
pub fn Parade.scenes(self) -> [Frozen<Scene>] { @history[..@position + 1] }

pub fn Parade.now(self) -> read Scene {
  claim @scenes().last() is some(last) and identical(result, last)

  @history[@position]
}

pub fn Parade.turns(self) -> Size {
  claim result == @scenes()[1..].size

  @position
}

pub fn Parade.turns_waiting(self) -> Size {
  claim @scenes().size + result == @history.size

  @history.size - 1 - @position
}

// Returns the orders of every turn, including those that are waiting.
pub fn Parade.orders(self) -> List<List<Order>> {
  claim has_orders(self, result) and result.size == @history.size - 1

  List.filled_by(@history.size - 1, at => orders_between(@history[at], @history[at + 1]))
}

fn orders_between(before: Scene, after: Scene) -> List<Order> {
  proved require nobody_jumps(before.troupe.dancers, after.troupe.dancers)
  claim all_obeyed(before.troupe.dancers, result, after.troupe.dancers)

  List.filled_by(
    before.troupe.dancers.size,
    at => turn.order_between(before.troupe.dancers[at], after.troupe.dancers[at]),
  )
}

pub fn Scene.rope(self, route: Route) -> Size {
  judging.rope(route.stands, @awards, route.street.length())
}

pub fn Scene.points(self, route: Route) -> Int {
  claim result == judging.paid(route.stands, @awards)
  claim 0 <= result <= on_offer(route.stands)
  claim (result == on_offer(route.stands)) == has_every_award(route.stands, @awards)

  proof judging.full_marks_take_every_award(route.stands, @awards)
  judging.points(route.stands, @awards)
}

// Returns the scene that these orders would lead to, or fails with a `Refusal`.
pub fn Parade.preview(self, orders: [Order]) -> Scene {
  claim succeeds == allows(@route, @now(), orders)
  claim if fails Refusal(reason) { has_fault(@route, @now(), orders, reason) }
  claim if succeeds {
    all_obeyed(@now().troupe.dancers, orders, result.troupe.dancers)
      and follows(@route, @now(), result)
      and is_behind_the_ropes(@route, result.awards, result.troupe.dancers)
  }

  now = @now()
  troupe = now.troupe.after(orders, @route.street, now.rope(@route))
  awards = judging.judge(@route.stands, troupe.dancers, now.awards)
  prove every at in 0..@route.stands.size {
    has_scored(awards, at) or not has_scored(now.awards, at)
  }

  Scene { troupe, awards }
}

pub fn Parade.play(edit self, orders: [Order]) {
  require orders.size == @now().troupe.dancers.size
  claim succeeds == allows(@route, old @now(), orders)
  claim if succeeds { has_played(old self, orders, self) } else { identical(self, old self) }

  scene = @preview(orders)
  @history.truncate(@position + 1)
  @history.push(Frozen.of(scene))
  @position += 1
}

// Takes back the last turn, if there is one.
pub fn Parade.undo(edit self) {
  claim has_undone(old self, self)

  if @position > 0 { @position -= 1 }
}

// Takes back every turn.
pub fn Parade.restart(edit self) {
  claim @turns() == 0

  @position = 0
}

// Redoes the earliest turn that's waiting.
pub fn Parade.redo(edit self) {
  require @turns_waiting() > 0
  claim @turns() == old @turns() + 1

  @position += 1
}

// Returns the parade as it stood after that many turns, with none of the later ones.
pub fn Parade.up_to(self, turns: Size) -> Parade {
  require turns <= @turns()
  claim identical(result.route, @route) and identical(result.scenes(), @scenes()[..turns + 1])
  claim result.turns() == turns and result.turns_waiting() == 0

  Parade { route: @route, history: @history[..turns + 1], position: turns }
}

// Returns a parade whose played turns are those of `shown`, with any of this one's that go on from
// there waiting to be redone. Returns none if the two part ways sooner, as turns would be lost.
pub fn Parade.taking_over(self, shown: Parade) -> Parade? {
  claim (result is none) == would_lose_a_turn(self, shown)
  claim if result is some(taken) { has_taken_over(self, shown, taken) }

  common = min(@history.size, shown.scenes().size)
  if @history[..common] != shown.scenes()[..common] { return none }
  if common == @history.size { return shown.up_to(shown.turns()) }
  Parade { ..self, position: shown.turns() }
}

pub fn Parade.is_finished(self) -> Bool {
  spec length = @route.street.length()
  claim result == every dancer in @now().troupe.dancers {
    dancer.square.x == length - 2 or dancer.square.x == length - 1
  }

  // The troupe can't finish without pleasing every stand.
  claim if result {
    every at in 0..@route.stands.size { has_scored(@now().awards, at) }
  }

  @now().troupe.dancers.all(dancer => dancer.square.x >= @route.finish_column())
}

pub fn Parade.points(self) -> Int { @now().points(@route) }

// One star is for finishing, two are for full marks, and three are for full marks within par.
pub fn Parade.stars(self) -> Size {
  claim (result >= 1) == @is_finished()
  claim (result >= 2) == (@is_finished() and has_every_award(@route.stands, @now().awards))
  claim (result == 3) == (result >= 2 and @turns() <= @route.par())
  claim result <= 3

  if not @is_finished() { return 0 }
  if @points() < @route.full_marks() { return 1 }
  if @turns() > @route.par() { 2 } else { 3 }
}

// More points win, and then fewer turns. In a tie, neither beats the other.
pub fn Parade.beats(self, other: Parade) -> Bool {
  claim result == not is_as_good(other, self)

  if @points() == other.points() { @turns() < other.turns() } else { @points() > other.points() }
}

pub spec fn is_as_good(parade: Parade, other: Parade) -> Bool {
  parade.points() >= other.points()
    and (parade.points() > other.points() or parade.turns() <= other.turns())
}

// Up to the turn `last`, the parades have the same places, poses and awards, and so points and
// ropes.
pub spec fn agree_until(last: Int, parade: Parade, other: Parade) -> Bool {
  last < min(parade.history.size, other.history.size) and every at in 0..=last {
    parade.history[at].troupe.dancers == other.history[at].troupe.dancers and every award: Award {
      parade.history[at].awards.has(award) == other.history[at].awards.has(award)
    }
  }
}

pub proof fn orders_decide_the_walk(turns: [List<Order>], parade: Parade, other: Parade) {
  require identical(parade.route, other.route), has_orders(parade, turns), has_orders(other, turns)
  claim agree_until(turns.size, parade, other)

  if turns.size > 0 {
    orders_decide_the_walk(turns[..turns.size - 1], parade, other)
  }
}
