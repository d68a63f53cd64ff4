// A sitting at the game: a parade on each route, the best that each has gone, and what's on screen.
import ./game { Game, is_fresh }
import ./parade { Parade, has_taken_over, is_as_good, would_lose_a_turn }
import ./replay { Replay, has_just_begun }
import ./route { Route }

pub type Screen = menu | playing | replay(Replay)

// `best` is the best parade that has been finished on this route. It's shared, since the screen
// copies the whole app at every key.
pub data Entry { game: Game, best: Frozen<Parade>? = none }

// The entry's parades are on this route, and its best one is finished.
pub spec fn is_on(entry: Entry, route: Route) -> Bool {
  identical(entry.game.parade.route, route)
    and if entry.best is some(best) { identical(best.route, route) and best.is_finished() }
}

pub fn Entry.stars(self) -> Size {
  if @best is some(best) { best.stars() } else { 0 }
}

// A save is `due` from a change until it's been tried, which is before the screen is next painted.
pub type Saving = done | due | failed

pub data App {
  entries: List<Entry>,
  chosen: Size = 0,
  // The route where a turn was last played, taken back or redone, or a replay taken over.
  last_walked: Size = 0,
  saving: Saving = :done,
  // The name under which a damaged save was kept, as this sitting began.
  damaged_copy: Text? = none,
  has_named_copy: Bool = false,
  screen: Screen = :menu,
  shows_help: Bool = false,
  // The player has asked for the chosen route's best parade, and it has none.
  says_no_best: Bool = false,
}

pub fn App.new(routes: [Route]) -> App {
  claim result.entries.size == routes.size and every at in 0..routes.size {
    entry = result.entries[at]
    is_on(entry, routes[at])
      and entry.game.parade.turns() == 0
      and entry.best is none
      and entry.stars() == 0
  }

  App { entries: routes.map(route => Entry { game: Game(route) }) }
}

pub fn App.choose_next(edit self, offset: Int) {
  claim identical(@entries, old @entries) and @chosen < @entries.size

  @chosen = (@chosen + offset).floor_mod(@entries.size)
  @says_no_best = false
}

// Notes that a turn was played, taken back or redone on the chosen route, or a replay taken over.
pub fn App.note_change(edit self) {
  claim identical(self, App { ..old self, last_walked: old @chosen, saving: :due })

  @last_walked = @chosen
  @saving = :due
}

pub fn App.is_unsaved(self) -> Bool { @saving is not :done }

pub fn App.watch_rehearsal(edit self) {
  require @chosen < @entries.size
  claim identical(self, App { ..old self, screen: @screen })
  claim @screen is :replay(replay)
    and replay.kind is :rehearsal
    and identical(replay.parade.route, @entries[@chosen].game.parade.route)

  @screen = :replay(Replay(Parade.rehearsed(@entries[@chosen].game.parade.route), :rehearsal))
}

pub fn App.watch_best(edit self) {
  require @chosen < @entries.size
  claim if @entries[@chosen].best is some(best) {
    identical(self, App { ..old self, screen: @screen })
      and @screen is :replay(replay)
      and replay.kind is :best
      and has_just_begun(replay, best)
  } else {
    identical(self, App { ..old self, says_no_best: true })
  }

  match @entries[@chosen].best {
    some(best) => @screen = :replay(Replay(best.value, :best))
    none => @says_no_best = true
  }
}

// Replays the chosen parade if it has just finished, keeps it if it's the best so far, and clears
// its route for another try.
pub fn App.replay_if_finished(edit self) {
  require @chosen < @entries.size
  spec before = old @entries[@chosen]
  spec walked = before.game.parade
  claim @chosen == old @chosen and @entries.size == (old @entries).size
  claim every at in 0..@entries.size {
    at == @chosen or identical(@entries[at], (old @entries)[at])
  }

  claim if walked.is_finished() {
    Entry { game, best } = @entries[@chosen]
    @screen is :replay(replay)
      and replay.kind is :just_finished(is_new_best)
      and has_just_begun(replay, walked)
      and is_new_best == not (before.best is some(earlier) and is_as_good(earlier, walked))
      and best is some(kept)
      and (if is_new_best { identical(kept.value, walked) } else { identical(best, before.best) })
      and identical(game.parade.route, walked.route)
      and game.parade.turns() == 0
      and game.parade.turns_waiting() == 0
      and is_fresh(game)
  } else {
    identical(self, old self)
  }

  // The best parade never gets worse, and the stars never fall.
  claim if before.best is some(earlier) {
    @entries[@chosen].best is some(best) and is_as_good(best, earlier)
  }

  claim if is_on(before, walked.route) {
    is_on(@entries[@chosen], walked.route)
      and @entries[@chosen].stars() == max(before.stars(), walked.stars())
  }

  edit entry = @entries[@chosen]
  if not entry.game.parade.is_finished() { return }
  is_new_best = if entry.best is some(best) { entry.game.parade.beats(best) } else { true }
  if is_new_best { entry.best = Frozen.of(entry.game.parade) }
  @screen = :replay(Replay(entry.game.parade, :just_finished(is_new_best)))
  entry.game = Game(entry.game.parade.route)
}

// Plays on from the replay's turn on show, unless that's the finish or the route would lose a turn.
pub fn App.take_over(edit self) {
  require @chosen < @entries.size
  spec own = (old @entries[@chosen]).game.parade
  claim @chosen == old @chosen and @entries.size == (old @entries).size
  claim every at in 0..@entries.size {
    at == @chosen or identical(@entries[at], (old @entries)[at])
  }

  claim if old @screen is :replay(watched) {
    on_show = watched.parade.up_to(watched.turn)
    game = @entries[@chosen].game
    if on_show.is_finished() {
      identical(self, old self)
    } else if would_lose_a_turn(own, on_show) {
      identical(self, App { ..old self, screen: @screen })
        and @screen is :replay(paused)
        and paused.turn == watched.turn
        and paused.refusal is not :absent
        and not paused.is_playing
    } else {
      has_taken_over(own, on_show, game.parade)
        and is_fresh(game)
        and @screen is :playing
        and @last_walked == @chosen
        and @saving is :due
        and if identical(own.route, on_show.route) { not game.parade.is_finished() }
    }
  } else {
    identical(self, old self)
  }

  // No route loses a turn, and none has a different best parade or stars.
  claim every at in 0..@entries.size {
    before = (old @entries)[at]
    turns = before.game.parade.history
    @entries[at].game.parade.history.first_items(turns.size) == turns
      and identical(@entries[at].best, before.best)
      and @entries[at].stars() == before.stars()
  }

  :replay(replay) = edit @screen else return
  shown = replay.parade.up_to(replay.turn)
  if shown.is_finished() { return }
  taken = @entries[@chosen].game.parade.taking_over(shown) else return replay.refuse_takeover()
  @play_on(taken)
}

// Takes over in place of the route's own turns, if the player has seen that they'd be lost.
pub fn App.take_over_anyway(edit self) {
  require @chosen < @entries.size
  claim @chosen == old @chosen and @entries.size == (old @entries).size
  claim if old @screen is :replay(watched)
      and watched.refusal is :seen
      and not watched.parade.up_to(watched.turn).is_finished() {
    game = @entries[@chosen].game
    identical(game.parade, watched.parade.up_to(watched.turn))
      and game.parade.turns_waiting() == 0
      and is_fresh(game)
      and @screen is :playing
      and @last_walked == @chosen
      and @saving is :due
  } else {
    identical(self, old self)
  }

  // No other route loses a turn, and none has a different best parade or stars.
  claim every at in 0..@entries.size {
    before = (old @entries)[at]
    (at == @chosen or identical(@entries[at], before))
      and identical(@entries[at].best, before.best)
      and @entries[at].stars() == before.stars()
  }

  :replay(replay) = @screen else return
  if replay.refusal is not :seen { return }
  shown = replay.parade.up_to(replay.turn)
  if not shown.is_finished() { @play_on(shown) }
}

fn App.play_on(edit self, take taken: Parade) {
  @entries[@chosen].game = Game.resumed(taken)
  @screen = :playing
  @note_change()
}

// Notes that the next keys were pressed with the screen as it is now.
pub fn App.note_keys_arrived(edit self) {
  claim identical(self, App { ..old self, screen: @screen })

  :replay(replay) = edit @screen else return
  replay.note_keys_arrived(is_covered: @shows_help)
}

// Goes back to the menu. After the replay that follows a finish, that offers the next route.
pub fn App.leave(edit self) {
  claim identical(@entries, old @entries) and @screen is :menu
  claim (old @screen is :replay(watched) and watched.kind is :just_finished(_))
    or @chosen == old @chosen

  if @screen is :replay(replay) and replay.kind is :just_finished(_) { @choose_next(1) }
  @screen = :menu
  @says_no_best = false
}
