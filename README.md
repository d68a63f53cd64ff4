# Stilts Under the Banners

This is a puzzle game for the terminal. You lead a troupe of stilt dancers down a street that's hung with
low banners, show the judges your formations on the way, and then watch the parade replayed. There are
six streets, called routes, and you can play them in any order.

## Building and starting it
The game is written in Stet. With `stet` on your path, run these two commands in this folder.

    stet build
    tmp/main

It's made for a window of 80 by 24 or more, and asks for one if it has under 80 columns or 23 rows.

## Your first banner
The first time that you start it, the game opens on a menu that points at Ribbon Lane.

1. Press Enter to start that route. `B4` is Bea, on 4 m stilts, and `G2` is Gus, on 2 m stilts.
2. Press `f` to tell both to step ahead, and Enter to move them. They're now in front of a 2 m banner.
3. Press `d` to tell Bea to duck ahead, and Space to tell Gus to give her an arm. Press Enter to move.

The top of the screen now looks like this.

```
 Ribbon Lane                                   Turns 2, par 19   Points 0 of 30
         ━━━━━━━━━━━━━━━━━━━━━═ Judges ══━━━━━━━━━━━━━━━━━━━━━═ End ═━
           ·   ·   ·   2m  ·   ∘   ∘   ∘ ┇ ·   ·   1m  ·   ·   ∘   ∘
                      ░░░                ┇        ░░░
           ·   ·   ·  ▶b_  ·   ∘   ∘   ∘ ┇ ·   ·   1m  ·   ·   ∘   ∘
                     ╱░░░                ┇        ░░░
           ·   ·   G2  2m  ·   ∘   ∘   ∘ ┇ ·   ·   1m  ·   ·   ∘   ∘
         ━━━━━━━━━━━━━━━━━━━━━═══════════━━━━━━━━━━━━━━━━━━━━━═══════━
                              What should Bea do?
╭ Troupe: Bea is under a 2m banner ───╮╭ Judges' stand 1 of 1 ─────────────────╮
│▶b_ Bea 4m  duck here, held by Gus   ││ Pair +10          Slant +20           │
│ G2 Gus 2m  give an arm              ││ ●  ●              ●  ·                │
│                                     ││                   ·  ●                │
```

Bea is the `b_` who is ducking under the banner, and `╱` is Gus's arm. He's short enough to walk under it
on the next turn. The `▶` marks the chosen dancer, who gets your next order, and the troupe's panel names
the banner that the chosen dancer is under. The judges' card shows the formations that they want, and `┇`
is their rope.

## How to play
On each turn, you give the dancers their orders, and press Enter to move them all together. A dancer with
no new order carries on standing, ducking or giving an arm.

- Dancers never share or swap squares.
- Anyone who is taller than a banner has to duck under it. A duck has to end beside a dancer who is
  giving an arm, and diagonals count. That partner stands still and upright, and holds one dancer.
- A rope hangs after each judging stand until the whole troupe stands in front of it in a formation
  from its card, turned or mirrored any way. Each formation on the card earns its points once, and you
  can go back for one that you left out.
- You earn one star for reaching the end, two if you've also shown every formation, and three if you've
  done that in no more turns than the par at the top of the screen.

| Key | What it does |
|-|-|
| Arrows, `.` | Step, or stand |
| `w` `a` `s` `d`, `x` | Duck in that direction, or on the spot |
| Space | Give an arm |
| `f` | Tell everyone to step ahead |
| Tab, Shift-Tab, or an initial | Choose a dancer. An order goes on to the next by itself |
| Enter | Move |
| `u` or Backspace | Take back the orders, or the last turn if none has been given |
| `R` | Take back every turn |
| `r` | Redo a turn that was taken back. Such turns wait until you play another, and the top row counts them |
| `?` | Show the rules |
| `q` or Esc | Go back to the menu |

On the menu, Up and Down choose a route, Enter plays it, and `q` quits. Press `b` to replay the route's
best parade, or `v` to watch its solution. The solution's replay is titled "rehearsal".

## Taking over from a replay
In any replay, Space pauses, Left and Right go turn by turn, and `t` takes over from the turn on show,
unless it's the last. The replay's turns up to there become your played turns. From then on it's a parade
like any other: you can undo to its start, every turn counts toward par, and finishing it earns stars.

The turn on show is the last that the game had sent to your terminal when your key reached it. The game
can't know how late your terminal shows things, so on a slow link that may be later than the one you saw.

`t` never loses turns that you already have on that route, whether played or waiting.
- If yours go the same way as the replay's, any that come after the turn on show wait to be redone.
- If yours have gone another way by then, `t` is refused, and the replay says so. Take over from before
  they part, or press `T` (Shift-T) while that refusal is showing. That drops all of your turns on the route
  for good, and takes over. Your best parade and stars stay.

## Saves
The game saves by itself whenever you play, take back or redo a turn, or take over. Each route keeps its
played turns, those waiting to be redone, and its best parade: the one with the most points, and then the
fewest turns. A route's stars are those of its best parade.

The save is `save.json`, in `$XDG_STATE_HOME/stilts`, or in `$HOME/.local/state/stilts` if that variable
is unset or empty. The game writes nowhere else, and only one copy can run on that folder at a time.

**To start over,** quit the game and delete `save.json`.

- A damaged save is kept in the same folder as `damaged-1.json`, `damaged-2.json` and so on. The game
  then starts afresh, and the menu gives the name. If the game is killed before it can say so, or a failing
  disk hides that the move was made, look for that name in the folder.
- "Not saved" means that your latest turns aren't on disk. You can play on, and the game tries again at
  each turn and when you quit. If it still can't save, it then says why. If it couldn't open your save
  at the start, it leaves that alone, and saves nothing until it's started again.
- If you put another save in the folder during play, the game leaves it for the next start, and you play
  on with "Not saved". Saving goes on if you take it out again.
- **It's safest to quit before you bring a save in.** The game takes a last look just before it puts each
  new save in place, and one that arrives in the instant between the two is lost.

## What's proved
The compiler proves these for any route, and not just the six.

The proofs cover what each action does to the game, and the text of a save. They say nothing about reading
keys, about what's drawn, or about files, so they don't show that a save on disk is safe. Only the last
point under "Loading a save" is about crashes. The others say what's true if the game doesn't crash.

### Moving
- A parade starts with its route's troupe and no points. It keeps that route and those dancers throughout.
- After every turn, each dancer is where you sent them, at most one square away. No two share a square or
  have swapped squares, and nobody is off the street, in an obstacle or upright under too low a banner.
- Every dancer who ducks has a neighbor's arm to themselves. If there's any way to pair the ducks with
  arms, the game finds one.
- A move plays the orders that you gave, unless they change nothing, break one of those rules or pass a
  rope. Then nobody moves, and your orders stay.
- Before you press Enter, the game's check on your orders allows just what the rules allow. If it refuses
  them, its reason is true of the dancers that it names, and it only blames a rope that's still up.

### Judges, points and stars
- A formation is recognized whenever the troupe stands in it, at any place, turned or mirrored, and never
  otherwise.
- You earn a formation exactly when a turn ends with the troupe in it, in front of its stand. Nobody gets
  past a stand, and the parade can't end, until you've earned one there.
- Your points are those of the formations that you've earned, each counted once.
- A parade is finished exactly when the whole troupe is in the last two columns. That earns one star, or
  two with every formation, or three if it's also within par. Par is the solution's length plus a quarter,
  rounded up.

### Undo and redo
- If you've given any order, even one that changes nothing, undo takes back only the orders. Otherwise it
  takes back just the last turn. A restart takes back every turn. Choosing a dancer isn't an order, and
  neither choosing nor ordering changes the parade.
- A redo brings back the earliest waiting turn and drops your orders. If none is waiting, it does nothing.
- If you take back any number of turns, by undo or restart, and redo as many, you have exactly the same
  parade again.
- Playing a turn keeps the turns before it, and forgets those that were waiting. You lose no turn by an
  order, a refused move, an undo, a redo, a restart, going to the menu or choosing another route.

### Best parades and replays
- When you finish, the replay is of your parade just as it stood, and the route goes back to its start
  with nothing to redo.
- That parade becomes the route's best exactly when it's your first, has more points, or has as many in
  fewer turns. So finishing never makes your best parade worse, or costs you a star.
- When you ask for the best parade, that's the one that's replayed. Neither starting nor leaving that
  replay changes any route, or which one is chosen.
- A replay starts at the beginning, goes one turn at a time in either direction, and can start again from
  the end. It never reaches a turn that's waiting to be redone, and never changes the parade. On each
  turn, it picks a dancer to follow who moved or changed pose, if anyone did.

### Taking over
- `t` gives you exactly the replay's parade, up to the turn that the replay has reached, with no orders
  given and the first dancer chosen. Only your own later turns are left waiting. That this is the turn
  that was last drawn is only tested.
- `t` always works, unless the parade has finished by that turn, or your own turns on the route, played
  or waiting, have gone another way by then. In those cases no route changes.
- `t` loses none of your turns, and never finishes a parade for you.
- `T` does nothing unless the game believes that the refusal is on your screen. That it really is there is
  only tested. Then, unless the parade has finished by that turn, `T` gives you exactly the replay's parade
  that far, with nothing waiting, no orders given and the first dancer chosen.
- Neither key changes a best parade, your stars or another route.

### Loading a save
- With no save, every route starts with no stars.
- If a save that the game wrote loads, every route has the same played and waiting turns and the same best
  parade as before, with the same places, poses, points and ropes on each turn. That it does load, and that
  each duck has the same partner, are only tested.
- However a save has been edited or damaged, if it loads, each of its parades begins at its route's start
  and keeps the rules above for moving, ropes and points, and each best parade is finished.
- Nothing in a save can crash the game as it loads. The proof leaves out running out of memory. It also
  leaves out arithmetic on the dancers' places and the depth of the search for partners, which are only
  tested.

## What's only tested
- **The keys.** Tests check what each key does, which dancer or route it chooses, that the game looks for
  the finish after a move, and that the Linux console's Shift-Tab does just what xterm's does.
- **The screens.** The street is read back square by square on every turn of every solution, and so is
  every judges' card. Each arrow, link, refusal and verdict has an example, as do the roster, the menu and
  the view from the curb. Both of the replay's pictures show a dancer who acts, however far off the others
  are, and the chosen dancer's banner can be read without color. From the curb, each banner's lower edge
  is read back on every turn of every solution. Nothing checks the colors themselves, or the wording of
  the tips and the page of rules.
- **Taking over.** Tests check that a replay is of the chosen route when `t` is pressed, and that it
  finishes on its last turn and no sooner. Each earlier turn of every solution is taken over, and compared
  with playing that far. Frames are read back to check that `t` takes the last turn drawn, even after a
  stall or in a burst of keys, and that `T` waits for the refusal to be drawn.
- **A small window.** Tests check that every screen gives way to the request for more room, that keys and
  replays wait, and that all is as it was afterward.
- **Saving.** Tests check that each change is saved before it's shown, where the menu then points, which
  saves count as damaged and how they're set aside, when "Not saved" appears, and that a second copy is
  kept out. The whole program is run on a simulated machine, where it's killed, loses power and has its
  disk fail in the middle of a save. Other saves are brought in between turns and at each step of writing.
  The compiler checks that a file is only ever replaced by a call that looks at it first. Telling the
  game's own save from another is only tested.
- **The six routes.** Tests check that their pictures are read correctly, and that they can be won. Each
  route's solution is typed in key by key, and has to earn three stars and be replayed as it was played.

## What's checked as it runs
The game checks its indexes and arithmetic as it runs. It also checks each route when it's made: the route
has at least one dancer, each starts with room to stand and behind every rope, every stand is before the
finish, and every formation is worth at least a point.

## The code
`stet prove` runs the proofs, and `stet test --scripts` runs the tests. NOTES.md has the rules that a change
has to keep.

| In src/, as `.stet` | What it has |
|-|-|
| main | The command line, the terminal's setup, when to save, and the exit codes |
| street, dancer, route, carnival | The ground, the company, a puzzle, and the six puzzles |
| pairing, turn | Who holds whom, and the rules of a turn |
| formation, judging, parade | Recognizing formations, the stands, and a parade's history |
| game, replay, app | The orders being given, a replay's kind and position, and the whole sitting |
| save, save_folder | A sitting as text, and finding it, loading it or setting it aside |
| own_save, folder_lock | Never writing over another save, and keeping a second copy out |
| view | Which screen is showing, and the keys that lead back from one |
| menu_view, play_view, replay_view, help_view | The four screens and their keys |
| screen_parts, judges_card | The parts that screens share, and the judges' panel |
| board, curbside, palette, wording | The street from above and from the curb, its colors and its messages |
| pacing, key_batches | Keeping keys in step with what's drawn, and cutting them into batches for that |
| shift_tab | The Linux console's spelling of Shift-Tab |

A module's tests are in the `.tests` file of the same name, or in the module itself. The other test files
are these.

| In src/, as `.tests` | What it has |
|-|-|
| takeover, best_parade, small_window, not_saved, damaged_save | The tests of one subject each, across several modules |
| keys, messages | The keys that tests type, with Ribbon Lane's solution, and wording that they expect |
| moves | A helper that plays a turn with no screen |
| player | A helper that plays the screens with no terminal or disk |
| machine | Helpers that run the whole program on a simulated machine |

The script test/run.stet types into the built program on a real terminal.
