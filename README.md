# Stilts Under the Banners

A puzzle for the terminal. Lead a troupe of stilt dancers down six streets hung with low banners,
show the judges their formations, and then watch the parade replayed.

    stet build
    tmp/main

It's made for a window of 80 by 24 or more, and asks for one if it has under 80 columns or 23 rows.

## How to play
Give each dancer an order, and press Enter to move them all together.

      ·  ▶B4⇒ 2m  ·      Bea, on 4 m stilts, ducks under a 2 m banner,
            ╱░░░         held by Gus's arm.
      ·   G2  2m  ·      Gus is short enough to walk under it next turn.

- Dancers never share or swap squares.
- Anyone who is taller than a banner has to duck under it. A duck has to end beside a dancer who is
  giving an arm, and diagonals count. That partner stands still and upright, and holds one dancer.
- A rope hangs after each judging stand until the whole troupe stands in front of it in a formation
  from its card, turned or mirrored any way. Each formation on the card earns its points once.
- Reaching the end earns one star, with every formation two, and within par as well three.

| Key | What it does |
|-|-|
| Arrows, `.` | Step, or stand |
| `w` `a` `s` `d`, `x` | Duck in that direction, or on the spot |
| Space | Give an arm |
| `f` | Tell everyone to step ahead |
| Tab, Shift-Tab, or an initial | Choose a dancer. An order goes on to the next by itself |
| Enter | Move |
| `u` or Backspace | Take back the orders, or the last turn if none has been given |
| `R` | Take back every turn |
| `r` | Redo a turn that was taken back. Such turns wait until you play another, and the top row counts them |
| `?` | Show the rules |
| `q` or Esc | Go back to the menu, where `q` quits, `b` replays a route's best parade and `v` shows its solution |

To get under the first banner, press Enter to start Ribbon Lane, and then `f`, Enter, `d`, Space, Enter.

## Taking over from a replay
In any replay, Space pauses, Left and Right go turn by turn, and `t` takes over from the turn on show,
unless it's the last. The replay's turns up to there become your played turns. From then on it's a parade
like any other: you can undo to its start, every turn counts toward par, and finishing it earns stars.

The turn on show is the last that the game had sent to your terminal when your key reached it. The game
can't know how late your terminal shows things, so on a slow link that may be later than the one you saw.

`t` never loses turns that you already have on that route, whether played or waiting.
- If yours go the same way as the replay's, any that come after the turn on show wait to be redone.
- If yours have gone another way by then, `t` is refused, and the replay says so. Take over from before
  they part, or press `T` (Shift-T) while that refusal is showing. That drops all of your turns on the route
  for good, and takes over. Your best parade and stars stay.

## Saves
The game saves by itself whenever you play, take back or redo a turn, or take over. Each route keeps its
played turns, those waiting to be redone, and its best parade: the one with the most points, and then the
fewest turns. A route's stars are those of its best parade.

The save is `save.json`, in `$XDG_STATE_HOME/stilts`, or in `$HOME/.local/state/stilts` if that variable
is unset or empty. The game writes nowhere else, and only one copy can run on that folder at a time.

**To start over,** quit the game and delete `save.json`.

- A damaged save is kept in the same folder as `damaged-1.json`, `damaged-2.json` and so on. The game
  then starts afresh, and the menu gives the name. If the game is killed before it can say so, or a failing
  disk hides that the move was made, look for that name in the folder.
- "Not saved" means that your latest turns aren't on disk. You can play on, and the game tries again at
  each turn and when you quit. If it still can't save, it then says why. If it couldn't open your save
  at the start, it leaves that alone, and saves nothing until it's started again.
- If you put another save in the folder during play, the game leaves it for the next start, and you play
  on with "Not saved". Saving goes on if you take it out again.
- **It's safest to quit before you bring a save in.** The game takes a last look just before it puts each
  new save in place, and one that arrives in the instant between the two is lost.

## What's proved
These hold on any route, and not just the six.

- A parade starts with its route's troupe and no points, and stays on that route with those performers.
- After every turn, no two dancers share a square or have swapped squares, each is where their order
  sent them, at most one square away, and nobody is off the street, in an obstacle or upright under a
  banner that's too low.
- Every ducking dancer has a separate neighbor's arm, and a pairing is found whenever one exists.
- A move plays the orders that were given, unless they change nothing, break one of those rules or pass
  a rope. Then nobody moves, and the orders stay.
- The check on your orders before you press Enter allows just what the rules allow. Its reason for refusing
  them is true of the dancers that it names, and a rope is blamed only if a stand still has one up.
- A formation is recognized exactly when the troupe stands in it, at any place, turned or mirrored.
- A formation is credited exactly when a turn ends with it shown in front of its stand. Nobody gets past
  a stand, and the parade can't end, until that stand has credited one.
- The points are those of the credited formations, each counted once.
- A parade is finished exactly when the whole troupe is in the last two columns. That earns one star,
  with every formation two, and within par as well three. Par is the solution's length plus a quarter,
  rounded up.
- Undo takes back only the orders if any has been given, even one that changes nothing, and otherwise
  just the last turn. A restart takes back every turn. Choosing a dancer isn't an order, and neither that
  nor giving one changes the parade.
- A redo brings back the earliest waiting turn and drops the orders. If none is waiting, it changes nothing.
- Taking back any number of turns, by undo or restart, and redoing as many gives exactly the same parade.
- Playing a turn keeps the turns before it, and forgets those that were waiting. An order, a refused move,
  an undo, a redo, a restart, going to the menu and choosing another route lose no turn.
- A finished parade is handed to the replay as it stood. Its route goes back to the start with nothing to
  redo. It becomes the route's best exactly when it's the first, has more points, or has as many in fewer
  turns. So a finish never makes the best parade worse, or lowers the route's stars.
- Watching the best parade hands it to the replay, and neither that nor leaving changes any route or
  which one is chosen.
- The replay starts at the beginning, goes one turn at a time in either direction, never reaches a turn
  that's waiting, can start again from the end, and never changes the parade. On each turn, it picks a
  dancer to follow who moved or changed pose, if anyone did.
- Taking over by `t` gives exactly the replay's parade up to the turn that the replay has reached, with no orders
  given and the first dancer chosen. Only your own later turns are left waiting. That this is the turn
  that was last drawn is only tested.
- `t` always works, unless the parade has finished by that turn, or your own turns on the route,
  played or waiting, have gone another way by then. In those cases no route changes.
- `t` loses no turn, and changes no best parade, no stars and no other route. It never finishes a parade
  for you.
- `T` changes nothing unless a refusal stands and has been noted as showing. Then, short of the finish, it
  gives exactly the replay's parade up to that turn, with nothing waiting, no orders given and the first
  dancer chosen. It changes no best parade, no stars and no other route. That the note matches the screen
  is only tested.
- With no save, every route starts with no stars.
- If a save that the game wrote loads, every route has the same played and waiting turns and the same best
  parade, with the same places, poses, points and ropes on each turn. That it does load, and that each duck
  has the same partner, are only tested.
- Whatever a save contains, if it loads, each of its parades begins at its route's start and keeps the
  rules above for moving, ropes and points, and each best parade is finished.
- Nothing in a save can crash the game as it loads. The proof leaves out arithmetic on the dancers' places
  and the depth of the search for partners, which are only tested, and running out of memory.

The proofs cover what each action does to the game, and the text of a save. They say nothing about reading
keys, about what's drawn, or about files, so they don't show that a save on disk is safe. Only the last
rule above is about crashes. The others say what's true if the game doesn't crash.

## What's only tested
- **The keys:** which method each one calls, which dancer or route it chooses, that the game looks
  for the finish after a move, and that the Linux console's Shift-Tab does just what xterm's does.
- **The screens.** The street is read back square by square on every turn of every solution, and so is
  every judges' card. Each arrow, link, refusal and verdict has an example, as do the roster, the menu and
  the view from the curb. Both of the replay's pictures show a dancer who acts, however far off the others
  are, and the chosen dancer's banner can be read without color. From the curb, each banner's lower edge
  is read back on every turn of every solution. Nothing checks the colors themselves, or the wording of
  the tips and the page of rules.
- **Taking over:** that a replay is of the chosen route when `t` is pressed, and finishes on its last turn
  and no sooner. Each earlier turn of every solution is taken over, and compared with playing that far.
  Frames are read back to check that `t` takes the last turn drawn, even after a stall or in a burst of keys,
  and that `T` waits for the refusal to be drawn.
- **A small window:** that every screen gives way to the request, that keys and replays wait, and that
  all is as it was afterward.
- **Saving:** that each change is saved before it's shown, where the menu then points, which saves count as
  damaged, setting them aside, "Not saved", and keeping a second copy out. The whole program is run on a
  simulated machine, where it's killed, loses power and has its disk fail in the middle of a save. Other
  saves are brought in between turns and at each step of writing. The compiler checks that a file is only
  ever replaced by a call that looks at it first. Telling the game's own save from another is only tested.
- **The six routes:** reading their pictures, and that they can be won. Each route's solution is typed in
  key by key, and has to earn three stars and be replayed as it was played.

## What's checked as it runs
Indexes and arithmetic. A route is also checked when it's made: it has at least one dancer, each starts
with room to stand and behind every rope, every stand is before the finish, and every formation is worth
at least a point.

## The code
| In src/ | What it has |
|-|-|
| street, dancer, route, carnival | The ground, the company, a puzzle, and the six puzzles |
| pairing, turn | Who holds whom, and the rules of a turn |
| formation, judging, parade | Recognizing formations, the stands, and a parade's history |
| game, replay, app | The orders being given, the replay's position, and the menu's state |
| save, save_folder | A sitting as text, and the folder that keeps it |
| view and the `_view` files | The screens and their keys |
| terminal_tap | What passes between the terminal and the screens' library |
| board, curbside, palette, wording | The street from above and from the curb, its colors and its messages |
