# Notes

## Open questions about the spec
- **Does "alongside" include diagonals?** Here it does. An arm reaches the eight squares around it,
  and has to reach the square where the ducking dancer *lands*. Without diagonals, nobody could be
  first under a banner that's too low for the whole troupe.
- **Is any upright neighbor enough?** Here the partner has to spend the turn on a steadying arm, and
  stands still to give it. Otherwise that order would have no use.
- **Is a mirror image the same formation, facing another way?** Here it is.
- **Should a restart or an undo be reversible?** Here `R` drops the parade at once, and there's no
  redo. `R` could ask first.
- **Should stars outlast the program?** Here nothing is saved. They could be kept in a file.
- **What should a window under 80 by 24 do?** Here the game goes on, and cuts off part of the judges'
  card, the roster or the keys. It could ask for a larger window.

## Rules that must always hold
1. Two dancers never share a square, and never swap squares.
2. Every ducking dancer has an upright neighbor's arm, and no arm holds two dancers.
3. A turn that keeps the rules is never refused. If the ducks can be paired with arms at all, the
   program pairs them.
4. Nobody goes more than one square in a turn, walks through an obstacle or off the street, or stands
   upright under a banner that's too low for them.
5. A formation is recognized wherever it stands and whichever way it faces, and nothing else is
   taken for it.
6. Nobody gets past a judging stand until the troupe has shown it a formation, and a formation is
   paid for once at each stand.
7. The replay is the parade that was walked, and every route can be finished with full marks.

## Other rules
- A refused turn moves nobody and isn't counted. The orders stay, to be mended.
- A turn in which nobody has a new order isn't played.
- Once any order has been given toward a turn, even one that changes nothing, undo takes back only the
  orders. Choosing a dancer isn't an order.
- A dancer with no new order carries on as they are: standing, ducking or giving an arm.
- A dancer may step onto a square that another is leaving, and four may turn in a ring.
- A duck can be made in the open too, and still needs an arm.
- A dancer who is giving an arm counts toward a formation, and one who is ducking doesn't.
- A stand judges after every turn, so the troupe can come back for a formation that it left out.
- The card on show is that of the first stand that has points left and that someone hasn't passed.
  The screen says that the judging is over only when every formation has been shown.
- The game doesn't look for dead ends. None is known on the six routes, and undo would be the way out.
- The parade ends as soon as the whole troupe is in the last two columns.
- Enter leaves a replay only on its last turn. `q` and Esc leave it at any time.
- If the troupe is too spread out to show, the replay follows the first dancer who moved or changed
  pose on that turn.
- The troupe's panel names the banner that the chosen dancer is under.
- Par is the length of the route's own solution, plus a quarter, rounded up.
- Every route is open from the start, and keeps its unfinished parade and its best stars until the
  program ends.
- The exit code is 0 after `q`, 130 after Ctrl-C, and 1 if there's no terminal.
