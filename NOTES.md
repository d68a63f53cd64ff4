# Notes

## Open questions about the spec
None.

## Rules that must always hold
1. Two dancers never share a square, and never swap squares.
2. Every ducking dancer has an upright neighbor's arm, and no arm holds two dancers.
3. A turn that keeps the rules is never refused. If the ducks can be paired with arms at all, the
   program pairs them.
4. Nobody goes more than one square in a turn, walks through an obstacle or off the street, or stands
   upright under a banner that's too low for them.
5. A formation is recognized wherever it stands and whichever way it faces, and nothing else is
   taken for it.
6. Nobody gets past a judging stand until the troupe has shown it a formation, and a formation is
   paid for once at each stand.
7. The replay is the parade as it stood at the finish, with no turn that was taken back and not
   redone.
8. Every route can be finished with full marks.
9. Taking back any number of turns, by undo or restart, and redoing as many gives exactly the parade
   that there was: places, poses, points, ropes and turns.
10. No turn that was played is lost until the player plays another in place of it or of an earlier
    one, finishes the parade, or presses `T` while the warning that it would be lost is showing.
11. Quitting and starting again gives back every route exactly as it was last saved: places, poses,
    points, ropes, played and waiting turns, and best parade.
12. Whatever a save contains, loading it never crashes the game, and never gives a position, points or
    stars that legal turns from the route's start don't earn.
13. A route's best parade never gets worse through play, and its stars never fall.
14. Every turn that's played, taken back or redone, every takeover and every finish is saved before the
    screen shows it, or else the screen says "Not saved". There's never half a save.
15. The game never writes over any save but the one that this sitting last loaded or wrote, not even a
    damaged one, and never moves one without saying where.
16. A parade that's taken over is exactly the one that was last drawn, up to that turn: places, poses,
    points, ropes and turns.
17. Taking over never by itself earns a star or changes a best parade.

## Other rules
- An arm reaches the eight squares around it, and has to reach the square where the duck ends.
- A refused turn moves nobody and isn't counted. The orders stay, to be mended.
- A turn that would change nothing isn't played.
- Once any order has been given toward a turn, even one that changes nothing, undo takes back only the
  orders. Choosing a dancer isn't an order.
- A redo drops any orders being given. With nothing to redo, it changes nothing, and the orders stay.
- A restart keeps the turns that were already waiting to be redone, after those that it takes back.
- Playing a turn forgets the waiting ones, even if it's the same as the first of them. Orders, a refused
  move and a visit to the menu or another route keep them.
- A finished parade leaves its route at the start, with nothing to redo.
- A dancer with no new order carries on as they are: standing, ducking or giving an arm.
- A dancer may step onto a square that another is leaving, and four may turn in a ring.
- A duck can be made in the open too, and still needs an arm.
- A dancer who is giving an arm counts toward a formation, and one who is ducking doesn't.
- A stand judges after every turn, so the troupe can come back for a formation that it left out.
- The card on show is that of the first stand that has points left and that someone hasn't passed.
  The screen says that the judging is over only when every formation has been shown.
- The game doesn't look for dead ends. None is known on the six routes, and undo would be the way out.
- The parade ends as soon as the whole troupe is in the last two columns.
- Esc followed within 50 ms by Tab is Shift-Tab, as the Linux console sends it.
- Enter leaves a replay only on its last turn. `q` and Esc leave it at any time.
- A running replay skips a beat that's due when `t` or `?` reaches the game, or while the terminal isn't
  taking output. If arrows arrive together with `t`, their turn is drawn and then taken over.
- Taking over drops any orders being given on that route, and chooses the first dancer.
- `t` is refused if any of the route's own turns, played or waiting, differs from the replay's turn of
  that number, up to the one on show. No route changes, and nothing is saved. The replay pauses, and says
  why until Space or an arrow is pressed. Its keys still give `t`.
- `T` counts only if that refusal had been drawn, with no rules over it, when the key reached the game. So
  `t` and `T` that arrive together only bring up the refusal.
- If the troupe is too spread out to show, the replay follows the first dancer who moved or changed
  pose on that turn.
- The troupe's panel names the banner that the chosen dancer is under.
- From the curb, banners are drawn more lightly than dancers, and each one's lower edge shows its height.
- In a window under 80 columns or 23 rows, every screen gives way to a request for 80 by 24. No key but
  Ctrl-C does anything, a replay waits, and all is as it was when there's room again.
- At 80 by 23, the playing screen has the whole card, troupe and keys. A street that's five squares wide
  then leaves no row for the tip, or for the road under the dancers' feet in the replay.
- Par is the length of the route's own solution, plus a quarter, rounded up.
- Every route is open from the start.
- The game opens on the menu, at the route where a turn was last played, taken back or redone, or a replay
  taken over (even on turn 0), or else at the first. Orders that weren't played aren't saved.
- The best parade has the most points, and then the fewest turns. In a tie, the older stays. Watching
  the solution never counts.
- The replay after a finish is of the parade just walked, and says "New best" if it became the best.
- Leaving the replay of a best parade returns to the same route. If `b` finds none, the menu says so until
  another route is chosen or the menu is left.
- A route's line on the menu has its best parade's points and turns, and its played and waiting turns.
  If a line wouldn't fit, the menu leaves out the numbers of dancers.
- A save is damaged if it can't be understood, has a turn that the rules refuse, or has a best parade that
  doesn't finish. That includes what the game never writes: a turn that changes nothing, a turn after the
  finish, and played or waiting turns that reach the finish.
- The menu names the copy of a damaged save for the whole of that sitting. If the disk fails just after the
  move, it says "Not saved" too, until a save works. If the window never has room for the menu, standard
  error names the copy on quitting.
- A save that fails is tried again at each change, and on quitting by `q`, Ctrl-C or a signal. If that
  last try fails, standard error says why.
- If there's a save that can't be opened or set aside, or neither variable gives a folder, the whole
  sitting is "Not saved".
- If the folder can't be made at the start, the game says "Not saved" at once. Each change tries to make
  it, as it does if the folder is removed during play.
- A save is this sitting's own if it has the same bytes as the last that it loaded or got onto the disk. An
  earlier one from this sitting isn't, and nor is a damaged one that's brought back after being set aside.
- The exit code is 0 after `q` and 130 after Ctrl-C, saved or not. It's 1 if there's no terminal, or if
  another copy is running on the same folder.
