# Notes

## Rules that must always hold
1. Two dancers never share a square, and never swap squares.
2. Every ducking dancer has an upright neighbor's arm, and no arm holds two dancers.
3. A turn that keeps the rules is never refused. If the ducks can be paired with arms at all, the
   program pairs them.
4. Nobody goes more than one square in a turn, walks through an obstacle or off the street, or stands
   upright under a banner that's too low for them.
5. A formation is recognized wherever it stands and whichever way it faces, and nothing else is
   taken for it.
6. Nobody gets past a judging stand until the troupe has shown it a formation, and a formation is
   paid for once at each stand.
7. The replay is the parade as it stood at the finish, with no turn that was taken back and not
   redone.
8. Every route can be finished with full marks.
9. Taking back any number of turns, by undo or restart, and redoing as many gives exactly the parade
   that there was: places, poses, points, ropes and turns. No turn that was played is lost until the
   player plays another in place of it or of an earlier one (even the same turn again), finishes the
   parade, or presses `T` while the refusal is showing.
10. A parade that's taken over is exactly the one that was last drawn, up to that turn: places, poses,
    points, ropes and turns. Taking over never by itself earns a star or changes a best parade.
11. A route's best parade never gets worse through play, and its stars never fall.
12. Every turn that's played, taken back or redone, every takeover and every finish is saved before the
    screen shows it, or else the screen says "Not saved". There's never half a save.
13. Quitting and starting again gives back every route exactly as it was last saved: places, poses,
    points, ropes, played and waiting turns, and best parade.
14. Whatever a save contains, loading it never crashes the game, and never gives a position, points or
    stars that legal turns from the route's start don't earn.
15. The game never writes over any save but the one that this sitting last loaded or wrote, not even a
    damaged one, and never moves one without saying where.

## Other rules
### Playing
- A dancer may step onto a square that another is leaving, and four may turn in a ring.
- A duck can be made in the open too, and still needs an arm.
- A dancer who is giving an arm counts toward a formation, and one who is ducking doesn't.
- The card on show is that of the first stand that has points left and that someone hasn't passed.
  The screen says that the judging is over only when every formation has been shown.
- The game doesn't look for dead ends. None is known on the six routes, and undo would be the way out.
- Esc followed within 50 ms by Tab is Shift-Tab, as the Linux console sends it.

### Replays
- The replay after a finish says "New best" if that parade became the best. Watching the solution never
  counts toward it.
- Enter leaves a replay only on its last turn. `q` and Esc leave it at any time.
- If the troupe is too spread out to show, the replay follows the first dancer who moved or changed
  pose on that turn.
- From the curb, banners are drawn more lightly than dancers, and each one's lower edge shows its height.
- Taking over goes by what had been drawn when the key reached the game. So a running replay skips a beat
  that's due when `t` or `?` arrives, or while the terminal isn't taking output, and if arrows arrive
  together with `t`, their turn is drawn and then taken over. A refused `t` saves nothing, and the replay
  pauses and says why until Space or an arrow is pressed. `T` counts only if that refusal had been drawn,
  with no rules over it, so `t` and `T` that arrive together only bring it up.

### The menu and the window
- The game opens on the menu, at the route where a turn was last played, taken back or redone, or a replay
  taken over (even on turn 0), or else at the first.
- A route's line on the menu has its best parade's points and turns, and its played and waiting turns.
  If a line wouldn't fit, the menu leaves out the numbers of dancers.
- If `b` finds no best parade, the menu says so until another route is chosen or the menu is left.
- While the window is too small, no key but Ctrl-C does anything.
- At 80 by 23, the playing screen has the whole card, troupe and keys. A street that's five squares wide
  then leaves no row for the tip, or for the road under the dancers' feet in the replay.

### Saves and quitting
- Orders that weren't played aren't saved.
- A save is this sitting's own if it has the same bytes as the last that it loaded or got onto the disk. An
  earlier one from this sitting isn't, and nor is a damaged one that's brought back after being set aside.
- A save is damaged if it can't be understood, has a turn that the rules refuse, or has a best parade that
  doesn't finish. That includes what the game never writes: a turn that changes nothing, a turn after the
  finish, and played or waiting turns that reach the finish.
- The menu names the copy of a damaged save for the whole of that sitting. If the window never has room
  for the menu, standard error names the copy on quitting.
- "Not saved" shows from the start if the folder can't be made, or if the disk fails just after a damaged
  save is moved, and stays until a save works. Each change tries again, and makes the folder if it's
  missing. So does quitting, by `q`, Ctrl-C or a signal, and standard error says why if that fails. But if
  a damaged save can't be set aside, or neither variable gives a folder, the whole sitting is "Not saved".
- The exit code is 0 after `q` and 130 after Ctrl-C, saved or not. It's 1 if there's no terminal, or if
  another copy is running on the same folder.
