# Reviews

## 2027-01-08, at 8609c58

### Bug: a save that's put in place while the game is open is written over, with no warning
**Input.** A and B are empty folders. This is what happens when a player brings a save over from another
computer, or restores a backup, with the game still open.
1. Start the game with `XDG_STATE_HOME` set to A, and leave it on the menu.
2. Start another with it set to B, finish Ribbon Lane with three stars, and quit.
3. Run `mv B/stilts/save.json A/stilts/save.json`.
4. In the first game, press Enter, `f`, Enter, `q`, `q`. Then start it again.

**Right answer.** The three-star save survives. Rule 15 in NOTES.md says that the game never writes over a
save "that another copy has made since it started". If step 3 replaces the whole `stilts` folder instead,
the game does leave that save alone, and says "Not saved".

**What it did.** It gave no warning, on screen or on quitting. The next start has Ribbon Lane at
"☆☆☆ 1 turn in", and the folder has only `save.json`, so the best parade is gone. A save that's brought in
by `cp` is written over too.

### For the owner to decide
NOTES.md gives both of these, and each falls short of TICKET.md.
1. **Should `t` be refused on a second try at practicing an ending?** On Grand Avenue, press `v`, step to
   turn 30 and press `t`. Play Space, Enter, and give up by `R` and `q`. Press `v`, step to turn 35 and
   press `t`. It says "You'd lose your own turns", even though the route was restarted. The ticket says
   that `t` takes over "in any replay", and asks for it for just this use. To get to turn 35, the player has to
   leave, open the route, play the replay's first turn, and step through the replay again.
2. **May `t` take a turn that was never shown?** Press `v`, and stall the game on turn 1 (I used SIGSTOP).
   Press `t`, and let the game go on 0.6 s later. The screen goes from the replay's turn 1 to playing with
   Turns 2, against the ticket's first rule and rule 16. I saw it only with a stall, and `u` takes it back.

### What I tried
All of it was on the built program, in a terminal. I found no other bug.
- **Play:** about 18,000 random actions on all six routes at 80 by 23, compared after each one with a
  separate model of the rules, by the save's contents and the turns and points on screen. They had refused
  moves, undo, redo, restarts, 270 finishes, 110 kills, and over 1,700 tries at taking over, from all three
  kinds of replay. None differed. By that model, Ribbon Lane has no dead end. I didn't search the others.
- **Saves:** empty, cut short, doubled, deeply nested, with a misspelled or repeated key, with a byte-order
  mark, and reformatted. Also a second copy, a folder replaced in play, and a failed write followed by SIGTERM.
- **Folders:** links to the folder and to the save, a dangling link, odd names and unset variables. A
  `save.json` that links out of its folder isn't loaded or changed, and the game says "Not saved". A relative
  `XDG_STATE_HOME` is taken from the current folder.
- **The terminal:** sizes from 1 by 1 to 500 by 200, a paste, unknown keys, the rules over a running replay,
  a closed window, Ctrl-C, and the program piped into itself.
- **Size:** with two parades of 200,000 turns on Grand Avenue, loading, taking over and undoing each took
  under a second. With two of 20,000, the end of that route's line on the menu is cut off.
