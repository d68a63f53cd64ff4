# Reviews

## 2027-01-08, at 8609c58

### Bug: a save that's put in place while the game is open is written over, with no warning
**Input.** A and B are empty folders. This is what happens when a player brings a save over from another
computer, or restores a backup, with the game still open.
1. Start the game with `XDG_STATE_HOME` set to A, and leave it on the menu.
2. Start another with it set to B, finish Ribbon Lane with three stars, and quit.
3. Run `mv B/stilts/save.json A/stilts/save.json`.
4. In the first game, press Enter, `f`, Enter, `q`, `q`. Then start it again.

**Right answer.** The three-star save survives. Rule 15 in NOTES.md says that the game never writes over a
save "that another copy has made since it started". If step 3 replaces the whole `stilts` folder instead,
the game does leave that save alone, and says "Not saved".

**What it did.** It gave no warning, on screen or on quitting. The next start has Ribbon Lane at
"☆☆☆ 1 turn in", and the folder has only `save.json`, so the best parade is gone. A save that's brought in
by `cp` is written over too.

### For the owner to decide
NOTES.md gives both of these, and each falls short of TICKET.md.
1. **Should `t` be refused on a second try at practicing an ending?** On Grand Avenue, press `v`, step to
   turn 30 and press `t`. Play Space, Enter, and give up by `R` and `q`. Press `v`, step to turn 35 and
   press `t`. It says "You'd lose your own turns", even though the route was restarted. The ticket says
   that `t` takes over "in any replay", and asks for it for just this use. To get to turn 35, the player has to
   leave, open the route, play the replay's first turn, and step through the replay again.
2. **May `t` take a turn that was never shown?** Press `v`, and stall the game on turn 1 (I used SIGSTOP).
   Press `t`, and let the game go on 0.6 s later. The screen goes from the replay's turn 1 to playing with
   Turns 2, against the ticket's first rule and rule 16. I saw it only with a stall, and `u` takes it back.

### What I tried
All of it was on the built program, in a terminal. I found no other bug.
- **Play:** about 18,000 random actions on all six routes at 80 by 23, compared after each one with a
  separate model of the rules, by the save's contents and the turns and points on screen. They had refused
  moves, undo, redo, restarts, 270 finishes, 110 kills, and over 1,700 tries at taking over, from all three
  kinds of replay. None differed. By that model, Ribbon Lane has no dead end. I didn't search the others.
- **Saves:** empty, cut short, doubled, deeply nested, with a misspelled or repeated key, with a byte-order
  mark, and reformatted. Also a second copy, a folder replaced in play, and a failed write followed by SIGTERM.
- **Folders:** links to the folder and to the save, a dangling link, odd names and unset variables. A
  `save.json` that links out of its folder isn't loaded or changed, and the game says "Not saved". A relative
  `XDG_STATE_HOME` is taken from the current folder.
- **The terminal:** sizes from 1 by 1 to 500 by 200, a paste, unknown keys, the rules over a running replay,
  a closed window, Ctrl-C, and the program piped into itself.
- **Size:** with two parades of 200,000 turns on Grand Avenue, loading, taking over and undoing each took
  under a second. With two of 20,000, the end of that route's line on the menu is cut off.

## 2027-01-08, at b26ea33
I looked where the review above didn't, and found two small bugs. Neither loses anything. That review's
bug is worse than both, and it still happens.

### Bug: a damaged save can be moved aside without the player ever being told
**Input.** Cut a `save.json` short, and start the game on a disk that fails once, just after the file is
renamed. I used `strace -f -o trace -e inject=fsync:error=EIO:when=2 tmp/main`. ENOSPC does the same.
Press `q`, and start the game again as usual.

**Right answer.** By README.md, either the save is kept as `damaged-1.json` "and the menu gives the name",
or else it's left alone, and the next start can report it.

**What it did.** The folder has only `damaged-1.json`, but the menu said only "Not saved". On quitting, it
said that "the system reported an error" for `save.json`. The next start had no stars and no notice, so
nothing ever said that the save was damaged, or where it went.

### Bug: the Linux console's Shift-Tab leaves for the menu
**Input.** With `TERM=linux`, press Enter, `f`, Enter, `d`, and then Shift-Tab. That console sends it as
Esc and Tab together (`infocmp linux` gives `kcbt=\E^I`). I had no real console, so I sent those two bytes.

**Right answer.** Bea is chosen, since README.md says that Shift-Tab chooses a dancer. With xterm's
Shift-Tab, she is.

**What it did.** It went to the menu. Enter goes back in, with the orders kept and Gus still chosen.

### For the owner to decide
Both questions above are still open. The second, whether `t` may take a turn that was never shown,
**doesn't need the game to be stopped.** On a busy machine, I pressed `t` 200 times within about 10 ms of a
running replay's first beat. In 15 of them, the screen went from the replay's turn 0 straight to playing
with Turns 1. That's a gap of about a millisecond in each half second, so a player would seldom meet it.

### What I tried
All but the search for dead ends was on the built program, in a pseudo-terminal.
- **What's drawn, away from the solutions:** 4,320 screens of random legal and refused orders, on all six
  routes, in windows from 80 by 23 to 130 by 40. I compared the squares, dancers, ropes, links, partners,
  the card on show, its ticks and the "Press Enter" line with a separate model. None differed.
- **Dead ends,** which NOTES.md leaves open: in a separate model, I searched every placing of the troupe in
  and beside each of the 13 groups of banners, taking the open street as free to move in. No legal turn
  leads to a dead end on any route. On the first five, the troupe can also cross each group backward, as
  the advice to go back for a formation needs. I didn't check that on Grand Avenue.
- **Disk errors:** about 330 runs with one call on the save folder failing, once or from then on, while
  locking, loading, setting aside or saving. The best parade or the damaged file always survived, and
  every turn that wasn't saved had "Not saved".
- **Keys:** bursts of 450 to 650 keys across screens, takeovers and finishes gave the same save and screen
  as typing them singly. Also other terminals' arrows, function keys and keypad Enter, terminal replies and
  bytes that aren't UTF-8. An arrow whose bytes arrive 60 ms apart counts as Esc, as does Alt with a letter.
- **The surroundings:** Ctrl-Z in a running replay, with a second copy and a resize before `fg` and `t`.
  Also other values of `TERM` and `LANG`, `NO_COLOR`, and arguments. With `XDG_STATE_HOME` set, nothing is
  made under `HOME`.
