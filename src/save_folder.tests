// Where and when the game saves, and what the next sitting gets back. What can go wrong is in
// not_saved.tests, damaged_save.tests, own_save.tests and folder_lock.tests.
import unix
import server/scenarios { becomes_true, main_host, read_file, set_disk_fault }
import ./keys { down, lane_solution, late_pair, rehearsal_keys, right, six_turns, up }
import ./machine { line_with, on_a_machine, opening_line, save_file, sitting, start_game }
import ./main
import ./player { Player }

test "the save is under XDG_STATE_HOME, or under HOME if that's unset or empty" with scenarios {
  (variable, folder) = each(
    ("XDG_STATE_HOME=/var/state", "/var/state"),
    ("XDG_STATE_HOME=", "/home/bea/.local/state"),
    ("OTHER=", "/home/bea/.local/state"),
  )
  scenarios.run(main.main, autostart: false, settings: ["HOME=/home/bea", variable], () => {
    _ = sitting("f\r")
    expect main_host().edit_disk(disk => disk.files.keys()) == ["{folder}/stilts/save.json"]
  })
}

// What outlasts a sitting.

test "played and waiting turns outlast quitting, and orders don't" with scenarios {
  on_a_machine(() => {
    _ = sitting("{six_turns}uu{right}")
    expect opening_line() == "▶ Ribbon Lane 2 dancers ☆☆☆ 4 turns in, 2 waiting"

    game = start_game()
    resumed = game.press("\r")
    for text in ["Turns 4,", "Points 0 of", "┇", "Bea 4m  stand"] { expect resumed.contains(text) }
    redone = game.press("rr")
    expect redone.contains("Turns 6,") and redone.contains("Points 30 of")
    undone = game.press("uuuu")
    for text in ["Turns 2,", "Bea is under a 2m banner", "duck here, held by Gus"] {
      expect undone.contains(text)
    }

    _ = game.quit()
  })
}

test "a kill, Ctrl-C or a closed window loses nothing that was shown" with scenarios {
  on_a_machine(() => {
    game = start_game()
    expect game.press("\r{six_turns}Rq{down}\rf\r").contains("Turns 1,")
    signal: unix.SignalKind? = each(:kill, :hup, :term, none)
    if signal is some(kind) { game.process.signal(kind) } else { game.process.type_text("\x03") }

    next = start_game()
    expect line_with(next.screen(), "▶") == "▶ Bakers' Row 3 dancers ☆☆☆ 1 turn in"
    expect line_with(next.screen(), "Ribbon") == "Ribbon Lane 2 dancers ☆☆☆ 0 turns in, 6 waiting"
    _ = next.quit()
  })
}

test "a finish outlasts a kill as its replay begins, and b replays it" with scenarios {
  on_a_machine(() => {
    first = start_game()
    expect first.press("\r{lane_solution}").contains("Here comes the parade!")
    first.process.signal(:kill)

    game = start_game()
    best = "▶ Ribbon Lane 2 dancers ★★★ 30 points in 15 turns"
    expect line_with(game.screen(), "▶") == best
    tie = game.press("\r{late_pair}")
    expect tie.contains("30 of 30 points in 15 turns.") and not tie.contains("New best")
    sixth = game.press("q{up}\rf\rqb{right.repeat(6)}")
    expect sixth.contains("Turns 6,") and sixth.contains("The judges applaud! Pair +10")
    expect not game.press(right).contains("applaud")
    expect line_with(game.press("q"), "▶") == "{best} 1 turn in"

    saved = read_file(save_file)
    menu = game.press("{down}v{right.repeat(23)}\rb")
    expect line_with(menu, "▶") == "▶ Bakers' Row 3 dancers ☆☆☆"
    expect menu.contains("no finished parade")
    expect game.quit() == "" and read_file(save_file) == saved
  })
}

test "after the last route's finish the menu offers the first, but the next start doesn't"
    with scenarios {
  on_a_machine(() => {
    game = start_game()
    game.process.type_text("{up}\r{rehearsal_keys(5)}")
    expect becomes_true(10s, () => game.screen().contains("Grand Avenue: replay"))
    expect line_with(game.press("q"), "▶") == "▶ Ribbon Lane 2 dancers ☆☆☆"
    expect game.quit() == ""
    expect opening_line() == "▶ Grand Avenue 6 dancers ★★★ 190 points in 44 turns"
  })
}

// Each change is saved before it's shown.

test "each turn that's played, taken back or redone asks for a save, and marks its route" {
  var player = Player()
  _ = player.press("\rf\rq{down}\rf\r")
  expect player.saves_tried == 2 and player.state.last_walked == 1
  (keys, changes) = each(("d \r", 1), ("u", 1), ("R", 1), ("ur", 2), ("ud\x7fr", 2), ("d \rR", 2))
  _ = player.press("q{up}\r{keys}")
  expect player.saves_tried == 2 + changes and player.state.last_walked == 0
}

test "keys that change no parade ask for no save, and don't mark their route" {
  var player = Player()
  _ = player.press("{down}\rf\rq{up}")
  _ = player.press(each("\ru", "\rR", "\rr", "\r\r", "\rd\r", "\rfu", "\r?q", "v{right}", "b"))
  expect player.saves_tried == 1 and player.state.last_walked == 1
}

test "on a slow disk, the screen waits for the save" with scenarios {
  on_a_machine(() => {
    game = start_game()
    _ = game.press("\r")
    set_disk_fault(:slow(2s))
    expect game.press("f\r").contains("Turns 0,")
    expect becomes_true(10s, () => game.screen().contains("Turns 1,"))
    game.process.signal(:kill)
    set_disk_fault(:ok)
    expect opening_line().ends_with("1 turn in")
  })
}

test "whatever fails, a turn that's shown with no warning is saved, and no save is damaged"
    with scenarios {
  on_a_machine(() => {
    _ = sitting("f\r")
    game = start_game()
    _ = game.press("\r")
    screen = simulate(() => game.press("d \r"))
    game.process.signal(:kill)

    line = opening_line()
    is_promised = screen.contains("Turns 2,") and not screen.contains("Not saved")
    expect line.ends_with("2 turns in") or (line.ends_with("1 turn in") and not is_promised)
  })
}
