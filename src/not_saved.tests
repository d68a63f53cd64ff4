// What happens when the game can't save.
import file_details
import io
import server/scenarios { main_host, read_file, set_disk_fault, write_file }
import ./dancer { Performer }
import ./keys { last_nine, six_turns, up }
import ./machine { Running, on_a_machine, opening_line, save_file, start_game }
import ./main
import ./messages { menu_keys }
import ./player { Player }

// The warning.

test "the menu, the playing screen and every replay say Not saved, until a save works" {
  var player = Player((80, 23))
  player.can_save = false
  expect player.press("\r{six_turns}").contains("Not saved")
  for keys in [last_nine, "q", "{up}b", "qv", "q\r"] {
    screen = player.press(keys)
    expect screen.contains("Not saved") and not screen.contains("…")
  }

  player.can_save = true
  for keys in ["f\r", "q", "b"] { expect not player.press(keys).contains("Not saved") }
}

test "at 80 by 23, the warning hides nothing on Grand Avenue" {
  var player = Player((80, 23))
  before = player.walk_grand_avenue()
  player.can_save = false
  screen = player.press("ur")
  expect screen.contains("Not saved") and screen.contains("Grand Avenue: 12 turns to redo")
  for who in Performer.all { expect screen.contains("{who.title} {who.height}m") }
  expect screen.contains("Ring +25") and screen.contains("Guard +40")
  expect screen.replace("Not saved", "").words().list() == before.words().list()
  expect not screen.contains("…")

  menu = player.press("q")
  expect menu.contains("Not saved") and menu.contains(menu_keys)
  expect menu.contains("190 points in 44 turns  16 turns in, 12 waiting")
}

// A save that fails is tried again.

// Returns a game whose first turn is saved, and whose second isn't, since the disk is failing.
fn with_a_turn_unsaved() -> Running {
  game = start_game()
  expect not game.press("\rf\r").contains("Not saved")
  set_disk_fault(each(:full, :error))
  screen = game.press("d \r")
  expect screen.contains("Turns 2,") and screen.contains("Not saved")
  game
}

test "the next save that works has everything, and the warning goes" with scenarios {
  on_a_machine(() => {
    game = with_a_turn_unsaved()
    set_disk_fault(:ok)
    expect not game.press("f\r").contains("Not saved")
    game.process.signal(:kill)
    expect opening_line().ends_with("3 turns in")
  })
}

test "every way of quitting tries the save again" with scenarios {
  on_a_machine(() => {
    game = with_a_turn_unsaved()
    set_disk_fault(:ok)
    keys = each("qq", "\x03", "")
    if keys == "" { game.process.signal(each(:hup, :term)) } else { game.process.type_text(keys) }
    expect game.process.wait_for_exit(1s) is not none
    expect opening_line().ends_with("2 turns in")
  })
}

test "if the last try fails, it says why, and the exit code is as usual" with scenarios {
  on_a_machine(() => {
    game = with_a_turn_unsaved()
    (keys, exit_code) = each(("qq", 0), ("\x03", 130))
    game.process.type_text(keys)
    expect game.process.wait_for_exit(1s) == exit_code
    expect game.screen().contains("stilts: not saved: state/stilts/save.json: ")
    set_disk_fault(:ok)
    expect opening_line().ends_with("1 turn in")
  })
}

// A sitting in which nothing can be saved.

test "with neither variable, the game plays and says Not saved" with scenarios {
  variables: List<Str> = each([], ["XDG_STATE_HOME=", "HOME="])
  scenarios.run(main.main, autostart: false, settings: variables, () => {
    game = start_game()
    expect game.screen().contains("Not saved")
    screen = game.press("\rf\r")
    expect screen.contains("Turns 1,") and screen.contains("Not saved")
    expect game.quit() == "stilts: not saved: neither XDG_STATE_HOME nor HOME is set"
  })
}

test "a save that can't be opened or set aside is never written over" with scenarios {
  on_a_machine(() => {
    write_file(save_file, "junk")
    denied = each(save_file, "state/stilts/damaged-1.json")
    main_host().edit_disk(disk => disk.denied = [denied])
    game = start_game()
    expect game.screen().contains("Not saved") and not game.screen().contains("damaged")

    main_host().edit_disk(disk => disk.denied = [])
    screen = game.press("\rf\r")
    expect screen.contains("Turns 1,") and screen.contains("Not saved")
    expect game.quit().starts_with("stilts: not saved: ")
    expect main_host().edit_disk(disk => disk.files.size) == 1 and read_file(save_file) == "junk"
  })
}

test "a pipe or a folder in the save's place is a save that can't be opened" with scenarios {
  on_a_machine(() => {
    is_pipe = each(true, false)
    main_host().run_function(() => {
      place: Path = "state/stilts/save.json"
      io.make_folders("state/stilts")
      if is_pipe { file_details.make_pipe(place, 0o600) } else { io.make_folders(place) }
    })

    game = start_game()
    expect game.press("\rf\r").contains("Not saved")
    expect game.quit().contains(if is_pipe { "it's a pipe" } else { "it's a folder" })
  })
}
