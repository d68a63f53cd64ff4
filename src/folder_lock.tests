// These tests run copies of the whole program on a simulated machine.
import server/scenarios { main_host, read_file, write_file }
import ./keys { down }
import ./machine { Running, launch, on_a_machine, opening_line, save_file, start_game }

with scenarios

// Only one copy runs on a folder.

test "a second copy is turned away, and the first plays on" {
  on_a_machine(() => {
    first = start_game()
    _ = first.press("\rf\r")
    before = main_host().edit_disk(disk => copy disk.files)
    second = launch()
    expect second.process.wait_for_exit(1s) == 1
    expect second.screen().trim() == "stilts: the game is already running"
    expect main_host().edit_disk(disk => copy disk.files) == before

    expect not first.press("d \r").contains("Not saved")
    _ = first.quit()
    expect opening_line().ends_with("2 turns in")
  })
}

test "of three copies that start together, just one runs" {
  on_a_machine(() => {
    copies = List.filled_by(3, _ => launch())
    scenarios.wait(2s)
    expect copies.count(game => game.process.exit_code() == 1) == 2
    expect copies.count(game => game.screen().contains("q quit")) == 1
  })
}

// A folder that's missing or replaced is locked again, unless another copy has saved in it.

// Returns a game with a turn that's unsaved, since a file was in the way of its folder.
fn with_no_folder_at_first() -> Running {
  write_file("state", "in the way")
  game = start_game()
  expect game.screen().contains("Not saved") and game.press("\rf\r").contains("Not saved")
  scenarios.remove_file("state")
  game
}

// Returns a game whose folder was removed after its first turn.
fn with_its_folder_removed() -> Running {
  game = start_game()
  _ = game.press("\rf\r")
  main_host().run_function(() => io.remove_tree("state"))
  game
}

fn without_a_folder() -> Running {
  if each(true, false) { with_no_folder_at_first() } else { with_its_folder_removed() }
}

test "a folder that's missing is made and held at the next change" {
  on_a_machine(() => {
    game = without_a_folder()
    expect not game.press("d \r").contains("Not saved")
    expect launch().process.wait_for_exit(1s) == 1
    game.process.signal(:kill)
    expect opening_line().ends_with("2 turns in")
  })
}

test "a copy that had no folder doesn't write over what another has saved meanwhile" {
  on_a_machine(() => {
    game = without_a_folder()
    other = start_game()
    _ = other.press("{down}\rf\r")
    expect game.press("d \r").contains("Not saved")
    _ = other.quit()
    expect game.press("f\r").contains("Not saved")
    expect opening_line() == "▶ Bakers' Row 3 dancers ☆☆☆ 1 turn in"
    expect game.quit().starts_with("stilts: not saved: ")
    expect opening_line() == "▶ Bakers' Row 3 dancers ☆☆☆ 1 turn in"
  })
}

test "saving goes on in a folder that's put back from a copy" {
  on_a_machine(() => {
    game = start_game()
    _ = game.press("\rf\r")
    backup = read_file(save_file) else panic("there's no save")
    main_host().run_function(() => io.remove_tree("state"))
    write_file(save_file, backup)
    expect not game.press("d \r").contains("Not saved")
    _ = game.quit()
    expect opening_line().ends_with("2 turns in")
  })
}
