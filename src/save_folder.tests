// These tests run copies of the whole program on a simulated machine.
import sim
import unix
import server/scenarios { becomes_true, main_host, read_file, set_disk_fault, write_file }
import ./keys { down, lane_solution, late_pair, left, rehearsal_keys, right, six_turns, up }
import ./machine {
  Running, launch, line_with, move_in, on_a_machine, opening_line, save_file, saved_text, sitting,
  starred_save, start_game,
}
import ./main

with scenarios

test "played and waiting turns outlast quitting, and orders don't" {
  on_a_machine(() => {
    _ = sitting("{six_turns}uu{right}")
    expect opening_line() == "▶ Ribbon Lane 2 dancers ☆☆☆ 4 turns in, 2 waiting"

    game = start_game()
    resumed = game.press("\r")
    for text in ["Turns 4,", "Points 0 of", "┇", "Bea 4m  stand"] { expect resumed.contains(text) }
    redone = game.press("rr")
    expect redone.contains("Turns 6,") and redone.contains("Points 30 of")
    undone = game.press("uuuu")
    for text in ["Turns 2,", "Bea is under a 2m banner", "duck here, held by Gus"] {
      expect undone.contains(text)
    }

    _ = game.quit()
  })
}

test "a kill, Ctrl-C or a closed window loses nothing that was shown" {
  on_a_machine(() => {
    game = start_game()
    expect game.press("\r{six_turns}Rq{down}\rf\r").contains("Turns 1,")
    signal: unix.SignalKind? = each(:kill, :hup, :term, none)
    if signal is some(kind) { game.process.signal(kind) } else { game.process.type_text("\x03") }

    next = start_game()
    expect line_with(next.screen(), "▶") == "▶ Bakers' Row 3 dancers ☆☆☆ 1 turn in"
    expect line_with(next.screen(), "Ribbon") == "Ribbon Lane 2 dancers ☆☆☆ 0 turns in, 6 waiting"
    _ = next.quit()
  })
}

test "a finish outlasts a kill as its replay begins, and b replays it" {
  on_a_machine(() => {
    first = start_game()
    expect first.press("\r{lane_solution}").contains("Here comes the parade!")
    first.process.signal(:kill)

    game = start_game()
    best = "▶ Ribbon Lane 2 dancers ★★★ 30 points in 15 turns"
    expect line_with(game.screen(), "▶") == best
    tie = game.press("\r{late_pair}")
    expect tie.contains("30 of 30 points in 15 turns.") and not tie.contains("New best")
    sixth = game.press("q{up}\rf\rqb{right.repeat(6)}")
    expect sixth.contains("Turns 6,") and sixth.contains("The judges applaud! Pair +10")
    expect not game.press(right).contains("applaud")
    expect line_with(game.press("q"), "▶") == "{best} 1 turn in"

    saved = read_file(save_file)
    menu = game.press("{down}v{right.repeat(23)}\rb")
    expect line_with(menu, "▶") == "▶ Bakers' Row 3 dancers ☆☆☆"
    expect menu.contains("no finished parade")
    expect game.quit() == "" and read_file(save_file) == saved
  })
}

test "after the last route's finish the menu offers the first, but the next start doesn't" {
  on_a_machine(() => {
    game = start_game()
    game.process.type_text("{up}\r{rehearsal_keys(5)}")
    expect becomes_true(10s, () => game.screen().contains("Grand Avenue: replay"))
    expect line_with(game.press("q"), "▶") == "▶ Ribbon Lane 2 dancers ☆☆☆"
    expect game.quit() == ""
    expect opening_line() == "▶ Grand Avenue 6 dancers ★★★ 190 points in 44 turns"
  })
}

test "the save is under XDG_STATE_HOME, or under HOME if that's unset or empty" {
  (variable, folder) = each(
    ("XDG_STATE_HOME=/var/state", "/var/state"),
    ("XDG_STATE_HOME=", "/home/bea/.local/state"),
    ("OTHER=", "/home/bea/.local/state"),
  )
  scenarios.run(main.main, autostart: false, settings: ["HOME=/home/bea", variable], () => {
    _ = sitting("f\r")
    expect main_host().edit_disk(disk => disk.files.keys()) == ["{folder}/stilts/save.json"]
  })
}

test "a second copy is turned away, and the first plays on" {
  on_a_machine(() => {
    first = start_game()
    _ = first.press("\rf\r")
    before = main_host().edit_disk(disk => copy disk.files)
    second = launch()
    expect second.process.wait_for_exit(1s) == 1
    expect second.screen().trim() == "stilts: the game is already running"
    expect main_host().edit_disk(disk => copy disk.files) == before

    expect not first.press("d \r").contains("Not saved")
    _ = first.quit()
    expect opening_line().ends_with("2 turns in")
  })
}

test "of three copies that start together, just one runs" {
  on_a_machine(() => {
    copies = List.filled_by(3, _ => launch())
    scenarios.wait(2s)
    expect copies.count(game => game.process.exit_code() == 1) == 2
    expect copies.count(game => game.screen().contains("q quit")) == 1
  })
}

// Returns a game with a turn that's unsaved, since a file was in the way of its folder.
fn with_no_folder_at_first() -> Running {
  write_file("state", "in the way")
  game = start_game()
  expect game.screen().contains("Not saved") and game.press("\rf\r").contains("Not saved")
  scenarios.remove_file("state")
  game
}

// Returns a game whose folder was removed after its first turn.
fn with_its_folder_removed() -> Running {
  game = start_game()
  _ = game.press("\rf\r")
  main_host().run_function(() => io.remove_tree("state"))
  game
}

fn without_a_folder() -> Running {
  if each(true, false) { with_no_folder_at_first() } else { with_its_folder_removed() }
}

test "a folder that's missing is made and held at the next change" {
  on_a_machine(() => {
    game = without_a_folder()
    expect not game.press("d \r").contains("Not saved")
    expect launch().process.wait_for_exit(1s) == 1
    game.process.signal(:kill)
    expect opening_line().ends_with("2 turns in")
  })
}

test "a copy that had no folder doesn't write over what another has saved meanwhile" {
  on_a_machine(() => {
    game = without_a_folder()
    other = start_game()
    _ = other.press("{down}\rf\r")
    expect game.press("d \r").contains("Not saved")
    _ = other.quit()
    expect game.press("f\r").contains("Not saved")
    expect opening_line() == "▶ Bakers' Row 3 dancers ☆☆☆ 1 turn in"
    expect game.quit().starts_with("stilts: not saved: ")
    expect opening_line() == "▶ Bakers' Row 3 dancers ☆☆☆ 1 turn in"
  })
}

test "saving goes on in a folder that's put back from a copy" {
  on_a_machine(() => {
    game = start_game()
    _ = game.press("\rf\r")
    backup = read_file(save_file) else panic("there's no save")
    main_host().run_function(() => io.remove_tree("state"))
    write_file(save_file, backup)
    expect not game.press("d \r").contains("Not saved")
    _ = game.quit()
    expect opening_line().ends_with("2 turns in")
  })
}

test "whatever fails, a turn that's shown with no warning is saved, and no save is damaged" {
  on_a_machine(() => {
    _ = sitting("f\r")
    game = start_game()
    _ = game.press("\r")
    screen = simulate(() => game.press("d \r"))
    game.process.signal(:kill)

    line = opening_line()
    is_promised = screen.contains("Turns 2,") and not screen.contains("Not saved")
    expect line.ends_with("2 turns in") or (line.ends_with("1 turn in") and not is_promised)
  })
}

test "on a slow disk, the screen waits for the save" {
  on_a_machine(() => {
    game = start_game()
    _ = game.press("\r")
    set_disk_fault(:slow(2s))
    expect game.press("f\r").contains("Turns 0,")
    expect becomes_true(10s, () => game.screen().contains("Turns 1,"))
    game.process.signal(:kill)
    set_disk_fault(:ok)
    expect opening_line().ends_with("1 turn in")
  })
}

const starred_line = "▶ Ribbon Lane 2 dancers ★★★ 30 points in 15 turns"

test "a save that's brought in during play is left for the next start" {
  on_a_machine(() => {
    (brought, is_copied_over) =
      each((starred_save(), false), (starred_save(), true), ("junk", true))
    game = start_game()
    if is_copied_over {
      _ = game.press("\rf\ruq")
      write_file(save_file, brought)
    } else {
      move_in(brought)
    }

    screen = game.press("\rf\r")
    expect screen.contains("Turns 1,") and screen.contains("Not saved")
    expect game.quit().starts_with("stilts: not saved: state/stilts/save.json: ")
    expect saved_text() == brought

    line = opening_line()
    if brought == "junk" {
      expect read_file("state/stilts/damaged-1.json") == "junk"
    } else {
      expect line == starred_line
    }
  })
}

test "saving goes on once the other save is removed, and over an identical copy" {
  on_a_machine(() => {
    starred = starred_save()
    game = start_game()
    _ = game.press("\rf\r")
    write_file(save_file, starred)
    second = game.press("d \r")
    expect second.contains("Turns 2,") and second.contains("Not saved")

    scenarios.remove_file(save_file)
    third = game.press("f\r")
    expect third.contains("Turns 3,") and not third.contains("Not saved")
    move_in(saved_text())
    expect not game.press("f\r").contains("Not saved")
    expect game.quit() == "" and opening_line().ends_with("4 turns in")
  })
}

test "a save that failed after it had reached the disk is still this sitting's own" {
  on_a_machine(() => {
    game = start_game()
    set_disk_fault(:error_after(1))
    first = game.press("\rf\r")
    expect first.contains("Turns 1,") and first.contains("Not saved")
    expect read_file(save_file) is not none

    set_disk_fault(:ok)
    expect not game.press("d \r").contains("Not saved")
    game.process.signal(:kill)
    expect opening_line().ends_with("2 turns in")
  })
}

// Ribbon Lane's first turn, and the key that takes it back. Each asks for a save.
const to_and_fro = ["f\r", "u"]

// `bring` picks one of the saves so far, which include this sitting's present and earlier ones.
type Meddling = play | bring(pick: u8, is_moved: Bool) | remove_save | replace_folder
type Meddlings = List<Meddling> where it.size <= 12

test "the game writes exactly when there's no save, or the one that it last loaded or wrote" (
  steps: Meddlings,
) {
  on_a_machine(() => {
    _ = sitting("f\rd \rR")
    var own = saved_text(), changes = 0
    var saves: List<Text> = [own, "junk", "", "{own}\n"]
    game = start_game()
    _ = game.press("\r")
    for step in steps + [:play] {
      match step {
        :bring(pick, true) => move_in(saves[pick % saves.size])
        :bring(pick, false) => write_file(save_file, saves[pick % saves.size])
        :remove_save => main_host().run_function(() => io.remove("state/stilts/save.json"))
        :replace_folder => main_host().run_function(() => {
          io.remove_tree("state/stilts")
          io.make_folders("state/stilts")
        })
        :play => {
          before = read_file(save_file)
          is_saved = not game.press(to_and_fro[changes % 2]).contains("Not saved")
          changes += 1
          expect is_saved == (before is none or before == own)
          if is_saved {
            own = saved_text()
            saves.push(own)
          } else {
            expect read_file(save_file) == before
          }
        }
      }
    }
  })
}

fn disk_changes() -> Int { main_host().edit_disk(disk => disk.changes_tried) }

test "a save that arrives while the game is writing is kept, until the last instant" {
  on_a_machine(() => {
    game = start_game()
    _ = game.press(each("\r", "\rf\ru"))
    operation = each(1..=30)
    (_, arrival) = sim.pause_at_file_operation(
      operation,
      1m,
      () => game.press("f\r"),
      _ => {
        write_file(save_file, "junk")
        disk_changes()
      },
    )

    if operation == 30 { expect arrival is none }  // So no operation was left out.

    // In that instant, the new save is written and synced. All that's left is to rename it, and
    // to sync the folder.
    if arrival is some(changes) {
      expect saved_text() == "junk" or disk_changes() == changes + 2
    }
  })
}

test "whichever call of a save fails, the game still knows its own save from an older one" {
  run_as_written()  // Shorter tests are rerun with damaged saves.
  on_a_machine(() => {
    game = start_game()
    _ = game.press("\rf\r")
    older = saved_text()
    call = each(0..=60)
    main_host().edit_disk(disk => disk.failing_calls = [call])
    _ = game.press("d \r")
    unmet = main_host().edit_disk(disk => replace(edit disk.failing_calls, []))
    if call == 60 { expect not unmet.is_empty() }  // So no call was left out.

    if saved_text() != older and each(true, false) {
      write_file(save_file, older)
      expect game.press("f\r").contains("Not saved") and saved_text() == older
    } else {
      expect not game.press("f\r").contains("Not saved")
    }
  })
}
