// These tests run copies of the whole program on a simulated machine.
import sim
import server/scenarios { main_host, read_file, set_disk_fault, write_file }
import ./machine {
  move_in, on_a_machine, opening_line, save_file, saved_text, sitting, starred_save, start_game,
}

with scenarios

// Another save is left alone.

const starred_line = "▶ Ribbon Lane 2 dancers ★★★ 30 points in 15 turns"

test "a save that's brought in during play is left for the next start" {
  on_a_machine(() => {
    (brought, is_copied_over) =
      each((starred_save(), false), (starred_save(), true), ("junk", true))
    game = start_game()
    if is_copied_over {
      _ = game.press("\rf\ruq")
      write_file(save_file, brought)
    } else {
      move_in(brought)
    }

    screen = game.press("\rf\r")
    expect screen.contains("Turns 1,") and screen.contains("Not saved")
    expect game.quit().starts_with("stilts: not saved: state/stilts/save.json: ")
    expect saved_text() == brought

    line = opening_line()
    if brought == "junk" {
      expect read_file("state/stilts/damaged-1.json") == "junk"
    } else {
      expect line == starred_line
    }
  })
}

test "saving goes on once the other save is removed, and over an identical copy" {
  on_a_machine(() => {
    starred = starred_save()
    game = start_game()
    _ = game.press("\rf\r")
    write_file(save_file, starred)
    second = game.press("d \r")
    expect second.contains("Turns 2,") and second.contains("Not saved")

    scenarios.remove_file(save_file)
    third = game.press("f\r")
    expect third.contains("Turns 3,") and not third.contains("Not saved")
    move_in(saved_text())
    expect not game.press("f\r").contains("Not saved")
    expect game.quit() == "" and opening_line().ends_with("4 turns in")
  })
}

// Ribbon Lane's first turn, and the key that takes it back. Each asks for a save.
const to_and_fro = ["f\r", "u"]

// `bring` picks one of the saves so far, which include this sitting's present and earlier ones.
type Meddling = play | bring(pick: u8, is_moved: Bool) | remove_save | replace_folder
type Meddlings = List<Meddling> where it.size <= 12

test "the game writes exactly when there's no save, or the one that it last loaded or wrote" (
  steps: Meddlings,
) {
  on_a_machine(() => {
    _ = sitting("f\rd \rR")
    var own = saved_text(), changes = 0
    var saves: List<Text> = [own, "junk", "", "{own}\n"]
    game = start_game()
    _ = game.press("\r")
    for step in steps + [:play] {
      match step {
        :bring(pick, true) => move_in(saves[pick % saves.size])
        :bring(pick, false) => write_file(save_file, saves[pick % saves.size])
        :remove_save => main_host().run_function(() => io.remove("state/stilts/save.json"))
        :replace_folder => main_host().run_function(() => {
          io.remove_tree("state/stilts")
          io.make_folders("state/stilts")
        })
        :play => {
          before = read_file(save_file)
          is_saved = not game.press(to_and_fro[changes % 2]).contains("Not saved")
          changes += 1
          expect is_saved == (before is none or before == own)
          if is_saved {
            own = saved_text()
            saves.push(own)
          } else {
            expect read_file(save_file) == before
          }
        }
      }
    }
  })
}

fn disk_changes() -> Int { main_host().edit_disk(disk => disk.changes_tried) }

test "a save that arrives while the game is writing is kept, until the last instant" {
  on_a_machine(() => {
    game = start_game()
    _ = game.press(each("\r", "\rf\ru"))
    operation = each(1..=30)
    (_, arrival) = sim.pause_at_file_operation(
      operation,
      1m,
      () => game.press("f\r"),
      _ => {
        write_file(save_file, "junk")
        disk_changes()
      },
    )

    if operation == 30 { expect arrival is none }  // So no operation was left out.

    // In that instant, the new save is written and synced. All that's left is to rename it, and
    // to sync the folder.
    if arrival is some(changes) {
      expect saved_text() == "junk" or disk_changes() == changes + 2
    }
  })
}

// After a write has failed, the game still knows which save is its own.

test "a save that failed after it had reached the disk is still this sitting's own" {
  on_a_machine(() => {
    game = start_game()
    set_disk_fault(:error_after(1))
    first = game.press("\rf\r")
    expect first.contains("Turns 1,") and first.contains("Not saved")
    expect read_file(save_file) is not none

    set_disk_fault(:ok)
    expect not game.press("d \r").contains("Not saved")
    game.process.signal(:kill)
    expect opening_line().ends_with("2 turns in")
  })
}

test "whichever call of a save fails, the game still knows its own save from an older one" {
  run_as_written()  // Shorter tests are rerun with damaged saves.
  on_a_machine(() => {
    game = start_game()
    _ = game.press("\rf\r")
    older = saved_text()
    call = each(0..=60)
    main_host().edit_disk(disk => disk.failing_calls = [call])
    _ = game.press("d \r")
    unmet = main_host().edit_disk(disk => replace(edit disk.failing_calls, []))
    if call == 60 { expect not unmet.is_empty() }  // So no call was left out.

    if saved_text() != older and each(true, false) {
      write_file(save_file, older)
      expect game.press("f\r").contains("Not saved") and saved_text() == older
    } else {
      expect not game.press("f\r").contains("Not saved")
    }
  })
}
