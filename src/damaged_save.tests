// A damaged save is set aside, and the player is told where. Which saves are damaged is in
// save.tests. These tests run the whole program on a simulated machine.
import io
import unix
import server/scenarios { main_host, read_file, set_disk_fault, write_file }
import ./keys { six_turns }
import ./machine {
  launch, line_with, move_in, on_a_machine, opening_line, save_file, saved_text, sitting,
  starred_save, start_game,
}
import ./messages { notice }

with scenarios

const first_copy = "state/stilts/damaged-1.json"

// Leaves half of the starred save in the folder, and returns it.
fn cut_short() -> Text {
  whole = starred_save()
  move_in(whole[..whole.size / 2])
  saved_text()
}

// Its bytes are kept.

test "each damaged save is kept under a name of its own, which the menu gives" {
  on_a_machine(() => {
    _ = sitting(six_turns)
    whole = read_file(save_file) else panic("there's no save")
    too_tall = whole.replace(`[{"duck":"ahead"},"arm"]`, `[{"step":"ahead"},{"step":"ahead"}]`)
    damaged: List<Text> = [whole[..whole.size / 2], "junk", too_tall, ""]
    for at, contents in damaged {
      write_file(save_file, contents)
      game = start_game()
      menu = game.screen()
      expect menu.contains("damaged-{at + 1}.json") and not menu.contains("Not saved")
      expect line_with(menu, "▶") == "▶ Ribbon Lane 2 dancers ☆☆☆"
      _ = game.press("\rf\r")
      _ = game.quit()
      expect opening_line() == "▶ Ribbon Lane 2 dancers ☆☆☆ 1 turn in"
    }

    for at, contents in damaged {
      expect read_file("state/stilts/damaged-{at + 1}.json") == contents
    }
  })
}

test "whatever fails as a damaged save is set aside, its bytes are kept" {
  on_a_machine(() => {
    main_host().run_function(() => {
      io.make_folders("state/stilts")
      io.save("state/stilts/save.json", "junk")
    })

    game = simulate(() => {
      started = launch()
      scenarios.wait(100ms)
      _ = started.press("\rf\r")
      started
    })

    game.process.signal(:kill)
    expect read_file(save_file) == "junk" or read_file("state/stilts/damaged-1.json") == "junk"
  })
}

test "a damaged save that's brought back after it was set aside is left alone" {
  on_a_machine(() => {
    write_file(save_file, "junk")
    game = start_game()
    move_in("junk")
    expect game.press("\rf\r").contains("Not saved") and saved_text() == "junk"
  })
}

// It's left where it is for a sitting that can move it and say so.

test "with no terminal, a damaged save is left for a sitting that can name it" {
  on_a_machine(() => {
    write_file(save_file, "junk")
    expect scenarios.run_command("").exit_code == 1 and read_file(save_file) == "junk"
  })
}

test "--help and an unknown option are answered, and leave a damaged save alone" {
  on_a_machine(() => {
    write_file(save_file, "junk")
    help = scenarios.run_command("--help")
    expect help.exit_code == 0 and help.stdout.starts_with("usage: stilts")
    expect scenarios.run_command("--bogus") == scenarios.CommandResult {
      exit_code: 2,
      stderr: "stilts: unknown option --bogus (see --help)\n",
    }

    // With no terminal the save would be left alone anyway.
    for (option, exit_code) in [("--help", 0), ("--bogus", 2)] {
      expect scenarios.run_command(option, has_terminal: true).exit_code == exit_code
    }

    expect main_host().edit_disk(disk => disk.files.size) == 1 and read_file(save_file) == "junk"
  })
}

test "if the disk refuses to move a damaged save, the next start tries again" {
  on_a_machine(() => {
    damaged = cut_short()
    main_host().edit_disk(disk => disk.failing_changes = [1])
    game = start_game()
    expect game.screen().contains("Not saved") and not game.screen().contains("damaged")
    _ = game.quit()
    expect saved_text() == damaged and read_file(first_copy) is none
    expect start_game().screen().contains(notice) and read_file(first_copy) == damaged
  })
}

// It's never moved without a word.

test "the menu names a damaged save's copy for the whole sitting, and not in the next" {
  on_a_machine(() => {
    write_file(save_file, "junk")
    game = start_game()
    menu = game.press("\rf\rq")
    expect menu.contains("1 turn in") and menu.contains(notice) and not menu.contains("Not saved")
    expect game.quit() == ""

    next = start_game().screen()
    expect next.contains("1 turn in") and not next.contains("damaged")
  })
}

test "the menu names a damaged save's copy, even if the disk fails just after the move" {
  on_a_machine(() => {
    damaged = cut_short()

    // The file's sync and the move go through, and then the disk fails once, or from then on.
    if each(true, false) {
      main_host().edit_disk(disk => disk.failing_changes = [2])
    } else {
      set_disk_fault(:error_after(1))
    }

    menu = start_game().screen()
    expect read_file(first_copy) == damaged and read_file(save_file) is none
    expect menu.contains("Not saved") and menu.contains(notice)
  })
}

test "whichever call fails at the start, the menu names a copy exactly if the save was moved" {
  on_a_machine(() => {
    write_file(save_file, "junk")
    write_file(first_copy, "junk")
    call = each(0..=60)
    later_failures = each(0, 1000)

    // Some disks make the move in two steps, by a new link and a removal.
    moves_in_one_step = each(true, false)
    main_host().edit_disk(disk => {
      disk.supports_new_renames = moves_in_one_step
      disk.failing_calls = [call] + List.filled(later_failures, 0)
    })

    menu = start_game().screen()
    unmet = main_host().edit_disk(disk => replace(edit disk.failing_calls, []))
    if call == 60 { expect unmet.size > later_failures }  // So no call was left out.

    if read_file(save_file) == "junk" {
      expect menu.contains("Not saved") and not menu.contains("damaged")
    } else {
      expect menu.contains("kept as damaged-2.json.")
      expect read_file("state/stilts/damaged-2.json") == "junk"
    }
  })
}

test "a damaged save's copy is named on quitting, if the window never had room for the menu" {
  on_a_machine(() => {
    write_file(save_file, "junk")
    game = launch()
    game.process.resize(60, 24)
    scenarios.wait(1s)
    expect game.press("\x03").trim() == "stilts: {notice}" and read_file(first_copy) == "junk"
  })
}

test "however a sitting ends, a moved save is named by the menu or else on the way out" {
  run_as_written()
  on_a_machine(() => {
    write_file(save_file, "junk")
    game = launch()
    game.process.type_text(each("", "\r"))
    for columns in [each(60, 80), each(60, 80)] {
      game.process.resize(columns, 24)
      scenarios.wait(1s)
    }

    was_shown = game.process.terminal_output().contains("damaged-1.json")
    signal: unix.SignalKind? = each(:hup, :term, none)
    if signal is some(kind) { game.process.signal(kind) } else { game.process.type_text("\x03") }
    expect game.process.wait_for_exit(1s) is not none
    expect game.screen().contains("damaged-1.json") != was_shown
  })
}
