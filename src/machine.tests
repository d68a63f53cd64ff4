// Helpers for the tests that run copies of the whole program on a simulated machine.
import io
import extra/tui
import server/scenarios {
  HostProcess, becomes_true, main_host, read_file, start_command, write_file,
}
import ./keys { lane_solution }
import ./main

pub const save_file = "state/stilts/save.json"

pub fn on_a_machine(scene: fn()) {
  scenarios.run(main.main, autostart: false, settings: ["XDG_STATE_HOME=state"], scene)
}

pub data Running { process: HostProcess }

pub fn launch() -> Running { Running { process: start_command("", has_terminal: true) } }

pub fn Running.screen(self) -> Text {
  var pane = tui.Pane.new(80, 24, 0)
  _ = pane.push(@process.terminal_output().bytes)
  pane.frame(0).text()
}

// Types the keys, and returns the screen once there's been time to save them, but not for a beat.
pub fn Running.press(self, keys: Str) -> Text {
  @process.type_text(keys)
  scenarios.wait(450ms)
  @screen()
}

pub fn start_game() -> Running {
  game = launch()
  expect becomes_true(1s, () => game.screen().contains("q quit"))
  game
}

// Starts the solution's replay from the menu, and lets it run until it has just drawn this turn.
pub fn Running.watch_until(self, turn: Size) {
  @process.type_text("v")
  scenarios.wait(500ms * turn + 100ms)
  expect @screen().contains("Turns {turn},")
}

// Goes back to the menu if need be, and quits. Returns what was printed after the screen closed.
pub fn Running.quit(self) -> Text {
  @process.type_text(if @screen().contains("q quit") { "q" } else { "qq" })
  expect @process.wait_for_exit(1s) == 0
  @screen().trim()
}

// Plays these keys on the chosen route, in a sitting of their own. Returns the screen after them.
pub fn sitting(keys: Str) -> Text {
  game = start_game()
  screen = game.press("\r{keys}")
  expect game.quit() == ""
  screen
}

// Returns the menu's line that has this text, with single spaces.
pub fn line_with(menu: Str, text: Str) -> Text {
  line = menu.lines().first_where(line => line.contains(text)) else panic("no line has {text}")
  line.words().list().join(" ")
}

// Returns the line that the menu points at in a new sitting.
pub fn opening_line() -> Text {
  game = start_game()
  line = line_with(game.screen(), "▶")
  _ = game.quit()
  line
}

pub fn saved_text() -> Text { read_file(save_file) else panic("there's no save") }

// Returns a save in which Ribbon Lane has three stars, and leaves the folder with none.
pub fn starred_save() -> Text {
  _ = sitting(lane_solution)
  contents = saved_text()
  scenarios.remove_file(save_file)
  contents
}

pub fn move_in(contents: Str) {
  write_file("state/other.json", contents)
  main_host().run_function(() => io.rename("state/other.json", "state/stilts/save.json"))
}
