// Types into the built program, PROGRAM, on a terminal of its own, and plays the first route over
// two sittings. Then it takes over from a replay that it has stalled.
import exec
import net
import settings
import tasks
import extra/tui

// A script can't import src/keys.tests, so it has its own.
const up = "\x1b[A"
const right = "\x1b[C"
const left = "\x1b[D"

// A copy of the program, and an emulator that plays what it writes to its terminal.
type Running { child: exec.Child, pane: tui.Pane }

// Starts a copy that keeps its saves under `folder`.
fn start(folder: Setting) -> Running {
  program = settings.program("PROGRAM") else panic("PROGRAM isn't set")
  options = exec.Start {
    input: :terminal,
    output: :terminal,
    error: :terminal,
    rows: 24,
    columns: 80,
    input_permit: exec.any_input(),
    settings: [exec.EnvVar { name: "XDG_STATE_HOME", value: folder }],
  }

  :started(child) = exec.start(program, options) else panic("it didn't start")
  Running { child, pane: tui.Pane.new(80, 24, 0) }
}

fn Running.terminal(self) -> net.ConnId {
  Exec.stream(@child, :input) else panic("it has no terminal")
}

fn Running.press(self, keys: Str) { @terminal().add(keys.bytes) }

fn Running.screen(self) -> Text { @pane.frame(0).text() }

// Plays the next piece of output on the screen. Returns false if none comes in time.
fn Running.read_output(edit self, wait: Duration) -> Bool {
  output = tasks.limit_waits(wait, () => @terminal().next()) catch _ { none }
  _ = @pane.push(output else return false)
  true
}

fn Running.wait_for(edit self, text: Str) {
  while not @screen().contains(text) {
    if not @read_output(10s) { panic("it didn't show {text}, but {@screen()}") }
  }
}

fn Running.resize(self, columns: Int) {
  if Exec.resize(@terminal(), 24, columns) is not :done { panic("its window couldn't be resized") }
}

fn Running.expect_exit(self, exit_code: Int) {
  // Read to the end, since it can't end while the terminal's buffer is full.
  while tasks.limit_waits(10s, () => @terminal().next()) is not none {}
  if not (exec.wait_for_end(@child) is :exited(code) and code == exit_code) {
    panic("it didn't exit with {exit_code}")
  }
}

fn main() {
  pace_until_killed()
  resume_and_finish()
  take_over_in_a_stall()
}

fn pace_until_killed() {
  var game = start("state")
  game.wait_for("Stilts Under the Banners")
  game.press("\r")
  game.wait_for("What should Bea do?")

  // No limit is set on a parade's length, so pace up and down for far longer than anyone would.
  for round in 1..=50 {
    game.press("{left}.\r{right}.\r".repeat(10))
    game.wait_for("Turns {round * 20},")
  }

  check_second_copies()
  game.press("R")
  game.wait_for("1,000 turns to redo")
  _ = Exec.signal(game.child, :kill, false)
}

fn check_second_copies() {
  var refused = start("state")
  refused.wait_for("the game is already running")
  refused.expect_exit(1)

  var game = start("elsewhere")
  game.wait_for("q quit")
  if game.screen().contains("turns in") { panic("it has another folder's turns") }
  game.press("q")
  game.expect_exit(0)
}

fn resume_and_finish() {
  var game = start("state")
  game.wait_for("0 turns in, 1,000 waiting")

  // Taking over the solution loses none of them, whether it's refused or not.
  game.press("v{right}t")
  game.wait_for("You'd lose your own turns.")
  game.press("{left}t")
  game.wait_for("1,000 turns to redo")

  game.press("q\r")
  for round in 1..=50 {
    game.press("r".repeat(20))
    game.wait_for("Turns {round * 20},")
  }

  game.press("R")
  game.wait_for("Turns 0,")
  game.press("f\rf\r")
  game.wait_for("No move: Bea is too tall")
  game.press("d \rf\rf\rf\r.{right}\r")
  game.wait_for("The judges applaud! Pair +10")

  game.resize(columns: 60)
  game.wait_for("80 by 24")
  game.resize(columns: 80)
  game.wait_for("The judges applaud! Pair +10")

  game.press("f\rf\rf\rd \r{right}{up}\r d\rf\rf\rf\r")
  game.wait_for("★★★  30 of 30 points in 15 turns.")

  // The replay runs by itself.
  game.wait_for("Turns 2,")
  game.press("{right.repeat(15)}{left}t")
  game.wait_for("What should Bea do?")
  game.wait_for("Turns 14,")
  game.press("qq")
  game.expect_exit(0)
}

fn take_over_in_a_stall() {
  var game = start("stalled")
  game.wait_for("q quit")
  game.press("v")
  game.wait_for("Turns 1,")

  _ = Exec.signal(game.child, :stop, false)
  _ = tasks.sleep(600ms)
  game.press("t")

  // On a busy machine, the replay may have gone on before it was stopped.
  while game.read_output(50ms) {}
  (_, some(score)) =
    game.screen().cut('\n').0.cut_text("rehearsal") else panic("it isn't on the replay")
  _ = Exec.signal(game.child, :cont, false)
  game.wait_for("Enter move")
  game.wait_for(score.trim())

  // Go another way, and then give that up.
  game.press("R \rqv{right}{right}t")
  game.wait_for("Press Shift-T")
  game.press("T")
  game.wait_for("duck here, held by Gus")
  game.press("qq")
  game.expect_exit(0)
}
