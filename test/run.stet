// Types into the built program, PROGRAM, on a terminal of its own, and plays the first route over
// two sittings. Then it takes over from a replay that it has stalled.
import exec
import net
import settings
import tasks
import extra/tui

const up = "\x1b[A"
const ahead = "\x1b[C"
const back = "\x1b[D"

// Plays the program's output on `screen`, which is a terminal emulator, until that shows `text`.
fn wait_for(terminal: net.Conn, edit screen: tui.Pane, text: Str) {
  while not screen.frame(0).text().contains(text) {
    output = tasks.limit_waits(10s, () => terminal.next()) catch _ { none }
    _ = screen.push(output else panic("it didn't show {text}, but {screen.frame(0).text()}"))
  }
}

fn resize(terminal: net.Conn, columns: Int) {
  if Exec.resize(terminal, 24, columns) is not :done { panic("its window couldn't be resized") }
}

// Starts a copy that keeps its saves under `folder`.
fn start(folder: Setting) -> exec.Child {
  program = settings.program("PROGRAM") else panic("PROGRAM isn't set")
  options = exec.Start {
    input: :terminal,
    output: :terminal,
    error: :terminal,
    rows: 24,
    columns: 80,
    input_permit: exec.any_input(),
    settings: [exec.EnvVar { name: "XDG_STATE_HOME", value: folder }],
  }

  :started(child) = exec.start(program, options) else panic("it didn't start")
  child
}

fn expect_exit(child: exec.Child, terminal: net.Conn, exit_code: Int) {
  // Read to the end, since it can't end while the terminal's buffer is full.
  while tasks.limit_waits(10s, () => terminal.next()) is not none {}
  if not (exec.wait_for_end(child) is :exited(code) and code == exit_code) {
    panic("it didn't exit with {exit_code}")
  }
}

fn main() {
  pace_until_killed()
  resume_and_finish()
  take_over_in_a_stall()
}

fn pace_until_killed() {
  child = start("state")
  terminal = Exec.stream(child, :input) else panic("it has no terminal")
  var screen = tui.Pane.new(80, 24, 0)
  wait_for(terminal, edit screen, "Stilts Under the Banners")
  terminal.add("\r".bytes)
  wait_for(terminal, edit screen, "What should Bea do?")

  // No limit is set on a parade's length, so pace up and down for far longer than anyone would.
  for round in 1..=50 {
    terminal.add("{back}.\r{ahead}.\r".repeat(10).bytes)
    wait_for(terminal, edit screen, "Turns {round * 20},")
  }

  check_second_copies()
  terminal.add("R".bytes)
  wait_for(terminal, edit screen, "1,000 turns to redo")
  _ = Exec.signal(child, :kill, false)
}

fn check_second_copies() {
  refused = start("state")
  refused_terminal = Exec.stream(refused, :input) else panic("it has no terminal")
  var refusal = tui.Pane.new(80, 24, 0)
  wait_for(refused_terminal, edit refusal, "the game is already running")
  expect_exit(refused, refused_terminal, 1)

  child = start("elsewhere")
  terminal = Exec.stream(child, :input) else panic("it has no terminal")
  var screen = tui.Pane.new(80, 24, 0)
  wait_for(terminal, edit screen, "q quit")
  if screen.frame(0).text().contains("turns in") { panic("it has another folder's turns") }
  terminal.add("q".bytes)
  expect_exit(child, terminal, 0)
}

fn resume_and_finish() {
  child = start("state")
  terminal = Exec.stream(child, :input) else panic("it has no terminal")
  var screen = tui.Pane.new(80, 24, 0)
  wait_for(terminal, edit screen, "0 turns in, 1,000 waiting")

  // Taking over the solution loses none of them, whether it's refused or not.
  terminal.add("v{ahead}t".bytes)
  wait_for(terminal, edit screen, "You'd lose your own turns.")
  terminal.add("{back}t".bytes)
  wait_for(terminal, edit screen, "1,000 turns to redo")

  terminal.add("q\r".bytes)
  for round in 1..=50 {
    terminal.add("r".repeat(20).bytes)
    wait_for(terminal, edit screen, "Turns {round * 20},")
  }

  terminal.add("R".bytes)
  wait_for(terminal, edit screen, "Turns 0,")
  terminal.add("f\rf\r".bytes)
  wait_for(terminal, edit screen, "No move: Bea is too tall")
  terminal.add("d \rf\rf\rf\r.{ahead}\r".bytes)
  wait_for(terminal, edit screen, "The judges applaud! Pair +10")

  resize(terminal, columns: 60)
  wait_for(terminal, edit screen, "80 by 24")
  resize(terminal, columns: 80)
  wait_for(terminal, edit screen, "The judges applaud! Pair +10")

  terminal.add("f\rf\rf\rd \r{ahead}{up}\r d\rf\rf\rf\r".bytes)
  wait_for(terminal, edit screen, "★★★  30 of 30 points in 15 turns.")

  // The replay runs by itself.
  wait_for(terminal, edit screen, "Turns 2,")
  terminal.add("{ahead.repeat(15)}{back}t".bytes)
  wait_for(terminal, edit screen, "What should Bea do?")
  wait_for(terminal, edit screen, "Turns 14,")
  terminal.add("qq".bytes)
  expect_exit(child, terminal, 0)
}

fn take_over_in_a_stall() {
  child = start("stalled")
  terminal = Exec.stream(child, :input) else panic("it has no terminal")
  var screen = tui.Pane.new(80, 24, 0)
  wait_for(terminal, edit screen, "q quit")
  terminal.add("v".bytes)
  wait_for(terminal, edit screen, "Turns 1,")

  _ = Exec.signal(child, :stop, false)
  _ = tasks.sleep(600ms)
  terminal.add("t".bytes)

  // On a busy machine, the replay may have gone on before it was stopped.
  while (tasks.limit_waits(50ms, () => terminal.next()) catch _ { none }) is some(output) {
    _ = screen.push(output)
  }

  (_, some(score)) =
    screen.frame(0).text().cut('\n').0.cut_text("rehearsal") else panic("it isn't on the replay")
  _ = Exec.signal(child, :cont, false)
  wait_for(terminal, edit screen, "Enter move")
  wait_for(terminal, edit screen, score.trim())

  // Go another way, and then give that up.
  terminal.add("R \rqv{ahead}{ahead}t".bytes)
  wait_for(terminal, edit screen, "Press Shift-T")
  terminal.add("T".bytes)
  wait_for(terminal, edit screen, "duck here, held by Gus")
  terminal.add("qq".bytes)
  expect_exit(child, terminal, 0)
}
