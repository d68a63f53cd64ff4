// These tests type into the whole program.
import server/scenarios
import ./keys { escape, right, up }
import ./machine { on_a_machine, start_game }
import ./main

with scenarios

test "Esc and Tab together choose the dancer before" {
  on_a_machine(() => {
    game = start_game()
    _ = game.press("\rf\rd")
    expect game.press("{escape}\t").contains("▶B4 Bea 4m  duck ahead")
  })
}

test "Esc and Tab together change nothing on the menu, in a replay or on the page of rules" {
  on_a_machine(() => {
    game = start_game()
    screen = game.press(each("", "v{right}", "\r?"))
    expect game.press("{escape}\t") == screen
  })
}

test "Esc leaves if it's alone or before any other key, and that key then counts" {
  on_a_machine(() => {
    game = start_game()
    _ = game.press("\rf\rd")
    expect game.press(escape).contains("q quit")
    _ = game.press("\r?")
    expect game.press(escape).contains("▶G2 Gus")
    expect game.press("\t").contains("▶B4 Bea")
    expect game.press("{escape}v").contains("Ribbon Lane: rehearsal")
  })
}

table Typed | bytes: Str {
  shift_tab | "\x1b[Z"
  tab       | "\t"
  escape    | escape
  enter     | "\r"
  right     | right
  rules     | "?"
  watch     | "v"
}

type Burst = List<Typed> where it.size <= 6

test "either spelling of Shift-Tab does the same, among any keys and however it's split" (
  before: Burst,
  after: Burst,
  is_split: Bool,
) {
  // With no folder to save in, two copies can run side by side.
  scenarios.run(main.main, autostart: false, settings: [], () => {
    (xterm, console) = (start_game(), start_game())
    first = "{up}\r" + before.map(key => key.bytes).join("")
    last = after.map(key => key.bytes).join("")
    (head, tail) = if is_split { ("{first}{escape}", "") } else { ("", "{first}{escape}") }
    for game in [xterm, console] { game.process.type_text(head) }
    scenarios.wait(10ms)
    xterm.process.type_text("{tail}[Z{last}")
    expect console.press("{tail}\t{last}") == xterm.screen()
  })
}
