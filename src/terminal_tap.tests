// These tests type into the whole program, where it matters how and when the keys arrive.
import server/scenarios
import ./machine { on_a_machine, right, start_game }

with scenarios

const escape = "\x1b"

test "Esc and Tab together choose the dancer before" {
  on_a_machine(() => {
    game = start_game()
    _ = game.press("\rf\rd")
    expect game.press("{escape}\t").contains("▶B4 Bea 4m  duck ahead")
  })
}

test "Esc and Tab together change nothing on the menu, in a replay or on the page of rules" {
  on_a_machine(() => {
    game = start_game()
    screen = game.press(each("", "v{right}", "\r?"))
    expect game.press("{escape}\t") == screen
  })
}

test "Esc leaves if it's alone or before any other key, and that key then counts" {
  on_a_machine(() => {
    game = start_game()
    _ = game.press("\rf\rd")
    expect game.press(escape).contains("q quit")
    _ = game.press("\r?")
    expect game.press(escape).contains("▶G2 Gus")
    expect game.press("\t").contains("▶B4 Bea")
    expect game.press("{escape}v").contains("Ribbon Lane: rehearsal")
  })
}
