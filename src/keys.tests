// What the tests type. These are written out apart from the screens' own table of keys, which
// they check.
import ./carnival
import ./turn { Order }

pub const up = "\x1b[A"
pub const down = "\x1b[B"
pub const right = "\x1b[C"
pub const left = "\x1b[D"
pub const escape = "\x1b"

table key_for(order: Order) -> Str {
  :step(:here)  => "."
  :step(:up)    => up
  :step(:down)  => down
  :step(:ahead) => right
  :step(:back)  => left
  :duck(:here)  => "x"
  :duck(:up)    => "w"
  :duck(:down)  => "s"
  :duck(:ahead) => "d"
  :duck(:back)  => "a"
  :arm          => " "
}

// Returns the keys that give these orders, one dancer after another.
pub fn keys_for(orders: [Order]) -> Text { orders.map(key_for).join("") }

// Returns the keys that play these turns.
pub fn keys_to_play(turns: [List<Order>]) -> Text {
  turns.map(orders => keys_for(orders) + "\r").join("")
}

pub fn rehearsal_keys(route_number: Int) -> Text {
  keys_to_play(carnival.routes[route_number].rehearsal)
}

// Ribbon Lane's solution, as a player would type it. Turn 5 earns Slant, and turn 6 earns Pair.
pub const five_turns = "f\rd \rf\rf\rf\r"
pub const six_turns = "{five_turns}.{right}\r"
const last_six = "d \r{right}{up}\r d\rf\rf\rf\r"
pub const last_nine = "f\rf\rf\r{last_six}"
pub const lane_solution = "{six_turns}{last_nine}"

// These take 15 turns too. One leaves out the Pair, and one shows it a turn late.
pub const without_pair = "{five_turns}f\rf\r.{right}\rf\r{last_six}"
pub const late_pair = "{five_turns}f\r.{right}\rf\rf\r{last_six}"

// Two turns, in which both of Ribbon Lane's dancers step back and then ahead again.
pub const detour = "{left}{left}\rf\r"

pub fn with_detours(count: Size) -> Text { "{six_turns}{detour.repeat(count)}{last_nine}" }
