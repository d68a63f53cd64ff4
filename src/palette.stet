// The game's colors. Nothing is told by color alone, so it can be played without them.
import extra/tui { Color, Style }
import ./dancer { Performer }
import ./street { Height }

pub const faint = Style { color: :numbered(243) }
pub const gold = Style { color: :yellow }
pub const good = Style { color: :green }
pub const bad = Style { color: :red, bold: true }
pub const arm = Style { color: :cyan, bold: true }

pub table banner(clearance: Height) -> Color {
  1    => :numbered(124)
  2    => :numbered(91)
  else => :numbered(25)
}

pub table dye(who: Performer) -> Color {
  :bea => :numbered(220)
  :cal => :numbered(80)
  :gus => :numbered(113)
  :ivy => :numbered(212)
  :kit => :numbered(209)
  :lou => :numbered(147)
}

pub fn costume(who: Performer) -> Style { Style { color: :numbered(16), background: dye(who) } }

// Cycles through the costumes' colors, for bunting and confetti.
pub fn festive(position: Int) -> Style {
  Style { color: dye(Performer.all[position.floor_mod(Performer.all.size)]) }
}
