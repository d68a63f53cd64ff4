// The company's dancers, and how one of them stands at a moment.
import ./street { Height, Square }

// Each has a different initial, which stands for them on the screen and in a street's picture.
pub table Performer | title: Str | initial: Char | height: Height {
  bea               | "Bea"      | 'B'           | 4
  cal               | "Cal"      | 'C'           | 3
  gus               | "Gus"      | 'G'           | 2
  ivy               | "Ivy"      | 'I'           | 4
  kit               | "Kit"      | 'K'           | 3
  lou               | "Lou"      | 'L'           | 2
}

// A dancer who is steadying is upright, with an arm held out.
pub type Pose = standing | steadying | ducking

pub data Dancer { who: Performer, square: Square, pose: Pose = :standing }
