// Finds a separate steadying arm for each dancer who ducks.
import ./dancer { Dancer }

// For each dancer, the position in the troupe of the partner who holds them, if they duck.
pub type Partners = List<Size?>

// An arm reaches the eight squares around it.
pub fn can_hold(partner: Dancer, ducker: Dancer) -> Bool {
  claim result == is_support(partner, ducker)

  across = (partner.square.x - ducker.square.x).abs()
  down = (partner.square.y - ducker.square.y).abs()
  partner.pose == :steadying and max(across, down) == 1
}

pub spec fn is_support(partner: Dancer, ducker: Dancer) -> Bool {
  partner.pose == :steadying
    and partner.square != ducker.square
    and -1 <= partner.square.x - ducker.square.x <= 1
    and -1 <= partner.square.y - ducker.square.y <= 1
}

// A dancer who ducks has a partner who supports them, and nobody else has one.
spec fn suits(dancers: [Dancer], dancer: Dancer, partner: Size?) -> Bool {
  if partner is some(at) {
    dancer.pose == :ducking and at < dancers.size and is_support(dancers[at], dancer)
  } else {
    dancer.pose != :ducking
  }
}

// The first `partners.size` dancers are suited, and no two of them have the same partner.
spec fn is_partial_pairing(dancers: [Dancer], partners: [Size?]) -> Bool {
  partners.size <= dancers.size and every i in 0..partners.size {
    suits(dancers, dancers[i], partners[i])
      and every j in 0..i { partners[i] is none or partners[i] != partners[j] }
  }
}

pub spec fn is_pairing(dancers: [Dancer], partners: [Size?]) -> Bool {
  partners.size == dancers.size and is_partial_pairing(dancers, partners)
}

pub fn pair_up(dancers: [Dancer]) -> Partners? {
  claim if result is some(partners) { is_pairing(dancers, partners) }
  claim if result is none {
    every other: Partners { not is_pairing(dancers, other) }
  }

  claim terminates

  complete(dancers, [])
}

spec fn begins_with(partners: [Size?], chosen: [Size?]) -> Bool {
  chosen.size <= partners.size and every i in 0..chosen.size { partners[i] == chosen[i] }
}

// Tries each free arm for the next dancer, and backs up if that leaves a later one with none. With
// six dancers in the company, that's never more than a few dozen tries.
fn complete(dancers: [Dancer], chosen: [Size?]) -> Partners? {
  proved require is_partial_pairing(dancers, chosen)
  claim if result is some(partners) { is_pairing(dancers, partners) }
  claim if result is none {
    every other: Partners {
      not (is_pairing(dancers, other) and begins_with(other, chosen))
    }
  }

  decreases dancers.size - chosen.size

  next = dancers.get(chosen.size) else return chosen
  if next.pose != :ducking { return complete(dancers, chosen + [none]) }

  for at, partner in dancers {
    invariant every other: Partners {
      if is_pairing(dancers, other) and begins_with(other, chosen) {
        other[chosen.size] is some(later) and later >= at
      }
    }

    if can_hold(partner, next) and not chosen.has(at) {
      if complete(dancers, chosen + [at]) is some(partners) { return partners }
    }
  }

  none
}
