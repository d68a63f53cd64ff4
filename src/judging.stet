// What the judges pay for, and how far they let the troupe go.
import ./dancer { Dancer }
import ./formation { stands_in }
import ./route { Figure, Stand, on_offer, worth }

// A stand's position on the route, and a figure's position on that stand's card.
pub data Award { stand: Size, figure: Size }

// Returns the awards so far, with any that these dancers earn as they stand.
pub fn judge(stands: [Stand], dancers: [Dancer], earlier: Set<Award>) -> Set<Award> {
  claim is_judged(stands, dancers, earlier, result)

  var awards = copy earlier
  for at, stand in stands {
    if not dancers.all(dancer => stand.covers(dancer.square.x)) { continue }
    for position, figure in stand.card {
      invariant every award: Award {
        is_done = award.stand < at or (award.stand == at and award.figure < position)
        awards.has(award) == (earlier.has(award) or (is_done and earns(stands, dancers, award)))
      }

      if figure.formation.is_shown_by(dancers) { awards.add(Award { stand: at, figure: position }) }
    }
  }

  awards
}

pub spec fn is_judged(
  stands: [Stand],
  dancers: [Dancer],
  before: Set<Award>,
  after: Set<Award>,
) -> Bool {
  every award: Award {
    after.has(award) == (before.has(award) or earns(stands, dancers, award))
  }
}

spec fn earns(stands: [Stand], dancers: [Dancer], award: Award) -> Bool {
  stand = stands.get(award.stand) else return false
  figure = stand.card.get(award.figure) else return false
  stands_in(dancers, figure.formation)
    and every dancer in dancers { stand.first_column <= dancer.square.x <= stand.last_column }
}

pub fn has_scored(awards: Set<Award>, stand: Size) -> Bool {
  claim result == any award in awards { award.stand == stand }

  awards.any(award => award.stand == stand)
}

// Returns the last column that the troupe may enter. It's `length` once every rope is down.
pub fn rope(stands: [Stand], awards: Set<Award>, length: Size) -> Size {
  claim every at in 0..stands.size { has_scored(awards, at) or result <= stands[at].last_column }
  claim result == length or any at in 0..stands.size {
    not has_scored(awards, at) and result == stands[at].last_column
  }

  var nearest = length
  for at, stand in stands {
    if not has_scored(awards, at) { nearest = min(nearest, stand.last_column) }
  }

  nearest
}

// Each figure on a card counts once, however often it was shown.
pub fn points(stands: [Stand], awards: Set<Award>) -> Int {
  claim result == paid(stands, awards)

  var total = 0
  for at, stand in stands {
    for position, figure in stand.card {
      if awards.has(Award { stand: at, figure: position }) { total += figure.points }
    }
  }

  total
}

pub spec fn paid(stands: [Stand], awards: Set<Award>) -> Int {
  range_list(0, stands.size).sum(at => paid_at(at, stands[at].card, awards))
}

spec fn paid_at(stand: Size, card: [Figure], awards: Set<Award>) -> Int {
  range_list(0, card.size)
    .sum(figure => if awards.has(Award { stand, figure }) { card[figure].points } else { 0 })
}

pub spec fn has_every_award(stands: [Stand], awards: Set<Award>) -> Bool {
  every stand in 0..stands.size {
    every figure in 0..stands[stand].card.size { awards.has(Award { stand, figure }) }
  }
}

// Nobody is paid more than is on offer, and only a troupe that has shown everything is paid it all.
pub proof fn full_marks_take_every_award(stands: [Stand], awards: Set<Award>) {
  claim 0 <= paid(stands, awards) <= on_offer(stands)
  claim (paid(stands, awards) == on_offer(stands)) == has_every_award(stands, awards)

  if stands.last() is some(last) {
    full_marks_take_every_award(stands[..stands.size - 1], awards)
    a_full_card_takes_every_figure(stands.size - 1, last.card, awards)
  }
}

proof fn a_full_card_takes_every_figure(stand: Size, card: [Figure], awards: Set<Award>) {
  claim 0 <= paid_at(stand, card, awards) <= worth(card)
  claim (paid_at(stand, card, awards) == worth(card))
    == every figure in 0..card.size { awards.has(Award { stand, figure }) }

  if card.size > 0 {
    a_full_card_takes_every_figure(stand, card[..card.size - 1], awards)
  }
}
