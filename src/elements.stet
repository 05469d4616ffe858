// The parts that a beamline is made of.
import ./optics { Transfer }
import ./supply { StepSize }
import ./units { Micrometers, Quantity }
import ./wide { Wide }
import ./wide_optics { Matrix }

// The magnets that have a single strength, which operators may be allowed to adjust.
pub table Family | parameter: Str | quantity: Quantity {
  quad           | "k"            | :number
  lens           | "power"        | :number
  kicker         | "kick"         | :angle
}

pub fn Family.transfer(self, length: Micrometers, strength: F64) -> Transfer {
  match self {
    :quad => optics.quadrupole(units.in_meters(length), strength)
    :lens => optics.lens(strength)
    :kicker => optics.kicker(units.in_meters(length), strength)
  }
}

pub fn Family.wide_matrix(self, length: Wide, strength: F64) -> Matrix {
  match self {
    :quad => wide_optics.quadrupole(length, Wide.as_written(strength))
    :lens => wide_optics.lens(Wide.as_written(strength))
    :kicker => wide_optics.drift(length)
  }
}

// An adjustable magnet, its strength when no setting is given, and a kicker's largest kick and
// its supply's step. The step is shared, since a program has a Knob for each copy of the magnet.
pub data Knob { family: Family, nominal: F64, limit: F64? = none, step: Frozen<StepSize>? = none }
  where if limit is some(largest) { family is :kicker and largest > 0.0 } else { true },
    is_within(nominal, limit),
    step is none or family is :kicker

pub fn is_within(strength: F64, limit: F64?) -> Bool {
  largest = limit else return true
  units.rounded_size(strength) <= units.rounded_size(largest)
}

// Rounding never lets a kick pass its limit by much more than 0.000001 mrad, or refuses one that's
// within it.
pub proof fn rounding_is_slight(kick: F64, limit: F64) {
  require kick.abs() <= 1000.0, 0.0 < limit <= 1000.0

  claim if is_within(kick, limit) { kick.abs() <= limit + 1.1e-9 }
  claim if kick.abs() <= limit { is_within(kick, limit) }

  if kick.abs() <= limit {
    (a, b) = (kick.abs() * 1e9, limit.abs() * 1e9)
    prove a <= b
    prove a * 1e-15 <= b * 1e-15
    (c, d) = (min(a * 1e-15, 0.01), min(b * 1e-15, 0.01))
    prove c <= d
    prove a + c <= b + d
    prove (a + c).round() <= (b + d).round()
    prove (a + c).round() / 1e9 <= (b + d).round() / 1e9
  }
}

// What a fixed element's matrix was made from, so that steering can make it again with more digits.
pub type Source = magnet(Family, strength: F64) | bend(angle: Wide, edge: Wide) | matrix

pub type Kind = drift | monitor | fixed(Transfer, Source) | adjustable(Knob)

pub data Definition { name: Text, length: Micrometers, kind: Kind }
  where kind is not :monitor or length == 0

// The copies of an element share one definition, so each takes only a pointer in an expanded line.
pub type Element = Frozen<Definition>

pub fn element(name: Str, length: Micrometers, kind: Kind) -> Element {
  Frozen.of(Definition { name, length, kind })
}

pub spec fn total_length(elements: [Element]) -> Int { elements.sum(item => item.length) }
