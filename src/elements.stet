// The parts that a beamline is made of, and how each gets its matrix.
import ./optics { Transfer }
import ./rounding
import ./supply { StepSize }
import ./units { AcuteAngle, Angle, Micrometers, Quantity }
import ./wide { Wide }
import ./wide_optics { Matrix }

// The magnets that have a single strength, which operators may be allowed to adjust.
pub table Family | parameter: Str | quantity: Quantity {
  quad           | "k"            | :number
  lens           | "power"        | :number
  kicker         | "kick"         | :angle
}

pub fn Family.transfer(self, length: Micrometers, strength: F64) -> Transfer {
  match self {
    :quad => optics.quadrupole(units.in_meters(length), strength)
    :lens => optics.lens(strength)
    :kicker => optics.kicker(units.in_meters(length), strength)
  }
}

fn Family.wide_matrix(self, length: Wide, strength: F64) -> Matrix {
  match self {
    :quad => wide_optics.quadrupole(length, Wide.as_written(strength))
    :lens => wide_optics.lens(Wide.as_written(strength))
    :kicker => wide_optics.drift(length)
  }
}

// An adjustable magnet, its strength when no setting is given, and a kicker's largest kick and
// its supply's step. The step is shared, since a program has a Knob for each copy of the magnet.
pub data Knob { family: Family, nominal: F64, limit: F64? = none, step: Frozen<StepSize>? = none }
  where if limit is some(largest) { family is :kicker and largest > 0.0 } else { true },
    rounding.is_within_limit(nominal, limit),
    step is none or family is :kicker

// What the file says about a fixed element, besides its length.
pub type Design =
  | magnet(Family, strength: F64)
  | bend(angle: Angle, edge: AcuteAngle)
  | matrix(r11: F64, r12: F64, r21: F64, r22: F64)

pub fn Design.transfer(self, length: Micrometers) -> Transfer {
  match self {
    :magnet(family, strength) => family.transfer(length, strength)
    :bend(angle, edge) => optics.bend(units.in_meters(length), angle.radians(), edge.radians())
    :matrix(r11, r12, r21, r22) => Transfer { r11, r12, r21, r22 }
  }
}

fn Design.wide_matrix(self, length: Wide) -> Matrix {
  match self {
    :magnet(family, strength) => family.wide_matrix(length, strength)
    :bend(angle, edge) => wide_optics.bend(length, angle.wide_radians(), edge.wide_radians())
    :matrix(r11, r12, r21, r22) =>
      Matrix(Wide.as_written(r11), Wide.as_written(r12), Wide.as_written(r21), Wide.as_written(r22))
  }
}

pub type Kind = drift | monitor | fixed(Design) | adjustable(Knob)

// An adjustable magnet is taken at its nominal strength.
fn Kind.transfer(self, length: Micrometers) -> Transfer {
  match self {
    :drift | :monitor => optics.drift(units.in_meters(length))
    :fixed(design) => design.transfer(length)
    :adjustable(knob) => knob.family.transfer(length, knob.nominal)
  }
}

// `transfer` follows from the length and the kind. It's kept so that millions of copies needn't
// each work it out.
pub type Definition {
  pub name: Text,
  pub readonly length: Micrometers,
  pub readonly kind: Kind,
  pub readonly transfer: Transfer,
} where kind is not :monitor or length == 0, kind is not :fixed(:bend(_, _)) or length > 0
  claim identical(@transfer, @kind.transfer(@length))

// Makes the element's matrix with the digits that steering needs. `setting` replaces an adjustable
// magnet's nominal strength.
pub inline fn Definition.wide_matrix(self, setting: F64? = none) -> Matrix {
  length = wide_optics.in_meters(@length)
  match @kind {
    :drift | :monitor => wide_optics.drift(length)
    :fixed(design) => design.wide_matrix(length)
    :adjustable(knob) => knob.family.wide_matrix(length, setting else knob.nominal)
  }
}

// The copies of an element share one definition, so each takes only a pointer in an expanded line.
pub type Element = Frozen<Definition>

pub fn element(name: Str, length: Micrometers, kind: Kind) -> Element {
  Frozen.of(Definition { name, length, kind, transfer: kind.transfer(length) })
}

pub spec fn total_length(elements: [Element]) -> Int { elements.sum(item => item.length) }
