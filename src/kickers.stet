// The kickers that steering may change, and the settings that it may propose for them.
import ./elements { Knob, is_within }
import ./knobs { BadSetting }
import ./steps { Step }
import ./tracking { Settings }
import ./units { Quantity, rounded_size, six_places }

const max_free = 300

// `now` is its setting. Both angles are in radians.
pub data Kicker { name: Text, now: F64, limit: F64? }

pub fn Kicker.milliradians(self) -> F64 { @now * 1000.0 }

// Returns the adjustable kickers that aren't held, in the order that the beam first meets them.
pub fn free(program: [Step], settings: Settings, held: [Text]) -> List<Kicker> {
  claim if succeeds {
    every kicker in result {
      knobs.knob_named(program, kicker.name) is some(knob)
        and knob.family is :kicker
        and not held.has(kicker.name)
        and identical(kicker.limit, knob.limit)
        and identical(
          kicker.now,
          if settings.has(kicker.name) { settings[kicker.name] } else { knob.nominal },
        )
    }
  }

  claim if succeeds {
    every name: Text {
      if knobs.knob_named(program, name) is some(knob)
          and knob.family is :kicker
          and not held.has(name) {
        any kicker in result { kicker.name == name }
      }
    }
  }

  claim if succeeds {
    every i in 0..result.size {
      every j in 0..i { result[j].name != result[i].name }
    }
  }

  adjustable = knobs.by_name(program)
  for name in held {
    if adjustable.get(name) is not some(Knob { family: :kicker, .. }) {
      fail BadSetting { message: "--hold {name} isn't an adjustable kicker of this beamline" }
    }
  }

  held_names = Set.of(held)
  var found = List<Kicker>()
  for name, knob in adjustable {
    invariant every kicker in found { not _rest.has(kicker.name) }

    if knob.family is :kicker and not held_names.has(name) {
      found.push(Kicker { name, now: settings.get(name) else knob.nominal, limit: knob.limit })
    }
  }

  if found.is_empty() {
    fail BadSetting { message: "there are no free kickers to steer with" }
  }

  if found.size > max_free {
    fail BadSetting { message: "there are more than {max_free} free kickers, so --hold some" }
  }

  found
}

// Returns the largest setting that can be proposed either way, in mrad.
pub fn Kicker.reach(self) -> F64 {
  if @limit is some(limit) { rounded_size(limit) * 1000.0 } else { F64.infinity() }
}

// A new setting, both as it's printed, in mrad, and as `--set` would read that.
pub type Proposal {
  pub readonly kicker: Kicker,
  pub readonly printed: Text,
  pub readonly kick: F64,
}
  claim identical(read_milliradians(@printed), some(@kick))
  claim is_within(@kick, @kicker.limit)

fn read_milliradians(number: Str) -> F64? { Quantity.angle.read("{number}mrad") }

// Returns the nearest setting within the limit that has six places, or none for an overflow.
pub fn Kicker.propose(self, milliradians: F64) -> Proposal? {
  claim if result is some(proposal) { identical(proposal.kicker, self) }

  var setting = milliradians.clamp(-@reach(), @reach())
  loop {
    printed = six_places(setting)
    kick = try read_milliradians(printed)
    if is_within(kick, @limit) { return Proposal { kicker: self, printed, kick } }

    // Past a million radians, converting to mrad and back can gain more than the last place.
    setting = setting.nextafter(0.0)
  }
}

pub fn Proposal.is_at_limit(self) -> Bool {
  @kicker.limit is some(limit) and rounded_size(@kick) == rounded_size(limit)
}
