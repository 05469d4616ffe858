// The `key=value` pairs that follow a name in a beamline file, or a monitor's label in a goal.
import scan { Scanner }
import ./supply { StepSize }
import ./units { AcuteAngle, Angle, Micrometers, Quantity }

const key_bytes = ascii_set_where(c => c is 'a'..='z' | 'A'..='Z' | '0'..='9' | '_')
const value_ends = ascii_set_where(c => c.is_space() or c is '(' | ')' | '#')

// Each pair is removed as it's used, so that `finish` can refuse those that nothing asked for.
pub type Attributes { start: Scanner, unused: Map<Text, Attribute> }

data Attribute { value: Text, offset: Size }

pub fn read(edit input: Scanner) -> Attributes {
  var found = Attributes { start: input, unused: Map() }
  loop {
    // A word with no `=` after it begins the next statement, so look ahead in a copy.
    var ahead = copy input
    _ = ahead.skip_to_token()
    offset = ahead.offset()
    key = ahead.eat_while(key_bytes)
    if key.is_empty() or not ahead.eat_token("=") { return found }
    if found.has(key) { fail input.error_at(offset, "{key} is given twice") }

    _ = ahead.skip_to_token()
    found.unused[key] = Attribute { value: ahead.eat_until_one_of(value_ends), offset }
    input = ahead
  }
}

pub fn Attributes.has(self, key: Str) -> Bool { @unused.has(key) }

pub fn Attributes.length(edit self, key: Str) -> Micrometers {
  pair = @remove(key)
  units.read_length(pair.value) else fail @start.error_at(
    pair.offset,
    "{key} must be 0 or more whole micrometers, written in m, cm, mm or um, such as 1.5m",
  )
}

pub fn Attributes.float(edit self, key: Str, quantity: Quantity) -> F64 {
  pair = @remove(key)
  quantity.read(pair.value)
    else fail @start.error_at(pair.offset, "{key} must be {quantity.description}")
}

pub fn Attributes.angle(edit self, key: Str) -> Angle {
  pair = @remove(key)
  units.read_angle(pair.value)
    else fail @start.error_at(pair.offset, "{key} must be {Quantity.angle.description}")
}

pub fn Attributes.acute_angle(edit self, key: Str) -> AcuteAngle {
  offset = @offset_of(key)
  AcuteAngle.of(@angle(key))
    else fail @start.error_at(offset, "{key} must be less than 90 degrees either way")
}

pub fn Attributes.positive(edit self, key: Str, quantity: Quantity) -> F64 {
  offset = @offset_of(key)
  value = @float(key, quantity)
  if value > 0.0 { value } else { fail @start.error_at(offset, "{key} must be more than 0") }
}

pub fn Attributes.step_size(edit self, key: Str) -> StepSize {
  pair = @remove(key)
  supply.read_step(pair.value) else fail @start.error_at(
    pair.offset,
    "{key} must be an angle of at least 0.000001mrad, written in rad, mrad, urad or deg",
  )
}

// Returns where a pair that hasn't been used yet begins.
pub fn Attributes.offset_of(self, key: Str) -> Size { @find(key).offset }

pub fn Attributes.finish(self, keyword: Str) {
  if @unused.entry_list().first() is some(entry) {
    fail @start.error_at(entry.value.offset, "a {keyword} has no {entry.key}")
  }
}

fn Attributes.find(self, key: Str) -> Attribute {
  @unused.get(key) else fail @start.error("{key}= is missing")
}

fn Attributes.remove(edit self, key: Str) -> Attribute {
  pair = @find(key)
  @unused.retain((other, _) => other != key)  // The rest stay in the file's order.
  pair
}
