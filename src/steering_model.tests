// A slow model of steering that's written from its definition, for steering.tests. It walks the
// beam through each element, and tries every way to put the kickers at their limits.
import ./wide { Wide }

// The last three are each half an oscillation, which negates the beam's position and angle.
pub type Part = gap | h1 | h2 | h3 | held | focus | bump | screen | cells | arc | mirror
pub type Small = Int where -3 <= it <= 3
pub type Positive = Int where 1 <= it <= 3
pub type Weight = Int where 1 <= it <= 1_000_000

// These are in mm and mrad. A kicker's limit is `spare` quarters of a mrad beyond its setting.
pub data Wish { seen: Small?, want: Small, weight: Weight }
pub data Dial { now: Small, spare: Positive? }

pub fn Dial.limit(self) -> F64? { F64(@now.abs()) + F64(try @spare) / 4.0 }

pub data Model { line: List<Part>, dials: [Dial; 3], wishes: List<Wish?>, penalty: F64 }

pub fn Model.now(self) -> List<Wide> { @dials.map(dial => Wide(F64(dial.now))) }

fn Model.predict(self, kicks: [Wide]) -> List<Wide> {
  var position = Wide(2.0), angle = Wide(-1.0), readings = List<Wide>()
  for part in @line {
    if part is :cells | :arc | :mirror {
      (position, angle) = (position.times(Wide(-1.0)), angle.times(Wide(-1.0)))
    }

    (millimeters, kick) = match part {
      :gap => (1000.0, Wide(0.0))
      :h1 => (0.0, kicks[0])
      :h2 => (200.0, kicks[1])
      :h3 => (400.0, kicks[2])
      :held => (0.0, Wide(0.4))
      :focus => (0.0, position.times(Wide(-0.25)))
      :bump => (0.0, Wide(0.3))
      :screen | :cells | :arc | :mirror => (0.0, Wide(0.0))
    }

    half_length = Wide(millimeters).over(Wide(2000.0))
    position = position.plus(angle.times(half_length))
    angle = angle.plus(kick)
    position = position.plus(angle.times(half_length))
    if part is :screen { readings.push(position) }
  }

  readings
}

// Returns each goal's weight, and its miss with these settings.
pub fn Model.misses(self, kicks: [Wide]) -> List<(Wide, Wide)> {
  (before, after) = (@predict(@now()), @predict(kicks))
  var misses = List<(Wide, Wide)>()
  for i, drawn in @wishes {
    wish = drawn else continue
    now = wish.seen.map(seen => Wide(F64(seen))) else before[i]
    change = after[i].minus(before[i])
    misses.push((Wide(F64(wish.weight)), now.plus(change).minus(Wide(F64(wish.want)))))
  }

  misses
}

pub fn Model.weighted_rms(self, kicks: [Wide]) -> F64 {
  misses = @misses(kicks)
  weights = misses.map(((weight, _)) => weight)
  weighted = misses.map(((weight, miss)) => weight.times(miss))
  dot(weighted, weighted).over(dot(weights, weights)).float().sqrt()
}

// The sum is that of the squares of these.
fn Model.terms(self, kicks: [Wide]) -> List<Wide> {
  now = @now()
  @misses(kicks).map(((weight, miss)) => weight.times(miss))
    + List.filled_by(3, i => Wide(@penalty).times(kicks[i].minus(now[i])))
}

fn dot(a: [Wide], b: [Wide]) -> Wide {
  var total = Wide(0.0)
  for i, number in a { total = total.plus(number.times(b[i])) }
  total
}

// Returns the best settings if only the `loose` kickers move, and they have no limits. The others'
// best settings, and so the terms, follow a straight line as the first of them moves.
fn Model.relaxed(self, kicks: [Wide], loose: [Int]) -> List<Wide> {
  first = loose.first() else return kicks
  var moved = copy kicks
  moved[first] = moved[first].plus(Wide(1.0))
  (a, b) = (@relaxed(kicks, loose[1..]), @relaxed(moved, loose[1..]))
  (at_a, at_b) = (@terms(a), @terms(b))
  slope = List.filled_by(at_a.size, i => at_b[i].minus(at_a[i]))
  excess = dot(at_a, slope).over(dot(slope, slope))
  List.filled_by(3, i => a[i].minus(excess.times(b[i].minus(a[i]))))
}

// In the right choice, no loose kicker is past its limit, and no other would leave its limit if it
// were let loose. Comparing the sums wouldn't do, since they can differ by less than they round.
pub fn Model.best(self) -> List<F64> {
  limits = @dials.map(dial => dial.limit() else F64.infinity())
  var best = List<F64>(), least = F64.infinity()
  for choice in 0..27 {
    sides = [choice % 3 - 1, choice / 3 % 3 - 1, choice / 9 - 1].map(side => F64(side))
    if [0, 1, 2].any(i => sides[i] != 0.0 and @dials[i].limit() is none) { continue }
    loose = [0, 1, 2].filter(i => sides[i] == 0.0)
    start = List.filled_by(3, i => Wide(if loose.has(i) { 0.0 } else { sides[i] * limits[i] }))
    kicks = @relaxed(start, loose)
    var fault = 0.0
    for i, kick in kicks {
      limit = @dials[i].limit() else continue
      fault = max(fault, beyond(limit, kick.float().sign(), kick))
      if not loose.has(i) {
        fault = max(fault, -beyond(limit, sides[i], @relaxed(start, loose + [i])[i]))
      }
    }

    if fault < least { (best, least) = (kicks.map(kick => kick.float()), fault) }
  }

  best
}

// Returns how far a kick is past its limit on one side. Heavy goals can make that as little as
// 1e-20.
fn beyond(limit: F64, side: F64, kick: Wide) -> F64 {
  kick.times(Wide(side)).minus(Wide(limit)).float()
}

// Returns the least distance from a setting to a whole number of steps that's within the limit.
pub fn distance_to_step(setting: F64, step: F64, limit: F64?) -> F64 {
  below = (setting / step).floor()
  reachable =
    [below * step, (below + 1.0) * step].filter(kick => kick.abs() <= (limit else F64.infinity()))
  reachable.map(kick => (kick - setting).abs()).min_by(distance => distance)
    else panic("the setting is beyond its limit")
}
