// Compares steering with a model that's written from its definition. The model learns the sum from
// whole predictions, and tries every way to put the kickers at their limits.
import ./compiler
import ./parser

type Part = gap | h1 | h2 | h3 | held | focus | bump | screen
type Parts = List<Part> where it.size <= 10
type Small = Int where -3 <= it <= 3
type Positive = Int where 1 <= it <= 3

// These are in mm and mrad. A kicker's limit is `spare` quarters of a mrad beyond its setting.
data Wish { seen: Small?, want: Small, weight: Positive }
data Dial { now: Small, spare: Positive? }

fn Dial.limit(self) -> F64? { F64(@now.abs()) + F64(try @spare) / 4.0 }

const names: List<Text> = ["h1", "h2", "h3"]
const off_axis = Beam { position: 0.002, angle: -0.001 }

data Model { program: List<Step>, dials: [Dial; 3], wishes: List<Wish?>, penalty: F64 }

fn machine(kicks: [F64]) -> Settings {
  var settings: Settings = Map.of_pairs([("held", 0.0004), ("focus", 0.25)])
  for i, name in names { settings[name] = kicks[i] / 1000.0 }
  settings
}

fn Model.now(self) -> List<F64> { @dials.map(dial => F64(dial.now)) }

// Returns each goal's weight, and its miss with these settings.
fn Model.misses(self, kicks: [F64]) -> List<(F64, F64)> {
  before = tracking.predict(@program, machine(@now()), off_axis)
  after = tracking.predict(@program, machine(kicks), off_axis)
  var misses = List<(F64, F64)>()
  for i, drawn in @wishes {
    wish = drawn else continue
    now = wish.seen.map(seen => F64(seen)) else before[i].millimeters()
    change = after[i].millimeters() - before[i].millimeters()
    misses.push((F64(wish.weight), now + change - F64(wish.want)))
  }

  misses
}

// The sum is that of the squares of these.
fn Model.terms(self, kicks: [F64]) -> List<F64> {
  @misses(kicks).map(((weight, miss)) => weight * miss)
    + List.filled_by(3, i => @penalty * (kicks[i] - F64(@dials[i].now)))
}

// Returns the best settings if only the `loose` kickers move, and they have no limits. The others'
// best settings, and so the terms, follow a straight line as the first of them moves.
fn Model.relaxed(self, kicks: [F64], loose: [Int]) -> List<F64> {
  first = loose.first() else return kicks
  var moved = copy kicks
  moved[first] += 1.0
  (a, b) = (@relaxed(kicks, loose[1..]), @relaxed(moved, loose[1..]))
  (at_a, at_b) = (@terms(a), @terms(b))
  slope = List.filled_by(at_a.size, i => at_b[i] - at_a[i])
  distance = -math.dot(at_a, slope) / math.dot(slope, slope)
  List.filled_by(3, i => a[i] + distance * (b[i] - a[i]))
}

// In the right choice, no loose kicker is past its limit, and no other would leave its limit if it
// were let loose. Comparing the sums wouldn't do, since they can differ by less than they round.
fn Model.best(self) -> List<F64> {
  limits = @dials.map(dial => dial.limit() else F64.infinity())
  var best = @now(), least = F64.infinity()
  for choice in 0..27 {
    sides = [choice % 3 - 1, choice / 3 % 3 - 1, choice / 9 - 1].map(side => F64(side))
    if [0, 1, 2].any(i => sides[i] != 0.0 and @dials[i].limit() is none) { continue }
    loose = [0, 1, 2].filter(i => sides[i] == 0.0)
    start = List.filled_by(3, i => if loose.has(i) { 0.0 } else { sides[i] * limits[i] })
    kicks = @relaxed(start, loose)
    var fault = 0.0
    for i, kick in kicks {
      fault = max(fault, kick.abs() - limits[i])
      if not loose.has(i) {
        fault = max(fault, limits[i] - sides[i] * @relaxed(start, loose + [i])[i])
      }
    }

    if fault < least { (best, least) = (kicks, fault) }
  }

  best
}

fn beamline_text(parts: [Part], dials: [Dial; 3]) -> Text {
  var text = """
    drift gap length=1m kicker bump length=0m kick=0.3mrad monitor screen
    adjustable kicker held length=0m kick=0mrad adjustable lens focus power=3
    """
  for i, dial in dials {
    text.add("\nadjustable kicker {names[i]} length={200 * i}mm kick=0mrad")
    if dial.limit() is some(limit) { text.add(" limit={limit}mrad") }
  }

  "{text} beamline x (held h1 gap screen h2 h3 {parts.map(part => part.name).join(" ")} screen)"
}

test "steering finds the best settings within the limits, and says what they'll do" (
  parts: Parts,
  dials: [Dial; 3],
  earlier: [Wish?; 3],
  last: Wish,
  is_cautious: Bool,
) {
  set_time_limit(120s)
  program = compiler.compile(parser.parse(beamline_text(parts, dials)))
  penalty: Penalty = if is_cautious { 2.0 } else { 0.001 }
  var wishes = List.filled_by(parts.count(part => part is :screen) + 1, i => earlier[i % 3])
  wishes.push(last)
  var text = ""
  for i, drawn in wishes {
    wish = drawn else continue
    text.add("\nscreen[{i + 1}] want={wish.want}mm weight={wish.weight}")
    if wish.seen is some(seen) { text.add(" seen={seen}mm") }
  }

  model = Model { program, dials, wishes, penalty }
  settings = machine(model.now())
  free = kickers.free(program, settings, ["held"])
  plan = steer(program, settings, off_axis, free, goals.parse(text, program), penalty)
  expect plan.proposals.map(proposal => proposal.kicker.name) == names
  printed = plan.proposals.filter_map(proposal => proposal.printed.to_float())
  for i, best in model.best() { expect printed[i].is_near(best, 6e-7) }

  misses = model.misses(printed)
  expect plan.outcomes.size == misses.size
  for i, row in plan.outcomes { expect (row.after - row.want).is_near(misses[i].1, 1e-9) }
}
