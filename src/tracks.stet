// Invents one feature's values for the square, working backward from the missing panel's.
//
// Nothing here has to be trusted: a draft that's built from these values is still checked.
import random { Rng }
import ./panels { Feature, Places, Shading, Shape, Value, has_place, turned }
import ./rules { Rule }

// A line may hold numbers that no panel can show, until `is_good` has seen it.
type Line = [Int; 3]

const all_places: Places = 0b111_111_111

fn drawable(feature: Feature) -> List<Value> {
  match feature {
    :shape => Shape.all.map(shape => shape.corners)
    :count => List.filled_by(9, i => i + 1)
    :places => List.filled_by(all_places, i => i + 1)
    :shading => Shading.all.map(shading => shading.darkness)
  }
}

fn can_draw(feature: Feature, numbers: [Int]) -> Bool {
  values = drawable(feature)
  numbers.all(number => values.any(value => value == number))
}

// Returns the values that the missing panel may have under a rule.
pub fn endings(rule: Rule) -> List<Value> {
  drawable(rule.feature).filter(end => match rule.pattern {
    :same | :one_of_each => true
    :increase => can_draw(rule.feature, [end - 2, end - 1])
    :decrease => can_draw(rule.feature, [end + 2, end + 1])
    :sum => end >= 3
    :difference => end <= 6
    // These leave enough places, both taken and free, to show an overlap.
    :overlay | :cancel | :common | :erase => 3 <= end.count_ones() <= 5
    // If a half turn changed nothing, the direction of the turn wouldn't show.
    :turn => 3 <= end.count_ones() <= 5 and turned(turned(end)) != end
  })
}

// Whether two different values are close enough that a student could take one for the other.
pub fn is_near(feature: Feature, a: Value, b: Value) -> Bool {
  a != b and match feature {
    :shape | :shading => true
    :count => (a - b).abs() <= 2
    // One figure is added, dropped or moved.
    :places => (a & ~b).count_ones() <= 1 and (b & ~a).count_ones() <= 1
  }
}

pub fn pick<T: Copy>(edit rng: Rng, options: [T]) -> T {
  rng.choice(options) else panic("there's always an option")
}

// Returns two values for the choices to offer. The rule could lead to either.
pub fn pick_two_endings(edit rng: Rng, rule: Rule) -> (Value, Value) {
  options = endings(rule)
  one = pick(edit rng, options)
  (one, pick(edit rng, options.filter(other => is_near(rule.feature, one, other))))
}

// Returns from `low` to `high` of these places, at random.
fn some_of(edit rng: Rng, places: Places, low: Int, high: Int) -> Places {
  singles = List.filled_by(9, place => place).filter(place => has_place(places, place))
  rng.sample(singles, rng.between(low, high)).sum(place => 1 << place)
}

// Splits a set of places into two, neither of which is empty.
fn split(edit rng: Rng, places: Places) -> (Places, Places) {
  part = some_of(edit rng, places, 1, places.count_ones() - 1)
  (part, places ^ part)
}

// In the four kinds of overlay, the first two panels always share a figure, and each has one of its
// own. So every line tells the four apart.
fn line_ending_in(edit rng: Rng, rule: Rule, step: Int, end: Value) -> Line {
  free = all_places ^ end
  match rule.pattern {
    :same => [end, end, end]
    :one_of_each => {
      others = rng.sample(drawable(rule.feature).filter(value => value != end), 2)
      [others[0], others[1], end]
    }
    :increase => [end - 2 * step, end - step, end]
    :decrease => [end + 2 * step, end + step, end]
    :sum => {
      first = rng.between(1, end - 1)
      [first, end - first, end]
    }
    :difference => {
      second = rng.between(1, 9 - end)
      [end + second, second, end]
    }
    :overlay => {
      both = some_of(edit rng, end, 1, end.count_ones() - 2)
      (only_first, only_second) = split(edit rng, end ^ both)
      [only_first | both, only_second | both, end]
    }
    :cancel => {
      both = some_of(edit rng, free, 1, 2)
      (only_first, only_second) = split(edit rng, end)
      [only_first | both, only_second | both, end]
    }
    :common => {
      (only_first, only_second) = split(edit rng, some_of(edit rng, free, 2, 3))
      [only_first | end, only_second | end, end]
    }
    :erase => {
      (both, only_second) = split(edit rng, some_of(edit rng, free, 2, 4))
      [end | both, only_second | both, end]
    }
    :turn => [turned(turned(end)), turned(turned(turned(end))), end]
  }
}

fn propose_lines(edit rng: Rng, rule: Rule, ends: [Value], end: Value) -> [Line; 3] {
  step = if rule.feature == :count { rng.between(1, 2) } else { 1 }
  last = line_ending_in(edit rng, rule, step, end)
  if rule.pattern == :one_of_each {
    var shifted = [[last[1], last[2], last[0]], [last[2], last[0], last[1]]]
    rng.shuffle(edit shifted)
    return [shifted[0], shifted[1], last]
  }

  first = line_ending_in(edit rng, rule, step, pick(edit rng, ends))
  second = line_ending_in(edit rng, rule, step, pick(edit rng, ends))
  [first, second, last]
}

// Whether the lines can be drawn, and don't just repeat each other.
fn is_good(rule: Rule, lines: [Line; 3]) -> Bool {
  // There are only two runs of three shapes, so one of them has to come twice.
  is_run_of_shapes = rule.feature == :shape and rule.pattern is :increase | :decrease
  lines.all(line => can_draw(rule.feature, line))
    and Set.of(lines).size >= (if is_run_of_shapes { 2 } else { 3 })
}

// One try of `invent`'s. `ends` is all of the rule's endings.
fn try_to_invent(
  edit rng: Rng,
  rule: Rule,
  ends: [Value],
  end: Value,
  to_show: Value?,
) -> [Value; 8]? {
  lines = propose_lines(edit rng, rule, ends, end)
  if not is_good(rule, lines) { return none }
  if to_show is some(value) and not lines.any(line => line.has(value)) { return none }

  [a, b, c] = lines
  match rule.direction {
    :rows => [a[0], a[1], a[2], b[0], b[1], b[2], c[0], c[1]]
    :columns => [a[0], b[0], c[0], a[1], b[1], c[1], a[2], b[2]]
  }
}

// In every case, a test finds that at least one try in twenty works. So only a bug uses these
// up.
const max_tries = 2_000

// Returns the eight visible values, in reading order, of a square that obeys the rule and ends in
// `end`. If there's a value `to_show`, it's among them.
pub fn invent(edit rng: Rng, rule: Rule, end: Value, to_show: Value?) -> [Value; 8] {
  require endings(rule).has(end)
  require if to_show is some(value) { endings(rule).has(value) and value != end }
  claim terminates

  ends = endings(rule)
  for _ in 0..max_tries {
    if try_to_invent(edit rng, rule, ends, end, to_show) is some(values) { return values }
  }

  panic("no square under this rule has this ending")
}
