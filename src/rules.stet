// The rules that the program knows, and what each predicts from the eight visible panels.
import ./panels { Feature, Panel, Value, turned }

// The square in reading order, without its ninth panel.
pub type Visible = [Panel; 8]

// How one feature goes along a line of three panels.
pub type Pattern =
  | same         // It doesn't change.
  | one_of_each  // Every line has the same three values, once each.
  | increase     // It goes up by one fixed step, in every line.
  | decrease     // It goes down by one fixed step, in every line.
  | sum          // The third is the first plus the second.
  | difference   // The third is the first minus the second.
  | overlay      // The third has the figures that either of the others has.
  | cancel       // The third has the figures that just one of the others has.
  | common       // The third has the figures that both of the others have.
  | erase        // The third has the first's figures, except those that the second has.
  | turn         // The places make a quarter turn clockwise at each step.

pub table Direction | line: Str {
  rows              | "row"
  columns           | "column"
}

pub data Rule { feature: Feature, pattern: Pattern, direction: Direction }

// Whether a pattern means anything for a feature. Each such pair is a known rule in both
// directions.
pub table applies(pattern: Pattern, feature: Feature) -> Bool {
  :same or :one_of_each  | _                                  => true
  :increase or :decrease | :shape or :count or :shading       => true
  :sum or :difference    | :shape or :count                   => true
  :overlay or :cancel or :common or :erase or :turn | :places => true
  _                      | _                                  => false
}

// One feature's values in the two whole lines, and in the line that the missing panel ends.
pub data Lines { first: [Value; 3], second: [Value; 3], open: [Value; 2] }

spec fn Direction.panel_at(self, visible: Visible, line: Int, along: Int) -> Panel {
  (row, column) = if self == :rows { (line, along) } else { (along, line) }
  visible[3 * row + column]
}

pub fn Direction.lines(self, visible: Visible, feature: Feature) -> Lines {
  // Rows run from left to right, and columns from top to bottom.
  claim every i in 0..3 {
    result.first[i] == @panel_at(visible, 0, i).value(feature)
      and result.second[i] == @panel_at(visible, 1, i).value(feature)
  }

  claim every i in 0..2 { result.open[i] == @panel_at(visible, 2, i).value(feature) }

  v = visible.map(panel => panel.value(feature))
  match self {
    :rows => Lines { first: [v[0], v[1], v[2]], second: [v[3], v[4], v[5]], open: [v[6], v[7]] }
    :columns => Lines { first: [v[0], v[3], v[6]], second: [v[1], v[4], v[7]], open: [v[2], v[5]] }
  }
}

pub fn Rule.lines(self, visible: Visible) -> Lines { @direction.lines(visible, @feature) }

// Whether the line a, b, c follows a pattern. The first line sets the step, or the three values.
spec fn follows(pattern: Pattern, first: [Value; 3], a: Value, b: Value, c: Int) -> Bool {
  step = first[1] - first[0]
  match pattern {
    :same => a == b and b == c
    :one_of_each => a != b
      and b != c
      and a != c
      and (a == first[0] or a == first[1] or a == first[2])
      and (b == first[0] or b == first[1] or b == first[2])
      and (c == first[0] or c == first[1] or c == first[2])
    :increase => a < b and b - a == step and c - b == step
    :decrease => a > b and b - a == step and c - b == step
    :sum => a + b == c
    :difference => b + c == a
    :overlay => c == (a | b)
    :cancel => c == (a ^ b)
    :common => c == (a & b)
    :erase => c == (a & ~b)
    :turn => b == turned(a) and c == turned(b)
  }
}

spec fn all_follow(pattern: Pattern, lines: Lines, missing: Int) -> Bool {
  follows(pattern, lines.first, lines.first[0], lines.first[1], lines.first[2])
    and follows(pattern, lines.first, lines.second[0], lines.second[1], lines.second[2])
    and follows(pattern, lines.first, lines.open[0], lines.open[1], missing)
}

// Whether the whole square obeys a rule, if the missing panel has this value of its feature.
pub spec fn obeys(rule: Rule, visible: Visible, missing: Int) -> Bool {
  all_follow(rule.pattern, rule.direction.lines(visible, rule.feature), missing)
}

// Returns what a line that starts a, b has to end with, or none if no line can start that way.
fn Pattern.third(self, first: [Value; 3], a: Value, b: Value) -> Int? {
  step = first[1] - first[0]
  match self {
    :same => if a == b { a } else { none }
    :one_of_each => {
      is_trio = first[0] != first[1] and first[1] != first[2] and first[0] != first[2]
      if not (is_trio and a != b and first.has(a) and first.has(b)) { return none }
      first[0] + first[1] + first[2] - a - b
    }
    :increase => if step > 0 and b == a + step { b + step } else { none }
    :decrease => if step < 0 and b == a + step { b + step } else { none }
    :sum => a + b
    :difference => a - b
    :overlay => a | b
    :cancel => a ^ b
    :common => a & b
    :erase => a & ~b
    :turn => if b == turned(a) { turned(b) } else { none }
  }
}

fn Pattern.predict(self, lines: Lines) -> Int? {
  claim every missing: Int { all_follow(self, lines, missing) == (result == missing) }

  first = lines.first
  second = lines.second
  if @third(first, first[0], first[1]) != first[2] { return none }
  if @third(first, second[0], second[1]) != second[2] { return none }
  @third(first, lines.open[0], lines.open[1])
}

// Returns the value that the rule gives the missing panel, or none if the rule doesn't fit.
//
// The value may be one that no panel can show, such as ten figures. A student could still argue
// for it, so it counts as a prediction.
pub fn Rule.predict(self, visible: Visible) -> Int? {
  claim every missing: Int { obeys(self, visible, missing) == (result == missing) }

  @pattern.predict(@lines(visible))
}
