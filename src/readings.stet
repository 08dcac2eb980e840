// Other ways that a student may read the counts. They're never asked, and are weaker than the known
// rules: one only matters if it leads to a wrong choice.
import ./rules { Direction, Rule, Visible }

// When a reading was added. Tutors have sheets that were only checked against the first edition's.
pub type Edition = first | second

pub table Reading   | edition: Edition {
  same_total        | :first   // Every line has the same total.
  own_step          | :first   // Every line has its own steady step, which may be zero or negative.
  same_steps        | :first   // Every line has the same first step, and the same second step.
  first_plus_fixed  | :second  // The third count is the first plus one number, in every line.
  second_plus_fixed | :second  // The third count is the second plus one number, in every line.
}

// Whether a reading is tried on a question whose key states these rules.
pub fn Reading.is_tried(self, stated: [Rule]) -> Bool {
  @edition == :first or stated.any(rule => rule.feature == :count)
}

// Whether a reading fits the whole square, if the missing panel has this many figures.
pub spec fn fits(reading: Reading, direction: Direction, visible: Visible, missing: Int) -> Bool {
  lines = direction.lines(visible, :count)
  [a, b, c] = lines.first
  [d, e, f] = lines.second
  [g, h] = lines.open
  match reading {
    :same_total => a + b + c == d + e + f == g + h + missing
    :own_step => b - a == c - b and e - d == f - e and h - g == missing - h
    :same_steps => b - a == e - d == h - g and c - b == f - e == missing - h
    :first_plus_fixed => c - a == f - d == missing - g
    :second_plus_fixed => c - b == f - e == missing - h
  }
}

// Returns the count that a reading gives the missing panel, or none if it doesn't fit.
pub fn Reading.predict(self, direction: Direction, visible: Visible) -> Int? {
  claim every missing: Int {
    fits(self, direction, visible, missing) == (result == missing)
  }

  lines = direction.lines(visible, :count)
  [a, b, c] = lines.first
  [d, e, f] = lines.second
  [g, h] = lines.open
  match self {
    :same_total => if a + b + c == d + e + f { a + b + c - g - h } else { none }
    :own_step => if a + c == 2 * b and d + f == 2 * e { 2 * h - g } else { none }
    :same_steps => if d - a == e - b == f - c and g - a == h - b { c + g - a } else { none }
    :first_plus_fixed => if c + d == a + f { g + c - a } else { none }
    :second_plus_fixed => if c + e == b + f { h + c - b } else { none }
  }
}
