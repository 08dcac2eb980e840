// Other ways that a student may read the counts or the places. They're never asked, and are weaker
// than the known rules: one only matters if it leads to a wrong choice.
import ./panels { Feature, Places, mirrored_across, mirrored_down }
import ./rules { Direction, Rule, Visible }

// Which questions a reading is tried on.
pub type Scope =
  | every_question
  | same_feature  // Those whose key states a rule about the reading's feature.

// Each says what every line has in common.
pub table Reading        | feature: Feature | scope: Scope {
  // The same total, a steady step of its own (even zero), or the same first step and second step.
  same_total             | :count           | :every_question
  own_step               | :count           | :every_question
  same_steps             | :count           | :every_question
  // The third count is the first, or the second, plus one fixed number.
  first_plus_fixed       | :count           | :same_feature
  second_plus_fixed      | :count           | :same_feature
  // The third arrangement is the first, or the second, mirrored.
  first_mirrored_across  | :places          | :same_feature
  second_mirrored_across | :places          | :same_feature
  first_mirrored_down    | :places          | :same_feature
  second_mirrored_down   | :places          | :same_feature
}

// Whether a reading is tried on a question whose key states these rules.
pub fn Reading.is_tried(self, stated: [Rule]) -> Bool {
  match @scope {
    :every_question => true
    :same_feature => stated.any(rule => rule.feature == @feature)
  }
}

// Whether a reading fits the whole square, if the missing panel has this value of its feature.
pub spec fn fits(reading: Reading, direction: Direction, visible: Visible, missing: Int) -> Bool {
  lines = direction.lines(visible, reading.feature)
  [a, b, c] = lines.first
  [d, e, f] = lines.second
  [g, h] = lines.open
  match reading {
    :same_total => a + b + c == d + e + f == g + h + missing
    :own_step => b - a == c - b and e - d == f - e and h - g == missing - h
    :same_steps => b - a == e - d == h - g and c - b == f - e == missing - h
    :first_plus_fixed => c - a == f - d == missing - g
    :second_plus_fixed => c - b == f - e == missing - h
    :first_mirrored_across =>
      c == mirrored_across(a) and f == mirrored_across(d) and missing == mirrored_across(g)
    :second_mirrored_across =>
      c == mirrored_across(b) and f == mirrored_across(e) and missing == mirrored_across(h)
    :first_mirrored_down =>
      c == mirrored_down(a) and f == mirrored_down(d) and missing == mirrored_down(g)
    :second_mirrored_down =>
      c == mirrored_down(b) and f == mirrored_down(e) and missing == mirrored_down(h)
  }
}

// Returns the value that a reading gives the missing panel, or none if it doesn't fit.
pub fn Reading.predict(self, direction: Direction, visible: Visible) -> Int? {
  claim every missing: Int {
    fits(self, direction, visible, missing) == (result == missing)
  }

  lines = direction.lines(visible, @feature)
  [a, b, c] = lines.first
  [d, e, f] = lines.second
  [g, h] = lines.open
  match self {
    :same_total => if a + b + c == d + e + f { a + b + c - g - h } else { none }
    :own_step => if a + c == 2 * b and d + f == 2 * e { 2 * h - g } else { none }
    :same_steps => if d - a == e - b == f - c and g - a == h - b { c + g - a } else { none }
    :first_plus_fixed => if c + d == a + f { g + c - a } else { none }
    :second_plus_fixed => if c + e == b + f { h + c - b } else { none }
    :first_mirrored_across => mirror_image(mirrored_across, [a, d, g], [c, f])
    :second_mirrored_across => mirror_image(mirrored_across, [b, e, h], [c, f])
    :first_mirrored_down => mirror_image(mirrored_down, [a, d, g], [c, f])
    :second_mirrored_down => mirror_image(mirrored_down, [b, e, h], [c, f])
  }
}

// Returns the image of the open line's source, if each whole line ends in the image of its own.
fn mirror_image(mirror: fn(Places) -> Places, sources: [Places; 3], ends: [Places; 2]) -> Int? {
  if mirror(sources[0]) == ends[0] and mirror(sources[1]) == ends[1] {
    mirror(sources[2])
  } else {
    none
  }
}
