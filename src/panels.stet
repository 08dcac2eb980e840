// One picture of the square, and the features that a rule can be about.

// No two shapes have the same number of corners, so that number identifies a shape.
pub table Shape | corners: Value {
  circle        | 0
  triangle      | 3
  square        | 4
  pentagon      | 5
  hexagon       | 6
  star          | 10
  cross         | 12
}

pub fn shape_with(corners: Value) -> Shape {
  Shape.all.first_where(shape => shape.corners == corners) else panic("no shape has that many")
}

pub table Shading | darkness: Value | words: Str {
  white           | 0               | "white"
  dotted          | 1               | "dotted"
  striped         | 2               | "striped"
  cross_hatched   | 3               | "cross-hatched"
  black           | 4               | "black"
}

// A set of a panel's nine places, with one bit for each, in reading order from the lowest bit.
pub type Places = Int where 0 <= it < 512

// What a panel shows of one feature: a number of corners, a count, a set of places or a darkness.
pub type Value = Int where 0 <= it < 512

// All of a panel's figures have the same shape and shading.
pub data Panel { shape: Shape, places: Places, shading: Shading }

pub type Feature = shape | count | places | shading

pub fn Panel.value(self, feature: Feature) -> Value {
  match feature {
    :shape => @shape.corners
    :count => @places.count_ones()
    :places => @places
    :shading => @shading.darkness
  }
}

// Panels have the same value just if they look the same in that feature.
pub proof fn values_are_what_is_seen(a: Panel, b: Panel) {
  claim (a.value(:shape) == b.value(:shape)) == (a.shape == b.shape)
  claim (a.value(:places) == b.value(:places)) == (a.places == b.places)
  claim (a.value(:shading) == b.value(:shading)) == (a.shading == b.shading)
  claim a.value(:count) == [0, 1, 2, 3, 4, 5, 6, 7, 8].count(place => has_place(a.places, place))
}

// Returns this panel with another value of one feature, which has to be a value that can be drawn.
pub fn Panel.having(self, feature: Feature, value: Value) -> Panel {
  match feature {
    :shape => Panel { ..self, shape: shape_with(value) }
    :count => Panel { ..self, places: pips[value] }
    :places => Panel { ..self, places: value }
    :shading => Panel { ..self, shading: Shading.all[value] }
  }
}

pub fn has_place(places: Places, place: Int) -> Bool {
  require 0 <= place < 9
  claim never panics

  (places >> place) & 1 == 1
}

// Where the figures stand when only their count matters: like the pips of a die or a domino.
pub const pips: [Places; 10] = [
  0b000_000_000,
  0b000_010_000,
  0b100_000_001,
  0b100_010_001,
  0b101_000_101,
  0b101_010_101,
  0b101_101_101,
  0b101_111_101,
  0b111_101_111,
  0b111_111_111,
]

// Returns the places after a quarter turn clockwise.
pub fn turned(places: Places) -> Places {
  // The left column, from the bottom up, becomes the top row, and so on.
  claim every place in 0..9 {
    has_place(result, place) == has_place(places, [6, 3, 0, 7, 4, 1, 8, 5, 2][place])
  }

  var after = 0
  for place in 0..9 {
    row = place / 3
    column = place % 3
    if has_place(places, place) { after |= 1 << (column * 3 + 2 - row) }
  }

  after
}

pub fn mirrored_across(places: Places) -> Places {
  // The left and right columns change sides.
  claim every place in 0..9 {
    has_place(result, place) == has_place(places, [2, 1, 0, 5, 4, 3, 8, 7, 6][place])
  }

  ((places & 0b001_001_001) << 2) | (places & 0b010_010_010) | ((places & 0b100_100_100) >> 2)
}

pub fn mirrored_down(places: Places) -> Places {
  // The top and bottom rows change ends.
  claim every place in 0..9 {
    has_place(result, place) == has_place(places, [6, 7, 8, 3, 4, 5, 0, 1, 2][place])
  }

  ((places & 0b000_000_111) << 6) | (places & 0b000_111_000) | ((places & 0b111_000_000) >> 6)
}
