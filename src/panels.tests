test "the pips of a count have that many figures" {
  count = each(0..10)
  expect Panel { shape: :star, places: pips[count], shading: :white }.value(:count) == count
}

test "different shapes and shadings have different values" {
  expect Set.of(Shape.all.map(shape => shape.corners)).size == Shape.all.size
  expect Set.of(Shading.all.map(shading => shading.darkness)).size == Shading.all.size
}

test "a turn takes the top row to the right side, and the top left to the top right" {
  expect turned(0b000_000_111) == 0b100_100_100
  expect turned(0b000_000_001) == 0b000_000_100
  expect turned(0b000_010_000) == 0b000_010_000
}

test "four turns bring every figure back" {
  for places in 0..512 { expect turned(turned(turned(turned(places)))) == places }
}

test "the two mirrors together make a half turn" {
  for places in 0..512 {
    expect mirrored_down(mirrored_across(places)) == turned(turned(places))
  }
}

test "a panel can be given another panel's value of a feature" (panel: Panel, other: Panel) {
  feature = each(Feature.all)
  expect panel.having(feature, other.value(feature)).value(feature) == other.value(feature)
}
