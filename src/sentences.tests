import ./rules { Direction, Pattern }
import ./squares { white_circles, with_values }

fn said(
  feature: Feature,
  pattern: Pattern,
  values: [Value; 8],
  direction: Direction = :rows,
) -> Text {
  rule = Rule { feature, pattern, direction }
  visible = with_values(feature, values)
  end = rule.predict(visible) else panic("the rule doesn't fit")
  explain(rule, visible, white_circles(1).having(feature, end))
}

test "rules about shape" {
  expect said(:shape, :same, [0, 0, 0, 3, 3, 3, 10, 10])
    == "Along each row, the shape stays the same. In the last row it is a star."
  expect said(:shape, :decrease, [6, 5, 4, 5, 4, 3, 6, 5])
    == "Along each row, the shape loses 1 side from panel to panel. "
      + "The last row has a hexagon and then a pentagon, so it ends with a square."
}

test "rules about count" {
  expect said(:count, :increase, [1, 4, 2, 3, 6, 4, 5, 8], :columns)
    == "Down each column, the number of figures goes up by 2 from panel to panel. "
      + "The last column has 2 and then 4, so it ends with 6."
  expect said(:count, :difference, [5, 4, 1, 6, 3, 3, 9, 7])
    == "Along each row, the third count is the first minus the second. "
      + "The last row has 9 and then 7, so it ends with 2."
}

test "rules about shading" {
  expect said(:shading, :one_of_each, [4, 0, 2, 0, 2, 4, 2, 4])
    == "Along each row, the shadings white, striped and black each appear once. "
      + "The last row has striped and then black, so it ends with white."
  expect said(:shading, :increase, [0, 1, 2, 2, 3, 4, 1, 2])
    == "Along each row, the shading gets 1 step darker from panel to panel "
      + "(light to dark: white, dotted, striped, cross-hatched, black). "
      + "The last row has dotted and then striped, so it ends with cross-hatched."
}

test "a rule about places" {
  expect said(:places, :overlay, [3, 6, 7, 3, 6, 7, 0b000_010_001, 0b100_010_000])
    == "Along each row, lay the first panel over the second: "
      + "the third has a figure wherever either of them has one. "
      + "So the missing panel has figures at the top left, center and bottom right."
}

test "a fault names what the choice has, and what it should have" {
  answer = Panel { shape: :star, places: 0b011, shading: :black }
  expect fault(:shape, white_circles(1), answer) == "Shape: a circle, not a star."
  expect fault(:count, white_circles(1), answer) == "Count: 1, not 2."
  expect fault(:shading, white_circles(1), answer) == "Shading: white, not black."
  expect fault(:places, white_circles(0b001), answer) == "Places: no figure at the top middle."
  expect fault(:places, white_circles(0b111), answer) == "Places: an extra figure at the top right."
  expect fault(:places, white_circles(0b110), answer)
    == "Places: a figure at the top right, not at the top left."
}
