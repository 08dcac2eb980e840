import ./squares { with_counts, with_places }

fn count_by(pattern: Pattern, counts: [Value; 8]) -> Int? {
  Rule { feature: :count, pattern, direction: :rows }.predict(with_counts(counts))
}

test "each rule about counts predicts the ninth" {
  expect count_by(:same, [2, 2, 2, 7, 7, 7, 4, 4]) == 4
  expect count_by(:one_of_each, [1, 4, 6, 4, 6, 1, 6, 1]) == 4
  expect count_by(:increase, [1, 3, 5, 4, 6, 8, 2, 4]) == 6
  expect count_by(:decrease, [3, 2, 1, 9, 8, 7, 6, 5]) == 4
  expect count_by(:sum, [1, 4, 5, 3, 3, 6, 2, 7]) == 9
  expect count_by(:difference, [5, 4, 1, 6, 3, 3, 9, 7]) == 2
}

test "a rule has to fit every line, including the open one" {
  expect count_by(:same, [2, 2, 3, 7, 7, 7, 4, 4]) is none
  expect count_by(:same, [2, 2, 2, 7, 7, 6, 4, 4]) is none
  expect count_by(:same, [2, 2, 2, 7, 7, 7, 4, 5]) is none
  expect count_by(:increase, [1, 2, 3, 2, 4, 6, 3, 4]) is none
  expect count_by(:increase, [1, 1, 1, 2, 2, 2, 3, 3]) is none
  expect count_by(:one_of_each, [1, 4, 6, 4, 6, 1, 6, 6]) is none
  expect count_by(:one_of_each, [1, 4, 4, 4, 4, 1, 4, 1]) is none
}

test "a prediction may be impossible to draw" {
  expect count_by(:increase, [1, 2, 3, 4, 5, 6, 8, 9]) == 10
  expect count_by(:difference, [5, 4, 1, 6, 3, 3, 2, 7]) == -5
}

test "a rule may run down the columns" {
  visible = with_counts([1, 5, 3, 2, 6, 4, 3, 7])
  expect Rule { feature: :count, pattern: :increase, direction: :columns }.predict(visible) == 5
  expect Rule { feature: :count, pattern: :increase, direction: :rows }.predict(visible) is none
}

test "each rule about places predicts the ninth" {
  (pattern, a, b, c) = each(
    (Pattern.overlay, 0b011, 0b110, 0b111),
    (Pattern.cancel, 0b011, 0b110, 0b101),
    (Pattern.common, 0b011, 0b110, 0b010),
    (Pattern.erase, 0b011, 0b110, 0b001),
    (Pattern.turn, 0b000_000_011, 0b000_100_100, 0b110_000_000),
  )
  visible = with_places([a, b, c, a, b, c, a, b])
  for other in [Pattern.overlay, :cancel, :common, :erase, :turn] {
    expected: Int? = if other == pattern { c } else { none }
    expect Rule { feature: :places, pattern: other, direction: :rows }.predict(visible) == expected
  }
}

fn known_for(feature: Feature) -> Text {
  Pattern.all.filter(pattern => applies(pattern, feature)).map(pattern => pattern.name).join(" ")
}

// The proofs would still pass if a rule were dropped from the table, and cover less.
test known_for {
  :shape   => "same one_of_each increase decrease sum difference"
  :count   => "same one_of_each increase decrease sum difference"
  :places  => "same one_of_each overlay cancel common erase turn"
  :shading => "same one_of_each increase decrease"
}
