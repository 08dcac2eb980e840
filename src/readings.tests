import ./panels { Value }
import ./squares { with_values }

// What each reading with this scope and feature gives along the rows. It has to give the same
// down the columns, once those are swapped with the rows.
fn predicted(
  values: [Value; 8],
  scope: Scope = :every_question,
  feature: Feature = :count,
) -> Text {
  [a, b, c, d, e, f, g, h] = values
  swapped = with_values(feature, [a, d, g, b, e, h, c, f])
  Reading.all
    .filter(reading => reading.scope == scope and reading.feature == feature)
    .filter_map(reading => {
      value = reading.predict(:rows, with_values(feature, values))
      expect reading.predict(:columns, swapped) == value
      "{reading.name} {try value}"
    })
    .join(", ")
}

test "each reading predicts the ninth count" {
  expect predicted([2, 5, 7, 6, 1, 7, 4, 4]) == "same_total 6"
  expect predicted([3, 4, 5, 2, 3, 4, 4, 4]) == "own_step 4"
  expect predicted([9, 5, 1, 2, 2, 2, 6, 4]) == "own_step 2"
  expect predicted([2, 2, 3, 3, 3, 4, 3, 3]) == "same_steps 4"
  expect predicted([5, 1, 3, 9, 5, 7, 6, 2]) == "same_steps 4"
}

test "readings may disagree, or predict what can't be drawn" {
  expect predicted([1, 2, 3, 1, 2, 3, 4, 5]) == "same_total -3, own_step 6, same_steps 6"
}

test "a reading has to fit every line, including the open one" {
  expect predicted([2, 5, 7, 6, 1, 8, 4, 4]) == ""
  expect predicted([3, 4, 6, 2, 3, 4, 4, 5]) == ""
  expect predicted([3, 4, 5, 2, 3, 5, 4, 5]) == ""
  expect predicted([2, 2, 3, 3, 3, 4, 3, 4]) == ""
}

fn differences(counts: [Value; 8]) -> Text { predicted(counts, :same_feature, :count) }

test "a fixed difference may be zero or negative, and has to fit both whole lines" {
  expect differences([2, 5, 7, 2, 1, 3, 3, 6]) == "second_plus_fixed 8"
  expect differences([1, 5, 2, 2, 4, 3, 3, 9]) == "first_plus_fixed 4"
  expect differences([4, 7, 4, 2, 5, 2, 6, 1]) == "first_plus_fixed 6, second_plus_fixed -2"
  expect differences([2, 5, 7, 3, 1, 4, 3, 6]) == ""
}

fn mirrors(places: [Value; 8]) -> Text { predicted(places, :same_feature, :places) }

test "a mirror has to fit both whole lines" {
  // 1 and 4 are the top corners, 64 and 256 the bottom ones, and 16 is the center.
  expect mirrors([1, 16, 4, 64, 16, 256, 4, 16]) == "first_mirrored_across 1"
  expect mirrors([16, 1, 4, 16, 64, 256, 16, 4]) == "second_mirrored_across 1"
  expect mirrors([1, 16, 64, 256, 16, 4, 4, 16]) == "first_mirrored_down 256"
  expect mirrors([16, 1, 64, 16, 256, 4, 16, 4]) == "second_mirrored_down 256"
  expect mirrors([1, 16, 4, 64, 16, 1, 4, 16]) == ""
}
