import ./panels { Value }
import ./squares { with_counts }

// What each of an edition's readings gives along the rows. It has to give the same down the columns
// of the square's mirror image.
fn predicted(counts: [Value; 8], edition: Edition = :first) -> Text {
  [a, b, c, d, e, f, g, h] = counts
  mirrored = with_counts([a, d, g, b, e, h, c, f])
  Reading.all
    .filter(reading => reading.edition == edition)
    .filter_map(reading => {
      count = reading.predict(:rows, with_counts(counts))
      expect reading.predict(:columns, mirrored) == count
      "{reading.name} {try count}"
    })
    .join(", ")
}

test "each reading predicts the ninth count" {
  expect predicted([2, 5, 7, 6, 1, 7, 4, 4]) == "same_total 6"
  expect predicted([3, 4, 5, 2, 3, 4, 4, 4]) == "own_step 4"
  expect predicted([9, 5, 1, 2, 2, 2, 6, 4]) == "own_step 2"
  expect predicted([2, 2, 3, 3, 3, 4, 3, 3]) == "same_steps 4"
  expect predicted([5, 1, 3, 9, 5, 7, 6, 2]) == "same_steps 4"
}

test "readings may disagree, or predict what can't be drawn" {
  expect predicted([1, 2, 3, 1, 2, 3, 4, 5]) == "same_total -3, own_step 6, same_steps 6"
}

test "a reading has to fit every line, including the open one" {
  expect predicted([2, 5, 7, 6, 1, 8, 4, 4]) == ""
  expect predicted([3, 4, 6, 2, 3, 4, 4, 5]) == ""
  expect predicted([3, 4, 5, 2, 3, 5, 4, 5]) == ""
  expect predicted([2, 2, 3, 3, 3, 4, 3, 4]) == ""
}

test "a fixed difference may be zero or negative, and has to fit both whole lines" {
  expect predicted([2, 5, 7, 2, 1, 3, 3, 6], :second) == "second_plus_fixed 8"
  expect predicted([1, 5, 2, 2, 4, 3, 3, 9], :second) == "first_plus_fixed 4"
  expect predicted([4, 7, 4, 2, 5, 2, 6, 1], :second) == "first_plus_fixed 6, second_plus_fixed -2"
  expect predicted([2, 5, 7, 3, 1, 4, 3, 6], :second) == ""
}
