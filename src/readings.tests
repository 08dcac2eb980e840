import ./panels { Value }
import ./squares { with_counts }

// What each reading gives along the rows. It has to give the same down the columns of the square's
// mirror image.
fn predicted(counts: [Value; 8]) -> Text {
  [a, b, c, d, e, f, g, h] = counts
  mirrored = with_counts([a, d, g, b, e, h, c, f])
  Reading.all
    .filter_map(reading => {
      count = reading.predict(:rows, with_counts(counts))
      expect reading.predict(:columns, mirrored) == count
      "{reading.name} {try count}"
    })
    .join(", ")
}

test "each reading predicts the ninth count" {
  expect predicted([2, 5, 7, 6, 1, 7, 4, 4]) == "same_total 6"
  expect predicted([3, 4, 5, 2, 3, 4, 4, 4]) == "own_step 4"
  expect predicted([9, 5, 1, 2, 2, 2, 6, 4]) == "own_step 2"
  expect predicted([2, 2, 3, 3, 3, 4, 3, 3]) == "same_steps 4"
  expect predicted([5, 1, 3, 9, 5, 7, 6, 2]) == "same_steps 4"
}

test "readings may disagree, or predict what can't be drawn" {
  expect predicted([1, 2, 3, 1, 2, 3, 4, 5]) == "same_total -3, own_step 6, same_steps 6"
}

test "a reading has to fit every line, including the open one" {
  expect predicted([2, 5, 7, 6, 1, 8, 4, 4]) == ""
  expect predicted([3, 4, 6, 2, 3, 4, 4, 5]) == ""
  expect predicted([3, 4, 5, 2, 3, 5, 4, 5]) == ""
  expect predicted([2, 2, 3, 3, 3, 4, 3, 4]) == ""
}
