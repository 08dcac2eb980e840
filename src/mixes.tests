test "three whole numbers are a mix just if they total 1 to 60" {
  for easy in 0..=61 {
    for medium in 0..=61 {
      for hard in 0..=61 {
        read = Mix.read("{easy},{medium},{hard}")
        if 1 <= easy + medium + hard <= 60 {
          expect read == Mix { easy, medium, hard }
        } else {
          expect read is none
        }
      }
    }
  }
}

test "nothing else is a mix" {
  wrong_parts = ["", "20", "5,10", "5,10,5,0", "5,10,5,", ",5,10", "5,,5", "5 10 5"]
  wrong_numbers = ["-1", "-0", "+5", " 5", "5 ", "1.0", "1e1", "1_0", "x", "18446744073709551617"]
  for text in wrong_parts { expect Mix.read(text) is none }
  for number in wrong_numbers { expect Mix.read("5,{number},5") is none }
  expect Mix.read("9223372036854775807,9223372036854775807,3") is none
}

expect Mix.read("05,010,5") == Mix { easy: 5, medium: 10, hard: 5 }

test "the easy questions come first, then the medium ones, and then the hard" (mix: Mix) {
  expect List.filled_by(mix.total(), i => mix.level_of(i + 1))
    == List.filled(mix.easy, Level.easy)
      + List.filled(mix.medium, Level.medium)
      + List.filled(mix.hard, Level.hard)
}
