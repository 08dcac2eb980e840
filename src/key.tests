import random
import ./maker
import ./rules { Rule }

fn sample(seed: Int) -> Question {
  var rng = random.new(seed)
  maker.make(edit rng, [
    Rule { feature: :shape, pattern: :one_of_each, direction: :rows },
    Rule { feature: :places, pattern: :overlay, direction: :columns },
    Rule { feature: :shading, pattern: :increase, direction: :rows },
  ])
}

test "the key names the answer, states three rules and judges every choice" (seed: Int) {
  question = sample(seed)
  svg = draw("7-1", question)
  expect svg.contains(">The answer is {letter(question.answer)}<")
  expect svg.contains(">{letter(question.answer)} is right<") and svg.count(" is right<") == 1
  expect svg.count("class=\"panel\"") == 9 + 8
  expect svg.count(">Along each row, ") == 2 and svg.count(">Down each column, ") == 1
  expect svg.count(" breaks 1 rule<") == 3
  expect svg.count(" breaks 2 rules<") == 3
  expect svg.count(" breaks 3 rules<") == 1
  expect svg.count(">Shape: ") == 4 and svg.count(">Shading: ") == 4
}
