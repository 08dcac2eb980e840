import random
import ./panels { Places, Shading, Shape, pips }

const shapes: [Shape; 8] = [:star, :star, :star, :cross, :cross, :cross, :circle, :circle]
const shadings: [Shading; 8] = [:white, :dotted, :black, :dotted, :black, :white, :black, :white]

// A draft whose answer is `count` dotted circles, and whose count is said to follow `pattern`.
fn draft(
  pattern: Pattern,
  counts: [Int; 8],
  count: Int,
  wrong: Panel = Panel { shape: :star, places: pips[1], shading: :black },
) -> Draft {
  var rng = random.new(1), visible = [wrong; 8]
  for i in 0..8 {
    visible[i] = Panel { shape: shapes[i], places: pips[counts[i]], shading: shadings[i] }
  }

  right = Panel { shape: :circle, places: pips[count], shading: :dotted }
  dealt = Choices.deal(edit rng, right, wrong)
  Draft {
    visible,
    choices: dealt,
    rules: [
      Rule { feature: :shape, pattern: :same, direction: :rows },
      Rule { feature: :count, pattern, direction: :rows },
      Rule { feature: :shading, pattern: :one_of_each, direction: :rows },
    ],
    answer: dealt.panels.find(right) else panic("it wasn't dealt"),
  }
}

fn sound_draft() -> Draft { draft(:sum, [1, 4, 5, 3, 3, 6, 2, 7], 9) }

test "a sound draft becomes a question, whose wrong choices each break their own set of rules" {
  question = sound_draft().check()
  expect question.missing_panel() == Panel { shape: :circle, places: pips[9], shading: :dotted }

  var breaks = List<Text>()
  for choice in 0..8 {
    breaks.push(question.broken_by(choice).map(rule => rule.feature.name).join("+"))
  }

  expect breaks.sorted().join(" ")
    == " count count+shading shading shape shape+count shape+count+shading shape+shading"
}

test "two rules that fit and disagree discard the draft" {
  // 2 4 6 is a sum and a steady increase, so after 1 3 comes either 4 or 5.
  counts = [2, 4, 6, 2, 4, 6, 1, 3]
  expect draft(:sum, counts, 4).check() fails :ambiguous(Rule {
    feature: :count,
    pattern: :increase,
    direction: :rows,
  })

  expect draft(:increase, counts, 5).check() fails :ambiguous(Rule {
    feature: :count,
    pattern: :sum,
    direction: :rows,
  })
}

test "a rival that runs down the columns discards the draft" {
  // The rows are sums, which makes 8, but the columns each have a 1, a 2 and a 4, which makes 1.
  expect draft(:sum, [1, 1, 2, 2, 2, 4, 4, 4], 8).check() fails :ambiguous(Rule {
    feature: :count,
    pattern: :one_of_each,
    direction: :columns,
  })
}

test "two rules that fit and agree are no flaw" {
  // The count goes up by one both along the rows and down the columns.
  expect draft(:increase, [1, 2, 3, 2, 3, 4, 3, 4], 5).check().missing_panel().value(:count) == 5
}

test "another reading of the counts discards the draft only if a wrong choice has its count" {
  // The rows are sums, which makes 8, but each adds up to 14, which makes 6.
  counts = [2, 5, 7, 6, 1, 7, 4, 4]
  expect draft(:sum, counts, 8, panel(:star, pips[6], :black)).check() fails :arguable(:same_total)
  expect draft(:sum, counts, 8, panel(:star, pips[7], :black)).check().missing_panel().value(:count)
    == 8
}

test "a fixed difference discards the draft only if a wrong choice has its count" {
  // The rows are sums, which makes 9, but each ends in its second count plus two, which makes 8.
  // So does each column's first count plus one, which is tried before that.
  counts = [2, 5, 7, 2, 1, 3, 3, 6]
  expect draft(:sum, counts, 9, panel(:star, pips[8], :black)).check() fails :arguable(
    :first_plus_fixed
  )
  expect draft(:sum, counts, 9, panel(:star, pips[7], :black)).check().missing_panel().value(:count)
    == 9
}

test "the stated rules have to hold, and have to rule out every other choice" {
  sound = sound_draft()
  expect Draft { ..sound, answer: (sound.answer + 1) % 8 }.check() fails :ambiguous(_)
  expect draft(:difference, [1, 4, 5, 3, 3, 6, 2, 7], 9).check() fails :not_one_right
  expect Draft {
    ..sound,
    rules: [sound.rules[0], sound.rules[1], sound.rules[1]],
  }.check() fails :not_one_right
}

test "an answer that looks most like the visible panels discards the draft" {
  unseen = Panel { shape: :square, places: pips[8], shading: :striped }
  expect draft(:sum, [1, 4, 5, 3, 3, 6, 2, 3], 5, unseen).check() fails :gameable
}

fn panel(shape: Shape, places: Places, shading: Shading) -> Panel {
  Panel { shape, places, shading }
}

// Its count is no more common than the wrong choices' count, so only its places give it away.
test "an answer that stands out by its places discards the draft" {
  var rng = random.new(1)
  right = panel(:square, 0b100_010_111, :dotted)
  dealt = Choices.deal(edit rng, right, panel(:triangle, 0b100_011_101, :black))
  expect Draft {
    visible: [
      panel(:pentagon, 0b000_010_010, :dotted),
      panel(:hexagon, 0b000_000_110, :white),
      panel(:hexagon, 0b000_010_110, :striped),
      panel(:square, 0b100_010_101, :striped),
      panel(:pentagon, 0b100_010_010, :dotted),
      panel(:pentagon, 0b100_010_111, :white),
      panel(:triangle, 0b100_010_101, :white),
      panel(:square, 0b000_010_111, :striped),
    ],
    choices: dealt,
    rules: [
      Rule { feature: :shape, pattern: :decrease, direction: :columns },
      Rule { feature: :places, pattern: :overlay, direction: :rows },
      Rule { feature: :shading, pattern: :one_of_each, direction: :rows },
    ],
    answer: dealt.panels.find(right) else panic("it wasn't dealt"),
  }.check() fails :gameable
}
