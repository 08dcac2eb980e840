import ./chance { agreements }
import ./choices { ChoiceIndex }
import ./named_rules { BasicPattern }
import ./sets { set_of, three_increases }

fn paper_of(seed: Int, easy: Int, medium: Int, hard: Int) -> Paper {
  Paper { seed, mix: Mix { easy, medium, hard } }
}

expect paper_of(7, 5, 10, 5).name() == "7-paper-5-10-5"

test "each level deals all of its count rules once in each round" (seed: Int, mix: Mix) {
  counts = Paper { seed, mix }.questions().map(question => question.rules[1].pattern)
  expect counts.size == mix.easy + mix.medium + mix.hard
  expect_rounds(counts[..mix.easy], [:one_of_each, :increase, :decrease])
  expect_rounds(counts[mix.easy..mix.easy + mix.medium], [:increase, :decrease, :sum, :overlay])
  expect_rounds(counts[mix.easy + mix.medium..], [
    :sum,
    :difference,
    :overlay,
    :cancel,
    :common,
    :erase,
    :turn,
  ])
}

fn expect_rounds(dealt: [Pattern], all: [Pattern]) {
  for round in dealt.chunks(all.size) {
    expect Set.of(round).size == round.size and round.all(pattern => all.has(pattern))
  }
}

test "each round is shuffled afresh" {
  var orders = Set<List<Pattern>>()
  for seed in 0..400 {
    orders.add(paper_of(seed, 6, 0, 0).questions().map(question => question.rules[1].pattern))
  }

  // Each of the two rounds has six orders.
  expect orders.size == 6 * 6
}

test "a named rule goes to every question" (paper: Paper) {
  for question in paper.questions() {
    [shape, count, shading] = question.rules
    if paper.named.shape is some(named) { expect shape.pattern.name == named.name }
    if paper.named.count is some(named) { expect count.pattern == named }
    if paper.named.shading is some(named) { expect shading.pattern.name == named.name }
  }
}

test "no square comes twice, even across levels, and avoiding one changes no letter" {
  var across_levels = 0
  for seed in 0..100 {
    paper = Paper { ..paper_of(seed, 30, 30, 0), named: three_increases.named }
    made = paper.questions()
    squares = made.map(question => question.visible)
    expect Set.of(squares).size == 60
    for i in 30..60 {
      alone = paper.original(i + 1).finish()
      expect alone.answer == made[i].answer
      if squares[..30].has(alone.visible) { across_levels += 1 }
    }
  }

  expect across_levels > 0
}

fn answers(set: [Question]) -> List<ChoiceIndex> { set.map(question => question.answer) }

// The chance that any two of these sets agree in 26 of 59 answers is below one in 100,000.
test "a paper's letters agree only by chance with another paper's, or a loose set's" {
  base = paper_of(7, 20, 20, 20)
  var others: List<Paper> = [base, paper_of(8, 20, 20, 20), paper_of(7, 20, 20, 19)]
  for (easy, medium) in [(20, 19), (19, 20), (60, 0), (0, 60), (0, 0), (1, 11), (11, 1)] {
    others.push(paper_of(7, easy, medium, 60 - easy - medium))
  }

  for count in Pattern.all { others.push(Paper { ..base, named: NamedRules { count } }) }
  for pattern in BasicPattern.all {
    others.push(Paper { ..base, named: NamedRules { shape: pattern } })
    others.push(Paper { ..base, named: NamedRules { shading: pattern } })
  }

  sets = others.map(paper => answers(paper.questions()[..59]))
    + Level.all.map(level => answers(set_of(Request { level }, 7, 59)))
  by_pair = agreements(sets)
  expect by_pair.all(agreed => agreed < 26)
  expect 0.115 < F64(by_pair.sum()) / F64(59 * by_pair.size) < 0.135
}

// Each letter should come 750 times in 6,000, with a standard deviation of 26.
test "every letter is as likely as any other, and says nothing about the next" {
  var by_letter = [0; 8], by_step = [0; 8]
  for seed in 0..100 {
    letters = answers(paper_of(seed, 20, 20, 20).questions())
    for i, answer in letters {
      by_letter[answer] += 1
      by_step[(letters[(i + 1) % 60] - answer).floor_mod(8)] += 1
    }
  }

  expect by_letter.all(times => 630 <= times <= 870)
  expect by_step.all(times => 630 <= times <= 870)
}
