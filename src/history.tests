import ./levels { Request }
import ./loose_sets
import ./mixes { Mix }
import ./named_rules { NamedRules }
import ./papers { Paper }
import ./sets { set_of, three_increases }

const differences = Request {
  level: :medium,
  named: NamedRules { ..three_increases.named, count: :difference },
}

test "an interim square passes over a later question's original" {
  // The first would be a repeat, and the second would have a second answer.
  (request, seed, number, later) =
    each((three_increases, 49, 91, 126), (differences, 5872, 32, 144))
  squares = set_of(request, seed, 200).map(question => question.visible)
  next_free =
    interim(loose_sets.original(request, seed, number), squares[..number - 1], []).draft.visible
  expect squares[later - 1] == next_free and squares[number - 1] != next_free
  expect set_of(request, seed, number)[number - 1].visible == squares[number - 1]
}

test "a final square passes over another question's, whether that comes earlier or later" {
  (seed, number, other) = each((703, 163, 124), (1683, 13, 61))
  squares = set_of(differences, seed, 200).map(question => question.visible)
  next = interims(loose_sets.originals(differences, seed), :originals)[number - 1].finish().visible
  expect squares[other - 1] == next and squares[number - 1] != next
}

test "a paper's final square passes over another question's too" {
  (seed, number, other) = each((117, 37, 22), (4952, 40, 60))
  paper = Paper { seed, mix: Mix { easy: 0, medium: 60, hard: 0 }, named: differences.named }
  squares = paper.questions().map(question => question.visible)
  next = interims(paper.originals(), :interims)[number - 1].finish().visible
  expect squares[other - 1] == next and squares[number - 1] != next
}

test "a question that was a repeat doesn't go back to its original square once that's free" {
  // Question 12 loses the square that 37 would have repeated. With its choices, 37 could use it.
  before = interims(loose_sets.originals(differences, 1334), :originals)
    .map(search => search.draft.visible)
  squares = set_of(differences, 1334, 200).map(question => question.visible)
  original = loose_sets.original(differences, 1334, 37).finish().visible
  expect before[11] == original and not squares.has(original)
  expect squares[36] == before[36]
}

test "of the questions that have had a square, the first in the set keeps it" (seed: Int) {
  set_time_limit(120s)
  var seen = Set<Visible>()
  for i, question in set_of(three_increases, seed, 200) {
    search = loose_sets.original(three_increases, seed, i + 1)
    if not passes_interim(search) { continue }
    original = search.draft.visible
    expect (question.visible == original) == seen.add(original)
  }
}
